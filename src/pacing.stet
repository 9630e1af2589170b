// Gives each digit the same time, so that all are equally bright.
import clock

// The time from one digit's turn to the next one's.
pub type Slot = Duration where 0s < it <= 1s

// Linux ends every sleep some 50 microseconds late, which is most of a wide sign's slot.
const usual_delay = 200us

pub type Pacer { pub readonly slot: Slot, deadline: MonotonicTime }

pub fn Pacer.new(slot: Slot) -> Pacer { Pacer { slot, deadline: Clock.monotonic() } }

// Waits until the digit that has just been lit has had its turn.
pub fn Pacer.hold(edit self) {
  claim Timer.sleep.calls.size == 1

  // Unless the last turn ended early, this one is never longer than the slot, and however late the
  // scan is, it loses no more than half of it or 200 microseconds.
  claim before Timer.sleep(turn) {
    last Clock.monotonic() returned lit
      and if old @deadline <= lit and has_time_left(lit) {
        old @slot - max(old @slot / 2, 200us) <= turn <= old @slot
      }
  }

  // The deadline is over when the sleep is, so the next hold meets the condition above.
  claim last Clock.monotonic() returned lit
    and any Timer.sleep(turn) returned _ { @deadline - lit <= turn }

  now = Clock.monotonic()
  @deadline = next_deadline(@deadline, now, @slot)

  // This is accurate to microseconds, and tasks.sleep isn't.
  _ = Timer.sleep(max(@deadline - now, 0s))
}

// A MonotonicTime stops growing after 18,000 years.
spec fn has_time_left(now: MonotonicTime) -> Bool { (now + 1s) - now == 1s }

// Small delays are made up, so that they don't slow the scan. A long one is written off, since
// hurrying to catch up would leave the next digits dark and flood the serial line.
fn next_deadline(deadline: MonotonicTime, now: MonotonicTime, slot: Slot) -> MonotonicTime {
  if now - deadline <= max(slot / 2, usual_delay) { deadline + slot } else { now + slot }
}

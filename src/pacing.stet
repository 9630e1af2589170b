// Gives each digit the same time, so that all are equally bright.
import clock

// The time from one digit's turn to the next one's.
pub type Slot = Duration where 0s < it <= 1s

// Linux ends every sleep some 50 microseconds late, which is most of a wide sign's slot.
const usual_delay = 200us

pub type Pacer { slot: Slot, deadline: MonotonicTime }

pub fn Pacer.new(slot: Slot) -> Pacer { Pacer { slot, deadline: Clock.monotonic() } }

// Waits until the digit that has just been lit has had its turn.
pub fn Pacer.hold(edit self) {
  now = Clock.monotonic()
  @deadline = next_deadline(@deadline, now, @slot)

  // This is accurate to microseconds, and tasks.sleep isn't.
  _ = Timer.sleep(max(@deadline - now, 0s))
}

// Small delays are made up, so that they don't slow the scan. A long one is written off, since
// hurrying to catch up would leave the next digits dark and flood the serial line.
fn next_deadline(deadline: MonotonicTime, now: MonotonicTime, slot: Slot) -> MonotonicTime {
  if now - deadline <= max(slot / 2, usual_delay) { deadline + slot } else { now + slot }
}

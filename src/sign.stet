// Keeps the sign lit, one frame after another.
import tasks
import ./inbox { Inbox }
import ./marquee { Marquee }
import ./pacing { Pacer, Slot }
import ./scan

// Runs until the task is canceled, and then turns the sign off.
pub fn run(edit display: Marquee, slot: Slot) {
  claim before scan.show_frame(frame, _) { frame.size == (old display).digits }
  claim if succeeds {
    after scan.show_frame(_, _) returned _ { scan.darken returned _ }
  }

  var pacer = Pacer(slot)
  while not tasks.is_canceled() {
    // This is the only place where the text changes, so no frame mixes two texts.
    if Inbox.collect() is some(message) { display.show(message) }
    frame = display.next_frame()

    // A frame is never cut short. It's brief, and a write to a hung board has its own time limit.
    tasks.uncanceled(forever, () => scan.show_frame(frame, () => pacer.hold()))
  }

  as_cleanup(scan.darken)
}

// Keeps the sign lit, one frame after another.
import tasks
import ./board { Board }
import ./glyphs
import ./inbox { Inbox }
import ./marquee { Marquee }
import ./pacing { Pacer, Slot }
import ./scan

// Runs until the task is canceled, and then turns the sign off. With `finish_scroll`, a new text
// waits until a scrolling one has finished its pass.
pub fn run(edit display: Marquee, slot: Slot, finish_scroll: Bool) {
  claim before scan.show_frame(frame, _) { frame.size == (old display).digits }

  // Each frame is one view of one message, taken just after a look in the inbox.
  claim before scan.show_frame(frame, _) {
    last Marquee.next_frame(_) returned view
      and view == frame
      and Marquee.next_frame.calls.size == scan.show_frame.calls.size + 1
      and Inbox.collect.calls.size == scan.show_frame.calls.size + 1
  }

  // That message is the last one that came from the inbox, or else the one that the sign began
  // with.
  claim before Marquee.show(_, message) {
    last Inbox.collect(_) returned some(new) and new == message
  }

  claim before Marquee.next_frame(marquee) {
    if last Inbox.collect(_) returned some(new) { marquee.message == new and marquee.position == 0 }
  }

  claim before Marquee.next_frame(marquee) {
    if Marquee.show called {
      last Marquee.show(_, message) returned _ and marquee.message == message
    } else {
      marquee.message == (old display).message
    }
  }

  // With the option, no edit cuts a scrolling text short, and nothing else restarts one.
  claim before Marquee.show(marquee, _) { not (finish_scroll and marquee.is_mid_pass()) }
  claim never uses Marquee.new except [Marquee.show]

  // A text is only left in the inbox for that reason, so every other frame has the latest.
  claim before Marquee.next_frame(marquee) {
    last Inbox.collect(was_held) returned _
      and was_held == (finish_scroll and marquee.is_mid_pass())
  }

  // The scan never waits for the disk or the log, or encodes a text.
  claim never uses files
  claim never uses Log
  claim never uses glyphs.encode

  // Each digit is held exactly once: after its commands are sent, and before it's turned off.
  claim before Pacer.hold(_) {
    Pacer.hold.calls.size + 1 == Board.enable.calls.size
      and Board.send.calls.size == Board.enable.calls.size
      and Board.all_off.calls.size == Board.enable.calls.size
      and after Board.enable(_) returned _ { Board.send returned :sent }
  }

  claim before Board.all_off() { Pacer.hold.calls.size == Board.enable.calls.size }

  // Every digit is held for the same slot.
  claim before Pacer.hold(pacer) { pacer.slot == slot }

  // The sign ends up dark, unless the board has failed.
  claim fails == any Board.send() returned outcome { outcome is not :sent }
  claim if succeeds { scan.darken returned _ }
  claim if succeeds {
    after scan.show_frame(_, _) returned _ { scan.darken returned _ }
  }

  var pacer = Pacer(slot)
  while not tasks.is_canceled() {
    // This is the only place where the text changes, so no frame mixes two texts.
    is_held = finish_scroll and display.is_mid_pass()
    if Inbox.collect(is_held) is some(message) { display.show(message) }
    frame = display.next_frame()

    // A frame is never cut short. It's brief, and a write to a hung board has its own time limit.
    tasks.uncanceled(forever, () => scan.show_frame(frame, () => pacer.hold()))
  }

  as_cleanup(scan.darken)
}

// Hands a new message from the core that reads the file to the core that scans.
import ./glyphs { Glyph }

// Both operations only move a pointer, so the scan never waits long for the lock.
pub locked port Inbox = Latest { put, collect }

pub type Latest { message: List<Glyph>? }

pub fn Latest.new() -> Latest { Latest { message: none } }

// Returns the message that this one replaces, if the scan never collected it, so that it's freed
// outside the lock.
fn Latest.put(edit self, take message: List<Glyph>) -> List<Glyph>? {
  claim @message == some(old message) and result == old @message

  replace(edit @message, message)
}

fn Latest.collect(edit self) -> List<Glyph>? {
  claim result == old @message and @message is none

  @message.take()
}

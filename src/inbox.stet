// Hands a new message from the cores that read the files to the core that scans.
import ./glyphs { Glyph }

// Both operations only move a pointer, so the scan never waits long for the lock.
pub locked port Inbox = Latest { put, collect }

pub type Latest { message: List<Glyph>?, revision: Int = 0 }

pub fn Latest.new() -> Latest { Latest { message: none } }

// Returns any message that will never be shown, so that it's freed outside the lock. That's the one
// that the scan hasn't collected, or else this one, if another core has overtaken it.
fn Latest.put(edit self, take message: List<Glyph>, revision: Int) -> List<Glyph>? {
  claim @revision == max(old @revision, revision)
  claim if revision > old @revision {
    @message == some(old message) and result == old @message
  } else {
    @message == old @message and result == some(old message)
  }

  if revision <= @revision { return message }
  @revision = revision
  replace(edit @message, message)
}

// While the scan holds on to its text, a new one stays here. So if a later one replaces it, it's
// not the scan that has to free it.
fn Latest.collect(edit self, is_held: Bool) -> List<Glyph>? {
  claim @revision == old @revision
  claim if is_held {
    result is none and @message == old @message
  } else {
    result == old @message and @message is none
  }

  if is_held { none } else { @message.take() }
}

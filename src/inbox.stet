// Hands a new message from the cores that read the files to the core that scans.
import ./glyphs { Glyph }

// No operation does more than move a pointer and note a time, so the scan never waits long for the
// lock.
pub locked port Inbox = Latest { put, collect, mark_overdue }

pub type Latest {
  message: List<Glyph>?,
  revision: Int = 0,
  // When the first edit was noticed that the scan hasn't collected.
  waiting_since: MonotonicTime? = none,
  // Whether the scan held on to its text at its last look, and whether this wait has been reported.
  is_held: Bool = false,
  is_reported: Bool = false,
}

pub fn Latest.new() -> Latest { Latest { message: none } }

// Returns any message that will never be shown, so that it's freed outside the lock. That's the one
// that the scan hasn't collected, or else this one, if another core has overtaken it.
fn Latest.put(
  edit self,
  take message: List<Glyph>,
  revision: Int,
  noticed_at: MonotonicTime,
) -> List<Glyph>? {
  claim @revision == max(old @revision, revision)
  claim if revision > old @revision {
    @message == some(old message) and result == old @message
  } else {
    @message == old @message and result == some(old message)
  }

  // An edit that has been overtaken is part of the later message, so it waits as long as that does.
  if revision > @revision or @message is not none {
    @waiting_since = min(@waiting_since else noticed_at, noticed_at)
  }

  if revision <= @revision { return message }
  @revision = revision
  replace(edit @message, message)
}

// While the scan holds on to its text, a new one stays here. So if a later one replaces it, it's
// not the scan that has to free it.
fn Latest.collect(edit self, is_held: Bool) -> List<Glyph>? {
  claim @revision == old @revision
  claim if is_held {
    result is none and @message == old @message
  } else {
    result == old @message and @message is none
  }

  @is_held = is_held
  if is_held { return none }
  @waiting_since = none
  @is_reported = false
  @message.take()
}

// Returns true, once in a wait, if the scan is holding back an edit that's `limit` old or more.
fn Latest.mark_overdue(edit self, now: MonotonicTime, limit: Duration) -> Bool {
  start = @waiting_since else return false
  if not @is_held or @is_reported or now - start < limit { return false }
  @is_reported = true
  true
}

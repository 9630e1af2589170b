// Hands a new message from the cores that read the files to the core that scans.
import ./glyphs { Glyph }

// No operation does more than move a pointer and note a time, so the scan never waits long for the
// lock.
pub port Inbox {
  // Returns any message that will never be shown, so that it's freed outside the lock. That's the
  // one that the scan hasn't collected, or else this one, if another core has overtaken it.
  put(take message: List<Glyph>, revision: Int, noticed_at: MonotonicTime) -> List<Glyph>?

  // While the scan holds on to its text, a new one stays here. So if a later one replaces it, it's
  // not the scan that has to free it.
  collect(is_held: Bool) -> List<Glyph>?
    claim if is_held { result is none }

  // Returns true, once in a wait, if the scan is holding back an edit that's `limit` old or more.
  mark_overdue(now: MonotonicTime, limit: Duration) -> Bool
}

pub locked type Latest {
  message: List<Glyph>?,
  revision: Int = 0,
  // When the first edit was noticed that the scan hasn't collected.
  waiting_since: MonotonicTime? = none,
  // Whether the scan held on to its text at its last look, and whether this wait has been reported.
  is_held: Bool = false,
  is_reported: Bool = false,
}
  // No message waits without its time being counted, and no report is of one that has been shown.
  claim (@message is none) == (@waiting_since is none)
  claim if @is_reported { @message is not none }

pub fn Latest.new() -> Latest { Latest { message: none } }

pub Latest is Inbox {
  fn put(
    edit self,
    take message: List<Glyph>,
    revision: Int,
    noticed_at: MonotonicTime,
  ) -> List<Glyph>? {
    claim @revision == max(old @revision, revision)
    claim if revision > old @revision {
      @message == some(old message) and result == old @message
    } else {
      @message == old @message and result == some(old message)
    }

    // Later edits neither put off the report nor repeat it.
    claim if @waiting_since is some(start) { start <= noticed_at }
    claim if old @waiting_since is some(first) { @waiting_since is some(start) and start <= first }
    claim @is_held == old @is_held and @is_reported == old @is_reported

    // An edit that has been overtaken is part of the later message, so it waits as long as that
    // does.
    if revision > @revision or @message is not none {
      @waiting_since = min(@waiting_since else noticed_at, noticed_at)
    }

    if revision <= @revision { return message }
    @revision = revision
    replace(edit @message, message)
  }

  fn collect(edit self, is_held: Bool) -> List<Glyph>? {
    claim @revision == old @revision and @is_held == is_held
    claim if is_held {
      result is none and identical(self, Latest { ..old self, is_held: true })
    } else {
      result == old @message and @message is none
    }

    @is_held = is_held
    if is_held { return none }
    @waiting_since = none
    @is_reported = false
    @message.take()
  }

  fn mark_overdue(edit self, now: MonotonicTime, limit: Duration) -> Bool {
    claim result
      == (@is_held
        and not old @is_reported
        and @waiting_since is some(start)
        and now - start >= limit)
    claim identical(self, Latest { ..old self, is_reported: result or old @is_reported })

    start = @waiting_since else return false
    if not @is_held or @is_reported or now - start < limit { return false }
    @is_reported = true
    true
  }
}

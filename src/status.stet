// Tells whoever edits a file why the sign doesn't show it, and says each thing once.
import ./glyph_file { WrongLine }
import ./inbox { Inbox }
import ./text_file { Role }

// A change that has waited this long, for a save to count or for a pass to end, is reported.
const longest_silent_wait = 5s

type Problem = being_written | failed(Text) | rejected(WrongLine)

pub type Status {
  role: Role,
  // When the first change was noticed that has been neither saved nor explained by a failure.
  pub readonly waiting_since: MonotonicTime?,
  // What was last logged, if no save has counted since.
  problem: Problem?,
  has_reported_no_watch: Bool,
}

pub fn Status.new(role: Role) -> Status {
  Status { role, waiting_since: none, problem: none, has_reported_no_watch: false }
}

pub fn Status.is_waiting(self) -> Bool { @waiting_since is not none }

pub fn Status.has_failure(self) -> Bool { @problem is some(:failed(_)) }

pub fn Status.note_change(edit self, now: MonotonicTime) {
  // Later changes don't put off the report, or a file that never rests would never get one.
  claim @waiting_since == ((old @waiting_since) else now) and @problem == old @problem

  if @waiting_since is none { @waiting_since = now }
}

pub fn Status.report_long_wait(edit self, now: MonotonicTime) {
  claim @waiting_since == old @waiting_since
  claim if @waiting_since is some(start) and now - start >= 5s {
    @problem == :being_written
      and Log.line.calls.size == if old @problem == :being_written { 0 } else { 1 }
  } else {
    @problem == old @problem and Log.line never called
  }

  start = @waiting_since else return
  if now - start < longest_silent_wait { return }
  @report_once(:being_written, "the {@role.title} is still being written")
}

pub fn Status.report_failure(edit self, failure: any Shown) {
  @waiting_since = none
  @report_once(:failed("{failure}"), "{failure}")
}

// A wrong save ends a wait, but the sign isn't following the file until there's a good one.
pub fn Status.report_wrong_line(edit self, path: Path, wrong: WrongLine) {
  claim @waiting_since is none and @problem == :rejected(wrong)
  claim Log.line.calls.size == if old @problem == :rejected(wrong) { 0 } else { 1 }

  @waiting_since = none
  @report_once(:rejected(wrong), wrong.report(path))
}

fn Status.report_once(edit self, take problem: Problem, reason: LogLine) {
  if @problem == problem { return }
  Log.line("refresher: {reason}, so the sign keeps its {@role.kept}")
  @problem = problem
}

// A good save has counted, so the next wait or failure is a new one.
pub fn Status.note_save(edit self) {
  claim @waiting_since is none and @problem is none
  claim Log.line.calls.size == if old @problem is none { 0 } else { 1 }

  @waiting_since = none
  if @problem.take() is not none { Log.line("refresher: following the {@role.title} again") }
}

// Edits still appear, so this is no Problem, and once in a run is enough.
pub fn Status.report_no_watch(edit self) {
  if @has_reported_no_watch { return }
  Log.line("refresher: the {@role.title} can't be watched, so it's being checked every second")
  @has_reported_no_watch = true
}

// A pass can last any time, and the scan can't log. So both files' followers look, and whichever is
// first says it.
pub fn report_held_edit(now: MonotonicTime) {
  claim before Inbox.mark_overdue(at, limit) { at == now and limit == 5s }
  claim Inbox.mark_overdue.calls.size == 1
  claim Log.line.calls.size == if Inbox.mark_overdue returned true { 1 } else { 0 }

  if Inbox.mark_overdue(now, longest_silent_wait) {
    Log.line("refresher: an edit is waiting for the scroll to finish")
  }
}

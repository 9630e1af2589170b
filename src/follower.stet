// Follows the message file or the glyph file, and gives the composer each complete save. The
// top of text_file.stet says how a save is known to be complete.
import file_watch
import io
import tasks
import ./composer
import ./font { Font }
import ./glyph_file { Alphabet, WrongLine }
import ./lookout { Lookout }
import ./text_file { Draft, Role, Save, TooLarge }
import ./status { Status }
import ./watch { NoWatch }

// How often to look for changes that the system doesn't report, and to try again after a failure.
const check_interval = 1s

type Follower {
  path: Path,
  role: Role,
  typeface: Font,
  // The last save that counted, and why the sign doesn't use it, if it doesn't.
  latest: Save,
  rejection: WrongLine? = none,
  status: Status,
}

// Runs until the task is canceled. `first` is the save that the sign starts with, and whatever goes
// wrong with the file, the sign keeps the last good one.
pub fn run(path: Path, role: Role, typeface: Font, first: Save) {
  // The composer is only given the whole of a save that has just been confirmed, and only a glyph
  // file's if it's good.
  claim before composer.submit(update, _) {
    last Draft.confirm(_) returned some(save) and match update {
      :text(text) => role is :message and text == save.text
      :alphabet(alphabet) => role is :glyphs
        and last Alphabet.parse(typeface, save.text) returned parsed
        and identical(parsed, alphabet)
    }
  }

  // Drafts only come from this file, and are only confirmed in these two ways.
  claim before Draft.read(from, read_as) { from == path and read_as == role }
  claim never uses Draft.confirm except [Follower.watch, Follower.check]

  var follower = Follower { path, role, typeface, latest: first, status: Status(role) }
  while not tasks.is_canceled() {
    follower.follow() catch e {
      if tasks.is_canceled() { return }
      match e {
        // A file that changes while it's read is only being saved.
        io.Error { reason: :changed, .. } => follower.status.note_change(Clock.monotonic())
        else => follower.status.report_failure(e)
      }

      _ = tasks.sleep(check_interval)
    }
  }
}

fn Follower.follow(edit self) {
  @watch() catch NoWatch(lack) { @poll(lack.cause) }
}

// Returns when the watch has to be set up again.
fn Follower.watch(edit self) {
  // A draft is only confirmed if the watch has waited since it was read, and reported nothing.
  claim before Draft.confirm(draft) {
    last Draft.read(_) returned latest
      and identical(latest, draft)
      and last file_watch.TreeWatch.next_skipping(_, _) returned none
      and after Draft.read(_) returned _ { file_watch.TreeWatch.next_skipping called }
  }

  // Nor is a report about the file ever passed over: the file is read again first. Its own watch
  // makes up for what the folder's has lost.
  claim before Draft.confirm(_) {
    after file_watch.TreeWatch.next_skipping(_, _) returned some(batch) {
      Draft.read called
        or batch.all(
          change => change.kind is :events_lost
            or (change.name.is_empty() and change.kind is :metadata_changed)
        )
    }
  }

  claim before Draft.confirm(_) {
    after Draft.read(_) returned _ { watch.next_of_file called }
      and after watch.next_of_file(_) returned :ok(batch) { Draft.read called or batch.is_empty() }
  }

  var watching = Lookout(@path)
  while not tasks.is_canceled() {
    @review_waits()
    draft = @read_new_save(edit watching)
    match watching.wait(draft?.patience() else check_interval) {
      :left => return
      :written => @status.note_change(Clock.monotonic())
      :changed => {}
      :quiet if watching.has_missed_change() => return
      :quiet => if take draft is some(settled) { @confirm(edit watching, settled) }
    }
  }
}

// Returns none if no save has ended since the last one, or if there's nothing to read for now.
fn Follower.read_new_save(edit self, edit watching: Lookout) -> Draft? {
  {
    watching.infer_end_of_save()
    if watching.has_new_save() {
      watching.note_read()
      return @read()
    }
  } catch e {
    match e {
      // The watch is kept through these two, so that the next save is seen to begin.
      TooLarge(failure) => @status.report_failure(failure)
      io.Error { reason: :missing, .. } if may_yet_return(watching.last_change) => {}
      else => fail e
    }
  }

  none
}

fn Follower.confirm(edit self, edit watching: Lookout, take draft: Draft) {
  // A file that goes missing just now is only being replaced.
  confirmed = draft.confirm() catch io.Error { reason: :missing, .. } { none }
  if confirmed is some(save) {
    @publish(save)
    watching.note_confirmed()
  } else {
    watching.note_unconfirmed()
  }
}

// Checks the file once, and returns when it's time to try for a watch again.
fn Follower.poll(edit self, cause: io.Error) {
  start = Clock.monotonic()
  @review_waits()
  @check() catch io.Error(e) {
    if e.reason is not :missing or @status.has_failure() { fail e }
    @review_waits()
    if wait_for_return(@path) { return }
    fail e
  }

  // Only now is it known that the trouble is with the watch, and not with the file.
  if cause.reason is not :missing | :canceled { @status.report_no_watch() }
  @review_waits()

  // At a steady pace, every check could land in the middle of a script's next save.
  rest = if @status.is_waiting() { 0s } else { check_interval - (Clock.monotonic() - start) }
  _ = tasks.sleep(max(rest, text_file.retry_interval))
}

// The file is read even if it looks the same, since a save can keep the size and the time.
fn Follower.check(edit self) {
  // A draft is only confirmed as the first text is: after 20 ms or more, and after a second if
  // Linux wouldn't say who's writing.
  claim before Draft.confirm(draft) {
    last Draft.read(_) returned latest
      and identical(latest, draft)
      and after Draft.read(_) returned found {
        any Timer.sleep(time) returned :woke {
          time >= if found.had_writer is none { 1s } else { 20ms }
        }
      }
  }

  // The change has been noted, and a draft couldn't be confirmed yet.
  if @status.is_waiting() and text_file.has_writer(@path) == true { return }
  if @read().confirm_unwatched(@latest.text) is some(save) { @publish(save) }
}

// Returns whether a missing file came back in time. With a watch, its return would be reported.
fn wait_for_return(path: Path) -> Bool {
  // Any save that counts is there for 20 ms, so these looks can't all fall in a script's gaps.
  missed_at = Clock.monotonic()
  while may_yet_return(missed_at) and tasks.sleep(10ms) is :woke {
    if io.exists(path) { return true }
  }

  false
}

// An editor or a script may only have moved the file aside for a moment, so it gets a second before
// it's reported as missing.
fn may_yet_return(missed_at: MonotonicTime) -> Bool { Clock.monotonic() - missed_at < 1s }

// Reports any edit that has waited too long, whether for a pass to end or for its save to finish.
fn Follower.review_waits(edit self) {
  status.report_held_edit(Clock.monotonic())  // This comes first, since looking may fail.
  @look_for_change()
  @status.report_long_wait(Clock.monotonic())
}

// The watch doesn't report every change, and not all that it reports is one.
fn Follower.look_for_change(edit self) {
  if io.stat(@path) != @latest.stat { @status.note_change(Clock.monotonic()) }
}

fn Follower.read(edit self) -> Draft {
  draft = Draft.read(@path, @role)

  // A write can leave the size and the time as they were.
  if not draft.holds(@latest.text) { @status.note_change(Clock.monotonic()) }
  draft
}

fn Follower.publish(edit self, take save: Save) {
  // Saving the same text again mustn't make a scrolling message jump back to its start.
  is_new = save.text != @latest.text
  @latest = save
  if is_new {
    @rejection = none
    noticed_at = @status.waiting_since else Clock.monotonic()
    composer.submit(@update(), noticed_at) catch wrong { @rejection = wrong }
  }

  if @rejection is some(wrong) {
    @status.report_wrong_line(@path, wrong)
  } else {
    @status.note_save()
  }
}

fn Follower.update(self) -> composer.Update {
  match @role {
    :message => :text(@latest.text)
    :glyphs => :alphabet(Alphabet.parse(@typeface, @latest.text))
  }
}

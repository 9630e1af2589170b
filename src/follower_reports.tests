// Tests of what is reported when an edit doesn't appear, and that nothing is said otherwise.
import clock { FakeRandom }
import file_details
import io
import system { Disks, FakeLog }
import tasks
import unix { FakeWatch, Watch }
import ./composer { Composer }
import ./follower
import ./glyph_file { Alphabet }
import ./inbox { Inbox }
import ./shop {
  begin_save, being_written, disk, end_save, file, first_save, following, following_again,
  hide_writers, no_watch, overwrite, refuse_watches, reports, wait, were_sent,
}
import ./text_file
import ./ways { Way, begin_by, real_name, save_by }

with Fs, Disk, Disks, FileInfo, FileControl = disk(),
  Watch = FakeWatch.new(),
  Random = FakeRandom.new(),
  Log = FakeLog.new(),
  Inbox = inbox.Latest(),
  Composer = composer.Sources("OLD", Alphabet(:fourteen))

// Saves that take long

test "a save that's held open is reported once, after 5 to 7 s, and so is the next one" {
  following(() => {
    var texts = List<Text>(), log = List<Text>()
    for text in ["2222", "3333", "3333"] {
      saving = begin_save(file, text)
      wait(4999ms)
      expect Log.lines == log

      log.push(being_written)
      wait(2s)
      expect Log.lines == log
      wait(13s)
      expect Log.lines == log and were_sent(texts.map(sent => sent[..]))

      saving.close()
      wait(30ms)
      texts.push_unique(text)
      log.push(following_again)
      expect Log.lines == log and were_sent(texts.map(sent => sent[..]))
    }
  })
}

test "a file that never rests is reported once, counting from its first change" {
  following(() => {
    for round in 1..=22 {
      saving = begin_save(file, "")
      wait(450ms)
      end_save(saving, "2222")
      if 450ms * round < 5s { expect Log.lines.is_empty() }
      if 450ms * round > 6500ms { expect Log.lines == [being_written] }
    }

    expect were_sent([])
    wait(30ms)
    expect were_sent(["2222"]) and Log.lines == [being_written, following_again]
  })
}

test "a file that's open when the follower starts is only reported if it has changed" {
  first = first_save()
  is_changed = each(false, true)
  holder = io.open_to_write(file)
  if is_changed { holder.add("ER") }
  tasks.cancel_when(() => wait(7s), () => follower.run(file, :message, :fourteen, first))
  expect Log.lines == if is_changed { [being_written] } else { [] }
}

test "a change that leaves the size and the time as they were is reported too" {
  following(() => {
    holder = io.open_to_write(file)
    if each(false, true) {
      Watch.after(0s, :written, "shop/message")
    } else {
      Fs.read.answer_next(:ok("NEW\n".bytes))
      io.open_to_write(file).close()
    }

    wait(7s)
    expect Log.lines == [being_written]
    holder.close()
  })
}

// False alarms

test "nothing is said of a save that ends in time, or of a file that's open but unchanged" {
  following(() => {
    saving = begin_save(file, "12")
    wait(each(2s, 4900ms))
    end_save(saving, "34")
    wait(30ms)
    expect were_sent(["1234"])

    holder = io.open_to_write(file)
    if each(false, true) {
      file_details.chmod(file, 0x1b6)
      io.open_to_write(file).close()
      Watch.after(0s, :events_lost, "shop/message")
    }

    wait(10s)
    holder.close()
    wait(10s)
    expect were_sent(["1234"]) and Log.lines.is_empty()
  })
}

test "whole saves, four times a second, all appear and nothing is said" {
  following(() => {
    for number in 1..=40 {
      overwrite("{number}")
      wait(250ms)
      expect Inbox.put.calls.size == number
    }

    wait(10s)
    expect Log.lines.is_empty()
  })
}

test "a file that changes while it's read is only being saved, so nothing is said" {
  following(() => {
    Fs.read.answer_next(:failed(:changed))
    overwrite("NEW")
    wait(3s)
    expect were_sent(["NEW"]) and Log.lines.is_empty()
  })
}

// Files that can't be read

test "the sign keeps its text while the file or its folder is gone, and says so once" {
  following(() => {
    io.remove_tree(each(file, "shop"))
    wait(1m)
    expect were_sent([]) and Log.lines.size == 1

    io.make_folders("shop")
    overwrite("NEW")
    wait(3s)
    expect were_sent(["NEW"]) and Log.lines.size == 2
  })
}

test "a file that comes back and is kept open is reported as that, and not as missing" {
  following(() => {
    io.remove(file)
    wait(1m)
    saving = begin_save(file, "12")
    wait(4999ms)
    expect Log.lines.size == 1
    wait(2s)
    end_save(saving, "34")
    wait(30ms)
    expect Log.lines[1..] == [being_written, following_again]
  })
}

test "a file that's too large is reported once, and the next save is only shown whole" {
  (has_watch, is_hidden) = each((true, false), (true, true), (false, false))
  if not has_watch { refuse_watches() }
  if is_hidden { hide_writers() }
  following(() => {
    overwrite("2".repeat(100_001))
    wait(each(1500ms, 2500ms, 1m))
    saving = begin_save(file, "12")
    wait(3s)
    end_save(saving, "34")
    wait(3s)
    expect were_sent(["1234"])
    expect reports() == [
      `refresher: "shop/message": it's larger than 100,000 bytes, so the sign keeps its text`,
      following_again,
    ]
  })
}

// All of those together

type QuickWay = Way where it is :in_place | :renamed
type OpenWay = Way where it is :in_place | :relinked_halfway

// What happens in the shop. A save that's left open goes as far as halfway.
type Action =
  | saved(QuickWay)
  | left_open(OpenWay)
  | opened_unchanged
  | closed
  | written_unreported
  | removed
  | watches_refused
  | watches_allowed

table Gap   | time: Duration {
  unsettled | 10ms
  brief     | 450ms
  checked   | 1500ms
  long      | 4s
  overdue   | 8s
}

data Step { action: Action, afterward: Gap }
type Steps = List<Step> where it.size <= 8

// Returns whether the message file was changed. `held` is the file that's being kept open.
fn act(action: Action, text: Str, edit held: io.File?) -> Bool {
  if action is :opened_unchanged | :written_unreported | :removed and not io.exists(file) {
    return false
  }

  if action is :left_open(_) | :closed {
    if held.take() is some(opened) { opened.close() }
  }

  match action {
    :saved(way) => save_by(way, text)
    :left_open(way) => held = begin_by(way, text)
    :opened_unchanged => if held is none { held = io.open_to_write(file) }
    :closed => {}
    :written_unreported => Fs.files[real_name()] = text.bytes
    :removed => io.remove(file)
    :watches_refused => refuse_watches()
    :watches_allowed => Fs.max_watches = none
  }

  action is not :opened_unchanged | :closed | :watches_refused | :watches_allowed
}

// Someone who makes edits, and looks at the sign and the log ten times a second. Each edit's text
// is longer than the one before, so a text's size says which edits it has caught up with.
type Shopkeeper { unseen_edits: List<(Int, MonotonicTime)> = [], lines_seen: Int = 0 }

fn Shopkeeper.waited(self) -> Duration {
  @unseen_edits.first().map(((_, made)) => Clock.monotonic() - made) else 0s
}

fn Shopkeeper.look_on(edit self, time: Duration) {
  is_saved = io.exists(file) and text_file.has_writer(file) == false
  last_action = Clock.monotonic()
  for _ in 0..time.ms().ceil_div(100) {
    wait(min(time, 100ms))
    for at in @lines_seen..Log.lines.size {
      expect Log.lines[at] != being_written or @waited() >= 5s
      expect at == 0 or Log.lines[at] != Log.lines[at - 1]
    }

    @lines_seen = Log.lines.size
    shown_size = Inbox.put.calls.last()?.args.message.size else 0
    @unseen_edits.retain(((size, _)) => size > shown_size)
    has_reason = Log.lines.last_where(line => line != no_watch) is some(latest)
      and latest.ends_with("so the sign keeps its text")

    if @unseen_edits.is_empty() {
      expect not has_reason
    } else {
      expect has_reason or @waited() < 7s
    }

    if is_saved and Clock.monotonic() - last_action >= 3s { expect @unseen_edits.is_empty() }
  }
}

test "any save is shown in 3 s, and any other edit reported in 7 s, with no false alarm" (
  steps: Steps,
  has_watch: Bool,
) {
  if not has_watch { refuse_watches() }
  following(() => {
    var shopkeeper = Shopkeeper {}, held: io.File? = none
    for number, step in steps {
      (size, start) = (number + 5, Clock.monotonic())
      if act(step.action, "8".repeat(size), edit held) {
        shopkeeper.unseen_edits.push((size, start))
      }

      shopkeeper.look_on(step.afterward.time)
    }

    shopkeeper.look_on(8s)
  })
}

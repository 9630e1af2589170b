import clock { FakeRandom }
import file_details
import system { Disks, FakeLog }
import unix { Change, ChangeKind, FakeWatch, Watch, Watcher }
import ./composer { Composer }
import ./glyph_file { Alphabet }
import ./glyphs
import ./inbox { Inbox }
import ./shop {
  begin_save, being_written, disk, end_save, file, first_save, following, following_again,
  hide_writers, no_watch, overwrite, point_at, refuse_watches, reports, sent_messages, wait,
  were_sent,
}
import ./ways { Pause, Period, Way, begin_by, real_name, save_by, save_slowly }

with Fs, Disk, Disks, FileInfo, FileControl = disk(),
  Watch = FakeWatch.new(),
  Random = FakeRandom.new(),
  Log = FakeLog.new(),
  Inbox = inbox.Latest(),
  Composer = composer.Sources("OLD", Alphabet(:fourteen))

test "a save is sent at once, whether it's in place or by a rename" {
  following(() => {
    if each(true, false) { overwrite("NEW\n") } else { io.save(file, "NEW\n") }
    wait(30ms)
    expect were_sent(["NEW"])
  })
}

test "an editor may move the old file away first" {
  following(() => {
    io.rename(file, "shop/message~")
    wait(each(0ms, 100ms))
    overwrite("NEW")
    wait(30ms)
    expect were_sent(["NEW"]) and Log.lines.is_empty()
  })
}

test "a half-saved file is never sent, however soon it follows another save" {
  following(() => {
    overwrite("ONE")
    pause = each(0ms, 1ms, 19ms, 30ms)
    wait(pause)
    opened = begin_save(file, "")
    wait(each(0ms, 50ms, 1m))
    opened.add("T")
    wait(each(0ms, 50ms, 1m))
    end_save(opened, "WO")
    wait(5s)
    expect if pause > 20ms { were_sent(["ONE", "TWO"]) } else { were_sent(["TWO"]) }
  })
}

test "another program's close, as by touch, doesn't end a save" {
  following(() => {
    saving = begin_save(file, "12")
    io.open_to_write(file).close()
    wait(each(50ms, 5s))
    end_save(saving, "34")
    wait(30ms)
    expect were_sent(["1234"])
  })
}

test "a file that's renamed into place isn't sent until it has been closed" {
  following(() => {
    saving = begin_save("shop/draft", "12")
    io.rename("shop/draft", file)
    wait(each(50ms, 5s))
    end_save(saving, "34")
    wait(30ms)
    expect were_sent(["1234"])
  })
}

test "a writer that still counts just after its close doesn't delay the text for long" {
  following(() => {
    FileInfo.has_writer_in.answer_next(:yes)
    overwrite("NEW")
    wait(50ms)
    expect were_sent(["NEW"])
  })
}

test "if Linux won't say who's writing, a save that was seen to begin may pause for a minute" {
  hide_writers()
  following(() => {
    saving = begin_save(file, "12")
    if each(false, true) { file_details.chmod(file, 0x1b6) }
    wait(59s)
    end_save(saving, "34")
    wait(30ms)
    expect were_sent(["1234"])
  })
}

test "a change that has no close is shown in the end, even if Linux won't say who's writing" {
  (kind, is_hidden, delay) = each(
    (ChangeKind.written, false, 2s),
    (ChangeKind.written, true, 62s),
    (ChangeKind.created, true, 2s),
    (ChangeKind.events_lost, true, 2s),
    (ChangeKind.metadata_changed, true, 30ms),
  )
  if is_hidden { hide_writers() }
  following(() => {
    Fs.files["shop/message"] = "NEW".bytes
    Watch.after(0s, kind, "shop/message")
    wait(delay)
    expect were_sent(["NEW"])
  })
}

test "a link that's pointed at a file in the middle of its save isn't followed until the end" {
  following(() => {
    saving = begin_save("elsewhere", "12")
    point_at("/here/elsewhere")
    wait(5s)
    end_save(saving, "34")
    wait(3s)
    expect were_sent(["1234"])
  })
}

test "a link is followed to a new file while its old one is still being written" {
  io.save("ticker", "OLD")
  point_at("/here/ticker")
  following(() => {
    ticker = io.open_to_write("ticker")
    io.save("closed", "NEW")
    point_at("/here/closed")
    for _ in 0..10 {
      ticker.add("1")
      wait(500ms)
    }

    expect were_sent(["NEW"])
  })
}

test "an earlier text can be brought back" {
  following(() => {
    for text in ["NEW", "OLD"] {
      overwrite(text)
      wait(30ms)
    }

    expect were_sent(["NEW", "OLD"])
  })
}

test "an empty file blanks the sign, after a second" {
  following(() => {
    overwrite("")
    wait(1030ms)
    expect were_sent([""])
  })
}

test "a save that's slow to empty the file doesn't blank the sign" {
  following(() => {
    overwrite("ONE")
    Fs.files["shop/message"] = []  // The next save has emptied it, and hasn't been reported yet.
    wait(500ms)
    overwrite("TWO")
    wait(30ms)
    expect were_sent(["TWO"])
  })
}

test "the same text isn't sent again, and other files don't matter" {
  following(() => {
    overwrite("OLD")
    io.save("shop/other", "OTHER")
    wait(5s)
    expect were_sent([])
  })
}

test "an edit from before the watch began isn't missed" {
  overwrite("NEW")
  following(() => { expect were_sent(["NEW"]) })
}

test "a change that the system doesn't report is found all the same" {
  following(() => {
    Fs.files["shop/message"] = "NEWER".bytes
    wait(3s)
    expect were_sent(["NEWER"])
  })
}

test "the sign keeps its text while the file or its folder is gone, and says so once" {
  following(() => {
    io.remove_tree(each(file, "shop"))
    wait(1m)
    expect were_sent([]) and Log.lines.size == 1

    io.make_folders("shop")
    overwrite("NEW")
    wait(3s)
    expect were_sent(["NEW"]) and Log.lines.size == 2
  })
}

type WayInShop = Way where it.is_written_in_shop()
data Edit { way: WayInShop, halfway: Pause, afterward: Pause }
type Saves = List<Edit> where it.size <= 6

test "however saves and reads interleave, only whole texts are sent, in order, up to the last" (
  saves: Saves,
  start: Pause,
  has_watch: Bool,
) {
  if not has_watch { refuse_watches() }
  first = first_save()
  simulate(
    only: [],
    () => tasks.cancel_when(
      () => {
        wait(start.time)
        for number, save in saves {
          save_slowly(save.way, number, save.halfway.time)
          wait(save.afterward.time)
        }

        wait(1m)
      },
      () => run(file, :message, :fourteen, first),
    ),
  )

  whole = List.filled_by(saves.size, number => glyphs.encode(Alphabet(:fourteen), "{number}34"))
  sent = sent_messages()
  expect sent == whole.filter(text => sent.has(text))
  expect sent.last() == whole.last()
}

type Noise = silence | neighbor_saved | folder_touched | former_file_saved | former_file_kept_open

fn make_noise(noise: Noise, folder: Path) {
  match noise {
    :silence => {}
    :neighbor_saved => io.save("{folder}/neighbor", "OTHER")
    :folder_touched => file_details.chmod(folder, 0x1ed)
    :former_file_saved => io.save("{folder}/text", "OTHER")
    :former_file_kept_open => io.open_to_write("{folder}/text").add("OTHER")
  }
}

test "however the text is changed, it's sent within seconds, whatever goes on beside it" {
  way = each(Way.in_place, :relinked_elsewhere, :moved_in, :upper_folder_replaced)
  noise = each(Noise.all)

  // A file that's overwritten is still the message, so there's no former one.
  if way is :in_place and noise is :former_file_saved | :former_file_kept_open { return }

  if each(false, true) { refuse_watches() }
  (text, interval) = (each("NEW", ""), each(10ms, 500ms, 1500ms))
  io.make_folders("signs/today")
  io.save("signs/today/text", "OLD")
  point_at("/here/signs/today/text")
  following(() => {
    save_by(way, text)
    former_folder: Path = if way is :upper_folder_replaced {
      "retired/today"
    } else {
      "signs/today"
    }

    for _ in 0..4500 / interval.ms() {
      make_noise(noise, former_folder)
      wait(interval)
    }

    expect were_sent([text])
  })
}

// Loses what a folder's watch has to say, or only claims to, as a full queue does.
type OverflowingWatch { loses_all: Bool }

OverflowingWatch is Watch {
  fn open(self) -> Watch.open { Watch.open() }
  fn add(self, w: Watcher, path: Path) -> Watch.add { Watch.add(w, path) }
  fn add_tree(self, w: Watcher, path: Path) -> Watch.add_tree { Watch.add_tree(w, path) }
  fn remove(self, w: Watcher, id: Int) -> Watch.remove { Watch.remove(w, id) }
  fn close(self, w: Watcher) { Watch.close(w) }

  fn read(self, w: Watcher) -> Watch.read {
    outcome = Watch.read(w)
    :ok(batch) = outcome else return outcome
    if batch.all(change => change.name.is_empty()) { return outcome }
    lost = [Change { id: -1, kind: :events_lost }]
    :ok(if @loses_all { lost } else { batch + lost })
  }
}

fn following_with_losses(loses_all: Bool, story: fn() fails io.Error) {
  with Watch = OverflowingWatch { loses_all } { following(story) }
}

test "however much the folder's watch loses, a save is sent in 3 s, whole and with nothing said" {
  set_time_limit(120s)
  (way, halfway, is_hidden) = (
    each(Way.all.filter(one => one.is_written_in_shop())),
    each(Pause.instant, :settled, :long),
    each(false, true),
  )
  (interval, loses_all) = (each(15ms, 700ms), each(false, true))

  // README.md's limits: these can't be told from a finished save if Linux won't say who's writing.
  if is_hidden and way is :touched_halfway | :renamed_halfway { return }
  if is_hidden and way is :made_again and halfway is :long and loses_all { return }

  if is_hidden { hide_writers() }
  tasks.cancel_when(
    () => following_with_losses(
      loses_all,
      () => for number in 1..=2 {
        save_slowly(way, number, halfway.time)
        wait(3s)
        expect were_sent(["134", "234"][..number]) and Log.lines.is_empty()
      },
    ),
    () => while tasks.sleep(interval) is :woke { Watch.after(0s, :written, "shop/other") },
  )

  expect (text_file.has_writer(file) is none) == is_hidden
}

type RepeatableWay = Way where it.is_repeatable()
type Afterthought = nothing | time_set | mode_set

// Saves a count in these ways, in turn, and expects the sign never to be three seconds behind.
fn count_along(ways: [(RepeatableWay, Afterthought)], period: Duration, gap: Duration) {
  following(() => {
    start = Clock.monotonic()
    var texts = List<List<glyphs.Glyph>>()
    saves = 8000 / period.ms()
    for round in 0..=saves + 3000 / period.ms() {
      if round < saves {
        (way, afterthought) = ways[round % ways.size]
        save_by(way, "{2001 + round}", gap)
        texts.push(glyphs.encode(Alphabet(:fourteen), "{2001 + round}"))
        target = real_name()
        match afterthought {
          :nothing => {}
          :time_set => Watch.after(1ms, :written, target)
          :mode_set => file_details.chmod(system.any_path(target), 0x1b6)
        }
      }

      // Before the next round, the sign has to have caught up with every save that will be 3 s old.
      wait(start + period * (round + 1) - Clock.monotonic())
      due = min(round + 2 - 3000.ceil_div(period.ms()), saves)
      sent = sent_messages()
      expect sent == texts.filter(text => sent.has(text))
      if due > 0 {
        expect sent.last() is some(shown) and texts[due - 1..].has(shown)
      }
    }

    expect reports().is_empty()
  })
}

test "however a save is made, and however often, the sign counts along" {
  set_time_limit(120s)
  (way, afterthought) = (each(Way.all.filter(one => one.is_repeatable())), each(Afterthought.all))
  count_along([(way, afterthought)], each(Period.all).time, each(0ms, 2ms, 50ms))
}

type FewWays = List<(RepeatableWay, Afterthought)> where 1 <= it.size <= 4

test "the sign counts along with any mixture of ways to save" (
  ways: FewWays,
  period: Period,
  has_watch: Bool,
) {
  if not has_watch { refuse_watches() }
  count_along(ways, period.time, 2ms)
}

test "a file that's cut short by its name, with no close, is left for a second in case more follows" {
  following(() => {
    save_by(:never_closed, "12")
    wait(990ms)
    overwrite("1234")
    wait(3s)
    expect were_sent(["1234"])
  })
}

test "a save that's held open is reported once, after 5 to 7 s, and so is the next one" {
  following(() => {
    var texts = List<Text>(), log = List<Text>()
    for text in ["2222", "3333", "3333"] {
      saving = begin_save(file, text)
      wait(4999ms)
      expect Log.lines == log

      log.push(being_written)
      wait(2s)
      expect Log.lines == log
      wait(13s)
      expect Log.lines == log and were_sent(texts.map(sent => sent[..]))

      saving.close()
      wait(30ms)
      texts.push_unique(text)
      log.push(following_again)
      expect Log.lines == log and were_sent(texts.map(sent => sent[..]))
    }
  })
}

test "nothing is said of a save that ends in time, or of a file that's open but unchanged" {
  following(() => {
    saving = begin_save(file, "12")
    wait(each(2s, 4900ms))
    end_save(saving, "34")
    wait(30ms)
    expect were_sent(["1234"])

    holder = io.open_to_write(file)
    if each(false, true) {
      file_details.chmod(file, 0x1b6)
      io.open_to_write(file).close()
      Watch.after(0s, :events_lost, "shop/message")
    }

    wait(10s)
    holder.close()
    wait(10s)
    expect were_sent(["1234"]) and Log.lines.is_empty()
  })
}

test "a file that never rests is reported once, counting from its first change" {
  following(() => {
    for round in 1..=22 {
      saving = begin_save(file, "")
      wait(450ms)
      end_save(saving, "2222")
      if 450ms * round < 5s { expect Log.lines.is_empty() }
      if 450ms * round > 6500ms { expect Log.lines == [being_written] }
    }

    expect were_sent([])
    wait(30ms)
    expect were_sent(["2222"]) and Log.lines == [being_written, following_again]
  })
}

test "whole saves, four times a second, all appear and nothing is said" {
  following(() => {
    for number in 1..=40 {
      overwrite("{number}")
      wait(250ms)
      expect Inbox.put.calls.size == number
    }

    wait(10s)
    expect Log.lines.is_empty()
  })
}

test "a file that's open when the follower starts is only reported if it has changed" {
  first = first_save()
  is_changed = each(false, true)
  holder = io.open_to_write(file)
  if is_changed { holder.add("ER") }
  tasks.cancel_when(() => wait(7s), () => run(file, :message, :fourteen, first))
  expect Log.lines == if is_changed { [being_written] } else { [] }
}

test "a change that leaves the size and the time as they were is reported too" {
  following(() => {
    holder = io.open_to_write(file)
    if each(false, true) {
      Watch.after(0s, :written, "shop/message")
    } else {
      Fs.read.answer_next(:ok("NEW\n".bytes))
      io.open_to_write(file).close()
    }

    wait(7s)
    expect Log.lines == [being_written]
    holder.close()
  })
}

test "a file that changes while it's read is only being saved, so nothing is said" {
  following(() => {
    Fs.read.answer_next(:failed(:changed))
    overwrite("NEW")
    wait(3s)
    expect were_sent(["NEW"]) and Log.lines.is_empty()
  })
}

test "a file that comes back and is kept open is reported as that, and not as missing" {
  following(() => {
    io.remove(file)
    wait(1m)
    saving = begin_save(file, "12")
    wait(4999ms)
    expect Log.lines.size == 1
    wait(2s)
    end_save(saving, "34")
    wait(30ms)
    expect Log.lines[1..] == [being_written, following_again]
  })
}

type QuickWay = Way where it is :in_place | :renamed
type OpenWay = Way where it is :in_place | :relinked_halfway

// What happens in the shop. A save that's left open goes as far as halfway.
type Action =
  | saved(QuickWay)
  | left_open(OpenWay)
  | opened_unchanged
  | closed
  | written_unreported
  | removed
  | watches_refused
  | watches_allowed

table Gap   | time: Duration {
  unsettled | 10ms
  brief     | 450ms
  checked   | 1500ms
  long      | 4s
  overdue   | 8s
}

data Step { action: Action, afterward: Gap }
type Steps = List<Step> where it.size <= 8

// Returns whether the message file was changed. `held` is the file that's being kept open.
fn act(action: Action, text: Str, edit held: io.File?) -> Bool {
  if action is :opened_unchanged | :written_unreported | :removed and not io.exists(file) {
    return false
  }

  if action is :left_open(_) | :closed {
    if held.take() is some(opened) { opened.close() }
  }

  match action {
    :saved(way) => save_by(way, text)
    :left_open(way) => held = begin_by(way, text)
    :opened_unchanged => if held is none { held = io.open_to_write(file) }
    :closed => {}
    :written_unreported => Fs.files[real_name()] = text.bytes
    :removed => io.remove(file)
    :watches_refused => refuse_watches()
    :watches_allowed => Fs.max_watches = none
  }

  action is not :opened_unchanged | :closed | :watches_refused | :watches_allowed
}

// Someone who makes edits, and looks at the sign and the log ten times a second. Each edit's text
// is longer than the one before, so a text's size says which edits it has caught up with.
type Shopkeeper { unseen_edits: List<(Int, MonotonicTime)> = [], lines_seen: Int = 0 }

fn Shopkeeper.waited(self) -> Duration {
  @unseen_edits.first().map(((_, made)) => Clock.monotonic() - made) else 0s
}

fn Shopkeeper.look_on(edit self, time: Duration) {
  is_saved = io.exists(file) and text_file.has_writer(file) == false
  last_action = Clock.monotonic()
  for _ in 0..time.ms().ceil_div(100) {
    wait(min(time, 100ms))
    for at in @lines_seen..Log.lines.size {
      expect Log.lines[at] != being_written or @waited() >= 5s
      expect at == 0 or Log.lines[at] != Log.lines[at - 1]
    }

    @lines_seen = Log.lines.size
    shown_size = Inbox.put.calls.last()?.args.message.size else 0
    @unseen_edits.retain(((size, _)) => size > shown_size)
    has_reason = Log.lines.last_where(line => line != no_watch) is some(latest)
      and latest.ends_with("so the sign keeps its text")

    if @unseen_edits.is_empty() {
      expect not has_reason
    } else {
      expect has_reason or @waited() < 7s
    }

    if is_saved and Clock.monotonic() - last_action >= 3s { expect @unseen_edits.is_empty() }
  }
}

test "any save is shown in 3 s, and any other edit reported in 7 s, with no false alarm" (
  steps: Steps,
  has_watch: Bool,
) {
  if not has_watch { refuse_watches() }
  following(() => {
    var shopkeeper = Shopkeeper {}, held: io.File? = none
    for number, step in steps {
      (size, start) = (number + 5, Clock.monotonic())
      if act(step.action, "8".repeat(size), edit held) {
        shopkeeper.unseen_edits.push((size, start))
      }

      shopkeeper.look_on(step.afterward.time)
    }

    shopkeeper.look_on(8s)
  })
}

test "with no watch, saves appear within 3 s, and the lack of one is reported once" {
  refuse_watches()
  following(() => {
    overwrite("2222")
    wait(3s)
    expect were_sent(["2222"])

    wait(10s)
    io.save(file, "3333")
    wait(3s)
    expect were_sent(["2222", "3333"]) and Log.lines == [no_watch]
  })
}

test "with no watch, a slow save is reported and shown whole, and a watch is used once it can be" {
  refuse_watches()
  following(() => {
    wait(each(0ms, 10ms, 500ms, 990ms))
    saving = begin_save(file, "12")
    wait(4999ms)
    expect Log.lines == [no_watch]
    wait(2s)
    expect Log.lines == [no_watch, being_written]
    wait(3s)
    end_save(saving, "34")
    wait(3s)
    expect were_sent(["1234"])

    Fs.max_watches = none
    wait(3s)
    overwrite("NEW")
    wait(30ms)
    expect were_sent(["1234", "NEW"]) and Log.lines == [no_watch, being_written, following_again]
  })
}

type WatchFault = no_watches_left | no_watchers_left | folder_unreadable | watch_fails

test "however the watch fails, saves appear, and only the lack of a watch is reported" {
  fault = each(WatchFault.all)
  for _ in 0..20 {
    match fault {
      :no_watches_left => refuse_watches()
      :no_watchers_left => Watch.open.answer_next(:failed(:too_many))
      :folder_unreadable => Watch.add.answer_next(:failed(:denied))
      :watch_fails => Watch.read.answer_next(:failed(:other))
    }
  }

  following(() => {
    overwrite("NEW")
    wait(3s)
    expect were_sent(["NEW"])
    wait(1m)
    expect Log.lines == [no_watch]
  })
}

test "with no watch, saves keep appearing, even if they come in step with the checks" {
  refuse_watches()
  (writing, resting) = each((0ms, 250ms), (500ms, 500ms), (800ms, 200ms), (1500ms, 500ms))
  following(() => {
    wait(each(5ms, 300ms, 700ms))
    for number in 1..=20 {
      saving = begin_save(file, "")
      wait(writing)
      end_save(saving, "{number}")
      wait(resting)
      expect Inbox.put.calls.size >= ((writing + resting) * number).ms() / 3000
    }

    expect Log.lines == [no_watch]
  })
}

test "with no watch, a save appears in 3 s, even if it's empty or Linux won't say who's writing" {
  refuse_watches()
  if each(false, true) { hide_writers() }
  text = each("1234", "")
  following(() => {
    wait(50ms * each(0..24))
    saving = begin_save(file, "12")
    wait(990ms)
    saving.resize(0)
    end_save(saving, text)
    wait(3s)
    expect were_sent([text]) and Log.lines == [no_watch]
  })
}

test "with no watch, a save that keeps the size and the time appears, and only as a whole" {
  refuse_watches()
  following(() => {
    modified = (io.stat(file) else panic("it exists")).modified
    overwrite("NEW\n")
    file_details.set_times(file, modified, modified)
    if each(false, true) { Fs.read.answer_next(:ok("NE".bytes)) }
    wait(3s)
    expect were_sent(["NEW"])
  })
}

test "with no watch, nothing is said of a file that's open but unchanged, or briefly moved aside" {
  refuse_watches()
  following(() => {
    holder = io.open_to_write(file)
    wait(10s)
    holder.close()
    wait(10ms * each(0..100))
    io.rename(file, "shop/message~")
    wait(100ms)
    overwrite("NEW")
    wait(3s)
    expect were_sent(["NEW"]) and Log.lines == [no_watch]
  })
}

test "with no watch, a missing file is reported once, and the lack of a watch isn't repeated" {
  refuse_watches()
  following(() => {
    io.remove_tree(each(file, "shop"))
    wait(3s)
    missing: Text = `refresher: "shop/message": no such file or folder, so the sign keeps its text`
    expect Log.lines == [no_watch, missing]

    wait(1m)
    io.make_folders("shop")
    overwrite("NEW")
    wait(3s)
    expect were_sent(["NEW"]) and Log.lines == [no_watch, missing, following_again]
  })
}

test "a watch that's regained and lost again isn't reported twice" {
  refuse_watches()
  following(() => {
    Fs.max_watches = none
    wait(3s)
    refuse_watches()
    io.save("elsewhere", "NEW")
    point_at("/here/elsewhere")
    wait(3s)
    expect were_sent(["NEW"]) and Log.lines == [no_watch]
  })
}

test "a file that's too large is reported once, and the next save is only shown whole" {
  (has_watch, is_hidden) = each((true, false), (true, true), (false, false))
  if not has_watch { refuse_watches() }
  if is_hidden { hide_writers() }
  following(() => {
    overwrite("2".repeat(100_001))
    wait(each(1500ms, 2500ms, 1m))
    saving = begin_save(file, "12")
    wait(3s)
    end_save(saving, "34")
    wait(3s)
    expect were_sent(["1234"])
    expect reports() == [
      `refresher: "shop/message": it's larger than 100,000 bytes, so the sign keeps its text`,
      following_again,
    ]
  })
}

test "a file that goes missing for a moment just as its save is confirmed isn't reported" {
  following(() => {
    overwrite("NEW")
    wait(10ms)
    Disk.real_path.answer_next(:failed(:missing))
    wait(50ms)
    expect were_sent(["NEW"]) and Log.lines.is_empty()
  })
}

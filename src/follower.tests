import clock { FakeRandom }
import file_details
import system { Disks, FakeDisk, FakeLog }
import unix { Change, ChangeKind, FakeWatch, Watch, Watcher }
import ./composer { Composer }
import ./glyph_file { Alphabet }
import ./glyphs
import ./inbox { Inbox }
import ./shop {
  being_written, begin_save, disk, end_save, file, first_save, following, following_again,
  following_both, glyph_path, hide_writers, no_watch, overwrite, point_at, refuse_watches, reports,
  save_and_wait, sent_messages, wait, were_sent,
}
import ./startup
import ./ways { Pause, Period, Way, begin_by, real_name, save_by, save_slowly }

with Fs, Disk, Disks, FileInfo, FileControl = disk(),
  Watch = FakeWatch.new(),
  Random = FakeRandom.new(),
  Log = FakeLog.new(),
  Inbox = inbox.Latest(),
  Composer = composer.Sources("OLD", Alphabet(:fourteen))

test "a save is sent at once, whether it's in place or by a rename" {
  following(() => {
    if each(true, false) { overwrite("NEW\n") } else { io.save(file, "NEW\n") }
    wait(30ms)
    expect were_sent(["NEW"])
  })
}

test "an editor may move the old file away first" {
  following(() => {
    io.rename(file, "shop/message~")
    wait(each(0ms, 100ms))
    overwrite("NEW")
    wait(30ms)
    expect were_sent(["NEW"]) and Log.lines.is_empty()
  })
}

test "a half-saved file is never sent, however soon it follows another save" {
  following(() => {
    overwrite("ONE")
    pause = each(0ms, 1ms, 19ms, 30ms)
    wait(pause)
    opened = begin_save(file, "")
    wait(each(0ms, 50ms, 1m))
    opened.add("T")
    wait(each(0ms, 50ms, 1m))
    end_save(opened, "WO")
    wait(5s)
    expect if pause > 20ms { were_sent(["ONE", "TWO"]) } else { were_sent(["TWO"]) }
  })
}

test "another program's close, as by touch, doesn't end a save" {
  following(() => {
    saving = begin_save(file, "12")
    io.open_to_write(file).close()
    wait(each(50ms, 5s))
    end_save(saving, "34")
    wait(30ms)
    expect were_sent(["1234"])
  })
}

test "a file that's renamed into place isn't sent until it has been closed" {
  following(() => {
    saving = begin_save("shop/draft", "12")
    io.rename("shop/draft", file)
    wait(each(50ms, 5s))
    end_save(saving, "34")
    wait(30ms)
    expect were_sent(["1234"])
  })
}

test "a writer that still counts just after its close doesn't delay the text for long" {
  following(() => {
    FileInfo.has_writer_in.answer_next(:yes)
    overwrite("NEW")
    wait(50ms)
    expect were_sent(["NEW"])
  })
}

test "if Linux won't say who's writing, a save that was seen to begin may pause for a minute" {
  hide_writers()
  following(() => {
    saving = begin_save(file, "12")
    if each(false, true) { file_details.chmod(file, 0x1b6) }
    wait(59s)
    end_save(saving, "34")
    wait(30ms)
    expect were_sent(["1234"])
  })
}

test "a change that has no close is shown in the end, even if Linux won't say who's writing" {
  (kind, is_hidden, delay) = each(
    (ChangeKind.written, false, 2s),
    (ChangeKind.written, true, 62s),
    (ChangeKind.created, true, 2s),
    (ChangeKind.events_lost, true, 2s),
    (ChangeKind.metadata_changed, true, 30ms),
  )
  if is_hidden { hide_writers() }
  following(() => {
    Fs.files["shop/message"] = "NEW".bytes
    Watch.after(0s, kind, "shop/message")
    wait(delay)
    expect were_sent(["NEW"])
  })
}

test "a link that's pointed at a file in the middle of its save isn't followed until the end" {
  following(() => {
    saving = begin_save("elsewhere", "12")
    point_at("/here/elsewhere")
    wait(5s)
    end_save(saving, "34")
    wait(3s)
    expect were_sent(["1234"])
  })
}

test "a link is followed to a new file while its old one is still being written" {
  io.save("ticker", "OLD")
  point_at("/here/ticker")
  following(() => {
    ticker = io.open_to_write("ticker")
    io.save("closed", "NEW")
    point_at("/here/closed")
    for _ in 0..10 {
      ticker.add("1")
      wait(500ms)
    }

    expect were_sent(["NEW"])
  })
}

test "an earlier text can be brought back" {
  following(() => {
    for text in ["NEW", "OLD"] {
      overwrite(text)
      wait(30ms)
    }

    expect were_sent(["NEW", "OLD"])
  })
}

test "an empty file blanks the sign, after a second" {
  following(() => {
    overwrite("")
    wait(1030ms)
    expect were_sent([""])
  })
}

test "a save that's slow to empty the file doesn't blank the sign" {
  following(() => {
    overwrite("ONE")
    Fs.files["shop/message"] = []  // The next save has emptied it, and hasn't been reported yet.
    wait(500ms)
    overwrite("TWO")
    wait(30ms)
    expect were_sent(["TWO"])
  })
}

test "the same text isn't sent again, and other files don't matter" {
  following(() => {
    overwrite("OLD")
    io.save("shop/other", "OTHER")
    wait(5s)
    expect were_sent([])
  })
}

test "an edit from before the watch began isn't missed" {
  overwrite("NEW")
  following(() => { expect were_sent(["NEW"]) })
}

test "a change that the system doesn't report is found all the same" {
  following(() => {
    Fs.files["shop/message"] = "NEWER".bytes
    wait(3s)
    expect were_sent(["NEWER"])
  })
}

test "the sign keeps its text while the file or its folder is gone, and says so once" {
  following(() => {
    io.remove_tree(each(file, "shop"))
    wait(1m)
    expect were_sent([]) and Log.lines.size == 1

    io.make_folders("shop")
    overwrite("NEW")
    wait(3s)
    expect were_sent(["NEW"]) and Log.lines.size == 2
  })
}

type WayInShop = Way where it.is_written_in_shop()
data Edit { way: WayInShop, halfway: Pause, afterward: Pause }
type Saves = List<Edit> where it.size <= 6

test "however saves and reads interleave, only whole texts are sent, in order, up to the last" (
  saves: Saves,
  start: Pause,
  has_watch: Bool,
) {
  if not has_watch { refuse_watches() }
  first = first_save()
  simulate(
    only: [],
    () => tasks.cancel_when(
      () => {
        wait(start.time)
        for number, save in saves {
          save_slowly(save.way, number, save.halfway.time)
          wait(save.afterward.time)
        }

        wait(1m)
      },
      () => run(file, :message, :fourteen, first),
    ),
  )

  whole = List.filled_by(saves.size, number => glyphs.encode(Alphabet(:fourteen), "{number}34"))
  sent = sent_messages()
  expect sent == whole.filter(text => sent.has(text))
  expect sent.last() == whole.last()
}

type Noise = silence | neighbor_saved | folder_touched | former_file_saved | former_file_kept_open

fn make_noise(noise: Noise, folder: Path) {
  match noise {
    :silence => {}
    :neighbor_saved => io.save("{folder}/neighbor", "OTHER")
    :folder_touched => file_details.chmod(folder, 0x1ed)
    :former_file_saved => io.save("{folder}/text", "OTHER")
    :former_file_kept_open => io.open_to_write("{folder}/text").add("OTHER")
  }
}

test "however the text is changed, it's sent within seconds, whatever goes on beside it" {
  way = each(Way.in_place, :relinked_elsewhere, :moved_in, :upper_folder_replaced)
  noise = each(Noise.all)

  // A file that's overwritten is still the message, so there's no former one.
  if way is :in_place and noise is :former_file_saved | :former_file_kept_open { return }

  if each(false, true) { refuse_watches() }
  (text, interval) = (each("NEW", ""), each(10ms, 500ms, 1500ms))
  io.make_folders("signs/today")
  io.save("signs/today/text", "OLD")
  point_at("/here/signs/today/text")
  following(() => {
    save_by(way, text)
    former_folder: Path = if way is :upper_folder_replaced {
      "retired/today"
    } else {
      "signs/today"
    }

    for _ in 0..4500 / interval.ms() {
      make_noise(noise, former_folder)
      wait(interval)
    }

    expect were_sent([text])
  })
}

// Loses what a folder's watch has to say, or only claims to, as a full queue does.
type OverflowingWatch { loses_all: Bool }

OverflowingWatch is Watch {
  fn open(self) -> Watch.open { Watch.open() }
  fn add(self, w: Watcher, path: Path) -> Watch.add { Watch.add(w, path) }
  fn add_tree(self, w: Watcher, path: Path) -> Watch.add_tree { Watch.add_tree(w, path) }
  fn remove(self, w: Watcher, id: Int) -> Watch.remove { Watch.remove(w, id) }
  fn close(self, w: Watcher) { Watch.close(w) }

  fn read(self, w: Watcher) -> Watch.read {
    outcome = Watch.read(w)
    :ok(batch) = outcome else return outcome
    if batch.all(change => change.name.is_empty()) { return outcome }
    lost = [Change { id: -1, kind: :events_lost }]
    :ok(if @loses_all { lost } else { batch + lost })
  }
}

fn following_with_losses(loses_all: Bool, story: fn() fails io.Error) {
  with Watch = OverflowingWatch { loses_all } { following(story) }
}

test "however much the folder's watch loses, a save is sent in 3 s, whole and with nothing said" {
  set_time_limit(120s)
  (way, halfway, is_hidden) = (
    each(Way.all.filter(one => one.is_written_in_shop())),
    each(Pause.instant, :settled, :long),
    each(false, true),
  )
  (interval, loses_all) = (each(15ms, 700ms), each(false, true))

  // README.md's limits: these can't be told from a finished save if Linux won't say who's writing.
  if is_hidden and way is :touched_halfway | :renamed_halfway { return }
  if is_hidden and way is :made_again and halfway is :long and loses_all { return }

  if is_hidden { hide_writers() }
  tasks.cancel_when(
    () => following_with_losses(
      loses_all,
      () => for number in 1..=2 {
        save_slowly(way, number, halfway.time)
        wait(3s)
        expect were_sent(["134", "234"][..number]) and Log.lines.is_empty()
      },
    ),
    () => while tasks.sleep(interval) is :woke { Watch.after(0s, :written, "shop/other") },
  )

  expect (text_file.has_writer(file) is none) == is_hidden
}

type RepeatableWay = Way where it.is_repeatable()
type Afterthought = nothing | time_set | mode_set

// Saves a count in these ways, in turn, and expects the sign never to be three seconds behind.
fn count_along(ways: [(RepeatableWay, Afterthought)], period: Duration, gap: Duration) {
  following(() => {
    start = Clock.monotonic()
    var texts = List<List<glyphs.Glyph>>()
    saves = 8000 / period.ms()
    for round in 0..=saves + 3000 / period.ms() {
      if round < saves {
        (way, afterthought) = ways[round % ways.size]
        save_by(way, "{2001 + round}", gap)
        texts.push(glyphs.encode(Alphabet(:fourteen), "{2001 + round}"))
        target = real_name()
        match afterthought {
          :nothing => {}
          :time_set => Watch.after(1ms, :written, target)
          :mode_set => file_details.chmod(system.any_path(target), 0x1b6)
        }
      }

      // Before the next round, the sign has to have caught up with every save that will be 3 s old.
      wait(start + period * (round + 1) - Clock.monotonic())
      due = min(round + 2 - 3000.ceil_div(period.ms()), saves)
      sent = sent_messages()
      expect sent == texts.filter(text => sent.has(text))
      if due > 0 {
        expect sent.last() is some(shown) and texts[due - 1..].has(shown)
      }
    }

    expect reports().is_empty()
  })
}

test "however a save is made, and however often, the sign counts along" {
  set_time_limit(120s)
  (way, afterthought) = (each(Way.all.filter(one => one.is_repeatable())), each(Afterthought.all))
  count_along([(way, afterthought)], each(Period.all).time, each(0ms, 2ms, 50ms))
}

type FewWays = List<(RepeatableWay, Afterthought)> where 1 <= it.size <= 4

test "the sign counts along with any mixture of ways to save" (
  ways: FewWays,
  period: Period,
  has_watch: Bool,
) {
  if not has_watch { refuse_watches() }
  count_along(ways, period.time, 2ms)
}

test "a file that's cut short by its name, with no close, is left for a second in case more follows" {
  following(() => {
    save_by(:never_closed, "12")
    wait(990ms)
    overwrite("1234")
    wait(3s)
    expect were_sent(["1234"])
  })
}

test "a save that's held open is reported once, after 5 to 7 s, and so is the next one" {
  following(() => {
    var texts = List<Text>(), log = List<Text>()
    for text in ["2222", "3333", "3333"] {
      saving = begin_save(file, text)
      wait(4999ms)
      expect Log.lines == log

      log.push(being_written)
      wait(2s)
      expect Log.lines == log
      wait(13s)
      expect Log.lines == log and were_sent(texts.map(sent => sent[..]))

      saving.close()
      wait(30ms)
      texts.push_unique(text)
      log.push(following_again)
      expect Log.lines == log and were_sent(texts.map(sent => sent[..]))
    }
  })
}

test "nothing is said of a save that ends in time, or of a file that's open but unchanged" {
  following(() => {
    saving = begin_save(file, "12")
    wait(each(2s, 4900ms))
    end_save(saving, "34")
    wait(30ms)
    expect were_sent(["1234"])

    holder = io.open_to_write(file)
    if each(false, true) {
      file_details.chmod(file, 0x1b6)
      io.open_to_write(file).close()
      Watch.after(0s, :events_lost, "shop/message")
    }

    wait(10s)
    holder.close()
    wait(10s)
    expect were_sent(["1234"]) and Log.lines.is_empty()
  })
}

test "a file that never rests is reported once, counting from its first change" {
  following(() => {
    for round in 1..=22 {
      saving = begin_save(file, "")
      wait(450ms)
      end_save(saving, "2222")
      if 450ms * round < 5s { expect Log.lines.is_empty() }
      if 450ms * round > 6500ms { expect Log.lines == [being_written] }
    }

    expect were_sent([])
    wait(30ms)
    expect were_sent(["2222"]) and Log.lines == [being_written, following_again]
  })
}

test "whole saves, four times a second, all appear and nothing is said" {
  following(() => {
    for number in 1..=40 {
      overwrite("{number}")
      wait(250ms)
      expect Inbox.put.calls.size == number
    }

    wait(10s)
    expect Log.lines.is_empty()
  })
}

test "a file that's open when the follower starts is only reported if it has changed" {
  first = first_save()
  is_changed = each(false, true)
  holder = io.open_to_write(file)
  if is_changed { holder.add("ER") }
  tasks.cancel_when(() => wait(7s), () => run(file, :message, :fourteen, first))
  expect Log.lines == if is_changed { [being_written] } else { [] }
}

test "a change that leaves the size and the time as they were is reported too" {
  following(() => {
    holder = io.open_to_write(file)
    if each(false, true) {
      Watch.after(0s, :written, "shop/message")
    } else {
      Fs.read.answer_next(:ok("NEW\n".bytes))
      io.open_to_write(file).close()
    }

    wait(7s)
    expect Log.lines == [being_written]
    holder.close()
  })
}

test "a file that changes while it's read is only being saved, so nothing is said" {
  following(() => {
    Fs.read.answer_next(:failed(:changed))
    overwrite("NEW")
    wait(3s)
    expect were_sent(["NEW"]) and Log.lines.is_empty()
  })
}

test "a file that comes back and is kept open is reported as that, and not as missing" {
  following(() => {
    io.remove(file)
    wait(1m)
    saving = begin_save(file, "12")
    wait(4999ms)
    expect Log.lines.size == 1
    wait(2s)
    end_save(saving, "34")
    wait(30ms)
    expect Log.lines[1..] == [being_written, following_again]
  })
}

type QuickWay = Way where it is :in_place | :renamed
type OpenWay = Way where it is :in_place | :relinked_halfway

// What happens in the shop. A save that's left open goes as far as halfway.
type Action =
  | saved(QuickWay)
  | left_open(OpenWay)
  | opened_unchanged
  | closed
  | written_unreported
  | removed
  | watches_refused
  | watches_allowed

table Gap   | time: Duration {
  unsettled | 10ms
  brief     | 450ms
  checked   | 1500ms
  long      | 4s
  overdue   | 8s
}

data Step { action: Action, afterward: Gap }
type Steps = List<Step> where it.size <= 8

// Returns whether the message file was changed. `held` is the file that's being kept open.
fn act(action: Action, text: Str, edit held: io.File?) -> Bool {
  if action is :opened_unchanged | :written_unreported | :removed and not io.exists(file) {
    return false
  }

  if action is :left_open(_) | :closed {
    if held.take() is some(opened) { opened.close() }
  }

  match action {
    :saved(way) => save_by(way, text)
    :left_open(way) => held = begin_by(way, text)
    :opened_unchanged => if held is none { held = io.open_to_write(file) }
    :closed => {}
    :written_unreported => Fs.files[real_name()] = text.bytes
    :removed => io.remove(file)
    :watches_refused => refuse_watches()
    :watches_allowed => Fs.max_watches = none
  }

  action is not :opened_unchanged | :closed | :watches_refused | :watches_allowed
}

// Someone who makes edits, and looks at the sign and the log ten times a second. Each edit's text
// is longer than the one before, so a text's size says which edits it has caught up with.
type Shopkeeper { unseen_edits: List<(Int, MonotonicTime)> = [], lines_seen: Int = 0 }

fn Shopkeeper.waited(self) -> Duration {
  @unseen_edits.first().map(((_, made)) => Clock.monotonic() - made) else 0s
}

fn Shopkeeper.look_on(edit self, time: Duration) {
  is_saved = io.exists(file) and text_file.has_writer(file) == false
  last_action = Clock.monotonic()
  for _ in 0..time.ms().ceil_div(100) {
    wait(min(time, 100ms))
    for at in @lines_seen..Log.lines.size {
      expect Log.lines[at] != being_written or @waited() >= 5s
      expect at == 0 or Log.lines[at] != Log.lines[at - 1]
    }

    @lines_seen = Log.lines.size
    shown_size = Inbox.put.calls.last()?.args.message.size else 0
    @unseen_edits.retain(((size, _)) => size > shown_size)
    has_reason = Log.lines.last_where(line => line != no_watch) is some(latest)
      and latest.ends_with("so the sign keeps its text")

    if @unseen_edits.is_empty() {
      expect not has_reason
    } else {
      expect has_reason or @waited() < 7s
    }

    if is_saved and Clock.monotonic() - last_action >= 3s { expect @unseen_edits.is_empty() }
  }
}

test "any save is shown in 3 s, and any other edit reported in 7 s, with no false alarm" (
  steps: Steps,
  has_watch: Bool,
) {
  if not has_watch { refuse_watches() }
  following(() => {
    var shopkeeper = Shopkeeper {}, held: io.File? = none
    for number, step in steps {
      (size, start) = (number + 5, Clock.monotonic())
      if act(step.action, "8".repeat(size), edit held) {
        shopkeeper.unseen_edits.push((size, start))
      }

      shopkeeper.look_on(step.afterward.time)
    }

    shopkeeper.look_on(8s)
  })
}

test "with no watch, saves appear within 3 s, and the lack of one is reported once" {
  refuse_watches()
  following(() => {
    overwrite("2222")
    wait(3s)
    expect were_sent(["2222"])

    wait(10s)
    io.save(file, "3333")
    wait(3s)
    expect were_sent(["2222", "3333"]) and Log.lines == [no_watch]
  })
}

test "with no watch, a slow save is reported and shown whole, and a watch is used once it can be" {
  refuse_watches()
  following(() => {
    wait(each(0ms, 10ms, 500ms, 990ms))
    saving = begin_save(file, "12")
    wait(4999ms)
    expect Log.lines == [no_watch]
    wait(2s)
    expect Log.lines == [no_watch, being_written]
    wait(3s)
    end_save(saving, "34")
    wait(3s)
    expect were_sent(["1234"])

    Fs.max_watches = none
    wait(3s)
    overwrite("NEW")
    wait(30ms)
    expect were_sent(["1234", "NEW"]) and Log.lines == [no_watch, being_written, following_again]
  })
}

type WatchFault = no_watches_left | no_watchers_left | folder_unreadable | watch_fails

test "however the watch fails, saves appear, and only the lack of a watch is reported" {
  fault = each(WatchFault.all)
  for _ in 0..20 {
    match fault {
      :no_watches_left => refuse_watches()
      :no_watchers_left => Watch.open.answer_next(:failed(:too_many))
      :folder_unreadable => Watch.add.answer_next(:failed(:denied))
      :watch_fails => Watch.read.answer_next(:failed(:other))
    }
  }

  following(() => {
    overwrite("NEW")
    wait(3s)
    expect were_sent(["NEW"])
    wait(1m)
    expect Log.lines == [no_watch]
  })
}

test "with no watch, saves keep appearing, even if they come in step with the checks" {
  refuse_watches()
  (writing, resting) = each((0ms, 250ms), (500ms, 500ms), (800ms, 200ms), (1500ms, 500ms))
  following(() => {
    wait(each(5ms, 300ms, 700ms))
    for number in 1..=20 {
      saving = begin_save(file, "")
      wait(writing)
      end_save(saving, "{number}")
      wait(resting)
      expect Inbox.put.calls.size >= ((writing + resting) * number).ms() / 3000
    }

    expect Log.lines == [no_watch]
  })
}

test "with no watch, a save appears in 3 s, even if it's empty or Linux won't say who's writing" {
  refuse_watches()
  if each(false, true) { hide_writers() }
  text = each("1234", "")
  following(() => {
    wait(50ms * each(0..24))
    saving = begin_save(file, "12")
    wait(990ms)
    saving.resize(0)
    end_save(saving, text)
    wait(3s)
    expect were_sent([text]) and Log.lines == [no_watch]
  })
}

test "with no watch, a save that keeps the size and the time appears, and only as a whole" {
  refuse_watches()
  following(() => {
    modified = (io.stat(file) else panic("it exists")).modified
    overwrite("NEW\n")
    file_details.set_times(file, modified, modified)
    if each(false, true) { Fs.read.answer_next(:ok("NE".bytes)) }
    wait(3s)
    expect were_sent(["NEW"])
  })
}

test "with no watch, nothing is said of a file that's open but unchanged, or briefly moved aside" {
  refuse_watches()
  following(() => {
    holder = io.open_to_write(file)
    wait(10s)
    holder.close()
    wait(10ms * each(0..100))
    io.rename(file, "shop/message~")
    wait(100ms)
    overwrite("NEW")
    wait(3s)
    expect were_sent(["NEW"]) and Log.lines == [no_watch]
  })
}

test "with no watch, a missing file is reported once, and the lack of a watch isn't repeated" {
  refuse_watches()
  following(() => {
    io.remove_tree(each(file, "shop"))
    wait(3s)
    missing: Text = `refresher: "shop/message": no such file or folder, so the sign keeps its text`
    expect Log.lines == [no_watch, missing]

    wait(1m)
    io.make_folders("shop")
    overwrite("NEW")
    wait(3s)
    expect were_sent(["NEW"]) and Log.lines == [no_watch, missing, following_again]
  })
}

test "a watch that's regained and lost again isn't reported twice" {
  refuse_watches()
  following(() => {
    Fs.max_watches = none
    wait(3s)
    refuse_watches()
    io.save("elsewhere", "NEW")
    point_at("/here/elsewhere")
    wait(3s)
    expect were_sent(["NEW"]) and Log.lines == [no_watch]
  })
}

const unknown_z: Text = `refresher: "shop/glyphs" line 1: "z" isn't one of the segments a to g, so the sign keeps its glyphs`

const glyphs_being_written: Text =
  "refresher: the glyph file is still being written, so the sign keeps its glyphs"

const following_glyphs_again: Text = "refresher: following the glyph file again"

test "the last good definitions stay in use, for new messages too, until there's a good save" {
  if each(false, true) { refuse_watches() }
  following_both("€5", "€=E", () => {
    save_and_wait(glyph_path, "€=EUR")
    expect were_sent(["EUR5"], :seven) and reports().is_empty()

    save_and_wait(glyph_path, `€={z}`)
    expect reports() == [unknown_z]
    wait(1m)
    save_and_wait(file, "€7")
    expect were_sent(["EUR5", "EUR7"], :seven) and reports() == [unknown_z]

    save_and_wait(glyph_path, "€=E")
    expect were_sent(["EUR5", "EUR7", "E7"], :seven)
    expect reports() == [unknown_z, following_glyphs_again]
  })
}

test "a slow save of the glyph file is reported, and doesn't hold up the message" {
  has_watch = each(true, false)
  if not has_watch { refuse_watches() }
  following_both("€5", "€=C", () => {
    start = Clock.monotonic()
    saving = begin_save(glyph_path, "€=E")
    wait(1s)
    overwrite("€7")
    wait(start + 4999ms - Clock.monotonic())
    expect were_sent(["C7"], :seven) and reports().is_empty()
    wait(2s)
    expect reports() == [glyphs_being_written]

    wait(3s)
    end_save(saving, "UR")
    wait(3s)
    expect were_sent(["C7", "EUR7"], :seven)
    expect reports() == [glyphs_being_written, following_glyphs_again]
    expect Log.lines.count(
      line => line
        == "refresher: the glyph file can't be watched, so it's being checked every second"
    ) == if has_watch { 0 } else { 1 }
  })
}

test "a message that's missing or being written doesn't hold up the glyph file" {
  following_both("€5", "€=C", () => {
    saving = begin_save(file, "12")
    if each(false, true) { io.remove(file) }
    wait(10s)
    save_and_wait(glyph_path, "€=E")
    expect were_sent(["E5"], :seven) and reports().size == 1
    saving.close()
  })
}

test "a save of the glyph file only disturbs the scroll if it changes the text's glyphs" {
  following_both("CAFé 1234567890", "é=E\n", () => {
    save_and_wait(glyph_path, "é=E\n$=S\n")
    save_and_wait(glyph_path, "é=\{adefg}\n$=S\n")
    expect were_sent([], :seven)
    save_and_wait(glyph_path, "é=c\n$=S\n")
    expect were_sent(["CAFc 1234567890"], :seven)
  })
}

test "a missing glyph file keeps its definitions, and an empty one drops them" {
  following_both("€5", "€=E", () => {
    io.remove(glyph_path)
    wait(1m)
    save_and_wait(file, "€7")
    save_and_wait(glyph_path, "")
    expect were_sent(["E7", "€7"], :seven)
    expect reports() == [
      `refresher: "shop/glyphs": no such file or folder, so the sign keeps its glyphs`,
      following_glyphs_again,
    ]
  })
}

test "a wrong line isn't reported twice, even if an editor moves the file aside to save it again" {
  if each(false, true) { refuse_watches() }
  following_both("€5", "€=E", () => {
    save_and_wait(glyph_path, `€={z}`)
    wait(50ms * each(0..20))
    io.rename(glyph_path, "shop/glyphs~")
    wait(100ms)
    save_and_wait(glyph_path, each(`€={z}`, "€=\{z}\nx=1"))
    wait(10s)
    expect reports() == [unknown_z]

    // Going back to the definitions that are in use is a good save too.
    save_and_wait(glyph_path, "€=E")
    expect were_sent([], :seven) and reports() == [unknown_z, following_glyphs_again]
  })
}

test "a wrong line is reported again if another report has come between" {
  following_both("€5", "€=E", () => {
    save_and_wait(glyph_path, `€={z}`)
    saving = begin_save(glyph_path, `€={z}`)
    wait(7s)
    saving.close()
    wait(30ms)
    expect reports() == [unknown_z, glyphs_being_written, unknown_z]
  })
}

// Each save is made in two halves, and the first half of a glyph file is a good one by itself.
data HalfSaves { halfway: Pause, afterward: Pause, is_wrong: Bool }
type FewSaves = List<HalfSaves> where it.size <= 4

fn save_in_halves(path: Path, first: Str, second: Str, save: HalfSaves) {
  saving = begin_save(path, first)
  wait(save.halfway.time)
  end_save(saving, second)
  wait(save.afterward.time)
}

test "however both files are saved at once, the sign gets whole, good saves, in order" (
  messages: FewSaves,
  definitions: FewSaves,
  has_watch: Bool,
) {
  if not has_watch { refuse_watches() }
  simulate(only: [], () => following_both("0€-", "€=0_", () => {
    _ = tasks.all(
      () => for index, save in messages { save_in_halves(file, "{index + 1}€", "-", save) },
      () => for index, save in definitions {
        save_in_halves(
          glyph_path,
          "€={index + 1}",
          if save.is_wrong { "_\nwrong" } else { "_" },
          save,
        )
      },
    )

    wait(10s)
  }))

  // What the sign shows says which save of each file it came from.
  var versions = Map<List<glyphs.Glyph>, (Int, Int)>()
  for message in 0..=messages.size {
    for spelling in 0..=definitions.size {
      if spelling > 0 and definitions[spelling - 1].is_wrong { continue }
      versions[glyphs.encode(Alphabet(:seven), "{message}{spelling}_-")] = (message, spelling)
    }
  }

  var shown = (0, 0)
  for call in Inbox.put.calls {
    next = versions.get(call.args.message) else panic("that isn't two whole, good saves")
    expect next != shown and next.0 >= shown.0 and next.1 >= shown.1
    shown = next
  }

  expect shown.0 == messages.size
  if definitions.last()?.is_wrong == true {
    expect reports().last_where(line => line.contains("glyph"))?.contains(" line 2: ") == true
  } else {
    expect shown.1 == definitions.size
  }
}

const held_back: Text = "refresher: an edit is waiting for the scroll to finish"

// These two stand in for the scan.
fn begin_pass() { _ = Inbox.collect(is_held: true) }
fn end_pass() { _ = Inbox.collect(is_held: false) }

// Expects the report to come 5 to 7 s after `start`, following these others.
fn expect_held_back(start: MonotonicTime, earlier: [Text] = []) {
  wait(4999ms - (Clock.monotonic() - start))
  expect reports() == earlier
  wait(7s - (Clock.monotonic() - start))
  expect reports() == earlier + [held_back]
}

test "an edit of either file that waits for a pass is reported in 7 s, however slow its save was" {
  if each(false, true) { refuse_watches() }
  (path, text) = each((file, "€7"), (glyph_path, "€=C"), (file, ""))
  following_both("€5", "€=E", () => {
    begin_pass()
    wait(each(0ms, 450ms, 990ms))
    start = Clock.monotonic()
    saving = begin_save(path, text)
    wait(each(0s, 2s, 3800ms))
    saving.close()
    expect_held_back(start)
  })
}

test "later edits don't put off that report or repeat it, and the next pass has its own" {
  following_both("€5", "€=E", () => {
    for pass in 0..2 {
      begin_pass()
      start = Clock.monotonic()
      save_and_wait(file, "€1")
      wait(3s)
      save_and_wait(glyph_path, "€={pass}")
      save_and_wait(file, "€2")
      expect_held_back(start, List.filled(pass, held_back))
      save_and_wait(file, "€3")
      wait(20s)
      end_pass()
    }

    expect reports() == [held_back, held_back]
  })
}

test "an edit that waits for a pass is reported even if its file has gone since" {
  following(() => {
    begin_pass()
    start = Clock.monotonic()
    save_and_wait(file, "NEW")
    io.remove_tree(if each(true, false) { file } else { "shop" })
    wait(4s)
    expect_held_back(start, copy Log.lines)
  })
}

test "nothing is said of a long pass if no edit waits for long" {
  following_both("€5", "€=E", () => {
    for round in 0..3 {
      begin_pass()
      save_and_wait(glyph_path, "€=E\n$={round}")
      wait(20s)
      save_and_wait(file, "€{round}")
      wait(4900ms)
      end_pass()
    }

    wait(20s)
    expect reports().is_empty()
  })
}

test "the scroll isn't blamed for a slow save, unless the scan is holding the text back" {
  is_held = each(false, true)
  following(() => {
    _ = Inbox.collect(is_held)
    saving = begin_save(file, "12")
    wait(10s)
    end_save(saving, "34")
    wait(30ms)
    expect Log.lines.size == (if is_held { 3 } else { 2 }) and Log.lines.has(held_back) == is_held
  })
}

test "a file that's too large is reported once, and the next save is only shown whole" {
  (has_watch, is_hidden) = each((true, false), (true, true), (false, false))
  if not has_watch { refuse_watches() }
  if is_hidden { hide_writers() }
  following(() => {
    overwrite("2".repeat(100_001))
    wait(each(1500ms, 2500ms, 1m))
    saving = begin_save(file, "12")
    wait(3s)
    end_save(saving, "34")
    wait(3s)
    expect were_sent(["1234"])
    expect reports() == [
      `refresher: "shop/message": it's larger than 100,000 bytes, so the sign keeps its text`,
      following_again,
    ]
  })
}

// Returns the text that the program starts with while the story goes on, and how long that took.
fn start_during(delay: Duration, story: concurrent fn() fails io.Error) -> (Text?, Duration) {
  tasks.cancel_when(
    () => {
      wait(delay)
      began = Clock.monotonic()
      (startup.first_save(file, :message)?.text, Clock.monotonic() - began)
    },
    () => {
      story() catch e {
        if not tasks.is_canceled() { panic("{e}") }
      }

      wait(10s)
    },
  )
}

test "however a script keeps saving, the sign starts in time, and with a whole text" {
  overwrite("0034")
  if each(true, false) { hide_writers() }
  (way, period) = (each(Way.in_place, :renamed), each(Period.all).time)
  (halfway, is_counting) = (each(Pause.instant, :settled), each(true, false))
  (text, time) = start_during(
    period * each(0..8) / 8 + 1ms,
    () => for round in 0..80 {
      save_slowly(way, if is_counting { 10 + round } else { 10 }, halfway.time)
      wait(period - halfway.time)
    },
  )

  expect text is some(whole) and whole.size == 4 and whole.ends_with("34")

  // The two files are read in turn, and have three seconds between them.
  expect time < if halfway is :instant { 1500ms } else { 3s }
}

type Interruption = nothing | touched_once | touched_often | mode_set

test "if Linux won't say who's writing, nothing cuts short a slow save during the start" {
  hide_writers()
  (interruption, pause, at) = (each(Interruption.all), each(300ms, 900ms), each(0..6))
  (start_delay, save_delay) = each((50ms, 0s), (0s, 0s), (0s, 50ms), (0s, 900ms))
  (text, _) = start_during(start_delay, () => {
    wait(save_delay)
    saving = begin_save(file, "12")
    for round in 0..6 {
      wait(pause / 3)
      if interruption is :touched_often or (interruption is :touched_once and round == at) {
        io.open_to_write(file).close()
        wait(pause / 3)
        io.open_to_write(file).close()
      } else {
        if interruption is :mode_set { file_details.chmod(file, 0x1b6) }
        wait(pause / 3)
      }

      wait(pause / 3)
      saving.add("-")
    }

    end_save(saving, "34")
  })

  expect text == "12------34"
}

test "if Linux won't say who's writing, no save in the start's first second is half shown" {
  hide_writers()
  (way, begins) = (each(Way.all.filter(one => one.is_written_in_shop())), each(10ms, 500ms))
  (text, _) = start_during(0s, () => {
    wait(begins)
    save_slowly(way, 12, Pause.settled.time)
  })

  expect text == "1234"
}

test "a file that goes missing for a moment just as its save is confirmed isn't reported" {
  following(() => {
    overwrite("NEW")
    wait(10ms)
    Disk.real_path.answer_next(:failed(:missing))
    wait(50ms)
    expect were_sent(["NEW"]) and Log.lines.is_empty()
  })
}

test "a save that overtakes the one being confirmed doesn't cost the start another second" {
  hide_writers()
  (text, time) = start_during(0s, () => {
    wait(500ms)
    save_slowly(:renamed, 12, 0s)

    // The next save is there before it's reported.
    wait(490ms)
    Fs.files["shop/message"] = "56789".bytes
    wait(50ms)
    Watch.after(0s, :moved_here, "shop/message")
  })

  expect text == "56789" and time < 1100ms
}

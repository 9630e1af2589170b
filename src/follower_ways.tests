// Tests that a save reaches the sign however it's made, and whatever goes on beside it.
import clock { FakeRandom }
import file_details
import io
import system { Disks, FakeLog }
import tasks
import unix { Change, ChangeKind, FakeWatch, Watch, Watcher }
import ./composer { Composer }
import ./glyph_file { Alphabet }
import ./glyphs
import ./inbox { Inbox }
import ./shop {
  disk, file, following, hide_writers, point_at, refuse_watches, reports, sent_messages, wait,
  were_sent,
}
import ./text_file
import ./ways { Pause, Period, Way, real_name, save_by, save_slowly }

with Fs, Disk, Disks, FileInfo, FileControl = disk(),
  Watch = FakeWatch.new(),
  Random = FakeRandom.new(),
  Log = FakeLog.new(),
  Inbox = inbox.Latest(),
  Composer = composer.Sources("OLD", Alphabet(:fourteen))

test "a change that the system doesn't report is found all the same" {
  following(() => {
    Fs.files["shop/message"] = "NEWER".bytes
    wait(3s)
    expect were_sent(["NEWER"])
  })
}

test "a change that has no close is shown in the end, even if Linux won't say who's writing" {
  (kind, is_hidden, delay) = each(
    (ChangeKind.written, false, 2s),
    (ChangeKind.written, true, 62s),
    (ChangeKind.created, true, 2s),
    (ChangeKind.events_lost, true, 2s),
    (ChangeKind.metadata_changed, true, 30ms),
  )
  if is_hidden { hide_writers() }
  following(() => {
    Fs.files["shop/message"] = "NEW".bytes
    Watch.after(0s, kind, "shop/message")
    wait(delay)
    expect were_sent(["NEW"])
  })
}

test "a link is followed to a new file while its old one is still being written" {
  io.save("ticker", "OLD")
  point_at("/here/ticker")
  following(() => {
    ticker = io.open_to_write("ticker")
    io.save("closed", "NEW")
    point_at("/here/closed")
    for _ in 0..10 {
      ticker.add("1")
      wait(500ms)
    }

    expect were_sent(["NEW"])
  })
}

type RepeatableWay = Way where it.is_repeatable()
type Afterthought = nothing | time_set | mode_set

// Saves a count in these ways, in turn, and expects the sign never to be three seconds behind.
fn count_along(ways: [(RepeatableWay, Afterthought)], period: Duration, gap: Duration) {
  following(() => {
    start = Clock.monotonic()
    var texts = List<List<glyphs.Glyph>>()
    saves = 8000 / period.ms()
    for round in 0..=saves + 3000 / period.ms() {
      if round < saves {
        (way, afterthought) = ways[round % ways.size]
        save_by(way, "{2001 + round}", gap)
        texts.push(glyphs.encode(Alphabet(:fourteen), "{2001 + round}"))
        target = real_name()
        match afterthought {
          :nothing => {}
          :time_set => Watch.after(1ms, :written, target)
          :mode_set => file_details.chmod(system.any_path(target), 0x1b6)
        }
      }

      // Before the next round, the sign has to have caught up with every save that will be 3 s old.
      wait(start + period * (round + 1) - Clock.monotonic())
      due = min(round + 2 - 3000.ceil_div(period.ms()), saves)
      sent = sent_messages()
      expect sent == texts.filter(text => sent.has(text))
      if due > 0 {
        expect sent.last() is some(shown) and texts[due - 1..].has(shown)
      }
    }

    expect reports().is_empty()
  })
}

test "however a save is made, and however often, the sign counts along" {
  set_time_limit(120s)
  (way, afterthought) = (each(Way.all.filter(one => one.is_repeatable())), each(Afterthought.all))
  count_along([(way, afterthought)], each(Period.all).time, each(0ms, 2ms, 50ms))
}

type FewWays = List<(RepeatableWay, Afterthought)> where 1 <= it.size <= 4

test "the sign counts along with any mixture of ways to save" (
  ways: FewWays,
  period: Period,
  has_watch: Bool,
) {
  if not has_watch { refuse_watches() }
  count_along(ways, period.time, 2ms)
}

type Noise = silence | neighbor_saved | folder_touched | former_file_saved | former_file_kept_open

fn make_noise(noise: Noise, folder: Path) {
  match noise {
    :silence => {}
    :neighbor_saved => io.save("{folder}/neighbor", "OTHER")
    :folder_touched => file_details.chmod(folder, 0x1ed)
    :former_file_saved => io.save("{folder}/text", "OTHER")
    :former_file_kept_open => io.open_to_write("{folder}/text").add("OTHER")
  }
}

test "however the text is changed, it's sent within seconds, whatever goes on beside it" {
  way = each(Way.in_place, :relinked_elsewhere, :moved_in, :upper_folder_replaced)
  noise = each(Noise.all)

  // A file that's overwritten is still the message, so there's no former one.
  if way is :in_place and noise is :former_file_saved | :former_file_kept_open { return }

  if each(false, true) { refuse_watches() }
  (text, interval) = (each("NEW", ""), each(10ms, 500ms, 1500ms))
  io.make_folders("signs/today")
  io.save("signs/today/text", "OLD")
  point_at("/here/signs/today/text")
  following(() => {
    save_by(way, text)
    former_folder: Path = if way is :upper_folder_replaced {
      "retired/today"
    } else {
      "signs/today"
    }

    for _ in 0..4500 / interval.ms() {
      make_noise(noise, former_folder)
      wait(interval)
    }

    expect were_sent([text])
  })
}

// Loses what a folder's watch has to say, or only claims to, as a full queue does.
type OverflowingWatch { loses_all: Bool }

OverflowingWatch is Watch {
  fn open(self) -> Watch.open { Watch.open() }
  fn add(self, w: Watcher, path: Path) -> Watch.add { Watch.add(w, path) }
  fn add_tree(self, w: Watcher, path: Path) -> Watch.add_tree { Watch.add_tree(w, path) }
  fn remove(self, w: Watcher, id: Int) -> Watch.remove { Watch.remove(w, id) }
  fn close(self, w: Watcher) { Watch.close(w) }

  fn read(self, w: Watcher) -> Watch.read {
    outcome = Watch.read(w)
    :ok(batch) = outcome else return outcome
    if batch.all(change => change.name.is_empty()) { return outcome }
    lost = [Change { id: -1, kind: :events_lost }]
    :ok(if @loses_all { lost } else { batch + lost })
  }
}

fn following_with_losses(loses_all: Bool, story: fn() fails io.Error) {
  with Watch = OverflowingWatch { loses_all } { following(story) }
}

test "however much the folder's watch loses, a save is sent in 3 s, whole and with nothing said" {
  set_time_limit(120s)
  (way, halfway, is_hidden) = (
    each(Way.all.filter(one => one.is_written_in_shop())),
    each(Pause.instant, :settled, :long),
    each(false, true),
  )
  (interval, loses_all) = (each(15ms, 700ms), each(false, true))

  // README.md's limits: these can't be told from a finished save if Linux won't say who's writing.
  if is_hidden and way is :touched_halfway | :renamed_halfway { return }
  if is_hidden and way is :made_again and halfway is :long and loses_all { return }

  if is_hidden { hide_writers() }
  tasks.cancel_when(
    () => following_with_losses(
      loses_all,
      () => for number in 1..=2 {
        save_slowly(way, number, halfway.time)
        wait(3s)
        expect were_sent(["134", "234"][..number]) and Log.lines.is_empty()
      },
    ),
    () => while tasks.sleep(interval) is :woke { Watch.after(0s, :written, "shop/other") },
  )

  expect (text_file.has_writer(file) is none) == is_hidden
}

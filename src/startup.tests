import clock { FakeRandom }
import file_details
import io
import system { Disks, FakeLog }
import unix { FakeWatch, Watch }
import ./shop { begin_save, disk, end_save, file, hide_writers, overwrite, wait }
import ./ways { Pause, Period, Way, save_slowly }

with Fs, Disk, Disks, FileInfo, FileControl = disk(),
  Watch = FakeWatch.new(),
  Random = FakeRandom.new(),
  Log = FakeLog.new()

// The wait that needs no watch

test "a file that's been saved is read at once" {
  start = Clock.monotonic()
  expect poll_for_save(file, :message)?.text == "OLD"
  expect Clock.monotonic() - start < 25ms and Log.lines.is_empty()
}

// Starts reading while the file holds "12", and ends the save after the pause.
fn read_during_save(pause: Duration) -> Text? {
  Fs.files["shop/message"] = "12".bytes
  (_, text) = tasks.all(
    () => {
      saving = io.open_to_write(file)
      wait(pause)
      end_save(saving, "34")
    },
    () => poll_for_save(file, :message)?.text,
  )

  text
}

test "a save that's under way at the start is waited for, and that's said once" {
  expect read_during_save(each(1ms, 19ms, 20ms, 21ms, 500ms, 1m)) == "1234"
  expect Log.lines.size == 1
}

// A write through a mapping can leave the time as it was, as can one within a tick of the clock.
test "a save that ends just after the read, with the same size and time, isn't half shown" {
  Fs.files["shop/message"] = "32".bytes  // Half of it has been overwritten.
  (_, text) = tasks.all(
    () => {
      saving = io.open_to_write(file)
      modified = saving.stat().modified
      wait(10ms)
      saving.write_at(1, "4")
      file_details.set_times(file, modified, modified)
      saving.close()
    },
    () => {
      wait(1ms)
      poll_for_save(file, :message)?.text
    },
  )

  expect text == "34"
}

test "if Linux won't say who's writing, a save may pause for up to a second" {
  answer = each(FileInfo.has_writer_in.unknown, :failed(:denied))
  for _ in 0..4 { FileInfo.has_writer_in.answer_next(answer) }
  expect read_during_save(990ms) == "1234"
}

test "a file that a save has just emptied isn't taken for an empty message" {
  Fs.files["shop/message"] = []
  (text, _) = tasks.all(
    () => poll_for_save(file, :message)?.text,
    () => {
      wait(990ms)
      io.save(file, "1234")
    },
  )

  expect text == "1234"
}

test "a file that keeps changing while it's read is tried again" {
  Fs.read.answer_next(:failed(:changed))
  expect poll_for_save(file, :message)?.text == "OLD" and Log.lines.size == 1
}

test "the wait for a save ends when the program is interrupted" {
  saving = io.open_to_write(file)
  expect tasks.limit_waits(each(10ms, 50ms, 1m), () => poll_for_save(file, :message)) is none
  saving.close()
}

// Two saves within a tick of the disk's clock can leave the file with the same size and time.
test "a save that begins and ends around the first read isn't half shown" {
  Fs.read.answer_next(:ok("O".bytes))
  expect poll_for_save(file, :message)?.text == "OLD"
}

// The start as a whole

// Returns the text that the program starts with while the story goes on, and how long that took.
fn start_during(delay: Duration, story: concurrent fn() fails io.Error) -> (Text?, Duration) {
  tasks.cancel_when(
    () => {
      wait(delay)
      began = Clock.monotonic()
      (first_save(file, :message)?.text, Clock.monotonic() - began)
    },
    () => {
      story() catch e {
        if not tasks.is_canceled() { panic("{e}") }
      }

      wait(10s)
    },
  )
}

test "however a script keeps saving, the sign starts in time, and with a whole text" {
  overwrite("0034")
  if each(true, false) { hide_writers() }
  (way, period) = (each(Way.in_place, :renamed), each(Period.all).time)
  (halfway, is_counting) = (each(Pause.instant, :settled), each(true, false))
  (text, time) = start_during(
    period * each(0..8) / 8 + 1ms,
    () => for round in 0..80 {
      save_slowly(way, if is_counting { 10 + round } else { 10 }, halfway.time)
      wait(period - halfway.time)
    },
  )

  expect text is some(whole) and whole.size == 4 and whole.ends_with("34")

  // The two files are read in turn, and have three seconds between them.
  expect time < if halfway is :instant { 1500ms } else { 3s }
}

type Interruption = nothing | touched_once | touched_often | mode_set

test "if Linux won't say who's writing, nothing cuts short a slow save during the start" {
  hide_writers()
  (interruption, pause, at) = (each(Interruption.all), each(300ms, 900ms), each(0..6))
  (start_delay, save_delay) = each((50ms, 0s), (0s, 0s), (0s, 50ms), (0s, 900ms))
  (text, _) = start_during(start_delay, () => {
    wait(save_delay)
    saving = begin_save(file, "12")
    for round in 0..6 {
      wait(pause / 3)
      if interruption is :touched_often or (interruption is :touched_once and round == at) {
        io.open_to_write(file).close()
        wait(pause / 3)
        io.open_to_write(file).close()
      } else {
        if interruption is :mode_set { file_details.chmod(file, 0x1b6) }
        wait(pause / 3)
      }

      wait(pause / 3)
      saving.add("-")
    }

    end_save(saving, "34")
  })

  expect text == "12------34"
}

test "if Linux won't say who's writing, no save in the start's first second is half shown" {
  hide_writers()
  (way, begins) = (each(Way.all.filter(one => one.is_written_in_shop())), each(10ms, 500ms))
  (text, _) = start_during(0s, () => {
    wait(begins)
    save_slowly(way, 12, Pause.settled.time)
  })

  expect text == "1234"
}

test "a save that overtakes the one being confirmed doesn't cost the start another second" {
  hide_writers()
  (text, time) = start_during(0s, () => {
    wait(500ms)
    save_slowly(:renamed, 12, 0s)

    // The next save is there before it's reported.
    wait(490ms)
    Fs.files["shop/message"] = "56789".bytes
    wait(50ms)
    Watch.after(0s, :moved_here, "shop/message")
  })

  expect text == "56789" and time < 1100ms
}

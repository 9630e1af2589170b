// Tests of what is reported while --finish-scroll holds an edit back.
import clock { FakeRandom }
import io
import system { Disks, FakeLog }
import unix { FakeWatch, Watch }
import ./composer { Composer }
import ./glyph_file { Alphabet }
import ./inbox { Inbox }
import ./shop {
  begin_save, disk, end_save, file, following, following_both, glyph_path, refuse_watches, reports,
  save_and_wait, wait,
}

with Fs, Disk, Disks, FileInfo, FileControl = disk(),
  Watch = FakeWatch.new(),
  Random = FakeRandom.new(),
  Log = FakeLog.new(),
  Inbox = inbox.Latest(),
  Composer = composer.Sources("OLD", Alphabet(:fourteen))

const held_back: Text = "refresher: an edit is waiting for the scroll to finish"

// These two stand in for the scan.
fn begin_pass() { _ = Inbox.collect(is_held: true) }
fn end_pass() { _ = Inbox.collect(is_held: false) }

// Expects the report to come 5 to 7 s after `start`, following these others.
fn expect_held_back(start: MonotonicTime, earlier: [Text] = []) {
  wait(4999ms - (Clock.monotonic() - start))
  expect reports() == earlier
  wait(7s - (Clock.monotonic() - start))
  expect reports() == earlier + [held_back]
}

test "an edit of either file that waits for a pass is reported in 7 s, however slow its save was" {
  if each(false, true) { refuse_watches() }
  (path, text) = each((file, "€7"), (glyph_path, "€=C"), (file, ""))
  following_both("€5", "€=E", () => {
    begin_pass()
    wait(each(0ms, 450ms, 990ms))
    start = Clock.monotonic()
    saving = begin_save(path, text)
    wait(each(0s, 2s, 3800ms))
    saving.close()
    expect_held_back(start)
  })
}

test "later edits don't put off that report or repeat it, and the next pass has its own" {
  following_both("€5", "€=E", () => {
    for pass in 0..2 {
      begin_pass()
      start = Clock.monotonic()
      save_and_wait(file, "€1")
      wait(3s)
      save_and_wait(glyph_path, "€={pass}")
      save_and_wait(file, "€2")
      expect_held_back(start, List.filled(pass, held_back))
      save_and_wait(file, "€3")
      wait(20s)
      end_pass()
    }

    expect reports() == [held_back, held_back]
  })
}

test "an edit that waits for a pass is reported even if its file has gone since" {
  following(() => {
    begin_pass()
    start = Clock.monotonic()
    save_and_wait(file, "NEW")
    io.remove_tree(if each(true, false) { file } else { "shop" })
    wait(4s)
    expect_held_back(start, copy Log.lines)
  })
}

test "nothing is said of a long pass if no edit waits for long" {
  following_both("€5", "€=E", () => {
    for round in 0..3 {
      begin_pass()
      save_and_wait(glyph_path, "€=E\n$={round}")
      wait(20s)
      save_and_wait(file, "€{round}")
      wait(4900ms)
      end_pass()
    }

    wait(20s)
    expect reports().is_empty()
  })
}

test "the scroll isn't blamed for a slow save, unless the scan is holding the text back" {
  is_held = each(false, true)
  following(() => {
    _ = Inbox.collect(is_held)
    saving = begin_save(file, "12")
    wait(10s)
    end_save(saving, "34")
    wait(30ms)
    expect Log.lines.size == (if is_held { 3 } else { 2 }) and Log.lines.has(held_back) == is_held
  })
}

// Tests of following a file that can't be watched.
import clock { FakeRandom }
import file_details
import io
import system { Disks, FakeLog }
import unix { FakeWatch, Watch }
import ./composer { Composer }
import ./glyph_file { Alphabet }
import ./inbox { Inbox }
import ./shop {
  begin_save, being_written, disk, end_save, file, following, following_again, hide_writers,
  no_watch, overwrite, point_at, refuse_watches, wait, were_sent,
}

with Fs, Disk, Disks, FileInfo, FileControl = disk(),
  Watch = FakeWatch.new(),
  Random = FakeRandom.new(),
  Log = FakeLog.new(),
  Inbox = inbox.Latest(),
  Composer = composer.Sources("OLD", Alphabet(:fourteen))

test "with no watch, saves appear within 3 s, and the lack of one is reported once" {
  refuse_watches()
  following(() => {
    overwrite("2222")
    wait(3s)
    expect were_sent(["2222"])

    wait(10s)
    io.save(file, "3333")
    wait(3s)
    expect were_sent(["2222", "3333"]) and Log.lines == [no_watch]
  })
}

test "with no watch, saves keep appearing, even if they come in step with the checks" {
  refuse_watches()
  (writing, resting) = each((0ms, 250ms), (500ms, 500ms), (800ms, 200ms), (1500ms, 500ms))
  following(() => {
    wait(each(5ms, 300ms, 700ms))
    for number in 1..=20 {
      saving = begin_save(file, "")
      wait(writing)
      end_save(saving, "{number}")
      wait(resting)
      expect Inbox.put.calls.size >= ((writing + resting) * number).ms() / 3000
    }

    expect Log.lines == [no_watch]
  })
}

test "with no watch, a save appears in 3 s, even if it's empty or Linux won't say who's writing" {
  refuse_watches()
  if each(false, true) { hide_writers() }
  text = each("1234", "")
  following(() => {
    wait(50ms * each(0..24))
    saving = begin_save(file, "12")
    wait(990ms)
    saving.resize(0)
    end_save(saving, text)
    wait(3s)
    expect were_sent([text]) and Log.lines == [no_watch]
  })
}

test "with no watch, a save that keeps the size and the time appears, and only as a whole" {
  refuse_watches()
  following(() => {
    modified = (io.stat(file) else panic("it exists")).modified
    overwrite("NEW\n")
    file_details.set_times(file, modified, modified)
    if each(false, true) { Fs.read.answer_next(:ok("NE".bytes)) }
    wait(3s)
    expect were_sent(["NEW"])
  })
}

test "with no watch, a slow save is reported and shown whole, and a watch is used once it can be" {
  refuse_watches()
  following(() => {
    wait(each(0ms, 10ms, 500ms, 990ms))
    saving = begin_save(file, "12")
    wait(4999ms)
    expect Log.lines == [no_watch]
    wait(2s)
    expect Log.lines == [no_watch, being_written]
    wait(3s)
    end_save(saving, "34")
    wait(3s)
    expect were_sent(["1234"])

    Fs.max_watches = none
    wait(3s)
    overwrite("NEW")
    wait(30ms)
    expect were_sent(["1234", "NEW"]) and Log.lines == [no_watch, being_written, following_again]
  })
}

test "with no watch, nothing is said of a file that's open but unchanged, or briefly moved aside" {
  refuse_watches()
  following(() => {
    holder = io.open_to_write(file)
    wait(10s)
    holder.close()
    wait(10ms * each(0..100))
    io.rename(file, "shop/message~")
    wait(100ms)
    overwrite("NEW")
    wait(3s)
    expect were_sent(["NEW"]) and Log.lines == [no_watch]
  })
}

test "with no watch, a missing file is reported once, and the lack of a watch isn't repeated" {
  refuse_watches()
  following(() => {
    io.remove_tree(each(file, "shop"))
    wait(3s)
    missing: Text = `refresher: "shop/message": no such file or folder, so the sign keeps its text`
    expect Log.lines == [no_watch, missing]

    wait(1m)
    io.make_folders("shop")
    overwrite("NEW")
    wait(3s)
    expect were_sent(["NEW"]) and Log.lines == [no_watch, missing, following_again]
  })
}

type WatchFault = no_watches_left | no_watchers_left | folder_unreadable | watch_fails

test "however the watch fails, saves appear, and only the lack of a watch is reported" {
  fault = each(WatchFault.all)
  for _ in 0..20 {
    match fault {
      :no_watches_left => refuse_watches()
      :no_watchers_left => Watch.open.answer_next(:failed(:too_many))
      :folder_unreadable => Watch.add.answer_next(:failed(:denied))
      :watch_fails => Watch.read.answer_next(:failed(:other))
    }
  }

  following(() => {
    overwrite("NEW")
    wait(3s)
    expect were_sent(["NEW"])
    wait(1m)
    expect Log.lines == [no_watch]
  })
}

test "a watch that's regained and lost again isn't reported twice" {
  refuse_watches()
  following(() => {
    Fs.max_watches = none
    wait(3s)
    refuse_watches()
    io.save("elsewhere", "NEW")
    point_at("/here/elsewhere")
    wait(3s)
    expect were_sent(["NEW"]) and Log.lines == [no_watch]
  })
}

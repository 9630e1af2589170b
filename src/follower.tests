// Tests that a save is only sent once it's whole, and then promptly. The files named follower_*
// test the ways to save, the reports, the lack of a watch and the glyph file.
import clock { FakeRandom }
import file_details
import system { Disks, FakeLog }
import unix { FakeWatch, Watch }
import ./composer { Composer }
import ./glyph_file { Alphabet }
import ./glyphs
import ./inbox { Inbox }
import ./shop {
  begin_save, disk, end_save, file, first_save, following, hide_writers, overwrite, point_at,
  refuse_watches, sent_messages, wait, were_sent,
}
import ./ways { Pause, Way, save_by, save_slowly }

with Fs, Disk, Disks, FileInfo, FileControl = disk(),
  Watch = FakeWatch.new(),
  Random = FakeRandom.new(),
  Log = FakeLog.new(),
  Inbox = inbox.Latest(),
  Composer = composer.Sources("OLD", Alphabet(:fourteen))

test "a save is sent at once, whether it's in place or by a rename" {
  following(() => {
    if each(true, false) { overwrite("NEW\n") } else { io.save(file, "NEW\n") }
    wait(30ms)
    expect were_sent(["NEW"])
  })
}

test "an earlier text can be brought back" {
  following(() => {
    for text in ["NEW", "OLD"] {
      overwrite(text)
      wait(30ms)
    }

    expect were_sent(["NEW", "OLD"])
  })
}

test "the same text isn't sent again, and other files don't matter" {
  following(() => {
    overwrite("OLD")
    io.save("shop/other", "OTHER")
    wait(5s)
    expect were_sent([])
  })
}

test "an edit from before the watch began isn't missed" {
  overwrite("NEW")
  following(() => { expect were_sent(["NEW"]) })
}

test "a writer that still counts just after its close doesn't delay the text for long" {
  following(() => {
    FileInfo.has_writer_in.answer_next(:yes)
    overwrite("NEW")
    wait(50ms)
    expect were_sent(["NEW"])
  })
}

// Saves that aren't finished

test "a half-saved file is never sent, however soon it follows another save" {
  following(() => {
    overwrite("ONE")
    pause = each(0ms, 1ms, 19ms, 30ms)
    wait(pause)
    opened = begin_save(file, "")
    wait(each(0ms, 50ms, 1m))
    opened.add("T")
    wait(each(0ms, 50ms, 1m))
    end_save(opened, "WO")
    wait(5s)
    expect if pause > 20ms { were_sent(["ONE", "TWO"]) } else { were_sent(["TWO"]) }
  })
}

test "another program's close, as by touch, doesn't end a save" {
  following(() => {
    saving = begin_save(file, "12")
    io.open_to_write(file).close()
    wait(each(50ms, 5s))
    end_save(saving, "34")
    wait(30ms)
    expect were_sent(["1234"])
  })
}

test "a file that's renamed into place isn't sent until it has been closed" {
  following(() => {
    saving = begin_save("shop/draft", "12")
    io.rename("shop/draft", file)
    wait(each(50ms, 5s))
    end_save(saving, "34")
    wait(30ms)
    expect were_sent(["1234"])
  })
}

test "a link that's pointed at a file in the middle of its save isn't followed until the end" {
  following(() => {
    saving = begin_save("elsewhere", "12")
    point_at("/here/elsewhere")
    wait(5s)
    end_save(saving, "34")
    wait(3s)
    expect were_sent(["1234"])
  })
}

test "if Linux won't say who's writing, a save that was seen to begin may pause for a minute" {
  hide_writers()
  following(() => {
    saving = begin_save(file, "12")
    if each(false, true) { file_details.chmod(file, 0x1b6) }
    wait(59s)
    end_save(saving, "34")
    wait(30ms)
    expect were_sent(["1234"])
  })
}

test "a file that's cut short by its name, with no close, is left for a second in case more follows" {
  following(() => {
    save_by(:never_closed, "12")
    wait(990ms)
    overwrite("1234")
    wait(3s)
    expect were_sent(["1234"])
  })
}

type WayInShop = Way where it.is_written_in_shop()
data Edit { way: WayInShop, halfway: Pause, afterward: Pause }
type Saves = List<Edit> where it.size <= 6

test "however saves and reads interleave, only whole texts are sent, in order, up to the last" (
  saves: Saves,
  start: Pause,
  has_watch: Bool,
) {
  if not has_watch { refuse_watches() }
  first = first_save()
  simulate(
    only: [],
    () => tasks.cancel_when(
      () => {
        wait(start.time)
        for number, save in saves {
          save_slowly(save.way, number, save.halfway.time)
          wait(save.afterward.time)
        }

        wait(1m)
      },
      () => run(file, :message, :fourteen, first),
    ),
  )

  whole = List.filled_by(saves.size, number => glyphs.encode(Alphabet(:fourteen), "{number}34"))
  sent = sent_messages()
  expect sent == whole.filter(text => sent.has(text))
  expect sent.last() == whole.last()
}

// Files that are empty or missing

test "an empty file blanks the sign, after a second" {
  following(() => {
    overwrite("")
    wait(1030ms)
    expect were_sent([""])
  })
}

test "a save that's slow to empty the file doesn't blank the sign" {
  following(() => {
    overwrite("ONE")
    Fs.files["shop/message"] = []  // The next save has emptied it, and hasn't been reported yet.
    wait(500ms)
    overwrite("TWO")
    wait(30ms)
    expect were_sent(["TWO"])
  })
}

test "an editor may move the old file away first" {
  following(() => {
    io.rename(file, "shop/message~")
    wait(each(0ms, 100ms))
    overwrite("NEW")
    wait(30ms)
    expect were_sent(["NEW"]) and Log.lines.is_empty()
  })
}

test "a file that goes missing for a moment just as its save is confirmed isn't reported" {
  following(() => {
    overwrite("NEW")
    wait(10ms)
    Disk.real_path.answer_next(:failed(:missing))
    wait(50ms)
    expect were_sent(["NEW"]) and Log.lines.is_empty()
  })
}

// Tests of following a glyph file beside the message.
import clock { FakeRandom }
import io
import system { Disks, FakeLog }
import tasks
import unix { FakeWatch, Watch }
import ./composer { Composer }
import ./glyph_file { Alphabet }
import ./glyphs
import ./inbox { Inbox }
import ./shop {
  begin_save, disk, end_save, file, following, following_both, glyph_path, overwrite,
  refuse_watches, reports, save_and_wait, wait, were_sent,
}
import ./ways { Pause }

with Fs, Disk, Disks, FileInfo, FileControl = disk(),
  Watch = FakeWatch.new(),
  Random = FakeRandom.new(),
  Log = FakeLog.new(),
  Inbox = inbox.Latest(),
  Composer = composer.Sources("OLD", Alphabet(:fourteen))

const unknown_z: Text = `refresher: "shop/glyphs" line 1: "z" isn't one of the segments a to g, so the sign keeps its glyphs`

const glyphs_being_written: Text =
  "refresher: the glyph file is still being written, so the sign keeps its glyphs"

const following_glyphs_again: Text = "refresher: following the glyph file again"

test "the last good definitions stay in use, for new messages too, until there's a good save" {
  if each(false, true) { refuse_watches() }
  following_both("€5", "€=E", () => {
    save_and_wait(glyph_path, "€=EUR")
    expect were_sent(["EUR5"], :seven) and reports().is_empty()

    save_and_wait(glyph_path, `€={z}`)
    expect reports() == [unknown_z]
    wait(1m)
    save_and_wait(file, "€7")
    expect were_sent(["EUR5", "EUR7"], :seven) and reports() == [unknown_z]

    save_and_wait(glyph_path, "€=E")
    expect were_sent(["EUR5", "EUR7", "E7"], :seven)
    expect reports() == [unknown_z, following_glyphs_again]
  })
}

test "a slow save of the glyph file is reported, and doesn't hold up the message" {
  has_watch = each(true, false)
  if not has_watch { refuse_watches() }
  following_both("€5", "€=C", () => {
    start = Clock.monotonic()
    saving = begin_save(glyph_path, "€=E")
    wait(1s)
    overwrite("€7")
    wait(start + 4999ms - Clock.monotonic())
    expect were_sent(["C7"], :seven) and reports().is_empty()
    wait(2s)
    expect reports() == [glyphs_being_written]

    wait(3s)
    end_save(saving, "UR")
    wait(3s)
    expect were_sent(["C7", "EUR7"], :seven)
    expect reports() == [glyphs_being_written, following_glyphs_again]
    expect Log.lines.count(
      line => line
        == "refresher: the glyph file can't be watched, so it's being checked every second"
    ) == if has_watch { 0 } else { 1 }
  })
}

test "a message that's missing or being written doesn't hold up the glyph file" {
  following_both("€5", "€=C", () => {
    saving = begin_save(file, "12")
    if each(false, true) { io.remove(file) }
    wait(10s)
    save_and_wait(glyph_path, "€=E")
    expect were_sent(["E5"], :seven) and reports().size == 1
    saving.close()
  })
}

test "a save of the glyph file only disturbs the scroll if it changes the text's glyphs" {
  following_both("CAFé 1234567890", "é=E\n", () => {
    save_and_wait(glyph_path, "é=E\n$=S\n")
    save_and_wait(glyph_path, "é=\{adefg}\n$=S\n")
    expect were_sent([], :seven)
    save_and_wait(glyph_path, "é=c\n$=S\n")
    expect were_sent(["CAFc 1234567890"], :seven)
  })
}

test "a missing glyph file keeps its definitions, and an empty one drops them" {
  following_both("€5", "€=E", () => {
    io.remove(glyph_path)
    wait(1m)
    save_and_wait(file, "€7")
    save_and_wait(glyph_path, "")
    expect were_sent(["E7", "€7"], :seven)
    expect reports() == [
      `refresher: "shop/glyphs": no such file or folder, so the sign keeps its glyphs`,
      following_glyphs_again,
    ]
  })
}

test "a wrong line isn't reported twice, even if an editor moves the file aside to save it again" {
  if each(false, true) { refuse_watches() }
  following_both("€5", "€=E", () => {
    save_and_wait(glyph_path, `€={z}`)
    wait(50ms * each(0..20))
    io.rename(glyph_path, "shop/glyphs~")
    wait(100ms)
    save_and_wait(glyph_path, each(`€={z}`, "€=\{z}\nx=1"))
    wait(10s)
    expect reports() == [unknown_z]

    // Going back to the definitions that are in use is a good save too.
    save_and_wait(glyph_path, "€=E")
    expect were_sent([], :seven) and reports() == [unknown_z, following_glyphs_again]
  })
}

test "a wrong line is reported again if another report has come between" {
  following_both("€5", "€=E", () => {
    save_and_wait(glyph_path, `€={z}`)
    saving = begin_save(glyph_path, `€={z}`)
    wait(7s)
    saving.close()
    wait(30ms)
    expect reports() == [unknown_z, glyphs_being_written, unknown_z]
  })
}

// Each save is made in two halves, and the first half of a glyph file is a good one by itself.
data HalfSaves { halfway: Pause, afterward: Pause, is_wrong: Bool }
type FewSaves = List<HalfSaves> where it.size <= 4

fn save_in_halves(path: Path, first: Str, second: Str, save: HalfSaves) {
  saving = begin_save(path, first)
  wait(save.halfway.time)
  end_save(saving, second)
  wait(save.afterward.time)
}

test "however both files are saved at once, the sign gets whole, good saves, in order" (
  messages: FewSaves,
  definitions: FewSaves,
  has_watch: Bool,
) {
  if not has_watch { refuse_watches() }
  simulate(only: [], () => following_both("0€-", "€=0_", () => {
    _ = tasks.all(
      () => for index, save in messages { save_in_halves(file, "{index + 1}€", "-", save) },
      () => for index, save in definitions {
        save_in_halves(
          glyph_path,
          "€={index + 1}",
          if save.is_wrong { "_\nwrong" } else { "_" },
          save,
        )
      },
    )

    wait(10s)
  }))

  // What the sign shows says which save of each file it came from.
  var versions = Map<List<glyphs.Glyph>, (Int, Int)>()
  for message in 0..=messages.size {
    for spelling in 0..=definitions.size {
      if spelling > 0 and definitions[spelling - 1].is_wrong { continue }
      versions[glyphs.encode(Alphabet(:seven), "{message}{spelling}_-")] = (message, spelling)
    }
  }

  var shown = (0, 0)
  for call in Inbox.put.calls {
    next = versions.get(call.args.message) else panic("that isn't two whole, good saves")
    expect next != shown and next.0 >= shown.0 and next.1 >= shown.1
    shown = next
  }

  expect shown.0 == messages.size
  if definitions.last()?.is_wrong == true {
    expect reports().last_where(line => line.contains("glyph"))?.contains(" line 2: ") == true
  } else {
    expect shown.1 == definitions.size
  }
}

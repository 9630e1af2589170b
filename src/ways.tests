// The ways in which editors and scripts save the message file, for the tests to choose from.
import file_details
import io
import system
import unix { FakeWatch, Watch }
import ./shop { begin_save, disk, end_save, file, give_away, point_at, wait }

with Fs = disk(), Watch = FakeWatch.new()

// Each way writes its text in `draft`. Those that end in "halfway" act while that's still open.
pub table Way           | draft: Text {
  in_place              | "shop/message"
  touched_halfway       | "shop/message"
  made_again            | "shop/message"
  renamed               | "shop/draft"
  renamed_halfway       | "shop/draft"
  moved_in              | "next/message"
  exchanged             | "next/message"
  hard_linked           | "next/message"
  relinked              | "next/message"
  relinked_and_tidied   | "next/message"
  relinked_halfway      | "next/message"
  folder_replaced       | "next/message"
  never_closed          | "next/message"
  relinked_elsewhere    | "next/today/text"
  upper_folder_replaced | "next/today/text"
}

// Whether the watch on the shop's folder sees the text being written.
pub fn Way.is_written_in_shop(self) -> Bool { @draft.starts_with("shop/") }

// The others only work once, on a message file that's a link to signs/today/text.
pub fn Way.is_repeatable(self) -> Bool { self is not :relinked_elsewhere | :upper_folder_replaced }

// `gap` is how long the file is missing, if the way leaves it missing at all.
pub fn save_by(way: Way, text: Str, gap: Duration? = none) {
  begin_by(way, text, gap).close()
  put_in_place(way, gap)
}

// Writes the number, and then "34" after the pause.
pub fn save_slowly(way: Way, number: Int, pause: Duration) {
  saving = begin_by(way, "{number}")
  wait(pause)
  end_save(saving, "34")
  put_in_place(way, none)
}

// Goes as far as halfway, and returns the draft, which is still open.
pub fn begin_by(way: Way, text: Str, gap: Duration? = none) -> io.File {
  draft = system.any_path(way.draft)
  if way is :made_again { remove_file(gap) }
  if not way.is_written_in_shop() { io.make_folders("next/today") }

  // A new file's writers stay hidden, if the old one's were.
  is_new = not io.exists(draft)
  saving = io.open_to_write(draft)
  if is_new and Fs.user != 0 { give_away(draft) }
  saving.resize(0)
  saving.add(text)
  match way {
    :touched_halfway => io.open_to_write(file).close()
    :renamed_halfway => io.rename(draft, file)
    :relinked_halfway => {
      target: Path = if io.is_same_file(file, "one") { "/here/two" } else { "/here/one" }
      io.rename(draft, target)
      point_at(target)
    }
    else => {}
  }

  saving
}

// Makes the closed draft the message file.
fn put_in_place(way: Way, gap: Duration?) {
  (draft, former) = (system.any_path(way.draft), real_name())
  match way {
    :in_place | :touched_halfway | :made_again | :renamed_halfway | :relinked_halfway => {}
    :renamed => io.rename(draft, system.any_path(former))
    :moved_in => io.rename(draft, file)
    :exchanged => {
      expect io.swap(draft, file)
      io.remove(draft)
    }
    :hard_linked => {
      remove_file(gap)
      file_details.make_hard_link(draft, file)
      io.remove(draft)
    }
    :relinked | :relinked_and_tidied => {
      target = system.any_path("/here/shop/v{io.read_text(draft)}")
      io.rename(draft, target)
      point_at(target)
      if way is :relinked_and_tidied and former != "shop/message" {
        io.remove(system.any_path(former))
      }
    }
    :folder_replaced => {
      io.rename("shop", "retired")
      if gap is some(time) { wait(time) }
      io.rename("next", "shop")
      io.remove_tree("retired")
    }
    :never_closed => {
      Fs.files[former] = io.read(draft)
      Watch.after(0s, :written, former)
    }
    :relinked_elsewhere => point_at("/here/next/today/text")
    :upper_folder_replaced => {
      io.rename("signs", "retired")
      io.rename("next", "signs")
    }
  }
}

fn remove_file(gap: Duration?) {
  io.remove(file)
  if gap is some(time) { wait(time) }
}

// What the fake disk calls the file that the message's path leads to.
pub fn real_name() -> Text {
  if io.exists(file) { io.real_path(file).trim_prefix("/here/") } else { "shop/message" }
}

// Times for a save to pause, which lie on both sides of each time that the program waits for.
pub table Pause | time: Duration {
  instant       | 0ms
  unsettled     | 19ms
  settling      | 20ms
  settled       | 21ms
  checking      | 1s
  checked       | 1020ms
  long          | 3s
}

// Times between a script's saves, which lie on both sides of the time between the program's checks.
pub table Period | time: Duration {
  quick          | 100ms
  half           | 500ms
  nearly         | 990ms
  second         | 1s
  just_over      | 1010ms
  double         | 2s
}

// The file that holds the sign's text.
import io

pub fn read(path: Path) -> Text {
  // Reading a named pipe or a device might never end.
  if io.stat(path) is some(stat) and stat.kind is not :file | :folder {
    fail io.error(path, :not_file)
  }

  text_of(io.read(path))
}

// Joins the file's lines. Bytes that aren't UTF-8 become U+FFFD, which shows as the placeholder.
fn text_of(contents: [u8]) -> Text {
  text = contents.utf8_lossy()
  text.trim_prefix("\u{feff}").lines().filter(line => not line.is_empty()).join(" ")
}

// The file that holds the sign's text.
import io
import ./font { Font }
import ./glyphs { Glyph }

pub fn load(path: Path, typeface: Font) -> List<Glyph> {
  glyphs.encode(typeface, text_of(io.read(path)).char_list())
}

// Joins the file's lines. Bytes that aren't UTF-8 become U+FFFD, which shows as the placeholder.
fn text_of(contents: [u8]) -> Text {
  text = contents.utf8_lossy()
  text.trim_prefix("\u{feff}").lines().filter(line => not line.is_empty()).join(" ")
}

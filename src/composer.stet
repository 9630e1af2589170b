// Puts the message and the glyph file together, and hands the result to the scan.
import ./glyph_file { Alphabet }
import ./glyphs { Glyph }
import ./inbox { Inbox }

// Each file's follower has a core of its own. The scan never takes this lock.
pub locked port Composer = Sources { apply }

// The last message that was saved, the last good glyph file, and how many changes they've had.
pub type Sources { text: Text, alphabet: Alphabet, revision: Int }

pub fn Sources.new(take text: Text, take alphabet: Alphabet) -> Sources {
  claim result.text == old text and identical(result.alphabet, old alphabet)

  Sources { text, alphabet, revision: 0 }
}

pub type Update = text(Text) | alphabet(Alphabet)

// `noticed_at` is when the first change that led to this update was noticed.
pub fn submit(take update: Update, noticed_at: MonotonicTime) {
  claim before Composer.apply(applied) { identical(applied, old update) }
  claim before Inbox.put(message, revision, _) {
    last Composer.apply(_) returned some(composed) and composed == (message, revision)
  }

  claim before Inbox.put(_, _, since) { since == noticed_at }

  claim Composer.apply.calls.size == 1
  claim after Composer.apply(_) returned some(_) { Inbox.put called }

  (message, revision) = Composer.apply(update) else return
  _ = Inbox.put(message, revision, noticed_at)
}

// Returns the glyphs to show and their revision, or none if the sign should carry on as it is.
fn Sources.apply(edit self, take update: Update) -> (List<Glyph>, Int)? {
  // The other file's part is left alone.
  claim match old update {
    :text(text) => @text == text and identical(@alphabet, old @alphabet)
    :alphabet(alphabet) => @text == old @text and identical(@alphabet, alphabet)
  }

  claim @revision == old @revision + 1
  claim if result is some((message, revision)) {
    message == glyphs.encode(@alphabet, @text) and revision == @revision
  }

  // New definitions only send a scrolling text back to its start if they change its glyphs.
  claim (result is none)
    == (old update is :alphabet(_)
      and glyphs.encode(@alphabet, @text) == glyphs.encode(old @alphabet, @text))

  @revision += 1
  match take update {
    :text(text) => {
      @text = text
      (glyphs.encode(@alphabet, @text), @revision)
    }
    :alphabet(alphabet) => {
      former = replace(edit @alphabet, alphabet)
      message = glyphs.encode(@alphabet, @text)
      if message == glyphs.encode(former, @text) { none } else { (message, @revision) }
    }
  }
}

// Decides what each frame shows. A message that fits is padded, and a longer one scrolls.
import ./glyphs { Glyph, blank }

// The number of blank digits between the end of a scrolling message and its next start.
const gap = 3

// The start of a message stays for this many steps, so that there's time to read its first word.
const steps_at_start = 4

pub type FramesPerStep = Int where it >= 1

pub type Marquee {
  pub readonly message: List<Glyph>,
  pub readonly digits: Size,
  pub readonly frames_per_step: FramesPerStep,
  pub readonly position: Size = 0,
  frames_at_position: Size = 0,
}
  // A text never sticks: it hasn't yet been at its position for as long as it's meant to stay.
  claim @frames_at_position < @stay()
  claim @position < @message.size + 3

// How many frames the text stays at its present position for.
spec fn Marquee.stay(self) -> Int {
  if @position == 0 { 4 * @frames_per_step } else { @frames_per_step }
}

// A pass is a rest of four steps, and then a step at each other place in the text and its blanks.
spec fn Marquee.pass_length(self) -> Int { (4 + @message.size - 1 + 3) * @frames_per_step }

// How many frames of the present pass have been shown.
spec fn Marquee.progress(self) -> Int {
  @frames_at_position + if @position == 0 { 0 } else { (4 + @position - 1) * @frames_per_step }
}

pub fn Marquee.new(
  take message: List<Glyph>,
  digits: Size,
  frames_per_step: FramesPerStep,
) -> Marquee {
  claim result.position == 0 and result.frames_at_position == 0

  Marquee { message, digits, frames_per_step }
}

// Replaces the message, and goes back to the start.
pub fn Marquee.show(edit self, take message: List<Glyph>) {
  claim @message == old message and @position == 0 and @frames_at_position == 0
  claim @digits == old @digits and @frames_per_step == old @frames_per_step

  self = Marquee(message, @digits, @frames_per_step)
}

// Whether the text scrolls, and has shown some of its pass but not all. A pass runs from the first
// frame of the rest until the text is about to be back at its start.
pub fn Marquee.is_mid_pass(self) -> Bool {
  claim result == (@message.size > @digits and @progress() != 0)

  @message.size > @digits and (@position > 0 or @frames_at_position > 0)
}

// Returns the glyphs for one frame, and scrolls if it's time to.
pub fn Marquee.next_frame(edit self) -> List<Glyph> {
  claim result.size == @digits
  claim result == window(@message, @digits, old @position)
  claim @message == old @message and @digits == old @digits
  claim @frames_per_step == old @frames_per_step

  // Every frame counts toward the stay. When that's over, and only then, the text moves by one
  // place.
  claim if old @frames_at_position + 1 == (old self).stay() {
    @position == (old @position + 1) % (@message.size + 3) and @frames_at_position == 0
  } else {
    @position == old @position and @frames_at_position == old @frames_at_position + 1
  }

  // A pass is over after all of its frames, and never sooner.
  claim (old self).progress() < @pass_length()
  claim @progress()
    == if (old self).progress() + 1 == @pass_length() { 0 } else { (old self).progress() + 1 }

  frame = window(@message, @digits, @position)
  steps = if @position == 0 { steps_at_start } else { 1 }
  @frames_at_position += 1
  if @frames_at_position >= steps * @frames_per_step {
    @position = (@position + 1) % (@message.size + gap)
    @frames_at_position = 0
  }

  frame
}

// Returns what the digits show once the message has scrolled `position` places to the left.
fn window(message: [Glyph], digits: Size, position: Size) -> List<Glyph> {
  claim result.size == digits

  // A message that fits stands still, with blanks to its right.
  claim if message.size <= digits {
    result[..message.size] == message and every i in message.size..digits { result[i] == blank }
  }

  // A longer one goes around in a ring, with a gap between its end and its start.
  claim if message.size > digits {
    every i in 0..digits {
      result[i] == (message + [blank, blank, blank])[(position + i) % (message.size + 3)]
    }
  }

  List.filled_by(digits, digit => {
    at = if message.size > digits { (position + digit) % (message.size + gap) } else { digit }
    if at < message.size { message[at] } else { blank }
  })
}

import cores

fn defining(definitions: Str) -> Alphabet {
  Alphabet.parse(:seven, definitions) catch _ { panic("the definitions are good") }
}

fn plain(text: Str) -> List<Glyph> { glyphs.encode(Alphabet(:seven), text) }

fn submit_now(take update: Update) { submit(update, Clock.monotonic()) }

with Inbox = inbox.Latest(), Composer = Sources("é5", defining("é=E"))

test "a new text is spelled by the latest definitions" {
  submit_now(:alphabet(defining("é=E\n€=EUR")))
  submit_now(:text("é€"))
  expect Inbox.collect(is_held: false) == plain("EEUR")
}

test "new definitions are only sent on if they change the text's glyphs" {
  submit_now(:alphabet(defining(each("é=E\n$=S", `é={adefg}`, "é=e\n5=S"))))
  expect Inbox.collect(is_held: false) is none

  submit_now(:alphabet(defining("é=c")))
  expect Inbox.collect(is_held: false) == plain("c5")
}

test "when both files change at once, the sign ends up with both changes" {
  simulate(
    only: [],
    () => cores.map(
      [0, 1],
      core => for round in 1..=2 {
        if core == 0 {
          submit_now(:text("é{round}"))
        } else {
          submit_now(:alphabet(defining("é={round}")))
        }
      },
    ),
  )

  expect Inbox.collect(is_held: false) == plain("22")
}

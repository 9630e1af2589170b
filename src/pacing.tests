// Returns how many milliseconds each digit stays lit, when lighting it took the given time.
fn turns(delays: [Int]) -> List<Int> {
  var pacer = Pacer(10ms)
  delays.map(delay => {
    if delay > 0 { _ = Timer.sleep(Duration.from_ms(delay)) }
    lit = Clock.monotonic()
    pacer.hold()
    (Clock.monotonic() - lit).ms()
  })
}

test "small delays don't add up" { expect turns([0, 1, 1, 5, 0]) == [10, 9, 9, 5, 10] }

test "the digits after a long delay get their full turns" {
  expect turns([0, each(6, 10, 11, 5000), 0, 0]) == [10, 10, 10, 10]
}

test "whatever the delays, a digit gets between half a turn and a whole one" (delays: List<u8>) {
  expect turns(delays.map(delay => Int(delay))).all(turn => 5 <= turn <= 10)
}

test "sleeps that all end a little late don't slow a wide sign" {
  start = Clock.monotonic()
  var deadline = start
  for _ in 0..128 { deadline = next_deadline(deadline, deadline + 60us, 78us) }
  expect deadline - start == 78us * 128
}

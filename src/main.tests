// These tests cover what stops the program from starting. The scripts in test/ run it for real.
import server/scenarios { CommandResult, run_command }

fn refusal(arguments: Str) -> (Int, Text) {
  var outcome = CommandResult {}
  scenarios.run(main, autostart: false, files: [("message", "OPEN")], () => {
    outcome = run_command(arguments)
  })

  (outcome.exit_code, outcome.stderr)
}

test "a number that's out of range is refused" with scenarios {
  options = each(
    "--digits 0",
    "--digits 129",
    "--digits 4 --segments 16",
    "--digits 4 --rate 59",
    "--digits 4 --rate 9223372036854775807",
    "--digits 4 --speed 0",
    "--digits 4 --speed 61",
    "--digits 4 --baud 0",
  )
  expect refusal("message --device /dev/ttyS0 {options}").0 == 2
}

test "a sign that the line is too slow for is refused" with scenarios {
  (exit_code, message) = refusal("message --device /dev/ttyS0 --digits 17")
  expect exit_code == 2 and message.contains("only carries 96 frames a second")
}

test "a missing file or device is reported" with scenarios {
  expect refusal("notes --device /dev/ttyS0 --digits 16")
    == (1, "refresher: \"notes\": no such file or folder\n")
  expect refusal("message --device /dev/ttyS0 --digits 16")
    == (1, "refresher: \"/dev/ttyS0\": no such file or folder\n")
}

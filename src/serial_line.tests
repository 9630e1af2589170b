import exec { FakeExec }
import system { FakeDisk }

with Exec = FakeExec.new(), Fs, Disk, FileInfo, FileControl = FakeDisk.new()

// The device starts with every flag set the wrong way, and five bits in a character.
fn plug_in() {
  Exec.streams.push("/dev/ttyS0")
  var modes = exec.TerminalModes { control: 0 }
  modes.set(exec.TerminalFlag.all, true)
  modes.set([:clocal], false)
  Exec.terminal = modes
}

fn refusal() -> Text {
  line = open("/dev/ttyS0", 115_200) catch e { return "{e}" }
  line.close()
  "it opened"
}

test "the line is set to raw 8N1 at the given speed, and kept from other programs" {
  plug_in()
  line = open("/dev/ttyS0", 57_600)
  modes = Exec.terminal else panic("it's a terminal")
  expect not modes.has(
    each(:opost, :echo, :echonl, :isig, :ixon, :ixoff, :crtscts, :parenb, :cstopb)
  )
  expect modes.has(:clocal) and (modes.control & 0x30) == 0x30
  expect Exec.line.speed == 57_600 and Exec.line_controls.has(:exclusive(true))
  expect not Exec.line_controls.has(:exclusive(false))
  line.close()
}

test "a device that's missing or isn't a serial line is refused" {
  expect refusal().contains("no such file")
  Exec.streams.push("/dev/ttyS0")
  expect refusal().contains("isn't a serial device")
}

test "a device can't be locked while it's missing or in use" {
  expect lock("/dev/ttyS0") fails io.Error { reason: :missing, .. }
  Fs.files["/dev/ttyS0"] = []
  first = lock("/dev/ttyS0")
  expect lock("/dev/ttyS0") fails io.Error { reason: :busy, .. }
  _ = take first
  _ = lock("/dev/ttyS0")
}

test "a driver may only be a little off the speed" {
  plug_in()
  Exec.line_status.answer_next(:ok(exec.LineStatus { speed: 115_384 }))
  expect refusal() == "it opened"
  Exec.line_status.answer_next(:ok(exec.LineStatus { speed: 9600 }))
  expect refusal().contains("runs at 9600 baud, and not at 115200")
}

test "a write says whether the board took it" {
  plug_in()
  line = open("/dev/ttyS0", 115_200)
  Net.write_counted.answer_next(:sent(2))
  Net.write_counted.answer_next(:closed(0))
  Net.write_counted.answer_next(:sent(1))
  expect line.write([1, 2]) is :sent
  expect line.write([1, 2]) is :disconnected
  expect line.write([1, 2]) is :stalled
  line.close()
}

type Ending = line_closed | modes_refused | speed_refused | status_refused | wrong_speed

test "exclusive mode is given back, however the line's use ends" {
  plug_in()
  ending = each(Ending.all)
  match ending {
    :line_closed => {}
    :modes_refused => Exec.set_modes.answer_next(:failed(:other))
    :speed_refused => for answer in [Exec.control_line.done, :failed(:invalid)] {
      Exec.control_line.answer_next(answer)
    }
    :status_refused => Exec.line_status.answer_next(:failed(:other))
    :wrong_speed => Exec.line_status.answer_next(:ok(exec.LineStatus { speed: 9600 }))
  }

  expect (refusal() == "it opened") == (ending is :line_closed)
  expect Exec.line_controls.last() == :exclusive(false)
}

test "exclusive mode is left alone if it couldn't be set" {
  plug_in()
  Exec.control_line.answer_next(:failed(:denied))
  expect refusal() != "it opened" and Exec.control_line.calls.size == 1
}

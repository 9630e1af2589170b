// The serial device that the board is on.
import error
import exec
import io
import net

// The range of the speeds that Linux has names for.
pub type Baud = Int where 50 <= it <= 4_000_000

// A start bit, eight data bits and a stop bit.
pub const bits_per_byte = 10

// CS8 in termios(3), which TerminalFlag has no name for.
const eight_data_bits: u32 = 0x30

// The line has no flow control, so it only stays full for this long if the board has hung.
const stall_limit = 2s

pub port Line {
  write(bytes: [u8]) within forever -> sent | disconnected | stalled
}

// A line that's in exclusive mode. Dropping it wouldn't end that if another program had the device
// open too, so it has to be closed.
pub unique type SerialLine { conn: net.Conn } must finish

pub fn SerialLine.close(take self) {
  SerialLine { conn } = take self

  // This only fails if the device is gone.
  _ = Exec.control_line(conn, :exclusive(false))
}

pub SerialLine is Line {
  fn write(self, bytes: [u8]) -> Line.write {
    // These bytes are written once, and no others.
    claim never uses network except [net.write_counted]
    claim before net.write_counted(_, written, _) { written == bytes }
    claim net.write_counted.calls.size == 1
    claim (result is :sent) == any net.write_counted returned outcome { outcome.0 is :sent }

    match net.write_counted(@conn, bytes, stall_limit).0 {
      :sent => :sent
      :closed | :malformed => :disconnected
      :timed_out => :stalled
      :canceled => :canceled
    }
  }
}

// Keeps a second copy of the program out until the result is dropped, which exclusive mode doesn't
// do for root. io.lock would make a plain file in place of a device that's unplugged.
pub fn lock(device: Path) -> io.File {
  opened = io.open_to_write(device, create: false)
  opened.lock(0s)
  opened
}

// Opens the device for raw output, with eight data bits, no parity and one stop bit.
pub fn open(device: Path, baud: Baud) -> SerialLine {
  conn = match Exec.open_stream(device, :writes) {
    :ok(opened) => opened
    :failed(:invalid) => fail not_serial(device)
    :failed(reason) => fail io.error(device, reason)
  }

  modes = match Exec.modes(conn) {
    :ok(found) => raw_modes(found)
    :failed(:invalid) => fail not_serial(device)
    :failed(reason) => fail io.error(device, reason)
  }

  // Another program's bytes would be mixed in among the commands.
  if Exec.control_line(conn, :exclusive(true)) is :failed(reason) { fail io.error(device, reason) }
  line = SerialLine { conn }
  line.set_up(device, modes, baud) catch e {
    line.close()
    fail e
  }

  line
}

fn SerialLine.set_up(self, device: Path, modes: exec.TerminalModes, baud: Baud) {
  if Exec.set_modes(@conn, modes) is :failed(reason) { fail io.error(device, reason) }
  if Exec.control_line(@conn, :speed(baud)) is :failed(reason) { fail io.error(device, reason) }

  // A driver that can't do a speed picks another, and doesn't say so.
  speed = match Exec.line_status(@conn) {
    :ok(status) => status.speed
    :failed(reason) => fail io.error(device, reason)
  }

  if not is_close_enough(speed, baud) {
    fail error.other("{device.display()} runs at {speed} baud, and not at {baud}")
  }
}

fn not_serial(device: Path) -> error.Error {
  error.other("{device.display()} isn't a serial device")
}

// A UART's clock seldom divides exactly, and the other end can put up with an error of 2%.
fn is_close_enough(speed: Int, wanted: Baud) -> Bool {
  wanted - wanted / 50 <= speed <= wanted + wanted / 50
}

fn raw_modes(found: exec.TerminalModes) -> exec.TerminalModes {
  var modes = found

  // The driver mustn't change bytes, add any of its own, or pause because of what the board says.
  modes.set([:opost, :echo, :echonl, :icanon, :isig, :iexten, :ixon, :ixoff, :crtscts], false)
  modes.set([:parenb, :cstopb], false)
  modes.control |= eight_data_bits
  modes.set([:clocal], true)
  modes
}

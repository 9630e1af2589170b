// refresher FILE --device DEVICE --digits N [--segments 7|14] [--rate HZ] [--speed N] [--baud N]
//   [--glyphs FILE] [--finish-scroll] [--preview]
//
// Shows the text of FILE on a sign of multiplexed LED digits, or previews it in a terminal.
import cli
import cores
import io
import ./board { Board }
import ./command_line { Options }
import ./composer { Composer }
import ./follower
import ./glyph_file
import ./glyphs { Glyph }
import ./inbox { Inbox }
import ./marquee { Marquee }
import ./preview
import ./protocol { SerialBoard }
import ./serial_line { Line, SerialLine }
import ./sign
import ./scan
import ./startup { Start }
import ./status
import ./stopping

// No other code drives the board, so the scan's claims hold for the whole program.
claim never uses Board.latch except [scan.show_frame]
claim never uses Board.enable except [scan.show_frame]
claim never uses Board except [scan.show_frame, scan.darken]
claim never uses scan.show_frame except [sign.run]
claim never uses scan.darken except [sign.run]
claim never uses sign.run except [drive_sign]
claim never uses drive_sign except [show]

// Nor can other code get bytes to the device: by the line, its connection or the device's path.
claim never uses Line except [SerialBoard.send]
claim never uses network except [SerialLine.write]
claim never uses serial_line.open except [drive_sign]
claim never uses Exec except [serial_line.open, SerialLine.close]
claim never uses files except [files.read, Exec.open_stream, io.open_to_write, io.File.lock]
claim never uses io.open_to_write except [serial_line.lock]

// No file can fill the memory, since at most 100,000 bytes of one are ever read.
claim before io.read(_, max_bytes) { max_bytes <= 100_000 }
claim never uses Fs.read except [io.read]
claim never uses Disk.read_at except [io.read]

// A text only reaches the sign from a follower, by way of the composer, and nothing else takes one
// out of the inbox.
claim never uses composer.submit except [follower.run]
claim never uses Composer except [composer.submit]
claim never uses Inbox.put except [composer.submit]
claim never uses Inbox.collect except [sign.run]

// Nor can other code use up the one report of an edit that's waiting there.
claim never uses Inbox.mark_overdue except [status.report_held_edit]

// Returns the exit code, which is 3 if any character has no glyph.
fn show_preview(options: Options) -> u8 {
  // These are the glyphs that `show` gives the sign.
  claim before preview.print(typeface, message, digits) {
    any startup.read_files(given) returned some(start) {
      given == options
        and message == glyphs.encode(start.alphabet, start.message.save.text)
        and typeface == start.alphabet.typeface
        and digits == options.digits
    }
  }

  claim never uses Exec
  claim never uses network
  claim never uses files except [files.read]

  start = startup.read_files(options) else panic("nothing cancels a preview")
  missing = glyphs.missing(start.alphabet, start.message.save.text)
  for char in missing {
    Log.line("refresher: no glyph for {glyph_file.char_name(char)}")
  }

  preview.print(start.alphabet.typeface, start.first_glyphs(), options.digits)
  if missing.is_empty() { 0 } else { 3 }
}

fn show(options: Options, device: Path) {
  claim before drive_sign(_, _, message) {
    any startup.read_files(given) returned some(start) {
      given == options and message == glyphs.encode(start.alphabet, start.message.save.text)
    }
  }

  // Each later edit is combined with the other file, starting from those same two saves.
  claim before composer.Sources.new(text, alphabet) {
    any startup.read_files(_) returned some(start) {
      text == start.message.save.text and identical(alphabet, start.alphabet)
    }
  }

  claim before follower.run(path, role, typeface, _) {
    (typeface is :seven) == (options.segments == 7) and match role {
      :message => path == options.message.path()
      :glyphs => options.glyphs is some(file) and path == file.path()
    }
  }

  start = stopping.without_cleanup(() => startup.read_files(options))
    else panic("only a stop signal cancels the start")
  last_job: Job = if start.glyph_file is none { :follow_message } else { :follow_glyphs }
  with Inbox = inbox.Latest(),
      Composer = composer.Sources(start.message.save.text, start.alphabet) {
    stopping.with_cleanup(() => cores.each(Int(last_job) + 1, core => {
      claim drive_sign.calls.size <= if core == 0 { 1 } else { 0 }

      do_job(Job.all[core], options, device, start)
    }))
  }
}

// Each job has a core to itself, in this order, so that a slow disk or a long text can't make the
// sign flicker, and a read of one file can't hold up the other.
type Job = drive_sign | follow_message | follow_glyphs

fn do_job(job: Job, options: Options, device: Path, start: Start) {
  typeface = start.alphabet.typeface
  match job {
    :drive_sign => drive_sign(options, device, start.first_glyphs())
    :follow_message => follower.run(start.message.path, :message, typeface, start.message.save)
    :follow_glyphs => if start.glyph_file is some(file) {
      follower.run(file.path, :glyphs, typeface, file.save)
    }
  }
}

// No other whole number of frames is closer to 1/speed seconds, and a tie goes to the longer step.
spec fn is_nearest_step(frames: Int, rate: Int, speed: Int) -> Bool {
  -speed < 2 * (frames * speed - rate) <= speed
}

fn drive_sign(options: Options, device: Path, take message: List<Glyph>) {
  claim before sign.run(display, _, _) {
    display.message == old message
      and display.digits == options.digits
      and is_nearest_step(display.frames_per_step, options.rate, options.speed)
  }

  claim before sign.run(_, slot, _) { slot.micros() == 1_000_000 / (options.rate * options.digits) }
  claim before sign.run(_, _, finish_scroll) { finish_scroll == options.finish_scroll }

  // Each write is a lone all-off, or else the three commands that the scan has just given.
  claim before SerialLine.write(_, bytes) {
    bytes == [0x80]
      or (last SerialBoard.latch(_, glyph) returned _
        and last SerialBoard.enable(_, digit) returned _
        and protocol.lights(bytes, digit, glyph))
  }

  // A digit's commands begin in an empty queue, and nothing comes between them.
  claim before SerialBoard.all_off(queue) { queue.queued == 0 }
  claim before SerialBoard.latch(queue, _) { queue.queued == 1 }
  claim before SerialBoard.enable(queue, _) { queue.queued == 4 }

  // However this ends, exclusive mode is given back, and nothing is written after that.
  claim after Exec.control_line(_, change) returned :done {
    change is not :exclusive(true) or Exec.control_line(what: :exclusive(false)) called
  }

  claim before SerialLine.write(_, _) { Exec.control_line(what: :exclusive(false)) never called }

  // A copy that's refused leaves the line alone.
  claim before Exec.control_line(_, _) { serial_line.lock returned _ }

  frames_per_step = (options.rate + options.speed / 2) / options.speed
  var display = Marquee(message, options.digits, frames_per_step)

  // The lock outlasts the line, or this copy could clear the exclusive mode of the next one.
  _lock = serial_line.lock(device)
  line = serial_line.open(device, options.baud)
  {
    with Line = line, Board = SerialBoard() {
      sign.run(edit display, 1s / (options.rate * options.digits), options.finish_scroll)
    }
  } catch e {
    line.close()
    fail e
  }

  line.close()
}

fn main() -> u8 {
  // A preview never drives the sign.
  claim before show(_, _) {
    any cli.read<Options>(_, _, _, _, _) returned options { not options.preview }
  }

  options = cli.read<Options>("refresher") catch e { return cli.report(e) }
  limit = command_line.max_rate(options.digits, options.baud)
  if options.rate > limit {
    return cli.report(
      cli.invalid(
        "refresher",
        "--baud {options.baud} only carries {limit} frames a second for this many digits, and --rate is {options.rate}",
      )
    )
  }

  if options.preview {
    return show_preview(options) catch e { io.report(1, "refresher: {e}") }
  }

  device =
    options.device?.path() else return cli.report(cli.invalid("refresher", "--device is needed"))

  stopping.ignore_other_signals()
  {
    show(options, device) catch stopping.Stopped(_) {}
  } catch e {
    return io.report(1, "refresher: {e}")
  }

  0
}

// Ends the program at the first stop signal, and lets no later one cut the cleanup short.
import sockets
import tasks
import unix { SignalKind }

// These turn the sign off and end the program. The rest are ignored where they can be, because a
// scan that's killed or suspended leaves one digit on.
const stop_signals: List<SignalKind> = [:int, :term, :hup, :quit, :xcpu]

pub const ignored_signals =
  SignalKind.all.filter(signal => signal.can_be_received and not stop_signals.has(signal))

// How long the work gets to end after a stop signal. It only needs that if the log or the disk is
// blocked.
const grace = 5s

// Runs work that leaves nothing to clean up, so a stop signal can just end the program. Two are
// caught, since SIGQUIT would have the runtime list its tasks, and SIGXCPU has its own exit code.
pub inline fn without_cleanup<R: Owned, E>(work: fn() -> R fails E) -> R {
  (outcome, received) = sockets.until_signal([:quit, :xcpu], grace, work)
  if received is some(signal) { end_by(signal) }
  outcome
}

// Runs work that's canceled by the first stop signal, and then ends the program by that signal.
// until_signal won't do, since it lets a second SIGINT kill the program.
pub fn with_cleanup<E: Shown>(work: fn() fails E) {
  // The program ends inside these queues, so that later signals have nowhere else to go. But the
  // inner one could catch the SIGQUIT that the program ends itself with, so then it's left first.
  heeded = heeded_signals()
  sockets.receive_signals(heeded.filter(signal => signal is not :quit), outer => {
    received = sockets.receive_signals(heeded, signals => {
      // One may have come before the inner queue was there.
      signal = try (outer.next(wait: 0s) else until_first(signals, work))
      if signal is not :quit { end_by(signal) }
      some(signal)
    })

    if received is some(signal) { end_by(signal) }
  })
}

// Returns the first signal, if one came before the work had ended.
fn until_first<E: Shown>(signals: sockets.SignalQueue, work: fn() fails E) -> SignalKind? {
  var received: SignalKind? = none
  tasks.cancel_when_with(edit received, work, (edit first) => {
    first = signals.next()
    signal = first else return
    begin_ending(signal)
    tasks.cancel_siblings()

    // The runtime keeps the time for the others.
    if signal is :xcpu and tasks.sleep(grace) is :woke { end_by(signal) }
  }) catch e {
    if received is none { fail e }
    Log.line("refresher: {e}")
  }

  received
}

// Leaves out any that the program was started to ignore, as by a script's &. A queue wouldn't.
fn heeded_signals() -> List<SignalKind> {
  :held(level, heeded) = Signals.catch(stop_signals, false, grace.ms()) else return stop_signals
  if Signals.release(level, false) is some(signal) { end_by(signal) }
  heeded
}

// Has the runtime end the program by the signal within five seconds, even if this core is blocked.
fn begin_ending(signal: SignalKind) {
  // The runtime sometimes catches a SIGXCPU that the program sends itself, and then exits with 152.
  // So that code is always used, and that stop has only one ending.
  if signal is not :xcpu { Signals.exit_with_signal(signal) }
}

fn end_by(signal: SignalKind) -> never {
  begin_ending(signal)
  tasks.quit(signal.exit_code())
}

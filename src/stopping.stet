// Ends the program at the first stop signal, and lets no later one cut the cleanup short.
import sockets
import tasks
import unix { SignalKind }

// These turn the sign off and end the program.
const stop_signals: List<SignalKind> = [:int, :term, :hup, :quit, :xcpu]

// How long the work gets to end after a stop signal. It only needs that if the log or the disk is
// blocked.
const grace = 5s

// Ignores the rest from now on where it can, because a scan that's killed or suspended leaves one
// digit on.
pub fn ignore_other_signals() {
  _ = Signals.open_queue(
    SignalKind.all.filter(signal => signal.can_be_received and not stop_signals.has(signal))
  )
}

// Runs work that leaves nothing to clean up, so a stop signal can just end the program. Two are
// caught, since SIGQUIT would have the runtime list its tasks, and SIGXCPU has its own exit code.
// If this returns none, main has to return.
pub inline fn without_cleanup<R: Owned, E>(work: fn() -> R? fails E) -> R? {
  (outcome, received) = sockets.until_signal([:quit, :xcpu], grace, work)
  signal = received else return outcome

  // Ending by SIGQUIT can take a tenth of a second, which leaves time for another.
  _ = queue_all_but_quit(stop_signals)
  end_by(signal)
  none
}

// Runs work that's canceled by the first stop signal, and then ends the program by that signal.
// until_signal won't do, since it lets a second SIGINT kill the program. If this returns, main has
// to return too.
pub fn with_cleanup<E: Shown>(work: fn() fails E) {
  heeded = heeded_signals() else return

  // Later signals always have a queue to go to, since this one stays open to the end.
  lasting = queue_all_but_quit(heeded)
  sockets.receive_signals(heeded, signals => {
    // One may have come before the inner queue was there.
    if Signals.received(lasting, 0) is :ok(early) { return end_by(early) }
    if until_first(signals, work) is some(signal) { end_by(signal) }
  }) catch e {
    // No signal has come, and one should still end the program if reporting this is blocked.
    _ = Signals.release(lasting, false)
    fail e
  }
}

// A queue for SIGQUIT could catch the one that the program ends itself with.
fn queue_all_but_quit(signals: [SignalKind]) -> Int {
  Signals.open_queue(signals.filter(signal => signal is not :quit))
    else panic("only main's task calls this")
}

// Returns the first signal, if one came before the work had ended.
fn until_first<E: Shown>(signals: sockets.SignalQueue, work: fn() fails E) -> SignalKind? {
  var received: SignalKind? = none
  tasks.cancel_when_with(edit received, work, (edit first) => {
    first = signals.next()
    signal = first else return
    begin_ending(signal)
    tasks.cancel_siblings()

    // The runtime keeps the time for the others.
    if signal is :xcpu and tasks.sleep(grace) is :woke { end_by(signal) }
  }) catch e {
    if received is none { fail e }
    Log.line("refresher: {e}")
  }

  received
}

// Leaves out any that the program was started to ignore, as by a script's &. A queue wouldn't.
// Returns none if one has come meanwhile.
fn heeded_signals() -> List<SignalKind>? {
  :held(level, heeded) = Signals.catch(stop_signals, false, grace.ms()) else return stop_signals
  signal = Signals.release(level, false) else return heeded
  end_by(signal)
  none
}

// Has the runtime end the program by the signal within five seconds, even if this core is blocked.
fn begin_ending(signal: SignalKind) {
  // The runtime sometimes catches a SIGXCPU that the program sends itself, and then exits with 152.
  // So that code is always used, and that stop has only one ending.
  if signal is not :xcpu { Signals.exit_with_signal(signal) }
}

// Ends the program now, or for SIGQUIT when main returns, since quitting by that one sometimes has
// the runtime list its tasks.
fn end_by(signal: SignalKind) {
  begin_ending(signal)
  if signal is not :quit { tasks.quit(signal.exit_code()) }
}

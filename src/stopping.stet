// Ends the program at the first stop signal, and lets no later one cut the cleanup short.
import sockets
import tasks
import unix { SignalKind }

// These turn the sign off and end the program. The rest are ignored, where they can be.
const stop_signals: List<SignalKind> = [:int, :term, :hup, :quit, :xcpu]

// How each stop signal ends the program, once the sign is off.
table ending_of(signal: SignalKind) -> Ending {
  :quit => :by_signal_after_main
  :xcpu => :by_exit_code
  else  => :by_signal
}

type Ending =
  // At once, by the signal itself, just as if it had never been caught.
  | by_signal

  // By the signal, but only as main returns. The runtime lists its tasks at a SIGQUIT that isn't
  // caught, and sometimes when the program quits by one. No queue may be open for the signal by
  // then, since it could catch the one that the program ends itself with.
  | by_signal_after_main

  // At once, with the signal's exit code. The runtime sometimes catches a SIGXCPU that the program
  // sends itself, and then exits with 152. So that code is always used, and the stop has only one
  // ending. The runtime is never told of the signal, so the program has to time `grace` itself.
  | by_exit_code

// How long the work gets to end after a stop signal. It only needs that if the log or the disk is
// blocked.
const grace = 5s

// Carries a stop up to main, which has nothing to report and only has to return.
pub type Stopped {}

fn end_by(signal: SignalKind) -> never {
  begin_ending(signal)
  if ending_of(signal) is :by_signal_after_main { fail Stopped {} }
  tasks.quit(signal.exit_code())
}

// Has the runtime end the program by the signal within five seconds, even if this core is blocked.
fn begin_ending(signal: SignalKind) {
  if ending_of(signal) is not :by_exit_code { Signals.exit_with_signal(signal) }
}

// Ignores the other signals from now on, because a scan that's killed or suspended leaves one digit
// on.
pub fn ignore_other_signals() {
  // A signal that goes to a queue has no other effect, even if nobody reads it. Only the queue's
  // number is dropped here. The queue itself lasts until it's released, which it never is.
  _ = Signals.open_queue(
    SignalKind.all.filter(signal => signal.can_be_received and not stop_signals.has(signal))
  )
}

// Runs work that leaves nothing to clean up, so a stop signal is only caught if it would otherwise
// end the program in the wrong way.
pub inline fn without_cleanup<R: Owned, E>(work: fn() -> R fails E) -> R {
  caught = stop_signals.filter(signal => ending_of(signal) is not :by_signal)
  (outcome, received) = sockets.until_signal(caught, grace, work)
  signal = received else return outcome

  // Ending can take a tenth of a second, which leaves time for another signal.
  _ = open_lasting_queue(stop_signals)
  end_by(signal)
}

// Runs work that's canceled by the first stop signal, and then ends the program by that signal.
// until_signal won't do, since it lets a second SIGINT kill the program.
pub fn with_cleanup<E: Shown>(work: fn() fails E) {
  heeded = heeded_signals()

  // Later signals always have a queue to go to, since this one stays open to the end.
  lasting = open_lasting_queue(heeded)
  sockets.receive_signals(heeded, signals => {
    // One may have come before the inner queue was there.
    if Signals.received(lasting, 0) is :ok(early) { end_by(early) }
    if until_first(signals, work) is some(signal) { end_by(signal) }
  }) catch e {
    // If no signal has come, one should still end the program while reporting this is blocked.
    if e is not Stopped(_) { _ = Signals.release(lasting, false) }
    fail e
  }
}

// Keeps stop signals from acting, with a queue that may still be open when the program ends.
fn open_lasting_queue(signals: [SignalKind]) -> Int {
  Signals.open_queue(signals.filter(signal => ending_of(signal) is not :by_signal_after_main))
    else panic("only main's task calls this")
}

// Returns the first signal, if one came before the work had ended.
fn until_first<E: Shown>(signals: sockets.SignalQueue, work: fn() fails E) -> SignalKind? {
  var received: SignalKind? = none
  tasks.cancel_when_with(edit received, work, (edit first) => {
    first = signals.next()
    signal = first else return
    begin_ending(signal)
    tasks.cancel_siblings()
    if ending_of(signal) is :by_exit_code and tasks.sleep(grace) is :woke {
      tasks.quit(signal.exit_code())
    }
  }) catch e {
    if received is none { fail e }
    Log.line("refresher: {e}")
  }

  received
}

// Leaves out any that the program was started to ignore, as by a script's &. A queue wouldn't.
fn heeded_signals() -> List<SignalKind> {
  :held(level, heeded) = Signals.catch(stop_signals, false, grace.ms()) else return stop_signals
  if Signals.release(level, false) is some(signal) { end_by(signal) }
  heeded
}

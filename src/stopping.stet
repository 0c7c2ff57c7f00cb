// Stops a run at Ctrl-C, SIGTERM or SIGHUP. Once the desk is told, intake.stet finishes its line,
// and outlet.stet starts to count how long the reader takes nothing.
import sockets
import tasks
import unix
import ./desk { Desk }

// Stops the worker at a signal, and returns that once this task is canceled. A second Ctrl-C ends
// the program. The worker doesn't run inside `until_signal`, where each read after a signal takes a
// millisecond.
pub fn stop_at_signal() -> unix.SignalKind? {
  (_, signal) = sockets.until_signal([:int, :term, :hup], forever, () => tasks.sleep(forever))
  if signal is not none {
    Desk.stop()
    _ = sockets.ignore_signals([:term, :hup], () => tasks.sleep(forever))
  }

  signal
}

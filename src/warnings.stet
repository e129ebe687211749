// How the rebuilder reports a problem that it goes on past.
import tasks

// A shutdown makes every wait and most file calls fail, which isn't worth reporting.
pub fn warn(message: LogLine) {
  if not tasks.is_canceled() { Log.line(message) }
}

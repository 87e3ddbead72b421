// Passes for a player who leaves an offer unanswered.
import shared_state
import tasks
import ./room { Shared }

fn deadline() -> MonotonicTime? { shared_state.read(Shared, state => state.deadline()) }

pub fn run() {
  while not tasks.is_canceled() {
    awaited = deadline()
    time_left = awaited.map(time => time - Clock.monotonic()) else forever
    _ = room.deadline_changed.wait_until(time_left, () => deadline() != awaited)

    // A panic in a background task would otherwise end the process, and the fight with it.
    tasks.isolated(
      () => shared_state.change(Shared, (state, tx) => state.pass_if_overdue(edit tx))
    ) catch why {
      Log.line("couldn't pass for a silent player: {why}")
      _ = tasks.sleep(1s)
    }
  }
}

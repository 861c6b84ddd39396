// The SIGHUPs that the watcher is sent. `sockets.receive_signals` would miss them under nohup.
import net { Reload }
import tasks

// `Reload.wait(n)` returns how many have come, once that's more than n. So with this, it returns
// the count at once.
const without_waiting = -1

pub type Hangups { heeded: Int }

// From here on, a SIGHUP is neither ignored nor ends the program.
pub fn Hangups.listen() -> Hangups {
  _ = Reload.wait(without_waiting)  // The first call is what installs the handler.
  Hangups { heeded: 0 }
}

// Waits until there's one that hasn't been taken, or for `limit` at most.
pub fn Hangups.wait(self, limit: Duration = forever) {
  _ = tasks.limit_waits(limit, () => Reload.wait(@heeded))
}

// Whether any have come since this was last called.
pub fn Hangups.take_all(edit self) -> Bool {
  :again(total) = Reload.wait(without_waiting) else return false
  replace(edit @heeded, total) != total
}

// Work takes no time in a scene, so this stands in for a busy server. A connection's task is held
// up for `lag` whenever it's woken from a read or a write, and the tasks that keep time aren't.
import net
import tasks

pub shared port Load = Crowd { arrive, lag }

pub data Crowd { delay: Duration = 0s }
pub type Lag = Int where 0 <= it <= 8000  // in milliseconds

pub fn Crowd.arrive(edit self, lag: Lag) { @delay = Duration.from_ms(lag) }

pub fn Crowd.lag(self) -> Duration { @delay }

pub data Lagging {}

pub Lagging is Net {
  fn read(self, socket: net.Conn, edit into: List<u8>, max_bytes: Int) -> Net.read {
    has_to_wait = Net.peek(socket) is :quiet
    outcome = Net.read(socket, edit into, max_bytes)
    if has_to_wait { _ = tasks.uncanceled(forever, () => tasks.sleep(Load.lag())) }
    outcome
  }

  fn write(self, socket: net.Conn, bytes: [u8]) -> Net.write {
    outcome = Net.write(socket, bytes)
    _ = tasks.uncanceled(forever, () => tasks.sleep(Load.lag()))
    outcome
  }

  forward listen, listen_as, accept, connect, connect_public, write_pieces, write_counted
  forward read_some, peek, write_some, wait_for_any, wait_for_close, bytes_written, unacked_bytes
  forward peer_key, cancel_on_close, shutdown, cancel_holder, close, reset_on_close, is_open
  forward keep_open, attach_to_task
}

// Lets the replies to a burst of commands share a write. A connection's sender runs whenever its
// reader waits, and the reader gives way before each line, so each reply would have a write of its
// own.
import tasks

const batch_size = 64 << 10

// Each connection has its own.
pub shared port Batching = Batch { hold, release, min_write_size }

pub type Batch { sender_signal: tasks.Notify, is_held: Bool = false }

pub fn Batch.new(sender_signal: tasks.Notify) -> Batch { Batch { sender_signal } }

// Keeps a little output waiting, until `release` or until the connection ends.
fn Batch.hold(edit self) { @is_held = true }

fn Batch.release(edit self) {
  if @is_held { @sender_signal.wake_all() }
  @is_held = false
}

// How many bytes have to be waiting before the sender takes them.
fn Batch.min_write_size(self) -> Size {
  if @is_held { batch_size } else { 1 }
}

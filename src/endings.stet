// The ways that a connection ends, and how long each may take. The hub records a session's first
// ending, and talk.stet carries it out, in these steps:
//
// 1. The client's commands are no longer run, and its subscriptions end.
// 2. It's sent what was waiting, since the senders were told that it went out. A client that's
//    replaced only gets the write that was under way.
// 3. It's sent "BYE" and the ending's name, if the ending has a BYE.
// 4. If the ending waits for the client's close, what the client sends is discarded until then,
//    until it signs in again, or for `close_timeout`.
//
// A connection is reset, with no more steps, if it runs out of `write_timeout`, of `stale_timeout`
// or of its time in a shutdown.
import server/listener

pub table Ending | has_bye: Bool | waits_for_close: Bool {
  denied         | true          | false  // The first line wasn't HELLO with a known token.
  busy           | true          | false  // The broker can't take the connection now.
  malformed      | true          | true   // A line wasn't a command.
  too_long       | true          | true   // A line was over the size limit.
  slow           | true          | true   // The client fell too far behind in reading.
  replaced       | true          | false  // The same client signed in on another connection.
  stopping       | true          | false  // The broker is shutting down.
  abandoned      | false         | true   // The client closed its side, or was silent too long.
}

// A connection is abandoned if it's silent for this long before its HELLO, or partway through a
// line. Between commands it may be silent forever, since a device may only listen.
pub const hello_timeout = 10s
pub const line_timeout = 1m

// How long a client may read nothing while output waits, whether or not its connection is ending.
pub const write_timeout = 1m

// How long the broker waits for a client to close. At 20 KB a second that's 72 MB, which is more
// than its outbox, a write that's under way and both systems' buffers can hold.
pub const close_timeout = 1h

// How long the listener has to shut down. Sending is cleanup work, so a client that's behind has
// about 5 seconds to read.
pub const shutdown_timeout = 4s

// A replaced connection holds on to the write that it has under way, so a client may only have one.
// An older one is stale, and has just long enough to send its BYE if it isn't behind.
pub const stale_timeout = 100ms

pub table ending_for(reason: listener.EndReason) -> Ending {
  :full                                       => :busy
  :too_long                                   => :too_long
  :draining                                   => :stopping
  :idle or :stopped(_) or :closed or :aborted => :abandoned
}

// Handles one connection: it signs the client in, and then runs its commands and sends its outbox.
import net
import semaphore { Semaphore }
import shared_state
import tasks
import server/auth_throttle
import server/config
import server/listener
import ./hub { Hub, Order, Session, Shared }
import ./protocol { Farewell, Refusal }
import ./rule_file { RuleFile }

const max_line_size = 4_096

// A connection has no memory limit of its own, since its message's copies would count against that,
// and other clients decide how many there are. Lines and outboxes have their own limits.
pub const options: listener.Options = listener.Options {
  idle_timeout: 10s,  // This only applies until the client has signed in.
  read_timeout: 60s,
  write_timeout: 60s,
  shutdown_timeout: 4s,
  files_per_connection: 0,
}

// An owner who signs in again may have left a save under way, so changes of rules take turns.
pub shared port RuleChanges = Semaphore

// However the connection ends, even in a panic, its Member is dropped, and that ends the session.
unique type Member { session: Session } cleanup leave(session)

fn leave(session: Session) {
  shared_state.change(Shared, (state, _) => state.leave(session))
}

pub fn handle_connection(
  edit connection: listener.Connection,
  tokens: config.Tokens,
  file: read RuleFile?,
) {
  farewell = converse(edit connection, tokens, file)
  connection.send(farewell.line())
}

fn converse(
  edit connection: listener.Connection,
  tokens: config.Tokens,
  file: read RuleFile?,
) -> Farewell {
  // A connection is only served under the name that its token belongs to.
  claim before serve_client(_, client, _) {
    last auth_throttle.verify_token_text(_, _, known) returned :valid(name)
      and name == client
      and identical(known, tokens)
  }

  connection.mark_idle()
  hello = connection.read_line(max_line_size)
  token = protocol.parse_hello(hello) else return :denied
  match auth_throttle.verify_token_text(connection.socket, token, tokens) {
    :valid(client) => serve_client(edit connection, client, file)
    :invalid => :denied
    :try_later => :busy
  }
}

fn serve_client(
  edit connection: listener.Connection,
  client: Str,
  file: read RuleFile?,
) -> Farewell {
  claim before hub.Hub.join(_, _, name) { name == client }
  claim before hub.Hub.run(_, _, session, _) { session.client == client }
  claim before hub.Hub.take_output(_, session) { session.client == client }

  member = Member {
    session: shared_state.change(Shared, (state, tx) => state.join(edit tx, client)),
  }

  connection.idle_timeout = forever  // A device may only listen. TCP keepalive drops a dead one.
  farewell = exchange_lines(edit connection, member.session, file) catch reason {
    if reason is :too_long | :draining { finish(edit connection, member.session) }
    fail reason
  }

  finish(edit connection, member.session)
  farewell
}

// Sends what's still in the outbox before a goodbye, since its senders were told that it went out.
fn finish(edit connection: listener.Connection, session: Session) {
  waiting = shared_state.change(Shared, (state, _) => state.finish(session))

  // A shutdown may have canceled this task, and would reset a connection that isn't idle.
  as_cleanup(() => {
    connection.send(waiting)
    connection.flush()
  })

  connection.mark_idle()
}

fn exchange_lines(
  edit connection: listener.Connection,
  session: Session,
  file: read RuleFile?,
) -> Farewell {
  loop {
    output = shared_state.change(Shared, (state, _) => state.take_output(session))
    send_output(edit connection, session, output.text)
    if output.farewell is some(farewell) { return farewell }

    connection.mark_idle()
    line = connection.read_line_or(
      max_line_size,
      hub.output_signal(session.client),
      () => shared_state.read(Shared, state => state.has_output(session)),
    ) else continue

    // Any other line closes the connection, since the client may be speaking some other protocol.
    was_command = run_line(edit connection, session, line, file) catch Refusal(refusal) {
      shared_state.change(Shared, (state, tx) => state.reply(edit tx, session, refusal.line()))
      true
    }

    if not was_command { return :malformed }
  }
}

// A write fails in the same way whether the client has reset its connection or has read nothing for
// too long, so only the time that it took can tell which.
fn send_output(edit connection: listener.Connection, session: Session, text: Str) {
  started = Clock.monotonic()
  {
    connection.send(text)

    // A read that has to wait would flush this anyway, but couldn't be timed.
    if not connection.buffered().has('\n') { connection.flush() }
  } catch reason {
    if Clock.monotonic() - started >= options.write_timeout {
      shared_state.change(Shared, (state, tx) => state.time_out(edit tx, session))
    }

    fail reason
  }
}

// Returns false if the line isn't a command.
fn run_line(
  edit connection: listener.Connection,
  session: Session,
  line: [u8],
  file: read RuleFile?,
) -> Bool {
  command = protocol.parse_command(line) else return false
  match shared_state.change(Shared, (state, tx) => state.run(edit tx, session, command)) {
    none => {}
    some(:change(order)) => change_rule(edit connection, order, file)
    some(:list(text)) => {
      waiting = shared_state.change(Shared, (state, _) => state.take_output(session))
      send_output(edit connection, session, waiting.text + text)
    }
  }

  true
}

fn change_rule(edit connection: listener.Connection, order: Order, file: read RuleFile?) {
  // With --data, a change is only made, and given its OK, once it's saved.
  claim before Hub.carry_out(_, _, made) {
    identical(made, order) and (file is none or last RuleFile.save returned _)
  }

  claim before RuleFile.save(_, _, after) {
    last Hub.preview(_, previewed) returned some(rules)
      and identical(previewed, order)
      and identical(rules.1, after)
  }

  target = file else return carry_out(order)

  connection.flush()  // Earlier replies needn't wait for the disk.
  semaphore.with_permit(
    RuleChanges,
    () => save_and_carry_out(order, target),
  ) catch tasks.CancelReason(_) {
    fail Refusal.not_saved
  }
}

fn save_and_carry_out(order: Order, file: RuleFile) {
  (before, after) = shared_state.read(Shared, state => state.preview(order)) else return

  // A shutdown mustn't stop a save halfway.
  as_cleanup(() => file.save(before, after)) catch e {
    Log.line("couldn't save a change of rules: {e}")
    fail Refusal.not_saved
  }

  carry_out(order)
}

fn carry_out(order: Order) {
  shared_state.change(Shared, (state, tx) => state.carry_out(edit tx, order))
}

// The listener calls this whenever a connection ends, unless handle_connection returned normally.
pub fn send_goodbye(socket: net.Conn, reason: listener.EndReason) {
  farewell: Farewell = match reason {
    :full => :busy
    :too_long => :too_long
    :draining => :stopping
    :idle | :stopped(_) | :closed | :aborted => return
  }

  _ = Net.write(socket, farewell.line())
}

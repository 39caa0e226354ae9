// Handles one connection: it signs the client in, and then runs its commands and sends its outbox.
// Those two are tasks of their own, since a client may write while it isn't reading.
import net
import semaphore { Semaphore }
import shared_state
import tasks
import server/auth_throttle
import server/config
import server/listener
import ./batching { Batch, Batching }
import ./endings { Ending }
import ./hub { Hub, Order, Session, Shared }
import ./protocol { Refusal }
import ./rule_file { RuleFile }

const max_line_size = 4_096

// A connection has no memory limit of its own, since its message's copies would count against that,
// and other clients decide how many there are. Lines and outboxes have their own limits.
pub const options: listener.Options = listener.Options {
  idle_timeout: endings.hello_timeout,
  read_timeout: endings.line_timeout,
  write_timeout: endings.write_timeout,
  shutdown_timeout: endings.shutdown_timeout,
  files_per_connection: 0,
}

// An owner who signs in again may have left a save under way, so changes of rules take turns.
pub shared port RuleChanges = Semaphore

// However the connection ends, even in a panic, its Member is dropped, and that ends the session.
unique type Member { session: Session } cleanup leave(session)

fn leave(session: Session) {
  shared_state.change(Shared, (state, _) => state.leave(session))
}

pub fn handle_connection(
  edit connection: listener.Connection,
  tokens: config.Tokens,
  file: read RuleFile?,
) {
  // A connection is only served under the name that its token belongs to.
  claim before serve_client(_, client, _) {
    last auth_throttle.verify_token_text(_, _, known) returned :valid(name)
      and name == client
      and identical(known, tokens)
  }

  connection.mark_idle()
  hello = connection.read_line(max_line_size)
  token = protocol.parse_hello(hello) else return connection.send(protocol.bye_line(:denied))
  match auth_throttle.verify_token_text(connection.socket, token, tokens) {
    :valid(client) => serve_client(edit connection, client, file)
    :invalid => connection.send(protocol.bye_line(:denied))
    :try_later => connection.send(protocol.bye_line(:busy))
  }
}

fn serve_client(edit connection: listener.Connection, client: Str, file: read RuleFile?) {
  claim before hub.Hub.join(_, _, name) { name == client }
  claim before hub.Hub.run(_, _, session, _) { session.client == client }
  claim before hub.Hub.take_output(_, _, session) { session.client == client }

  member = Member {
    session: shared_state.change(Shared, (state, tx) => state.join(edit tx, client)),
  }

  connection.idle_timeout = forever  // A device may only listen. TCP keepalive drops a dead one.
  (socket, session) = (connection.socket, member.session)
  with Batching = Batch(hub.output_signal(client)) {
    _ = tasks.all(() => listen(edit connection, session, file), () => speak(socket, session))
  }

  connection.mark_idle()  // Otherwise a shutdown would reset the connection.
}

// ## Sending

fn speak(socket: net.ConnId, session: Session) {
  // A shutdown cancels a connection that's between commands, whatever it has yet to send.
  as_cleanup(() => {
    tasks.cancel_when(() => send_outbox(socket, session), () => wait_until_stale(session))
  })
}

fn send_outbox(socket: net.ConnId, session: Session) {
  while hub.output_signal(session.client).wait_until(() => is_time_to_send(session)) {
    output = shared_state.change(Shared, (state, tx) => state.take_output(edit tx, session))
    send_text(socket, session, output.text)
    if output.ending is some(ending) {
      send_text(socket, session, protocol.bye_line(ending))
      return Net.shutdown(socket)
    }
  }
}

fn is_time_to_send(session: Session) -> Bool {
  min_size = Batching.min_write_size()
  shared_state.read(Shared, state => state.has_output(session, min_size))
}

// A broken connection is left for the other task to find, after the commands that came before that.
fn send_text(socket: net.ConnId, session: Session, text: Str) {
  (outcome, _) = net.write_counted(socket, text, idle: endings.write_timeout)
  if outcome is :timed_out {
    shared_state.change(Shared, (state, tx) => state.time_out(edit tx, session))
  }

  if outcome is not (:sent | :closed) { fail listener.EndReason.aborted }
}

// ## Running commands

fn listen(edit connection: listener.Connection, session: Session, file: read RuleFile?) {
  ending = run_commands(edit connection, session, file) catch reason { endings.ending_for(reason) }
  shared_state.change(Shared, (state, tx) => state.finish(edit tx, session, ending))
  if ending.waits_for_close { wait_for_close(edit connection, session) }
}

fn run_commands(
  edit connection: listener.Connection,
  session: Session,
  file: read RuleFile?,
) -> Ending {
  changed = hub.session_signal(session.client)
  loop {
    if ending_of(session) is some(ending) { return ending }
    line = next_line(edit connection, session, changed) else continue

    // Any other line closes the connection, since the client may be speaking some other protocol.
    was_command = run_line(session, line, file) catch Refusal(refusal) {
      shared_state.change(Shared, (state, tx) => state.reply(edit tx, session, refusal.line()))
      true
    }

    if not was_command { return :malformed }
  }
}

// Returns none if the session ends first.
fn next_line(
  edit connection: listener.Connection,
  session: Session,
  changed: tasks.Notify,
) -> List<u8>? {
  connection.mark_idle()

  // Output only waits for a line that has arrived already, and never for a command or a save.
  if connection.buffered().has('\n') { Batching.hold() }
  line = connection.read_line_or(max_line_size, changed, () => ending_of(session) is not none)
  Batching.release()
  line
}

fn ending_of(session: Session) -> Ending? {
  shared_state.read(Shared, state => state.ending(session))
}

// Returns false if the line isn't a command.
fn run_line(session: Session, line: [u8], file: read RuleFile?) -> Bool {
  command = protocol.parse_command(line) else return false
  if command is :manage(_) { wait_for_room(session) }

  order = shared_state.change(Shared, (state, tx) => state.run(edit tx, session, command))
  if order is some(given) { change_rule(given, file) }
  true
}

fn wait_for_room(session: Session) {
  changed = hub.session_signal(session.client)
  if not changed.wait_until(() => shared_state.read(Shared, state => state.has_room(session))) {
    fail listener.EndReason.draining
  }
}

fn change_rule(order: Order, file: read RuleFile?) {
  // With --data, a change is only made, and given its OK, once it's saved.
  claim before Hub.carry_out(_, _, made) {
    identical(made, order) and (file is none or last RuleFile.save returned _)
  }

  claim before RuleFile.save(_, _, after) {
    last Hub.preview(_, previewed) returned some(rules)
      and identical(previewed, order)
      and identical(rules.1, after)
  }

  target = file else return carry_out(order)
  semaphore.with_permit(
    RuleChanges,
    () => save_and_carry_out(order, target),
  ) catch tasks.CancelReason(_) {
    fail Refusal.not_saved
  }
}

fn save_and_carry_out(order: Order, file: RuleFile) {
  (before, after) = shared_state.read(Shared, state => state.preview(order)) else return

  // A shutdown mustn't stop a save halfway.
  as_cleanup(() => file.save(before, after)) catch e {
    Log.line("couldn't save a change of rules: {e}")
    fail Refusal.not_saved
  }

  carry_out(order)
}

fn carry_out(order: Order) {
  shared_state.change(Shared, (state, tx) => state.carry_out(edit tx, order))
}

// ## Ending

// Discards what the client sends, until it closes the connection or signs in again. Only its close
// shows that it has read everything. If the broker closed first, the client's next line would reset
// the connection, and if the broker read nothing, a script could block on its writes.
fn wait_for_close(edit connection: listener.Connection, session: Session) {
  changed = hub.session_signal(session.client)
  tasks.limit_waits(endings.close_timeout, () => {
    while is_current(session) and tasks.yield_now() {
      connection.skip(connection.buffered_size())
      connection.mark_idle()
      _ = connection.wait_for_input_or(changed, forever, () => not is_current(session))
    }
  }) catch _ {}  // However the input ends, the other task still sends what's left.
}

fn is_current(session: Session) -> Bool {
  shared_state.read(Shared, state => state.is_current(session))
}

fn wait_until_stale(session: Session) {
  changed = hub.session_signal(session.client)
  _ = changed.wait_until(() => shared_state.read(Shared, state => state.is_replaced_twice(session)))
  _ = tasks.sleep(endings.stale_timeout)
}

// The listener calls this whenever a connection ends, unless handle_connection returned normally.
pub fn send_goodbye(socket: net.Conn, reason: listener.EndReason) {
  ending = endings.ending_for(reason)
  if ending.has_bye { _ = Net.write(socket, protocol.bye_line(ending)) }
}

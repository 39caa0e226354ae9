// The state that all connections share. Each client that's signed in has an outbox here, and only
// its own task writes to its socket, so a slow client delays nobody else.
import shared_state { Queue, SharedState, Table, Tx, Visitor }
import tasks
import ./broker { Broker }
import ./chains { Message }
import ./links { Link }
import ./loops { Allowance, Loop }
import ./protocol { Command, Farewell, OwnerCommand, Refusal }

pub const owner = "owner"  // The client that has this name is shown the loops.

const default_max_outbox_size = 4 << 20
const output_added = tasks.Notify.new()

pub shared port Shared = SharedState<Hub>

// One connection of a client. The number tells it from the client's earlier and later ones.
pub data Session { client: Text, number: Int }

// What a session has to send next. If there's a farewell, the connection ends after that.
pub data Output { text: Text = "", farewell: Farewell? = none }

type Outbox {
  session_number: Int,
  texts: Queue<Text> = Queue(),
  size: Int = 0,  // in bytes
  has_overflowed: Bool = false,
}

pub type Hub {
  broker: Broker,
  max_outbox_size: Size,  // A client that falls further behind than this is disconnected.
  outboxes: Table<Text, Outbox> = Table(),
  session_count: Int = 0,
}

pub fn Hub.new(
  allowance: Allowance,
  max_outbox_size: Size = default_max_outbox_size,
  memory: Size = broker.default_memory,
) -> Hub {
  Hub { broker: Broker(allowance, memory), max_outbox_size }
}

fn Outbox.visit_tables(edit self, edit visitor: Visitor) { @texts.visit(edit visitor) }

fn Hub.visit_tables(edit self, edit visitor: Visitor) {
  @broker.visit_tables(edit visitor)
  @outboxes.visit_with_rows(edit visitor, Outbox.visit_tables)
}

pub fn new(allowance: Allowance) -> SharedState<Hub> {
  shared_state.new(Hub(allowance), Hub.visit_tables)
}

// Wakes a client's sessions when `has_output` may have become true.
pub fn output_signal(client: Str) -> tasks.Notify { output_added.derive_from_text(client) }

// ## Sessions

// Replaces the client's earlier session, if any. A device that lost its network can't close its old
// connection, and mustn't be locked out by it.
pub fn Hub.join(edit self, edit tx: Tx, client: Str) -> Session {
  @broker.subscriptions.remove_client(client)
  @session_count += 1
  @outboxes.put(client, Outbox { session_number: @session_count })
  @tell(edit tx, client, "OK {client}\n")
  Session { client, number: @session_count }
}

pub fn Hub.leave(edit self, session: Session) {
  if not @is_current(session) { return }
  @broker.subscriptions.remove_client(session.client)
  @outboxes.remove(session.client)
}

fn Hub.is_current(self, session: Session) -> Bool {
  @outboxes.get(session.client)?.session_number == session.number
}

// ## Outboxes

// The client is signed in, and hasn't fallen too far behind.
fn Hub.is_keeping_up(self, client: Str) -> Bool {
  @outboxes.get(client) is some(outbox) and not outbox.has_overflowed
}

fn Hub.tell(edit self, edit tx: Tx, client: Str, take text: Text) {
  if @is_keeping_up(client) { @enqueue(edit tx, client, text) }
}

// A client whose outbox overflows loses its subscriptions, so that nothing more is delivered to it.
fn Hub.enqueue(edit self, edit tx: Tx, client: Str, take text: Text) {
  edit outbox = @outboxes.at_to_edit(client)
  outbox.size += text.size
  outbox.texts.push_back(text)
  tx.wake_all(output_signal(client))
  if outbox.size > @max_outbox_size and not outbox.has_overflowed {
    outbox.has_overflowed = true
    @broker.subscriptions.remove_client(client)
  }
}

pub fn Hub.has_output(self, session: Session) -> Bool {
  not @is_current(session) or not @outboxes.at(session.client).texts.is_empty()
}

pub fn Hub.take_output(edit self, session: Session) -> Output {
  if not @is_current(session) { return Output { farewell: :replaced } }

  edit outbox = @outboxes.at_to_edit(session.client)
  var output = Output { farewell: if outbox.has_overflowed { :slow } else { none } }
  while outbox.texts.pop_front() is some(text) { output.text.add(text) }

  outbox.size = 0
  output
}

// ## Commands

// If this fails, discard its edits.
pub fn Hub.run(edit self, edit tx: Tx, session: Session, command: Command) fails Refusal {
  client = session.client
  if not @is_current(session) or not @is_keeping_up(client) { return }

  match command {
    :ping => @reply(edit tx, session, "OK\n")
    :subscribe(filter, importance) => {
      link = Link { client, filter }
      if not @broker.subscriptions.add(link, importance) { fail Refusal.too_many }
      is_suspended = @broker.subscriptions.is_suspended(link)
      @reply(edit tx, session, if is_suspended { "OK suspended\n" } else { "OK\n" })
    }
    :unsubscribe(filter) => {
      @broker.subscriptions.remove(Link { client, filter })
      @reply(edit tx, session, "OK\n")
    }
    :publish(topic, payload, cause) =>
      @publish(edit tx, Message { sender: client, topic, payload, cause })
    :manage(owner_command) => {
      if client != owner { fail Refusal.owner_only }
      @manage(edit tx, owner_command)
    }
  }
}

// A reply goes through the outbox too, which keeps it in order with everything else.
pub fn Hub.reply(edit self, edit tx: Tx, session: Session, take text: Text) {
  if @is_current(session) { @tell(edit tx, session.client, text) }
}

fn Hub.publish(edit self, edit tx: Tx, message: Message) {
  outcome = @broker.publish(message)
  @tell(edit tx, message.sender, protocol.published_line(outcome))

  // These have been counted, so they go out even if an outbox overflows partway through them.
  for delivery in outcome.deliveries {
    @enqueue(edit tx, delivery.link.client, protocol.message_line(delivery.value, message.payload))
  }

  for runaway in outcome.loops { @announce(edit tx, runaway.value) }
}

// ## Loops

fn Hub.announce(edit self, edit tx: Tx, runaway: Loop) {
  if runaway.cut is some(link) { @tell(edit tx, link.client, "SUSPENDED {link.filter}\n") }
  @tell(edit tx, owner, protocol.loop_report(runaway).join(""))

  // The owner may not be connected. Payloads can be private, so they stay out of the log.
  tx.log_after_commit("found a runaway loop: {protocol.loop_line(runaway).trim_end()}")
}

fn Hub.manage(edit self, edit tx: Tx, command: OwnerCommand) fails Refusal {
  match command {
    :list_loops => {
      lines = @broker.open_loops().map(it => protocol.loop_line(it.value, @is_overridden(it.value)))
      @tell(edit tx, owner, protocol.listing(lines))
    }
    :show(number) => {
      runaway = @open_loop(number)
      lines = protocol.loop_report(runaway.value, @is_overridden(runaway.value))
      @tell(edit tx, owner, protocol.listing(lines))
    }
    :resume(number) => {
      link = @open_loop(number).cut else fail Refusal.not_cut
      @broker.subscriptions.resume(link)
      @tell(edit tx, owner, "OK\n")
      @tell(edit tx, link.client, "RESUMED {link.filter}\n")
    }
  }
}

fn Hub.is_overridden(self, runaway: Loop) -> Bool {
  runaway.cut is some(link) and not @broker.subscriptions.is_suspended(link)
}

fn Hub.open_loop(self, number: Int) -> Frozen<Loop> fails Refusal {
  @broker.open_loops().first_where(it => it.number == number) else fail Refusal.no_such_loop
}

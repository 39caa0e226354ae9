// A hub for tests that need no connections.
import shared_state { Tx }
import ../broker
import ../history { FirstId }
import ../hub { Hub, Session }
import ../links { Importance }
import ../loops { Allowance }
import ../outbox { Output }
import ../protocol { Command }
import ../topics { Filter, Topic }

pub type House { hub: Hub }

pub fn House.new(
  repeats: Size = 8,
  max_outbox_size: Size = hub.default_max_outbox_size,
  memory: Size = broker.default_memory,
  first_id: FirstId = 1,
) -> House {
  House { hub: Hub(Allowance { repeats, spread: 200 }, max_outbox_size, memory, first_id) }
}

pub fn House.join(edit self, client: Str) -> Session {
  var tx = Tx.for_test()
  @hub.join(edit tx, client)
}

pub fn House.join_with(edit self, client: Str, filter: Filter, importance: Importance) -> Session {
  session = @join(client)
  @subscribe(session, filter, importance)
  session
}

pub fn House.run(edit self, session: Session, command: Command) {
  var tx = Tx.for_test()
  @hub.run(edit tx, session, command)
}

pub fn House.subscribe(edit self, session: Session, filter: Filter, importance: Importance) {
  @run(session, :subscribe(filter, importance))
}

pub fn House.publish(
  edit self,
  session: Session,
  topic: Topic,
  payload: Str = "",
  cause: Int? = none,
) {
  @run(session, :publish(topic, payload, cause))
}

pub fn House.take_output(edit self, session: Session) -> Output {
  var tx = Tx.for_test()
  @hub.take_output(edit tx, session)
}

pub fn House.read(edit self, session: Session) -> Text { @take_output(session).text }

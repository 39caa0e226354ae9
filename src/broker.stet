// Decides who gets each message. Nothing here knows about connections.
import ./subscriptions { Link, Subscriptions }
import ./topics { Topic }

pub data Message { sender: Text, topic: Topic, payload: Text }

// One subscription's copy of a message. Each copy has an id of its own.
pub data Delivery { id: Int, link: Link }

pub type Broker { pub subscriptions: Subscriptions = Subscriptions(), last_delivery_id: Int = 0 }

pub fn Broker.new() -> Broker { Broker {} }

pub fn Broker.publish(edit self, message: Message) -> List<Delivery> {
  var deliveries = List<Delivery>()
  for link in @subscriptions.receivers(message.topic) {
    @last_delivery_id += 1
    deliveries.push(Delivery { id: @last_delivery_id, link })
  }

  deliveries
}

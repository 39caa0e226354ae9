// A queue for the shared state, whose items a claim can read as a list.
import shared_state { Queue, Visitor }

pub type Fifo<T: Copy + Owned> {
  queue: Queue<T> = Queue(),
  pub readonly items: ProofOnly<List<T>> = proof_only([]),
}
  claim @queue.size() == @items.size
  claim every at: Int { identical(@queue.get(at), @items.get(at)) }

pub fn Fifo.new<T: Copy + Owned>() -> Fifo<T> { Fifo {} }

pub fn Fifo.visit(edit self, edit visitor: Visitor) {
  claim identical(@items, old @items)

  @queue.visit(edit visitor)
}

pub fn Fifo.size(self) -> Size {
  claim result == @items.size

  @queue.size()
}

pub fn Fifo.push(edit self, take item: T) {
  claim identical(@items, old @items + [item])

  @items = proof_only(@items + [item])
  @queue.push_back(item)
}

pub fn Fifo.pop(edit self) -> T? {
  claim identical(result, (old @items).first())
  claim identical(@items, (old @items)[min(1, (old @items).size)..])

  spec before = self
  first = @queue.pop_front()
  proof item_is_listed(before, 0)
  if first is none { return none }

  @items = proof_only(@items[1..])

  // Each item has moved up by one, and a queue's positions wrap around.
  prove every at: Int { identical(@queue.get(at), @items.get(at)) } by {
    item_is_listed(before, at +% 1)
    prove at == -1 or identical(@queue.get(at), before.queue.get(at +% 1))
  }

  first
}

proof fn item_is_listed<T: Copy + Owned>(fifo: Fifo<T>, at: Int) {
  require Int.min_value() <= at <= Int.max_value()
  claim identical(fifo.queue.get(at), fifo.items.get(at))
}

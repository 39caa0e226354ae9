// Text that waits in the shared state. Short pieces are joined into blocks, since a row for each
// "OK" would take 25 times its size.
import shared_state { Visitor }
import ./fifo { Fifo }

const min_block_size = 512  // A change copies the tail, so this is small.

data Block { text: Text }

pub type Spool { blocks: Fifo<Block> = Fifo(), tail: Text = "", pub readonly size: Int = 0 }
  claim @size == @text().size

pub spec fn Spool.text(self) -> Text { @blocks.items.map(it => it.text).join("") + @tail }

pub fn Spool.new() -> Spool {
  claim result.text().is_empty()

  Spool {}
}

pub fn Spool.visit(edit self, edit visitor: Visitor) {
  claim @text() == (old self).text()

  @blocks.visit(edit visitor)
}

pub fn Spool.add(edit self, text: Str) {
  claim @text() == (old self).text() + text

  @size += text.size
  @tail.add(text)
  if @tail.size >= min_block_size { @blocks.push(Block { text: replace(edit @tail, "") }) }
}

pub fn Spool.take_all(edit self) -> Text {
  claim result == (old self).text() and @text().is_empty()

  var text = ""
  spec all = @blocks.items
  while @blocks.pop() is some(block) {
    invariant @blocks.items.size <= all.size
      and @blocks.items == all[all.size - @blocks.items.size..]
    invariant text == all[..all.size - @blocks.items.size].map(it => it.text).join("")

    text.add(block.text)
  }

  text.add(replace(edit @tail, ""))
  @size = 0
  text
}

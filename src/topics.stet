// A message is published to a topic, such as garden/sprinklers, and a filter picks out topics. In a
// filter, the level + stands for any one level, and a last level # for any number, including none.

const max_size = 128

pub type Topic = Text where is_topic(it)
pub type Filter = Text where is_filter(it)

pub fn is_name(level: Str) -> Bool {
  not level.is_empty()
    and level.bytes.all(byte => byte is 'a'..='z' | 'A'..='Z' | '0'..='9' | '-' | '_' | '.')
}

fn is_topic(text: Str) -> Bool {
  text.size <= max_size and text.split('/').all(level => is_name(level))
}

pub fn is_filter(text: Str) -> Bool {
  if text == "#" { return true }
  text.size <= max_size
    and text.trim_suffix("/#").split('/').all(level => level == "+" or is_name(level))
}

// Up to any #, each level of the filter is + or the topic's own. With no #, the topic ends there
// too.
spec fn levels_match(filter: [[u8]], topic: [[u8]]) -> Bool {
  size = filter.find_where(level => level == "#") else filter.size
  (if size < filter.size { topic.size >= size } else { topic.size == size })
    and every at in 0..size { filter[at] == "+" or filter[at] == topic[at] }
}

pub fn matches(filter: Str, topic: Str) -> Bool {
  claim result == levels_match(filter.parts('/'), topic.parts('/'))

  var levels = topic.split('/')
  for wanted in filter.split('/') {
    spec all_wanted = filter.parts('/')
    spec all_levels = topic.parts('/')
    spec done = all_wanted.size - _rest.remaining().size

    invariant 0 <= done <= all_levels.size
    invariant _rest.remaining() == all_wanted[done..] and levels.remaining() == all_levels[done..]
    invariant every at in 0..done {
      all_wanted[at] != "#" and (all_wanted[at] == "+" or all_wanted[at] == all_levels[at])
    }

    if wanted == "#" { return true }
    level = levels.next() else return false
    if wanted != "+" and wanted != level { return false }
  }

  levels.next() is none
}

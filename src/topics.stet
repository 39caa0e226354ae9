// A message is published to a topic, such as garden/sprinklers, and a filter picks out topics. In a
// filter, the level + stands for any one level, and a last level # for any number, including none.

const max_size = 128

pub type Topic = Text where is_topic(it)
pub type Filter = Text where is_filter(it)

pub fn is_name(level: Str) -> Bool {
  not level.is_empty()
    and level.bytes.all(byte => byte is 'a'..='z' | 'A'..='Z' | '0'..='9' | '-' | '_' | '.')
}

fn is_topic(text: Str) -> Bool {
  text.size <= max_size and text.split('/').all(level => is_name(level))
}

fn is_filter(text: Str) -> Bool {
  if text == "#" { return true }
  text.size <= max_size
    and text.trim_suffix("/#").split('/').all(level => level == "+" or is_name(level))
}

pub fn matches(filter: Str, topic: Str) -> Bool {
  var levels = topic.split('/')
  for wanted in filter.split('/') {
    if wanted == "#" { return true }
    level = levels.next() else return false
    if wanted != "+" and wanted != level { return false }
  }

  levels.next() is none
}

test "a topic has only names" {
  expect is_topic(each("garden", "garden/bed-2/soil_moisture", "v1.0", "x".repeat(128)))
  expect not is_topic(each("", "/a", "a/", "a//b", "a b", "a/+", "#", "café", "x".repeat(129)))
}

test "a wildcard is a whole level, and # is the last" {
  expect is_filter(each("garden", "#", "+", "garden/#", "+/+/state", "+/#"))
  expect not is_filter(each("", "/#", "#/a", "#/#", "a/#/#", "a#", "a+/b", "a/", "x".repeat(129)))
}

test "a filter matches whole levels" {
  topic = "garden/bed/soil"
  expect matches(each(topic, "#", "garden/#", "+/bed/+", "garden/+/#", "garden/bed/soil/#"), topic)
  expect not matches(each("garden", "garden/+", "gard/#", "+/+/+/+", "Garden/#", "+/soil"), topic)
}

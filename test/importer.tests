// These use only the public interface. import.sh runs them again from another package.

import lull { Collector }

test "a caller can tell when a walk around a ring is back where it began" {
  var collector = Collector.new()
  collector.begin(0)
  (first, second) = (collector.allocate(), collector.allocate())
  collector.set_link(first, 0, second)
  collector.set_link(second, 0, first)
  expect collector.link(first, 0) != first
  expect collector.link(second, 0) == first
}

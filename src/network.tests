fn network_with(conditions: Conditions) -> Network {
  var network = Network.new(random.new(1))
  network.conditions = conditions
  network
}

fn Network.post_from(edit self, from: Str, to: Str) {
  @post(Envelope { from, to, message: :changes([]) })
}

// Posts 1,000 messages at once, and counts those that arrive at each of the next five ticks.
fn arrivals(conditions: Conditions) -> List<Int> {
  var network = network_with(conditions), counts = List<Int>()
  for _ in 0..1000 { network.post_from("a", "b") }
  for _ in 0..5 { counts.push(network.advance().size) }

  traffic = network.traffic
  expect traffic.sent + traffic.repeated == traffic.lost + traffic.arrived
  counts
}

test "messages are lost and repeated as often as the conditions say" {
  expect arrivals(Conditions {}) == [1000, 0, 0, 0, 0]
  expect arrivals(Conditions { loss: 100 }).sum() == 0
  expect arrivals(Conditions { repeat: 100 }).sum() == 2000
  expect 650 < arrivals(Conditions { loss: 30 }).sum() < 750
}

test "delays cover their whole range, and no more" {
  counts = arrivals(Conditions { delays: Delays { shortest: 2, longest: 4 } })
  expect counts.map(count => count > 0) == [false, true, true, true, false]
}

test "no message crosses a partition, even one that was on its way" {
  var network = network_with(Conditions {})
  network.post_from("a", "c")
  network.partition([["a", "b"]])
  for (from, to) in [("a", "b"), ("b", "c"), ("c", "d")] { network.post_from(from, to) }
  expect network.advance().map(envelope => envelope.to) == ["b", "d"]

  network.partition([])
  network.post_from("b", "c")
  expect network.advance().size == 1
}

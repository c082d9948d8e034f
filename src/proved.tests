// A system that never finished a snapshot would satisfy the theorem too, so this shows one that
// does.
test "the theorem's system can finish a snapshot that has a message in flight" {
  channel = Channel { from: "a", to: "b" }
  outcome = run_system(Topology(["a", "b"], [channel]), channel, 1, [
    :send("a", channel, 10),
    :send("a", channel, 20),
    :start("a"),
    :send("a", channel, 30),
    :carry("a"),
    :deliver("b", 0),
    :start("b"),
    :deliver("b", 1),
    :deliver("b", 2),
    :deliver("b", 3),
    :carry("b"),
    :collect(2),
    :collect(0),
    :collect(1),
  ])

  expect outcome.history.received == [10, 20, 30]
  expect outcome.verdict is :complete(snapshot) and snapshot.channels[channel].in_flight == [20]
}

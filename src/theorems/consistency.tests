import ../snapshot { Traffic }
import ../wire { ChannelReport, Position }

// A system that never finished a snapshot would satisfy the theorem too, so this shows one that
// does.
test "the theorem's system can finish a snapshot that has a message in flight" {
  channel = Channel { from: "a", to: "b" }
  outcome = run_system(:fresh(Topology(["a", "b"], [channel])), 1, channel, 1, [
    :send("a", channel, 10),
    :send("a", channel, 20),
    :start("a"),
    :send("a", channel, 30),
    :carry("a"),
    :deliver("b", 0),
    :start("b"),
    :deliver("b", 1),
    :deliver("b", 2),
    :deliver("b", 3),
    :carry("b"),
    :collect(2),
    :collect(0),
    :collect(1),
  ])

  expect outcome.history.received == [10, 20, 30]
  expect outcome.verdict is :complete(snapshot) and snapshot.channels[channel].in_flight == [20]
}

test "the theorem's system can finish a snapshot after a restore, among leftovers" {
  channel = Channel { from: "a", to: "a" }
  first = run_system(:fresh(Topology(["a"], [channel])), 1, channel, 1, [
    :send("a", channel, 10),
    :send("a", channel, 20),
    :start("a"),
    :carry("a"),
    :deliver("a", 0),
    :deliver_while_busy("a", 1),
    :deliver("a", 2),
    :carry("a"),
    :collect(0),
    :collect(1),
  ])

  :complete(saved) = first.verdict else panic("incomplete")
  report = ChannelReport { channel, in_flight: [99] }
  second = run_system(:restored(saved), 2, channel, 1, [
    :stray_packet(Packet { run: 1, channel, position: Position {}, body: :message(99) }),
    :stray_piece(Piece { run: 1, number: 1, report: :channel(report) }),
    :deliver("a", 0),
    :collect(0),
    :send("a", channel, 30),
    :carry("a"),
    :deliver("a", 1),
    :start("a"),
    :carry("a"),
    :deliver("a", 2),
    :deliver("a", 3),
    :deliver("a", 4),
    :carry("a"),
    :collect(1),
    :collect(2),
  ])

  expect second.history.received == [10, 20, 30]
  :complete(snapshot) = second.verdict else panic("incomplete")
  expect snapshot.channels[channel] == Traffic { sent: 3, received: 1, in_flight: [20, 30] }
}

test "the theorem's system can finish a snapshot after an older one is given up" {
  channel = Channel { from: "a", to: "b" }
  outcome = run_system(:fresh(Topology(["a", "b"], [channel])), 1, channel, 2, [
    :send("a", channel, 10),
    :send("a", channel, 20),
    :give_up("a", 1),
    :start("a"),
    :carry("a"),
    :start("b"),
    :deliver("b", 0),
    :start("b"),
    :deliver("b", 1),
    :give_up("b", 1),
    :deliver("b", 2),
    :deliver("b", 3),
    :carry("b"),
    :collect(0),
    :collect(2),
    :collect(3),
  ])

  expect outcome.verdict is :complete(snapshot) and snapshot.channels[channel].in_flight == [20]
}

test "the theorem's system can finish a snapshot after messages are taken back" {
  channel = Channel { from: "a", to: "a" }
  outcome = run_system(:fresh(Topology(["a"], [channel])), 1, channel, 2, [
    :send("a", channel, 10),
    :send("a", channel, 20),
    :start("a"),
    :give_up("a", 1),
    :take_back("a", channel),
    :start("a"),
    :send("a", channel, 30),
    :take_back("a", channel),
    :take_back("a", channel),
    :carry("a"),
    :deliver("a", 0),
    :deliver("a", 1),
    :deliver("a", 2),
    :carry("a"),
    :collect(1),
    :collect(2),
  ])

  expect outcome.history.sent == [10] and outcome.history.received == [10]
  expect outcome.verdict is :complete(snapshot) and snapshot.channels[channel].in_flight == [10]
}

import ../topology { Topology }

// A receiver that was never given anything would satisfy the theorem too, so this shows one that
// is.
test "the theorem's pair passes messages and markers if both are new" {
  channel = Channel { from: "a", to: "b" }
  origin = Origin.fresh(Topology(["a", "b"], [channel]))
  accepted = run_pair(origin, origin, 1, channel, [
    :act(:sender, :send(channel, 10)),
    :act(:sender, :start),
    :act(:receiver, :start),
    :take_packets,
    :deliver(1),
    :deliver(0),
    :deliver(1),
  ])

  expect accepted.map(packet => packet.body) == [:message(10), :marker]
}

test "the theorem's collector accepts both nodes' pieces if both are new" {
  topology = Topology(["a", "b"], [])
  a = Member { name: "a", origin: :fresh(topology) }
  expect run_collection(a, Member { ..a, name: "b" }, topology, 1, 1, [
    :act(:first, :start),
    :act(:second, :start),
    :take_pieces,
    :collect(:first, 0),
    :collect(:second, 0),
  ])
}

import /tests/helpers { ab }

fn run_new_pair(topology: Topology, steps: [Step]) -> Outcome {
  a = Member { name: "a", origin: :fresh(topology) }
  run_pair(a, Member { ..a, name: "b" }, topology, 1, 1, steps)
}

// A receiver that was never given anything would satisfy the theorem too, so this shows one that
// is.
test "the theorem's pair passes messages and markers if both are new" {
  outcome = run_new_pair(Topology(["a", "b"], [ab]), [
    :act(:first, :send(ab, 10)),
    :act(:first, :start),
    :act(:second, :start),
    :act(:first, :take_packets),
    :deliver(1),
    :deliver(0),
    :deliver(1),
  ])

  expect outcome.passed.map(packet => packet.body) == [:message(10), :marker]
}

test "the theorem's collector accepts both nodes' pieces if both are new" {
  outcome = run_new_pair(Topology(["a", "b"], []), [
    :act(:first, :start),
    :act(:second, :start),
    :act(:first, :take_pieces),
    :act(:second, :take_pieces),
    :collect(:first, 0),
    :collect(:second, 0),
  ])

  expect outcome.have_both_reported
}

import snapshots { Collector, Node, Topology }

// A save that always failed would satisfy the theorem too, so this shows one that doesn't.
test "the theorem's snapshot is saved, and reads back unless it's damaged" {
  alone = Topology(["a"], [])
  var node = Node<Int, Int>.new(alone, "a", 1), collector = Collector<Int, Int>.new(alone, 1)
  node.start_snapshot(5)
  snapshot = collector.add(node.take_pieces()[0]) else panic("incomplete")
  expect save_and_read(snapshot, :nothing).read_back == snapshot
  expect save_and_read(snapshot, :cut_to(20)).refusal == :damaged
}

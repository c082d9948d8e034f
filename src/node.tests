const ab = Channel { from: "a", to: "b" }
const ba = Channel { from: "b", to: "a" }

fn node(name: Str, run: Run = 1) -> Node<Text> { Node.new(Topology.mesh(["a", "b"]), name, run) }

test "messages pass through in order" {
  var a = node("a"), b = node("b")
  a.send(ab, "one")
  a.send(ab, "two")
  expect a.take_packets().filter_map(packet => b.receive(packet)) == ["one", "two"]
  expect a.take_packets().is_empty()
}

test "a node only uses its own ends of its own channels" {
  expect node("c") fails :unknown_process("c")
  var a = node("a")
  expect a.send(ba, "hello") fails :unknown_channel(ba)
  expect a.send(Channel { ..ab, label: "other" }, "hello") fails :unknown_channel(_)
  a.send(ab, "hello")
  packets = a.take_packets()
  expect a.receive(packets[0]) fails :unknown_channel(ab)
}

test "a packet that's out of turn is refused, and the channel carries on" {
  var a = node("a"), b = node("b")
  a.send(ab, "one")
  a.send(ab, "two")
  packets = a.take_packets()
  expect b.receive(packets[1]) fails :early(ab)
  expect b.receive(packets[0]) == "one"
  expect b.receive(packets[0]) fails :repeated(ab)
  expect b.receive(packets[1]) == "two"
}

test "a packet from another run is refused" {
  var a = node("a", run: 1), b = node("b", run: 2)
  a.send(ab, "stale")
  packets = a.take_packets()
  expect b.receive(packets[0]) fails :wrong_run(1)
}

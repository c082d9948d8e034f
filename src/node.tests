import /tests/helpers { ab, ba, carry, new_node, not_asked }

test "messages pass through in order" {
  var a = new_node<Text>("a"), b = new_node<Text>("b")
  a.send(ab, "one")
  a.send(ab, "two")
  expect a.take_packets().filter_map(packet => b.receive(packet, not_asked)) == ["one", "two"]
  expect a.take_packets().is_empty()
}

test "a node only uses its own ends of its own channels" {
  expect new_node<Text>("c") fails :unknown_process("c")
  var a = new_node<Text>("a")
  expect a.send(ba, "hello") fails :unknown_channel(ba)
  expect a.send(Channel { ..ab, label: "other" }, "hello") fails :unknown_channel(_)
  a.send(ab, "hello")
  packets = a.take_packets()
  expect a.receive(packets[0], not_asked) fails :unknown_channel(ab)
}

test "a packet that's out of turn is refused, and the channel carries on" {
  var a = new_node<Text>("a"), b = new_node<Text>("b")
  a.send(ab, "one")
  a.send(ab, "two")
  packets = a.take_packets()
  expect b.receive(packets[1], not_asked) fails :early(ab)
  expect b.receive(packets[0], not_asked) == "one"
  expect b.receive(packets[0], not_asked) fails :repeated(ab)
  expect b.receive(packets[1], not_asked) == "two"
}

test "a packet from another run is refused" {
  var a = new_node<Text>("a", run: 1), b = new_node<Text>("b", run: 2)
  a.send(ab, "stale")
  packets = a.take_packets()
  expect b.receive(packets[0], not_asked) fails :wrong_run(1)
}

fn take_summaries(edit reporter: Node<Int, Text>) -> List<Text> {
  reporter.take_pieces().map(piece => match piece.report {
    :process(report) => "{piece.number}: {report.name} is {report.state}"
    :channel(report) => "{piece.number}: {report.channel} has [{report.in_flight.join(" ")}]"
  })
}

test "a channel is recorded from the cut until its marker" {
  var a = new_node<Text>("a"), b = new_node<Text>("b")
  b.send(ba, "before")
  expect carry(edit b, edit a) == ["before"]
  b.send(ba, "crossing")
  expect a.start_snapshot(7) == 1
  expect take_summaries(edit a) == ["1: a is 7"]

  expect carry(edit a, edit b).is_empty()
  expect take_summaries(edit b) == ["1: b is 0", "1: a -> b has []"]

  b.send(ba, "after")
  expect carry(edit b, edit a) == ["crossing", "after"]
  expect take_summaries(edit a) == ["1: b -> a has [crossing]"]
  expect a.inlets[ba].log.is_empty()
}

test "a process reports how much it had sent and received" {
  var a = new_node<Text>("a"), b = new_node<Text>("b")
  for word in ["one", "two"] { a.send(ab, word) }
  b.send(ba, "three")
  carry(edit b, edit a)
  a.start_snapshot(7)
  sent = Map.of_pairs([(ab, Size(2))])
  received = Map.of_pairs([(ba, Size(1))])
  report = ProcessReport { name: "a", state: 7, sent, received }
  expect a.take_pieces() == [Piece { run: 1, number: 1, report: :process(report) }]
}

test "overlapping snapshots each get their own stretch of a channel" {
  var a = new_node<Text>("a"), b = new_node<Text>("b")
  a.start_snapshot(1)
  b.send(ba, "first")
  carry(edit b, edit a)
  a.start_snapshot(2)
  b.send(ba, "both")
  b.start_snapshot(0)
  b.send(ba, "second")
  b.start_snapshot(0)
  expect carry(edit b, edit a) == ["both", "second"]
  expect take_summaries(edit a)
    == ["1: a is 1", "2: a is 2", "1: b -> a has [first both]", "2: b -> a has [both second]"]
}

test "a message can't overtake a marker, nor a marker a message" {
  var a = new_node<Text>("a"), b = new_node<Text>("b")
  a.send(ab, "before")
  a.start_snapshot(0)
  a.send(ab, "after")
  packets = a.take_packets()
  expect b.receive(packets[1], not_asked) fails :early(ab)
  expect b.receive(packets[0], not_asked) == "before"
  expect b.receive(packets[2], not_asked) fails :early(ab)
  expect b.receive(packets[1], () => 0) is none
  expect b.receive(packets[1], not_asked) fails :repeated(ab)
  expect b.receive(packets[2], not_asked) == "after"
}

test "what's queued stays queued, whatever else the node does" {
  label = each("", "urgent")
  (out, back) = (Channel { ..ab, label }, Channel { ..ba, label })
  topology = Topology(["a", "b"], [out, back])
  var a = new_node<Text>("a", topology), b = new_node<Text>("b", topology)
  a.send(out, "one")
  a.start_snapshot(7)
  a.send(out, "two")

  // A message, the marker that a is waiting for, and one that's new to it.
  b.send(back, "crossing")
  b.start_snapshot(0)
  b.start_snapshot(0)
  expect carry(edit b, edit a) == ["crossing"]

  expect take_summaries(edit a)
    == ["1: a is 7", "1: {back} has [crossing]", "2: a is 0", "2: {back} has []"]
  expect a.take_packets().map(packet => packet.body)
    == [:message("one"), :marker, :message("two"), :marker]
}

data Busy {}

fn busy() -> Int { fail Busy {} }

test "a marker can be given again if the state couldn't be had" {
  var a = new_node<Text>("a"), b = new_node<Text>("b")
  a.start_snapshot(0)
  packets = a.take_packets()
  expect b.receive(packets[0], busy) fails Busy {}
  expect b.take_packets().is_empty() and b.take_pieces().is_empty()
  expect b.receive(packets[0], () => 5) is none
  expect take_summaries(edit b) == ["1: b is 5", "1: a -> b has []"]
}

test "a copy counts once, from the cut until the last marker that it's waiting for" {
  other = Channel { ..ab, label: "other" }
  topology = Topology(["a", "b"], [ab, other])
  var a = new_node<Text>("a", topology), b = new_node<Text>("b", topology)
  a.send(ab, "before")
  carry(edit a, edit b)
  b.start_snapshot(0)
  b.start_snapshot(0)
  expect b.copies_held() == 0

  a.send(ab, "one")
  a.send(other, "two")
  expect a.copies_held() == 0
  carry(edit a, edit b)
  expect b.copies_held() == 2

  for still_held in [2, 0] {
    a.start_snapshot(0)
    carry(edit a, edit b)
    expect b.copies_held() == still_held
  }
}

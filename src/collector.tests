import ./snapshot { Traffic }
import /tests/helpers { ab, add_all, ba, carry, new_node, pair }

// Takes some snapshots, and returns the pieces of each. In every one, a's state is the snapshot's
// number, b's is 0, and `crossing` is on its way from b to a.
fn pieces_of(topology: Topology, count: Size, crossing: [Str]) -> List<List<Piece<Int, Text>>> {
  var a = new_node<Text>("a", topology), b = new_node<Text>("b", topology)
  for word in crossing { b.send(ba, word) }
  for number in 1..=count { a.start_snapshot(number) }
  carry(edit a, edit b)
  carry(edit b, edit a)
  pieces = a.take_pieces() + b.take_pieces()
  List.filled_by(count, i => pieces.filter(piece => piece.number == i + 1))
}

// The order is a, b -> a, b, a -> b.
fn four_pieces(crossing: [Str] = ["x", "y"]) -> List<Piece<Int, Text>> {
  pieces_of(pair(), 1, crossing)[0]
}

test "whichever piece comes last is reported missing, and then completes the snapshot" {
  var collector = Collector<Int, Text>.new(pair(), 1), pieces = four_pieces()
  (at, missing) = each(
    (0, Missing { processes: ["a"], channels: [] }),
    (1, Missing { processes: [], channels: [ba] }),
    (2, Missing { processes: ["b"], channels: [] }),
    (3, Missing { processes: [], channels: [ab] }),
  )

  last = pieces.remove(at)
  expect add_all(edit collector, pieces).is_empty()
  expect collector.progress(1) == :waiting(missing) and collector.incomplete() == [1]

  snapshot = collector.add(last) else panic("incomplete")
  expect snapshot.run == 1 and snapshot.number == 1
  expect snapshot.states.keys() == ["a", "b"] and snapshot.states.values() == [1, 0]
  expect snapshot.channels[ab] == Traffic { sent: 0, received: 0, in_flight: [] }
  expect snapshot.channels[ba] == Traffic { sent: 2, received: 0, in_flight: ["x", "y"] }
  expect collector.progress(1) == :closed and collector.incomplete().is_empty()
}

test "a snapshot with no pieces is missing everything" {
  collector = Collector<Int, Text>.new(pair(), 1)
  expect collector.progress(9) == :waiting(Missing { processes: ["a", "b"], channels: [ab, ba] })
}

test "a later snapshot can complete first" {
  var collector = Collector<Int, Text>.new(pair(), 1)
  pieces = pieces_of(pair(), 3, [])
  expect add_all(edit collector, pieces[2][1..] + pieces[0][1..]).is_empty()
  expect add_all(edit collector, pieces[1]).map(snapshot => snapshot.states["a"]) == [2]
  expect collector.incomplete() == [1, 3]
}

test "a piece that's repeated doesn't stand in for another, or reopen its snapshot" {
  var collector = Collector<Int, Text>.new(pair(), 1)
  pieces = four_pieces()
  _ = add_all(edit collector, pieces[..3])
  expect collector.add(pieces[each(0..3)]) fails :repeated
  expect collector.add(pieces[3]) is not none
  expect collector.add(pieces[0]) fails :closed(1)
  expect collector.incomplete().is_empty()
}

test "a piece from another run or system is refused" {
  var later = Collector<Int, Text>.new(pair(), 2)
  expect later.add(four_pieces()[0]) fails :wrong_run(1)

  var other = Collector<Int, Text>.new(Topology(["b"], []), 1)
  expect other.add(four_pieces()[0]) fails :unknown_process("a")
  expect other.add(four_pieces()[1]) fails :unknown_channel(ba)
  expect other.incomplete().is_empty()
}

test "pieces from two cuts don't make a snapshot" {
  var collector = Collector<Int, Text>.new(pair(), 1)
  mixed = four_pieces(["x"])[..2] + four_pieces(["x", "y"])[2..]
  expect add_all(edit collector, mixed) fails Mismatch { channel: ba }
  expect collector.progress(1) == :closed
}

test "a mismatch's pieces count as accepted, so an older snapshot with none is listed" {
  var collector = Collector<Int, Text>.new(Topology(["a"], []), 1)
  expect collector.add(pieces_of(pair(), 2, [])[1][0]) fails Mismatch { .. }
  expect collector.incomplete() == [1]
}

test "a refused piece doesn't get an older snapshot listed" {
  var collector = Collector<Int, Text>.new(pair(), 2)
  expect collector.add(pieces_of(pair(), 2, [])[1][0]) fails :wrong_run(1)
  expect collector.incomplete().is_empty()
}

test "a collector that doesn't know of a channel can't leave it out" {
  var collector = Collector<Int, Text>.new(Topology(["a", "b"], [ab]), 1), pieces = four_pieces()
  _ = pieces.remove(1)
  expect add_all(edit collector, pieces) fails Mismatch { channel: ba }
}

// Takes a snapshot of two processes that may have been given different topologies, and returns
// their pieces, along with an empty report for each channel that the collector is waiting for.
fn pieces_given(
  for_a: Topology,
  for_b: Topology,
  for_collector: Topology,
) -> List<Piece<Int, Text>> {
  var a = new_node<Text>("a", for_a), b = new_node<Text>("b", for_b)
  a.start_snapshot(0)
  b.start_snapshot(0)
  var pieces = a.take_pieces() + b.take_pieces()
  for channel in for_collector.channels {
    report = ChannelReport<Text> { channel, in_flight: [] }
    pieces.push(Piece { run: 1, number: 1, report: :channel(report) })
  }

  pieces
}

test "a channel is a mismatch unless the collector and both of its ends know of it, or none do" {
  known = each(0..8)  // One bit for each of the three.
  topologies = List.filled_by(3, who => {
    if ((known >> who) & 1) == 1 { pair() } else { Topology(["a", "b"], [ab]) }
  })

  var collector = Collector<Int, Text>.new(topologies[2], 1)
  pieces = pieces_given(topologies[0], topologies[1], topologies[2])
  if known == 0 or known == 7 {
    expect add_all(edit collector, pieces).size == 1
  } else {
    expect add_all(edit collector, pieces) fails Mismatch { channel: ba }
  }

  expect collector.progress(1) == :closed
}

test "a process with no channels is a whole system" {
  alone = Topology(["a"], [])
  var a = new_node<Text>("a", alone), collector = Collector<Int, Text>.new(alone, 1)
  a.start_snapshot(5)
  expect add_all(edit collector, a.take_pieces()).map(snapshot => snapshot.states["a"]) == [5]
}

test "abandoning frees the older snapshots and leaves the newer ones" {
  var collector = Collector<Int, Text>.new(pair(), 1)
  pieces = pieces_of(pair(), 4, [])
  _ = add_all(edit collector, pieces[0][1..] + pieces[2] + pieces[3][1..])
  collector.abandon_through(2)
  expect collector.incomplete() == [4] and not collector.closed.has_gap()
  expect collector.add(pieces[each(0..3)][0]) fails :closed(_)

  collector.abandon_through(1)
  expect collector.progress(3) == :closed
  expect collector.add(pieces[3][0])?.number == 4
}

test "abandoning forgets the snapshots that had closed out of order" {
  var collector = Collector<Int, Text>.new(pair(), 1)
  _ = add_all(edit collector, pieces_of(pair(), 2, [])[1])
  collector.abandon_through(each(2, 3))
  expect not collector.closed.has_gap() and collector.progress(2) == :closed
}

test "finished snapshots leave nothing behind" {
  var collector = Collector<Int, Text>.new(pair(), 1)
  for pieces in reverse pieces_of(pair(), 50, []) {
    expect add_all(edit collector, pieces).size == 1
  }

  expect collector.open.is_empty() and not collector.closed.has_gap()
  expect collector.progress(50) == :closed and collector.progress(51) is :waiting(_)
}

test "everything can be abandoned at once" {
  var collector = Collector<Int, Text>.new(pair(), 1)
  collector.abandon_through(1 << 56)
  expect collector.progress(1 << 56) == :closed and collector.incomplete().is_empty()
}

// If each call visited the whole backlog, this would run past a test's time limit.
test "a long backlog can be abandoned one snapshot at a time" {
  var a = new_node<Text>("a"), collector = Collector<Int, Text>.new(pair(), 1)
  for _ in 0..100_000 { a.start_snapshot(0) }
  expect add_all(edit collector, a.take_pieces()).is_empty()
  for number in 1..100_000 { collector.abandon_through(number) }
  expect collector.incomplete() == [100_000]
}

test "abandoning through a new node's last snapshot does nothing" {
  var a = new_node<Text>("a"), collector = Collector<Int, Text>.new(pair(), 1)
  collector.abandon_through(a.recorded)
  expect collector.progress(a.recorded) == :closed
  expect add_all(edit collector, four_pieces()).map(snapshot => snapshot.number) == [1]
}

test "any count can be abandoned or asked about, and just those given up are closed" (
  numbers: List<Size>,
  asked: Size,
) {
  var collector = Collector<Int, Text>.new(pair(), 1), through = 0
  for number in numbers {
    collector.abandon_through(number)
    through = max(through, number)
  }

  expect (collector.progress(asked) is :closed) == (asked <= through)
}

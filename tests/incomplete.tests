// Loses the pieces of snapshots, and asks the collector which ones are incomplete.
import snapshots { Collector, Node, Topology }

test "a snapshot whose pieces were all lost is listed, once it's the oldest that isn't closed" {
  alone = Topology(["ann"], [])
  var ann = Node<Int, Int>.new(alone, "ann", 1), collector = Collector<Int, Int>.new(alone, 1)
  for _ in 1..=4 { ann.start_snapshot(100) }
  pieces = ann.take_pieces()
  expect collector.incomplete().is_empty()

  expect collector.add(pieces[1])?.number == 2 and collector.add(pieces[3])?.number == 4
  expect collector.incomplete() == [1]
  collector.abandon_through(1)
  expect collector.incomplete() == [3]
  expect collector.add(pieces[2])?.number == 3
  expect collector.incomplete().is_empty()
}

test "a far number doesn't make the list long" {
  apart = Topology(["ann", "bob"], [])
  var ann = Node<Int, Int>.new(apart, "ann", 1), bob = Node<Int, Int>.new(apart, "bob", 1)
  var collector = Collector<Int, Int>.new(apart, 1)
  ann.abandon_through(999_999)
  ann.start_snapshot(100)
  expect collector.add(ann.take_pieces()[0]) is none
  expect collector.incomplete() == [1, 1_000_000]

  bob.start_snapshot(100)
  expect collector.add(bob.take_pieces()[0]) is none
  expect collector.incomplete() == [1, 1_000_000]
  collector.abandon_through(999_999)
  expect collector.incomplete() == [1_000_000]
}

// A user's program changes the unit of its states and messages from dollars to cents, in the way
// that `stet doc HOW.migrate` says to.
import bytes { Bytes }
import json { Json }
import snapshots { Node, Packet, Piece, Snapshot, Topology, decode_checked, encode_checked }
import ./helpers { own, snapshot_from }

data Dollars is Json, Bytes { amount: u32 }
data Cents { amount: Int }

Cents is Json, Bytes {
  version = 2
  fn upgrade(take old: Dollars) -> Cents { Cents { amount: Int(old.amount) * 100 } }
}

test "a snapshot that was saved in dollars is restored in cents" {
  saved = """
    \{"run":1,"number":1,"topology":\{"processes":["a"],"channels":[\{"from":"a","to":"a"}]},
    "states":\{"a":\{"amount":7}},
    "channels":[[\{"from":"a","to":"a"},\{"sent":1,"received":0,"in_flight":[\{"amount":3}]}]]}
    """

  snapshot = json.decode<Snapshot<Cents, Cents>>(saved)
  expect snapshot.states["a"] == Cents { amount: 700 }
  expect snapshot.to_reinject() == [(own, Cents { amount: 300 })]
}

// One of each thing that can be written.
data Output<T: Owned + Copy> {
  packets: List<Packet<T>>,
  pieces: List<Piece<T, T>>,
  snapshot: Snapshot<T, T>,
}

fn output_of<T: Owned + Copy>(state: T, in_flight: [T]) -> Output<T> {
  topology = Topology(["a"], [own])
  var node = Node<T, T>.new(topology, "a", 1)
  for message in in_flight { node.send(own, message) }
  node.start_snapshot(state)
  packets = node.take_packets()
  for packet in packets { _ = node.receive(packet, () => state) }
  pieces = node.take_pieces()
  Output { packets, pieces, snapshot: snapshot_from(pieces, topology) }
}

fn expect_read_as<Written: Json + Bytes<bytes.Anywhere>, Read: Json + Bytes<bytes.Anywhere> + Owned + Equal>(
  written: Written,
  wanted: Read,
) {
  expect json.decode<Read>(json.encode(written)) == wanted
  expect bytes.try_decode<Read>(bytes.encode(written)) == wanted
}

fn expect_output_read_as<T: Json + Bytes<bytes.Anywhere> + Owned + Copy>(
  written: Output<T>,
  wanted: Output<Cents>,
) {
  for at, packet in written.packets { expect_read_as(packet, wanted.packets[at]) }
  for at, piece in written.pieces { expect_read_as(piece, wanted.pieces[at]) }
  expect_read_as(written.snapshot, wanted.snapshot)
  saved = encode_checked(written.snapshot)
  expect decode_checked<Snapshot<Cents, Cents>>(saved) == wanted.snapshot
}

fn in_cents(dollars: Dollars) -> Cents { Cents { amount: Int(dollars.amount) * 100 } }

test "whatever was written before an upgrade is upgraded" (
  state: Dollars,
  in_flight: List<Dollars>,
) {
  expect_output_read_as(
    output_of(state, in_flight),
    output_of(in_cents(state), in_flight.map(in_cents)),
  )
}

test "whatever was written after an upgrade isn't upgraded again" (
  state: Dollars,
  in_flight: List<Dollars>,
) {
  output = output_of(in_cents(state), in_flight.map(in_cents))
  expect_output_read_as(output, output)
}

test "a checked save in dollars is read in cents, and stays so when it's saved and read again" {
  var saved = encode_checked(output_of(Dollars { amount: 7 }, [Dollars { amount: 3 }]).snapshot)
  for _ in 0..2 {
    snapshot = decode_checked<Snapshot<Cents, Cents>>(saved)
    expect snapshot.states["a"] == Cents { amount: 700 }
    expect snapshot.to_reinject() == [(own, Cents { amount: 300 })]
    saved = encode_checked(snapshot)
  }
}

import bytes { Bytes }
import json { Json }
import snapshots { Node, Snapshot, SnapshotId, Topology }
import ./helpers { own, snapshot_from }

data Shop is Json, Bytes { stock: Int }
data Order is Json, Bytes { count: Int }

type Format = as_json | as_bytes

fn Format.carry<T: Json + Bytes<bytes.Anywhere> + Owned>(self, value: T) -> T {
  match self {
    :as_json => json.decode<T>(json.encode(value))
    :as_bytes => bytes.try_decode<T>(bytes.encode(value)) else panic("unreadable")
  }
}

fn snapshot_through(format: Format) -> Snapshot<Shop, Order> {
  topology = Topology(["a"], [own])
  var node = Node<Shop, Order>.new(topology, "a", 1)
  node.send(own, Order { count: 3 })
  node.start_snapshot(Shop { stock: 7 })
  for packet in node.take_packets() {
    _ = node.receive(format.carry(packet), () => Shop { stock: 0 })
  }

  snapshot_from(node.take_pieces().map(piece => format.carry(piece)), topology)
}

test "packets, pieces and snapshots survive being written and read" {
  format = each(Format.all)
  snapshot = format.carry(snapshot_through(format))
  expect snapshot.states["a"] == Shop { stock: 7 }
  expect snapshot.to_reinject() == [(own, Order { count: 3 })]
  expect snapshot == snapshot_through(format)
}

test "a saved snapshot that has lost or gained a part is refused" {
  saved = json.encode(snapshot_through(:as_json))
  (part, replacement) = each(
    (`{"count":3}`, ""),
    (`{"count":3}`, `{"count":3},{"count":3}`),
    (`"received":0`, `"received":2`),
    (`"a":{"stock":7}`, ""),
    (`"a":{"stock":7}`, `"a":{"stock":7},"b":{"stock":7}`),
    (`"label":""},{"sent"`, `"label":"other"},{"sent"`),
    (`"processes":["a"]`, `"processes":["b"]`),
    (`"number":1`, `"number":0`),
  )

  expect saved.contains(part)
  expect json.try_decode<Snapshot<Shop, Order>>(saved.replace(part, replacement)) is none
}

test "damaged bytes are refused, or else give a snapshot that's whole and adds up" {
  var saved = bytes.encode(snapshot_through(:as_bytes))
  at = each(0..saved.size)
  expect bytes.try_decode<Snapshot<Shop, Order>>(saved[..at]) is none

  saved[at] ^= each(1, 2, 128)
  snapshot = bytes.try_decode<Snapshot<Shop, Order>>(saved) else return
  expect snapshot.topology.processes.keys() == ["a"] and snapshot.states.keys() == ["a"]
  expect snapshot.topology.channels.keys() == [own] and snapshot.channels.keys() == [own]
  traffic = snapshot.channels[own]
  expect traffic.sent == traffic.received + traffic.in_flight.size
}

test "plain values will do as states and messages, and a message of none isn't a marker" {
  var node = Node<Int, Int?>.new(Topology(["a"], [own]), "a", 1)
  node.send(own, none)
  node.start_snapshot(0)
  format = each(Format.all)
  delivered = node.take_packets().filter_map(packet => node.receive(format.carry(packet), () => 0))
  expect delivered == [none]
  pieces = node.take_pieces()
  expect pieces.map(piece => format.carry(piece)) == pieces
}

test "a restored node's packets still say where it began, once they've been written and read" {
  format = each(Format.all)
  var node = Node.restore(snapshot_through(format), "a", run: 2)
  node.start_snapshot(Shop { stock: 7 })
  delivered = node.take_packets()
    .filter_map(packet => { node.receive(format.carry(packet), () => Shop { stock: 0 }) })

  expect delivered == [Order { count: 3 }]
}

test "a restored node's pieces still say where it began, once they've been written and read" {
  format = each(Format.all)
  var node = Node.restore(snapshot_through(format), "a", run: 2)
  node.start_snapshot(Shop { stock: 7 })
  for packet in node.take_packets() { _ = node.receive(packet, () => Shop { stock: 0 }) }
  piece = node.take_pieces()[each(0, 1)]
  expect format.carry(piece).restored_from == SnapshotId { run: 1, number: 1 }
}

import ../wire { Position }
import /tests/helpers { ab, ba, pair }

// A system that never sent anything would satisfy the theorem too, so this shows one that does.
test "the theorem's channel carries messages among markers" {
  marker = Packet<Int> { run: 1, channel: ba, position: Position {}, body: :marker }
  line = run_channel(:fresh(pair()), 1, ab, [
    :act(:sender, :send(ab, 10)),
    :act(:sender, :receive_other(marker)),
    :act(:sender, :take_packets),
    :act(:sender, :send(ab, 20)),
    :deliver_next,
    :act(:receiver, :start),
    :act(:receiver, :send(ba, 99)),
    :act(:receiver, :give_up(1)),
    :act(:sender, :give_up(2)),
    :act(:sender, :start),
    :act(:sender, :take_pieces),
    :act(:sender, :send(ab, 30)),
  ])

  expect line.received == [10, 20, 30]
  expect line.wire.map(packet => packet.body)
    == [:message(10), :marker, :message(20), :marker, :marker, :message(30)]
}

test "the theorem's channel has messages taken back, even from behind a marker" {
  line = run_channel(:fresh(pair()), 1, ab, [
    :act(:sender, :send(ab, 10)),
    :act(:sender, :send(ab, 20)),
    :act(:sender, :start),
    :act(:sender, :take_back(ab)),
    :act(:sender, :give_up(1)),
    :act(:sender, :take_back(ab)),
    :act(:receiver, :take_back(ab)),
    :act(:sender, :send(ab, 30)),
  ])

  expect line.received == [10, 30]
  expect line.wire.map(packet => packet.body) == [:message(10), :marker, :message(30)]
}

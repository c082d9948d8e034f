// Terms and lemmas about lists of packets, for the claims of the outbox, the node and the theorems.
// Nothing here runs.
import ./topology { Channel }
import ./wire { Packet, Position }

internal spec fn only_on<Message>(
  channel: Channel,
  packets: [Packet<Message>],
) -> [Packet<Message>] {
  packets.filter(packet => packet.channel == channel)
}

internal spec fn newest_message<Message>(packets: [Packet<Message>], channel: Channel) -> Int? {
  packets.find_last_where(packet => packet.is_message_on(channel))
}

internal spec fn is_in_marker_order<Message>(packets: [Packet<Message>]) -> Bool {
  opaque
  every j in 0..packets.size {
    every i in 0..j { packets[i].position.markers <= packets[j].position.markers }
  }
}

// Whether the channel's messages among these are the last of its first `count`, in order.
internal spec fn is_numbered_up_to<Message>(
  packets: [Packet<Message>],
  channel: Channel,
  count: Int,
) -> Bool {
  opaque
  messages = packets.filter(packet => packet.is_message_on(channel))
  every at, packet in messages { packet.position.messages == count - messages.size + at }
}

// Whether these are the earlier packets less one. Those behind it on its channel now count only the
// messages ahead of it.
internal spec fn is_without<Message>(
  packets: [Packet<Message>],
  before: [Packet<Message>],
  at: Int,
) -> Bool {
  0 <= at < before.size
    and identical(
      packets,
      before[..at] + before[at + 1..].map(later => moved_up(later, before[at])),
    )
}

internal spec fn moved_up<Message>(
  later: Packet<Message>,
  removed: Packet<Message>,
) -> Packet<Message> {
  if later.channel != removed.channel { return later }
  Packet { ..later, position: Position { ..later.position, messages: removed.position.messages } }
}

internal proof fn only_one_on<Message>(channel: Channel, packets: [Packet<Message>], at: Int) {
  require 0 <= at < packets.size
  require every i, packet in packets { (packet.channel == channel) == (i == at) }
  claim identical(only_on(channel, packets), [packets[at]])
}

// Taking back one channel's newest message leaves no gap in any channel's numbering.
internal proof fn no_gap_is_left<Message>(
  packets: [Packet<Message>],
  before: [Packet<Message>],
  at: Int,
  channel: Channel,
  count: Int,
) {
  require is_without(packets, before, at) and newest_message(before, before[at].channel) == at
  require is_numbered_up_to(before, channel, count)
  claim if before[at].channel == channel {
    before[at].position.messages == count - 1 and is_numbered_up_to(packets, channel, count - 1)
  } else {
    is_numbered_up_to(packets, channel, count)
  }

  ahead = before[..at].filter(packet => packet.is_message_on(channel))
  behind = before[at + 1..].filter(packet => packet.is_message_on(channel))
  same_messages(packets[at..], before[at + 1..], channel)
  prove identical(
    before.filter(packet => packet.is_message_on(channel)),
    ahead + if before[at].channel == channel { [before[at]] } else { behind },
  )
}

proof fn same_messages<Message>(
  packets: [Packet<Message>],
  others: [Packet<Message>],
  channel: Channel,
) {
  require packets.size == others.size and every i, packet in packets {
    identical(packet, others[i])
      or not (packet.is_message_on(channel) or others[i].is_message_on(channel))
  }

  claim identical(
    packets.filter(packet => packet.is_message_on(channel)),
    others.filter(packet => packet.is_message_on(channel)),
  )
}

// Taking a message back leaves each other channel's packets as they were.
internal proof fn unseen_on_other_channel<Message>(
  packets: [Packet<Message>],
  before: [Packet<Message>],
  at: Int,
  channel: Channel,
) {
  require is_without(packets, before, at) and before[at].channel != channel
  claim identical(only_on(channel, packets), only_on(channel, before))

  moved_up_on(channel, before[at + 1..], before[at])
}

// On its own channel, only markers were behind it.
internal proof fn seen_on_own_channel<Message>(
  packets: [Packet<Message>],
  before: [Packet<Message>],
  at: Int,
  channel: Channel,
) {
  require is_without(packets, before, at) and newest_message(before, channel) == at

  spec rank = only_on(channel, before[..at]).size
  claim is_without(only_on(channel, packets), only_on(channel, before), rank)
  claim identical(only_on(channel, before)[rank], before[at])
  claim every packet in only_on(channel, before)[rank + 1..] { packet.body is :marker }

  moved_up_on(channel, before[at + 1..], before[at])
  prove identical(before, before[..at] + [before[at]] + before[at + 1..])
  prove identical(
    only_on(channel, before),
    only_on(channel, before[..at]) + [before[at]] + only_on(channel, before[at + 1..]),
  )
}

proof fn moved_up_on<Message>(
  channel: Channel,
  packets: [Packet<Message>],
  removed: Packet<Message>,
) {
  claim identical(
    only_on(channel, packets.map(later => moved_up(later, removed))),
    only_on(channel, packets).map(later => moved_up(later, removed)),
  )
}

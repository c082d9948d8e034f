// The packets that are waiting to leave a node, on all of its channels. A message can be taken back
// without searching or moving the other channels' packets.
import ./packet_lists { is_without, moved_up, newest_message }
import ./topology { Channel }
import ./wire { Packet, Position }

pub type Outbox<Message: Owned> {
  // The packets from before the last take_back. A message that's taken back leaves its slot empty.
  slots: List<Packet<Message>?> = [],
  // Which slots have each channel's packets, in order.
  places: Map<Channel, List<Size>> = Map(),
  // The packets since then. They aren't indexed yet, so that sending doesn't pay for taking back.
  recent: List<Packet<Message>> = [],
}
  claim every channel, places in @places {
    every at in places {
      @slots.get(at) is some(some(packet)) and packet.channel == channel
    }
  }
  claim every _, places in @places {
    every j in 0..places.size {
      every i in 0..j { places[i] < places[j] }
    }
  }
  claim every at, slot in @slots {
    if slot is some(packet) {
      @places.get(packet.channel) is some(places) and places.has(at)
    }
  }

pub fn Outbox.new() -> Outbox<Message> {
  claim result.packets().is_empty()

  Outbox {}
}

pub fn Outbox.push(edit self, take packet: Packet<Message>) {
  claim identical(@packets(), old @packets() + [old packet])

  @recent.push(packet)
}

pub fn Outbox.append(edit self, take packets: List<Packet<Message>>) {
  claim identical(@packets(), old @packets() + old packets)

  @recent.append(packets)
}

pub fn Outbox.take_all(edit self) -> List<Packet<Message>> {
  claim identical(result, old @packets()) and @packets().is_empty()

  if @slots.is_empty() { return @recent.take() }

  var packets = List<Packet<Message>>()
  for slot in take @slots.take() {
    if take slot is some(packet) { packets.push(packet) }
  }

  @places = Map()
  packets.append(@recent.take())
  packets
}

// Removes the channel's newest message, unless it's from before the earliest position.
pub fn Outbox.take_back(edit self, channel: Channel, earliest: Position) -> Message? {
  spec before = old @packets()
  claim if newest_message(before, channel) is some(at)
      and before[at].position.has_reached(earliest) {
    result is some(message)
      and identical(before[at].body, :message(message))
      and is_without(@packets(), before, at)
  } else {
    result is none and identical(@packets(), before)
  }

  @index_recent()
  at = try @find_newest(channel)
  spec indexed = @slots
  proof newest_slot(@slots, channel, at)
  if @slots[at] is some(packet) and not packet.position.has_reached(earliest) { return none }

  removed = @remove(channel, at)
  :message(message) = take removed.body else panic("it was found as a message")
  proof slot_emptied(@slots, indexed, at)
  message
}

// Finds the slot of the channel's newest message.
fn Outbox.find_newest(self, channel: Channel) -> Size? {
  claim if result is some(at) { at < @slots.size and has_message(@slots[at], channel) }
  claim every at, slot in @slots {
    if has_message(slot, channel) { result is some(newest) and at <= newest }
  }

  places = try @places.get(channel)
  places.last_where(at => @slots[at] is some(packet) and packet.body is :message(_))
}

// Empties one of the channel's slots, and renumbers the channel's packets behind it.
fn Outbox.remove(edit self, channel: Channel, at: Size) -> Packet<Message> {
  proved require at < @slots.size and has_message(@slots[at], channel)
  claim identical(some(result), (old @slots)[at]) and is_emptied(@slots, old @slots, at)
  claim identical(@recent, old @recent)

  removed = @slots[at].take() else panic("the slot has a message")
  edit places = @places[channel]
  rank = places.find_last_where(place => place == at) else panic("every packet is in the index")
  for next in rank + 1..places.size {
    invariant @slots.size == old @slots.size and @slots[at] is none
    invariant every i, was in old @slots {
      i == at
        or identical(
          @slots[i],
          if at < i <= places[next - 1] and was is some(packet) {
            some(moved_up(packet, removed))
          } else {
            was
          },
        )
    }

    edit later = @slots[places[next]] else panic("no empty slot is in the index")
    later.position.messages = removed.position.messages
  }

  places.remove(rank)
  removed
}

fn Outbox.index_recent(edit self) {
  claim @recent.is_empty() and identical(@packets(), old @packets())

  for packet in take @recent.take() {
    @places.get_or_insert(packet.channel, []).push(@slots.size)
    @slots.push(packet)
  }
}

// All that's waiting, in the order that it was queued.
pub spec fn Outbox.packets(self) -> [Packet<Message>] {
  opaque
  filled(@slots) + @recent
}

spec fn filled<Message>(slots: [Packet<Message>?]) -> [Packet<Message>] {
  slots.flat_map(slot => if slot is some(packet) { [packet] } else { [] })
}

spec fn has_message<Message>(slot: Packet<Message>?, channel: Channel) -> Bool {
  slot is some(packet) and packet.is_message_on(channel)
}

spec fn is_emptied<Message>(
  slots: [Packet<Message>?],
  before: [Packet<Message>?],
  at: Int,
) -> Bool {
  slots.size == before.size
    and before.get(at) is some(some(removed))
    and slots[at] is none
    and identical(slots[..at], before[..at])
    and are_moved_up(slots[at + 1..], before[at + 1..], removed)
}

spec fn are_moved_up<Message>(
  slots: [Packet<Message>?],
  before: [Packet<Message>?],
  removed: Packet<Message>,
) -> Bool {
  slots.size == before.size and every i, was in before {
    identical(slots[i], if was is some(later) { some(moved_up(later, removed)) } else { none })
  }
}

// These carry facts about the slots over to the packets in them.

proof fn newest_slot<Message>(slots: [Packet<Message>?], channel: Channel, at: Int) {
  require 0 <= at < slots.size and has_message(slots[at], channel)
  require every slot in slots[at + 1..] { not has_message(slot, channel) }
  claim newest_message(filled(slots), channel) == filled(slots[..at]).size
  claim identical(filled(slots).get(filled(slots[..at]).size), slots[at])
}

proof fn slot_emptied<Message>(slots: [Packet<Message>?], before: [Packet<Message>?], at: Int) {
  require is_emptied(slots, before, at)
  claim is_without(filled(slots), filled(before), filled(before[..at]).size)
}

// The packets that are waiting to leave a node, on all of its channels. A message can be taken back
// without searching or moving the other channels' packets.
import ./topology { Channel }
import ./wire { Packet, Position }

pub type Outbox<Message: Owned> {
  // The packets from before the last take_back. A message that's taken back leaves its slot empty.
  slots: List<Packet<Message>?> = [],
  // Which slots have each channel's packets, in order.
  places: Map<Channel, List<Size>> = Map(),
  // The packets since then. They aren't indexed yet, so that sending doesn't pay for taking back.
  recent: List<Packet<Message>> = [],
}

pub fn Outbox.new() -> Outbox<Message> { Outbox {} }

pub fn Outbox.push(edit self, take packet: Packet<Message>) { @recent.push(packet) }

pub fn Outbox.append(edit self, take packets: List<Packet<Message>>) { @recent.append(packets) }

pub fn Outbox.take_all(edit self) -> List<Packet<Message>> {
  if @slots.is_empty() { return @recent.take() }

  var packets = List<Packet<Message>>()
  for slot in take @slots.take() {
    if take slot is some(packet) { packets.push(packet) }
  }

  @places = Map()
  packets.append(@recent.take())
  packets
}

// Removes the channel's newest message, unless either count of its position is below earliest's.
// The markers behind it on that channel move up by one.
pub fn Outbox.take_back(edit self, channel: Channel, earliest: Position) -> Message? {
  @index_recent()
  edit places = @places.get(channel) else return none
  newest =
    try places.find_last_where(at => @slots[at] is some(packet) and packet.body is :message(_))
  position = @slots[places[newest]]?.position else panic("the slot has a message")
  if position.messages < earliest.messages or position.markers < earliest.markers { return none }

  for at in places[newest + 1..] {
    edit marker = @slots[at] else panic("an empty slot is in the index")
    marker.position.messages = position.messages
  }

  packet = @slots[places.remove(newest)].take() else panic("the slot has a message")
  :message(message) = take packet.body else panic("the slot has a message")
  message
}

fn Outbox.index_recent(edit self) {
  for packet in take @recent.take() {
    @places.get_or_insert(packet.channel, []).push(@slots.size)
    @slots.push(packet)
  }
}

// All that's waiting, in the order that it was queued.
pub spec fn Outbox.packets(self) -> [Packet<Message>] { filled(@slots) + @recent }

spec fn filled<Message>(slots: [Packet<Message>?]) -> [Packet<Message>] {
  slots.flat_map(slot => if slot is some(packet) { [packet] } else { [] })
}

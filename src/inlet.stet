// The receiving end of one channel, which records its traffic for each snapshot whose marker hasn't
// arrived. Overlapping snapshots share one log, so a message is stored once however many need it.
import ./wire { Position }

pub type Inlet<Message: Owned + Copy> {
  pub readonly next: Position,
  // For each snapshot that's being recorded, oldest first, how many messages came before its cut.
  pub readonly cuts: Deque<Size>,
  // The messages since the oldest of those cuts.
  pub readonly log: List<Message>,
}
  claim every cut in @cuts { cut <= @next.messages }
  claim every j in 0..@cuts.size {
    every i in 0..j { @cuts[i] <= @cuts[j] }
  }
  // Nothing is kept that no snapshot needs.
  claim @log.size == @next.messages - (@cuts.first() else @next.messages)

pub fn Inlet.new() -> Inlet<Message> { Inlet { next: Position {}, cuts: Deque(), log: [] } }

pub fn Inlet.start_recording(edit self) {
  claim @is_after_cut(old self)

  @cuts.push_back(@next.messages)
}

pub fn Inlet.accept_message(edit self, message: Message) {
  claim @is_after_message(old self, message)

  if not @cuts.is_empty() { @log.push(message) }
  @next.messages += 1
}

// Ends the oldest recording, and returns the messages that it caught.
pub fn Inlet.accept_marker(edit self) -> List<Message> {
  proved require not @cuts.is_empty()
  claim @is_after_marker(old self) and identical(result, old @log)

  cut = @cuts.pop_front() else panic("a marker ended a recording that never began")
  prove every i in 0..@cuts.size { @cuts[i] == (old @cuts)[i + 1] }
  @next.markers += 1
  next_cut = @cuts.first() else @next.messages
  still_needed = copy @log[next_cut - cut..]
  replace(edit @log, still_needed)
}

internal spec fn Inlet.is_after_cut(self, before: Inlet<Message>) -> Bool {
  @next == before.next
    and @cuts.items() == before.cuts.items() + [@next.messages]
    and identical(@log, before.log)
}

internal spec fn Inlet.is_after_message(self, before: Inlet<Message>, message: Message) -> Bool {
  @next.messages == before.next.messages + 1
    and @next.markers == before.next.markers
    and @cuts.items() == before.cuts.items()
    and identical(@log, if @cuts.is_empty() { before.log } else { before.log + [message] })
}

internal spec fn Inlet.is_after_marker(self, before: Inlet<Message>) -> Bool {
  @next.messages == before.next.messages
    and @next.markers == before.next.markers + 1
    and not before.cuts.is_empty()
    and @cuts.items() == before.cuts.items()[1..]
    and @log.size <= before.log.size
    and identical(@log, before.log[before.log.size - @log.size..])
}

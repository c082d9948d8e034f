// The receiving end of one channel, which records its traffic for each snapshot whose marker hasn't
// arrived. Overlapping snapshots share one log, so a message is stored once however many need it.
import ./wire { Position }

pub type Inlet<Message: Owned + Copy> {
  pub readonly next: Position,
  // For each snapshot that's being recorded, oldest first, how many messages came before its cut.
  pub readonly cuts: Deque<Size>,
  // The messages since the oldest of those cuts.
  pub readonly log: Deque<Message>,
}
  claim every cut in @cuts { cut <= @next.messages }
  claim every j in 0..@cuts.size {
    every i in 0..j { @cuts[i] <= @cuts[j] }
  }
  // Nothing is kept that no snapshot needs.
  claim @log.size == @next.messages - (@cuts.first() else @next.messages)

pub fn Inlet.new() -> Inlet<Message> { Inlet { next: Position {}, cuts: Deque(), log: Deque() } }

pub fn Inlet.start_recording(edit self) {
  claim @is_after_cut(old self)

  @cuts.push_back(@next.messages)
}

pub fn Inlet.accept_message(edit self, message: Message) {
  claim @is_after_message(old self, message)

  if not @cuts.is_empty() { @log.push_back(message) }
  @next.messages += 1
}

// Ends the oldest recording, and returns the messages that it caught.
pub fn Inlet.accept_marker(edit self) -> List<Message> {
  proved require not @cuts.is_empty()
  claim @is_after_marker(old self) and identical(result, old @log.items())

  cut = @cuts.pop_front() else panic("a marker ended a recording that never began")
  prove every i in 0..@cuts.size { @cuts[i] == (old @cuts)[i + 1] }
  @next.markers += 1
  next_cut = @cuts.first() else @next.messages
  caught = replace(edit @log, Deque()).into_list()
  @log = Deque.of(copy caught[next_cut - cut..])
  caught
}

// Takes the marker of a snapshot that has been given up, and so has no recording to end.
pub fn Inlet.skip_marker(edit self) {
  claim @next.markers == old @next.markers + 1 and @next.messages == old @next.messages
  claim identical(self, Inlet { ..old self, next: @next })

  @next.markers += 1
}

// Drops all but this many of the recordings, and the messages that only the others needed. It only
// visits what it drops, so that a long backlog can be given up a little at a time.
pub fn Inlet.keep_newest(edit self, count: Size) {
  claim @cuts.size == min(old @cuts.size, count) and @is_tail_of(old self)

  while @cuts.size > count {
    // What's left is the newest of the cuts, and at least as many as are to be kept.
    invariant min(old @cuts.size, count) <= @cuts.size <= old @cuts.size
      and @cuts.items() == (old @cuts.items())[old @cuts.size - @cuts.size..]
    decreases @cuts.size

    @cuts.pop_front()
  }

  prove every i in 0..@cuts.size { @cuts[i] == (old @cuts)[i + old @cuts.size - @cuts.size] }
  unneeded = @log.size - (@next.messages - (@cuts.first() else @next.messages))
  for dropped in 0..unneeded {
    // The prover can find this itself, but only by a long search.
    invariant identical(@log.items(), (old @log.items())[dropped..])

    @log.pop_front()
  }

  // Freeing the room moves what's left, so it's only done if that costs no more than the dropping.
  if unneeded >= @log.size { @log.shrink_to_fit() }
}

internal spec fn Inlet.is_after_cut(self, before: Inlet<Message>) -> Bool {
  @next == before.next
    and @cuts.items() == before.cuts.items() + [@next.messages]
    and identical(@log, before.log)
}

internal spec fn Inlet.is_after_message(self, before: Inlet<Message>, message: Message) -> Bool {
  @next.messages == before.next.messages + 1
    and @next.markers == before.next.markers
    and @cuts.items() == before.cuts.items()
    and identical(@log.items(), before.log.items() + if @cuts.is_empty() { [] } else { [message] })
}

internal spec fn Inlet.is_after_marker(self, before: Inlet<Message>) -> Bool {
  @next.messages == before.next.messages
    and @next.markers == before.next.markers + 1
    and not before.cuts.is_empty()
    and @cuts.items() == before.cuts.items()[1..]
    and @log.size <= before.log.size
    and identical(@log.items(), before.log.items()[before.log.size - @log.size..])
}

// Whether it's at the same place in the channel, with only the newer of the cuts and messages.
internal spec fn Inlet.is_tail_of(self, before: Inlet<Message>) -> Bool {
  @next == before.next
    and @cuts.size <= before.cuts.size
    and @cuts.items() == before.cuts.items()[before.cuts.size - @cuts.size..]
    and @log.size <= before.log.size
    and identical(@log.items(), before.log.items()[before.log.size - @log.size..])
}

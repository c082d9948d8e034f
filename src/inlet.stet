// The receiving end of one channel, which records its traffic for each snapshot whose marker hasn't
// arrived. Overlapping snapshots share one log, so a message is stored once however many need it.
import ./wire { Position }

pub type Inlet<Message: Owned + Copy> {
  pub readonly next: Position,
  // For each snapshot that's being recorded, oldest first, how many messages came before its cut.
  pub readonly cuts: Deque<Size>,
  // The messages since the oldest of those cuts.
  pub readonly log: List<Message>,
}

pub fn Inlet.new() -> Inlet<Message> { Inlet { next: Position {}, cuts: Deque(), log: [] } }

pub fn Inlet.start_recording(edit self) { @cuts.push_back(@next.messages) }

pub fn Inlet.accept_message(edit self, message: Message) {
  if not @cuts.is_empty() { @log.push(message) }
  @next.messages += 1
}

// Ends the oldest recording, and returns the messages that it caught.
pub fn Inlet.accept_marker(edit self) -> List<Message> {
  require not @cuts.is_empty()

  cut = @cuts.remove(0)
  @next.markers += 1
  next_cut = @cuts.first() else @next.messages
  still_needed = copy @log[next_cut - cut..]
  replace(edit @log, still_needed)
}

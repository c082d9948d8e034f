// A way to save a snapshot as bytes that doesn't believe a damaged save.
part of snapshot

// Why a save wasn't read.
pub type SaveError =
  | damaged     // These aren't the bytes that were saved, or they weren't saved in the checked way.
  | wrong_type  // The save is sound, but doesn't fit the reader's state or message type.

SaveError is Shown {
  fn text(self) -> Text {
    match self {
      :damaged => "the saved snapshot is damaged, or isn't a checked save"
      :wrong_type => "the saved snapshot has another type of state or message"
    }
  }
}

// It fails only if a state or a message nests more deeply than a reader accepts.
pub fn Snapshot.to_checked_bytes<State: Bytes<Anywhere> + Owned, Message: Bytes<Anywhere> + Owned>(
  self,
) -> List<u8> fails TooDeep {
  var contents = List<u8>()
  bytes.encode_deep_to(self, edit contents)
  envelope.wrap(contents)
}

// Reads what to_checked_bytes returned, and upgrades any states and messages of an older version.
pub fn Snapshot.from_checked_bytes<State: Bytes<Anywhere> + Owned, Message: Bytes<Anywhere> + Owned>(
  saved: [u8],
) -> Snapshot<State, Message> fails SaveError {
  contents = envelope.unwrap(saved) else fail :damaged
  bytes.try_decode<Snapshot<State, Message>>(contents) else fail :wrong_type
}

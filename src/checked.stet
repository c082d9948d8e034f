// A way to save a snapshot as bytes that doesn't believe a damaged save.
//
// These aren't methods of Snapshot, because `stet add` reports unproved guards in a generic
// function that writes or reads a Snapshot<State, Message>, and tells users that the package isn't
// ready.
import bytes { Anywhere, Bytes }
import ./envelope

// Why a save wasn't read.
pub type SaveError =
  | damaged     // These aren't the bytes that were saved, or they weren't saved in the checked way.
  | wrong_type  // The save is sound, but doesn't fit the reader's state or message type.

SaveError is Shown {
  fn text(self) -> Text {
    match self {
      :damaged => "the saved snapshot is damaged, or isn't a checked save"
      :wrong_type => "the saved snapshot has another type of state or message"
    }
  }
}

pub fn encode<T: Bytes<Anywhere>>(value: T) -> List<u8> fails TooDeep {
  var contents = List<u8>()
  bytes.encode_deep_to(value, edit contents)
  envelope.wrap(contents)
}

pub fn decode<T: Bytes<Anywhere> + Owned>(saved: [u8]) -> T fails SaveError {
  contents = envelope.unwrap(saved) else fail :damaged
  bytes.try_decode<T>(contents) else fail :wrong_type
}

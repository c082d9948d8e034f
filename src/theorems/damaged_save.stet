// A checked save reads back as it was saved, unless it's damaged, and then it's refused.
import bytes
import snapshots { SaveError, Snapshot, decode_checked, encode_checked }
import ../envelope

// A byte can be set to any value, which covers a flip of any one bit.
pub type Accident = nothing | set_byte(at: Size, to: u8) | cut_to(Size) | add(List<u8>)

pub data Outcome { is_intact: Bool, read_back: Snapshot<Int, Int>?, refusal: SaveError? }

pub fn save_and_read(snapshot: Snapshot<Int, Int>, accident: Accident) -> Outcome {
  // If the bytes are as they were saved, so is the snapshot. Otherwise they're refused as damaged.
  claim if succeeds and result.is_intact { bytes.is_copy(result.read_back, snapshot) }
  claim if succeeds and not result.is_intact { result.refusal == :damaged }

  saved = encode_checked(snapshot)
  var found = copy saved
  match accident {
    :nothing => {}
    :set_byte(at, byte) => if at < found.size {
      found[at] = byte
      proof envelope.change_shows(saved, at, byte)
    }
    :cut_to(size) => found.truncate(size)
    :add(more) => found.extend(more)
  }

  is_intact = found == saved
  read_back = decode_checked<Snapshot<Int, Int>>(found) catch refusal {
    return Outcome { is_intact, read_back: none, refusal }
  }

  Outcome { is_intact, read_back, refusal: none }
}

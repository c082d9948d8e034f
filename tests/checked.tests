// Saves snapshots as bytes, damages them, and reads them back.
import bytes
import snapshots { Snapshot }
import ./accounts { snapshot_of_200 }

test "a save with any one bit flipped is refused" {
  var saved = bytes.encode(snapshot_of_200())
  saved[each(0..saved.size)] ^= u8(1) << each(0..8)
  expect bytes.try_decode<Snapshot<Int, Int>>(saved) is none
}

// Saves snapshots in the checked way, damages them, and reads them back.
import snapshots { Snapshot }
import ./accounts { snapshot_of_200 }

test "a save with any one bit flipped is refused" {
  var saved = snapshot_of_200().to_checked_bytes()
  saved[each(0..saved.size)] ^= u8(1) << each(0..8)
  expect Snapshot<Int, Int>.from_checked_bytes(saved) fails :damaged
}

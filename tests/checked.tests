// Saves snapshots in the checked way, damages them, and reads them back.
import bytes { Bytes }
import codec
import snapshots { Snapshot, decode_checked, encode_checked }
import ./accounts { Account, Audit, audit, bank, snapshot_of_200 }
import ./helpers { lone_snapshot }

test "a save with any one bit flipped is refused" {
  var saved = encode_checked(snapshot_of_200())
  saved[each(0..saved.size)] ^= u8(1) << each(0..8)
  expect decode_checked<Audit>(saved) fails :damaged
}

test "a save that's cut short, or has a byte added anywhere, is refused" {
  var saved = encode_checked(snapshot_of_200())
  at = each(0..=saved.size)
  if at < saved.size { expect decode_checked<Audit>(saved[..at]) fails :damaged }
  saved.insert(at, 0)
  expect decode_checked<Audit>(saved) fails :damaged
}

test "a save with several bytes changed is refused" (changes: List<(u8, u8)>) {
  saved = encode_checked(snapshot_of_200())
  var found = copy saved
  for (at, byte) in changes { found[Int(at) % found.size] = byte }
  if found != saved { expect decode_checked<Audit>(found) fails :damaged }
}

test "a file of zeros is refused as damaged" {
  expect decode_checked<Audit>(List.filled(each(0..40), u8(0))) fails :damaged
}

test "a snapshot and its reshaping read back equal" {
  original = snapshot_of_200()
  snapshot = each(original, original.reshape(bank(), 7, (_, inherited, _) => inherited[0].state))
  expect decode_checked<Audit>(encode_checked(snapshot)) == snapshot
}

test "a restore from a save delivers what was in flight once" {
  snapshot = decode_checked<Audit>(encode_checked(snapshot_of_200()))
  var ann = Account.restore(snapshot, "ann", run: 2), bob = Account.restore(snapshot, "bob", run: 2)
  next = audit(edit ann, edit bob)
  expect next.states.values() == [90, 110] and next.to_reinject().is_empty()
}

test "a sound save of another type is refused for that, and a damaged one as damaged" {
  saved = encode_checked(snapshot_of_200())
  expect decode_checked<Snapshot<Text, Int>>(saved) fails :wrong_type
  expect decode_checked<Snapshot<Int, Text>>(saved) fails :wrong_type
  expect decode_checked<Snapshot<Text, Int>>(saved[..saved.size - 1]) fails :damaged
}

test "plain bytes are refused, and still read in the plain way" {
  plain = bytes.encode(snapshot_of_200())
  expect decode_checked<Audit>(plain) fails :damaged
  expect bytes.try_decode<Audit>(plain) == snapshot_of_200()
}

// Users keep their saves, so a change to the writer and the reader together mustn't pass unnoticed.
test "a save is written and read just as in the first build that made them" {
  as_hex = "9200000000000000968a33d66bfcf5af862d3d0764766b9d9334aa8eb96443616e6e185a43626f621864"
    + "01016483610ab8156ae143626f6243616e6e40831e367c951ecd00410a0183610ab8156ae143616e6e43"
    + "626f6240831e367c951ecd004000829d93b5ff6283610ab8156ae143626f6243616e6e4083610ab8156a"
    + "e143616e6e43626f62406243616e6e43626f62e0"
  saved = codec.from_hex(as_hex) else panic("not hex")
  expect saved.size == 146 and encode_checked(snapshot_of_200()) == saved
  expect decode_checked<Audit>(saved) == snapshot_of_200()
}

data Folder is Bytes { inside: List<Folder> = [] }

fn snapshot_of_folders(depth: Size) -> Snapshot<Folder, Int> {
  var folder = Folder {}
  for _ in 0..depth { folder = Folder { inside: [folder] } }
  lone_snapshot(folder)
}

test "a state that contains its own type is saved, unless it's too deep to read back" {
  snapshot = snapshot_of_folders(20)
  expect decode_checked<Snapshot<Folder, Int>>(encode_checked(snapshot)) == snapshot
  expect encode_checked(snapshot_of_folders(300)) fails TooDeep {}
}

test "a deep state that's saved at all reads back" {
  snapshot = snapshot_of_folders(each(0..300))
  saved = encode_checked(snapshot) catch _ { return }
  expect decode_checked<Snapshot<Folder, Int>>(saved) == snapshot
}

// Gives one collector the pieces of two systems that have the same run number.
import snapshots { Collector, Mismatch, Piece }
import ./accounts { Account, bank, to_bob }
import ./helpers { add_all }

// Bob starts a snapshot. Returns Ann's two pieces of it, and then his.
fn next_pieces(edit ann: Account, edit bob: Account) -> List<Piece<Int, Int>> {
  bob.node.start_snapshot(bob.balance)
  ann.hear_from(edit bob)
  bob.hear_from(edit ann)
  ann.node.take_pieces() + bob.node.take_pieces()
}

test "a mismatch closes its snapshot to the right pieces too, and the next one completes" {
  var ann = Account.open("ann"), bob = Account.open("bob")
  var other_ann = Account.open("ann"), other_bob = Account.open("bob")
  ann.pay(to_bob, 10)
  right = next_pieces(edit ann, edit bob)
  wrong = next_pieces(edit other_ann, edit other_bob)

  var collector = Collector<Int, Int>.new(bank(), 1)
  for piece in [right[0], right[1], wrong[2]] { expect collector.add(piece) is none }
  expect collector.add(wrong[3]) fails Mismatch { channel: to_bob }
  for piece in [right[2], right[3]] { expect collector.add(piece) fails :closed(1) }

  complete = add_all(edit collector, next_pieces(edit ann, edit bob))
  expect complete.map(snapshot => snapshot.number) == [2]
}

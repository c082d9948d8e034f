// A user's program changes the unit of its states and messages from dollars to cents, in the way
// that `stet doc HOW.migrate` says to.
import bytes { Bytes }
import json { Json }
import snapshots { Channel, Snapshot }

data Dollars is Json, Bytes { amount: u32 }
data Cents { amount: Int }

Cents is Json, Bytes {
  version = 2
  fn upgrade(take old: Dollars) -> Cents { Cents { amount: Int(old.amount) * 100 } }
}

const own = Channel { from: "a", to: "a" }

test "a snapshot that was saved in dollars is restored in cents" {
  saved = """
    \{"run":1,"number":1,"topology":\{"processes":["a"],"channels":[\{"from":"a","to":"a"}]},
    "states":\{"a":\{"amount":7}},
    "channels":[[\{"from":"a","to":"a"},\{"sent":1,"received":0,"in_flight":[\{"amount":3}]}]]}
    """

  snapshot = json.decode<Snapshot<Cents, Cents>>(saved)
  expect snapshot.states["a"] == Cents { amount: 700 }
  expect snapshot.to_reinject() == [(own, Cents { amount: 300 })]
}

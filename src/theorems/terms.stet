// The terms that the theorems share. A theorem is a function that takes the real code through any
// steps, and claims what comes of them. Users import nothing in this folder.
import ../node { Node }
import ../snapshot { Snapshot }
import ../topology { Channel, Topology }
import ../wire { Run, SnapshotId }

// A process's state is how many messages it has sent and received on the channel that's watched.
pub data Counts { sent: Size, received: Size }

// The state that's supplied in a theorem that isn't about states.
pub const blank_state = Counts { sent: 0, received: 0 }

// A run starts with new nodes, or with nodes that are restored from any snapshot at all.
pub type Origin = fresh(Topology) | restored(Snapshot<Counts, Int>)

// A restore needs a new run.
pub fn Origin.allows(self, run: Run) -> Bool {
  not (self is :restored(snapshot) and snapshot.run == run)
}

pub fn Origin.topology(self) -> Topology {
  match self {
    :fresh(topology) => topology
    :restored(snapshot) => snapshot.topology
  }
}

pub fn Origin.snapshot_id(self) -> SnapshotId? {
  :restored(snapshot) = self else return none
  SnapshotId { run: snapshot.run, number: snapshot.number, revision: snapshot.revision }
}

pub fn Origin.in_flight(self, channel: Channel) -> List<Int> {
  if self is :restored(snapshot) and snapshot.channels.get(channel) is some(traffic) {
    traffic.in_flight
  } else {
    []
  }
}

pub fn Origin.node(self, name: Str, run: Run) -> Node<Counts, Int> {
  match self {
    :fresh(topology) => Node.new(topology, name, run)
    :restored(snapshot) => Node.restore(snapshot, name, run)
  }
}

// How each refusal reads.
import snapshots {
  ChannelError, Mismatch, PieceError, ReshapeError, RunReused, SaveError, Stranded,
}
import ./accounts { to_ann, to_bob }

test "a node's refusals" {
  expect "{ChannelError.unknown_channel(to_bob)}"
    == "this process can't use the channel ann -> bob that way"
  expect "{ChannelError.wrong_run(1)}" == "the packet is from another run, 1"
  expect "{ChannelError.mixed_restore(to_ann)}"
    == "the two ends of bob -> ann didn't resume from the same snapshot"
  expect "{ChannelError.repeated(to_bob)}" == "a packet on ann -> bob has already been received"
  expect "{ChannelError.early(to_bob)}"
    == "a packet on ann -> bob arrived before one that was sent earlier"

  reused = RunReused { run: 1 }
  expect "{reused}" == "a snapshot of run 1 has to be restored under another run"
}

test "a collector's refusals" {
  expect "{PieceError.wrong_run(1)}" == "the piece is from another run, 1"
  expect "{PieceError.closed(1)}" == "snapshot 1 is no longer being collected"
  expect "{PieceError.unknown_process("cy")}" == "there's no process named cy"
  expect "{PieceError.unknown_channel(to_ann)}" == "there's no channel bob -> ann"
  expect "{PieceError.repeated}" == "the piece has already been added"
  expect "{PieceError.mixed_restore("bob")}"
    == "bob didn't begin like the processes that have already reported"

  mismatch = Mismatch { channel: to_bob }
  expect "{mismatch}" == "the pieces of a snapshot disagree about the channel ann -> bob"
}

test "a reshaping's refusals say what to mend" {
  expect "{ReshapeError.missing_heir("Pune")}" == "Pune has no heir in the new topology"
  refusal = ReshapeError.stranded([
    Stranded { channel: to_bob, messages: 1 },
    Stranded { channel: to_ann, messages: 3 },
  ])

  expect "{refusal}"
    == "the new topology has no channel for some messages in flight: "
      + "1 on ann -> bob, 3 on bob -> ann"
}

test "a damaged save's refusal" {
  expect "{SaveError.damaged}" == "the saved snapshot is damaged, or isn't a checked save"
}

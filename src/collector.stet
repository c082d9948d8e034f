// Gathers the pieces of a run's snapshots, and gives out each snapshot once it's complete.
import ./closed { Closed }
import ./reports { Mismatch, Reports, adds_up, assemble }
import ./snapshot { Snapshot }
import ./topology { Channel, Topology }
import ./wire { ChannelReport, Piece, ProcessReport, Run, SnapshotId, SnapshotNumber }

// Why a collector refused a piece. It's left as it was.
pub type PieceError =
  | wrong_run(Run)
  | unknown_process(Text)
  | unknown_channel(Channel)
  | repeated
  | closed(SnapshotNumber)
  | mixed_restore(Text)  // This process didn't begin like those whose pieces are held.

PieceError is Shown {
  fn text(self) -> Text {
    match self {
      :wrong_run(run) => "the piece is from another run, {run}"
      :unknown_process(name) => "there's no process named {name}"
      :unknown_channel(channel) => "there's no channel {channel}"
      :repeated => "the piece has already been added"
      :closed(number) => "snapshot {number} is no longer being collected"
      :mixed_restore(name) => "{name} didn't begin like the processes that have already reported"
    }
  }
}

// What a snapshot is still waiting for, in the topology's order.
pub data Missing { processes: List<Text>, channels: List<Channel> }

// A snapshot is closed once it has been given out, abandoned or found to be a mismatch.
pub type Progress = waiting(Missing) | closed

pub type Collector<State: Owned, Message: Owned> {
  pub readonly topology: Topology,
  pub readonly run: Run,
  open: Map<SnapshotNumber, Reports<State, Message>> = Map(),
  closed: Closed = Closed.new(),
  // The newest snapshot of which it has ever accepted a piece, or else 0.
  newest_accepted: ProofOnly<Size> = proof_only(0),
}
  claim every _, reports in @open { reports.are_within(@topology) }
  // It holds no pieces of a snapshot that's closed, and sits on none that has all of its pieces.
  claim every number, _ in @open { not @closed.has(number) }
  claim every _, reports in @open { not reports.cover(@topology) }
  claim every _, reports in @open { reports.processes.size + reports.channels.size > 0 }
  // A snapshot is only open, or closed ahead of an older one, once a piece of it has been accepted.
  claim every number, _ in @open { number <= @newest_accepted }
  claim @closed.has_none_ahead_after(@newest_accepted)
  claim @closed.has(@newest_accepted) or @open.has(@newest_accepted)

  claim every pub method { @run == old @run and identical(@topology, old @topology) }
  claim every pub method except [add] { @newest_accepted == old @newest_accepted }

pub fn Collector.new(take topology: Topology, run: Run) -> Collector<State, Message> {
  claim result.run == run and identical(result.topology, old topology) and result.open.is_empty()
  claim every number: SnapshotNumber { not result.closed.has(number) }
  claim result.newest_accepted == 0

  Collector { topology, run }
}

// Returns the piece's snapshot if this was the last piece that it needed. If its pieces turn out to
// be a Mismatch, they're all dropped, since there's no telling which is wrong.
pub fn Collector.add(edit self, take piece: Piece<State, Message>) -> Snapshot<State, Message>?
    fails PieceError | Mismatch {
  spec added = old piece
  spec before = old self

  claim if fails PieceError(_) { identical(self, before) }
  claim (fails PieceError(_)) == not before.wants(added)
  claim if not fails PieceError(_) {
    @newest_accepted == max(before.newest_accepted, added.number)
  }

  // A snapshot comes out just when every process and channel has reported.
  claim if succeeds { (result is not none) == before.is_completed_by(added) }
  claim if fails Mismatch(_) { before.is_completed_by(added) }

  // It's a Mismatch just when they disagree about a channel, even one that the topology lacks.
  claim if fails Mismatch(found) { not before.agrees_with(added, found.channel) }
  claim if succeeds and result is not none {
    every channel: Channel { before.agrees_with(added, channel) }
  }

  // It holds what they reported for that snapshot.
  claim if succeeds and result is some(snapshot) {
    snapshot.run == @run
      and snapshot.number == added.number
      and snapshot.revision is none
      and identical(snapshot.topology, @topology)
      and (every name, state in snapshot.states {
        identical(some(state), before.process_with(added, added.number, name)?.state)
      })
      and every channel, traffic in snapshot.channels {
        identical(some(traffic.in_flight), before.in_flight_with(added, added.number, channel))
          and before.process_with(added, added.number, channel.from)?.sent.get(channel)
            == traffic.sent
          and before.process_with(added, added.number, channel.to)?.received.get(channel)
            == traffic.received
      }
  }

  // A snapshot's first piece settles how the nodes of all its others have to have begun.
  claim if not fails PieceError(_) { @admits_only(added.number, added.restored_from) }
  claim every number, reports in before.open { @admits_only(number, reports.restored_from) }

  // The piece is kept under its own snapshot until that closes, and no other piece is disturbed.
  claim if not fails PieceError(_) {
    every number: SnapshotNumber {
      if number == added.number and (fails or result is not none) {
        @closed.has(number) and not @open.has(number)
      } else {
        @closed.has(number) == before.closed.has(number)
          and (every name: Text {
            identical(@process(number, name), before.process_with(added, number, name))
          })
          and every channel: Channel {
            identical(@in_flight(number, channel), before.in_flight_with(added, number, channel))
          }
      }
    }
  }

  if @refusal(piece) is some(reason) { fail reason }

  Piece { run, restored_from, number, report } = take piece
  @newest_accepted = proof_only(max(@newest_accepted, number))
  edit reports = @open.get_or_insert(number, Reports { restored_from })
  match take report {
    :process(process) => _ = reports.processes.put(copy process.name, process)
    :channel(recorded) => reports.channels[recorded.channel] = take recorded.in_flight
  }

  if not reports.has_all(@topology) { return none }
  complete = @open.swap_remove(number) else panic("the snapshot was just added to")
  @closed.add(number)
  assemble(@topology, run, number, complete)
}

// A snapshot of which no piece has arrived is waiting for everything. There's no snapshot 0 to wait
// for, so that's closed.
pub fn Collector.progress(self, number: Size) -> Progress {
  claim (result is :closed) == @closed.has(number)
  claim if number == 0 { result is :closed }
  claim if result is :waiting(missing) {
    (every name: Text {
      missing.processes.has(name)
        == (@topology.processes.has(name) and @process(number, name) is none)
    })
      and every channel: Channel {
        missing.channels.has(channel)
          == (@topology.channels.has(channel) and @in_flight(number, channel) is none)
      }
  }

  claim if result is :waiting(missing) {
    missing.processes.all_distinct(name => name)
      and missing.channels.all_distinct(channel => channel)
  }

  if @closed.has(number) { return :closed }

  :waiting(Missing {
    processes: @topology.processes.keys().filter(name => not @has_process(number, name)),
    channels: @topology.channels.keys().filter(channel => not @has_channel(number, channel)),
  })
}

// Lists the snapshots that have some of their pieces but not all, oldest first. The oldest that
// isn't closed is listed even if it has none, once a piece of a later one has been accepted.
pub fn Collector.incomplete(self) -> List<SnapshotNumber> {
  // An empty list means that there's nothing to give up.
  claim if result.is_empty() {
    every number in 1..=@newest_accepted { @closed.has(number) }
  }

  claim every number: SnapshotNumber {
    result.has(number)
      == (@open.has(number) or (@is_oldest_waiting(number) and number < @newest_accepted))
  }

  claim every i in 1..result.size { result[i - 1] < result[i] }

  var numbers = @open.keys().sorted()
  if @overtaken() is some(oldest) { numbers.insert(0, oldest) }
  numbers
}

// Gives up on this snapshot and all older ones, and frees their pieces. Those that come later are
// refused. Giving up through 0 does nothing.
pub fn Collector.abandon_through(edit self, number: Size) {
  claim every other: SnapshotNumber {
    @closed.has(other) == (other <= number or (old self).closed.has(other))
      and identical(@open.get(other), if other <= number { none } else { (old @open).get(other) })
  }

  oldest = @closed.oldest_waiting() else return

  // It visits the numbers that are given up or the snapshots that are held, whichever are fewer, so
  // that neither a long backlog nor a large number makes it slow.
  if number - oldest < @open.size {
    for next in oldest..number + 1 {
      invariant every other: SnapshotNumber {
        identical(@open.get(other), if other < next { none } else { (old @open).get(other) })
      }

      _ = @open.swap_remove(next)
    }
  } else {
    @open.retain((other, _) => other > number)
  }

  @closed.add_through(number)
}

// The oldest snapshot that isn't closed, if it has no pieces though one of a later snapshot has
// been accepted. Its pieces may all have been lost.
fn Collector.overtaken(self) -> SnapshotNumber? {
  claim every number: SnapshotNumber {
    (result == number)
      == (@is_oldest_waiting(number) and not @open.has(number) and number < @newest_accepted)
  }

  oldest = try @closed.oldest_waiting()
  prove not @closed.has(oldest)
  if @open.has(oldest) { return none }

  // A later snapshot with an accepted piece is either still open, or has closed ahead of this one.
  has_later_piece = not @open.is_empty() or @closed.has_gap()
  if has_later_piece { oldest } else { none }
}

fn Collector.refusal(self, piece: Piece<State, Message>) -> PieceError? {
  if piece.run != @run { return :wrong_run(piece.run) }
  if @closed.has(piece.number) { return :closed(piece.number) }

  match piece.report {
    :process(ProcessReport { name, .. }) => {
      if not @topology.processes.has(name) { return :unknown_process(name) }
      if @has_process(piece.number, name) { return :repeated }
    }
    :channel(ChannelReport { channel, .. }) => {
      if not @topology.channels.has(channel) { return :unknown_channel(channel) }
      if @has_channel(piece.number, channel) { return :repeated }
    }
  }

  held = try @open.get(piece.number)
  if held.restored_from != piece.restored_from { :mixed_restore(piece.maker()) } else { none }
}

fn Collector.has_process(self, number: SnapshotNumber, name: Str) -> Bool {
  @open.get(number) is some(reports) and reports.processes.has(name)
}

fn Collector.has_channel(self, number: SnapshotNumber, channel: Channel) -> Bool {
  @open.get(number) is some(reports) and reports.channels.has(channel)
}

// The claims above are written in these terms. The first five say what the collector holds, and
// the others what it would hold with one more piece.

spec fn Collector.is_oldest_waiting(self, number: SnapshotNumber) -> Bool {
  not @closed.has(number) and every older in 1..number { @closed.has(older) }
}

// Whether any pieces that it holds of the snapshot are from nodes that began in this way.
spec fn Collector.admits(self, number: SnapshotNumber, restored_from: SnapshotId?) -> Bool {
  reports = @open.get(number) else return true
  reports.restored_from == restored_from
}

// Whether the snapshot is shut to the pieces of nodes that began in any other way.
internal spec fn Collector.admits_only(
  self,
  number: SnapshotNumber,
  restored_from: SnapshotId?,
) -> Bool {
  @closed.has(number) or (@open.has(number) and @admits(number, restored_from))
}

internal spec fn Collector.process(
  self,
  number: SnapshotNumber,
  name: Str,
) -> ProcessReport<State>? {
  reports = try @open.get(number)
  reports.processes.get(name)
}

internal spec fn Collector.in_flight(
  self,
  number: SnapshotNumber,
  channel: Channel,
) -> List<Message>? {
  reports = try @open.get(number)
  reports.channels.get(channel)
}

spec fn Collector.process_with(
  self,
  piece: Piece<State, Message>,
  number: SnapshotNumber,
  name: Str,
) -> ProcessReport<State>? {
  if piece.number == number and piece.report is :process(report) and report.name == name {
    return some(report)
  }

  @process(number, name)
}

spec fn Collector.in_flight_with(
  self,
  piece: Piece<State, Message>,
  number: SnapshotNumber,
  channel: Channel,
) -> List<Message>? {
  if piece.number == number and piece.report is :channel(report) and report.channel == channel {
    return some(report.in_flight)
  }

  @in_flight(number, channel)
}

spec fn Collector.wants(self, piece: Piece<State, Message>) -> Bool {
  piece.run == @run
    and not @closed.has(piece.number)
    and @admits(piece.number, piece.restored_from)
    and match piece.report {
      :process(report) =>
        @topology.processes.has(report.name) and @process(piece.number, report.name) is none
      :channel(report) =>
        @topology.channels.has(report.channel) and @in_flight(piece.number, report.channel) is none
    }
}

spec fn Collector.is_completed_by(self, piece: Piece<State, Message>) -> Bool {
  (every name in @topology.processes { @process_with(piece, piece.number, name) is not none })
    and every channel in @topology.channels {
      @in_flight_with(piece, piece.number, channel) is not none
    }
}

spec fn Collector.agrees_with(self, piece: Piece<State, Message>, channel: Channel) -> Bool {
  if not @topology.channels.has(channel) {
    return every name: Text {
      if @process_with(piece, piece.number, name) is some(report) { not report.mentions(channel) }
    }
  }

  adds_up(
    channel,
    @process_with(piece, piece.number, channel.from),
    @process_with(piece, piece.number, channel.to),
    @in_flight_with(piece, piece.number, channel),
  )
}

// Gathers the pieces of a run's snapshots, and gives out each snapshot once it's complete.
import ./snapshot { Mismatch, Reports, Snapshot, assemble }
import ./topology { Channel, Topology }
import ./wire { ChannelReport, Piece, ProcessReport, Report, Run, SnapshotNumber }

// Why a collector refused a piece. It's left as it was.
pub type PieceError =
  | wrong_run(Run)
  | unknown_process(Text)
  | unknown_channel(Channel)
  | repeated
  | closed(SnapshotNumber)

PieceError is Shown {
  fn text(self) -> Text {
    match self {
      :wrong_run(run) => "the piece is from another run, {run}"
      :unknown_process(name) => "there's no process named {name}"
      :unknown_channel(channel) => "there's no channel {channel}"
      :repeated => "the piece has already been added"
      :closed(number) => "snapshot {number} is no longer being collected"
    }
  }
}

// What a snapshot is still waiting for, in the topology's order.
pub data Missing { processes: List<Text>, channels: List<Channel> }

// A snapshot is closed once it has been given out, abandoned or found to be a mismatch.
pub type Progress = waiting(Missing) | closed

pub type Collector<State: Owned, Message: Owned> {
  pub readonly topology: Topology,
  pub readonly run: Run,
  open: Map<SnapshotNumber, Reports<State, Message>> = Map(),
  // Snapshots mostly close in order, so only those that closed ahead of an older one are listed.
  closed_through: Size = 0,
  closed_ahead: Set<Size> = Set(),
}

pub fn Collector.new(take topology: Topology, run: Run) -> Collector<State, Message> {
  Collector { topology, run }
}

// Returns the piece's snapshot if this was the last piece that it needed. If its pieces turn out to
// be a Mismatch, they're all dropped, since there's no telling which is wrong.
pub fn Collector.add(edit self, take piece: Piece<State, Message>) -> Snapshot<State, Message>?
    fails PieceError | Mismatch {
  Piece { run, number, report } = take piece
  if @refusal(run, number, report) is some(reason) { fail reason }

  edit reports = @open.get_or_insert(number, Reports {})
  match take report {
    :process(process) => _ = reports.processes.put(copy process.name, process)
    :channel(recorded) => reports.channels[recorded.channel] = take recorded.in_flight
  }

  if not has_all(reports, @topology) { return none }
  complete = @open.swap_remove(number) else panic("the snapshot was just added to")
  @closed_ahead.add(number)
  @compact_closed()
  assemble(@topology, run, number, complete)
}

// A snapshot of which no piece has arrived is waiting for everything.
pub fn Collector.progress(self, number: SnapshotNumber) -> Progress {
  if @is_closed(number) { return :closed }

  :waiting(Missing {
    processes: @topology.processes.keys().filter(name => not @has_process(number, name)),
    channels: @topology.channels.keys().filter(channel => not @has_channel(number, channel)),
  })
}

// Lists the snapshots that have some of their pieces but not all, oldest first.
pub fn Collector.incomplete(self) -> List<SnapshotNumber> { @open.keys().sorted() }

// Gives up on this snapshot and all older ones, and frees their pieces. Those that come later are
// refused.
pub fn Collector.abandon_through(edit self, number: SnapshotNumber) {
  @open.retain((other, _) => other > number)
  @closed_ahead.retain(other => other > number)
  @closed_through = max(@closed_through, number)
  @compact_closed()
}

fn Collector.is_closed(self, number: Size) -> Bool {
  number <= @closed_through or @closed_ahead.has(number)
}

fn Collector.compact_closed(edit self) {
  while Size.of(@closed_through + 1) is some(next) and @closed_ahead.swap_remove(next) {
    decreases @closed_ahead.size

    @closed_through = next
  }
}

fn Collector.refusal(
  self,
  run: Run,
  number: SnapshotNumber,
  report: Report<State, Message>,
) -> PieceError? {
  if run != @run { return :wrong_run(run) }
  if @is_closed(number) { return :closed(number) }

  match report {
    :process(ProcessReport { name, .. }) => {
      if not @topology.processes.has(name) { return :unknown_process(name) }
      if @has_process(number, name) { :repeated } else { none }
    }
    :channel(ChannelReport { channel, .. }) => {
      if not @topology.channels.has(channel) { return :unknown_channel(channel) }
      if @has_channel(number, channel) { :repeated } else { none }
    }
  }
}

fn Collector.has_process(self, number: SnapshotNumber, name: Str) -> Bool {
  @open.get(number) is some(reports) and reports.processes.has(name)
}

fn Collector.has_channel(self, number: SnapshotNumber, channel: Channel) -> Bool {
  @open.get(number) is some(reports) and reports.channels.has(channel)
}

// Counting is enough, since only the topology's own processes and channels are let in.
fn has_all<State: Owned, Message: Owned>(
  reports: Reports<State, Message>,
  topology: Topology,
) -> Bool {
  reports.processes.size == topology.processes.size
    and reports.channels.size == topology.channels.size
}

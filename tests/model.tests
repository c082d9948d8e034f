// Runs whole systems through random steps. Each process's state is the list of all that it has sent
// and received, so a snapshot can be judged by the spec's own words.
import random
import snapshots { Channel, Collector, Missing, Node, Packet, Piece, Snapshot, Topology }

const names: List<Text> = ["a", "b", "c", "d", "e", "f", "g"]

// A system has the first few of those processes. A Who that's past the last of them wraps around.
type Count = Int where 1 <= it <= 7
type Who = Int where 0 <= it < 7
data Link { from: Who, to: Who, is_second: Bool }

// A u8 picks one of the channels, pieces, packets or snapshots that there are at the time.
type Step =
  | send(u8)
  | take_back(u8)
  | deliver(u8)
  | start(Who)
  | give_up(Who, u8)
  | take_packets(Who)
  | take_pieces(Who)
  | collect(u8)
  | misdeliver(u8)
  | restore(u8)

// A prompt system empties every node after every step. A lazy one waits for a step that says to, so
// its nodes are used while they have packets and pieces queued.
type Pace = prompt | lazy

// Every message is a different number.
data History { sent: List<(Channel, Int)> = [], received: List<(Channel, Int)> = [] }

// What one process has done about this run's snapshots.
data Ledger {
  // The state that it supplied for each snapshot that it recorded.
  supplied: Map<Size, History> = Map(),
  given_up: Size = 0,
  // Those that it gave up before it had made all of its pieces.
  spoiled: Set<Size> = Set(),
  // The pieces that should be queued: each one's snapshot, and its channel unless it's the state.
  queued: List<(Size, Channel?)> = [],
}

fn Ledger.last_recorded(self) -> Size { @supplied.keys().last() else 0 }

fn Ledger.next_number(self) -> Size {
  var number = 1
  while @supplied.has(number) or number <= @given_up { number += 1 }
  number
}

fn Ledger.record(edit self, number: Size, state: History) {
  expect number == @next_number()
  @supplied[number] = state
  @queued.push((number, none))
}

type World {
  topology: Topology,
  pace: Pace,
  run: Int = 1,
  nodes: List<Node<History, Int>>,
  collector: Collector<History, Int>,
  histories: List<History>,
  // The histories as they were when this run began.
  resumed_from: List<History>,
  next_message: Int = 0,
  // The messages that were sent in this run and are still in their nodes, oldest first.
  waiting: List<(Channel, Int)> = [],
  reinjected: Set<Int> = Set(),
  taken_back: Set<Int> = Set(),
  on_wire: List<Packet<Int>> = [],
  all_packets: List<Packet<Int>> = [],
  in_mail: List<Piece<History, Int>> = [],
  ledgers: List<Ledger>,
  // How many markers each channel has delivered in this run.
  markers: Map<Channel, Size> = Map(),
  // For each snapshot of this run, what the collector hasn't been given.
  missing: Map<Size, Missing> = Map(),
  snapshots: List<Snapshot<History, Int>> = [],
}

fn World.new(count: Count, links: [Link], pace: Pace) -> World {
  channels = links.map(link => Channel {
    from: names[link.from % count],
    to: names[link.to % count],
    label: if link.is_second { "second" } else { "" },
  })

  topology = Topology(names[..count].map(name => name[..]), Set.of(channels).keys())
  World {
    topology,
    pace,
    nodes: names[..count].map(name => Node.new(topology, name, 1)),
    collector: Collector.new(topology, 1),
    histories: List.filled(count, History {}),
    resumed_from: List.filled(count, History {}),
    ledgers: List.filled(count, Ledger {}),
  }
}

fn World.names(self) -> List<Text> { copy names[..@nodes.size] }

fn index_of(name: Str) -> Int {
  names.find_where(other => other == name) else panic("no {name}")
}

fn pick(size: Size, choice: u8) -> Int? {
  if size == 0 { none } else { Int(choice) % size }
}

fn on(channel: Channel, events: [(Channel, Int)]) -> List<Int> {
  events.filter(event => event.0 == channel).map(event => event.1)
}

fn World.step(edit self, step: Step) {
  channels = @topology.channels.keys()
  match step {
    :send(choice) => if pick(channels.size, choice) is some(at) { @send(channels[at]) }
    :take_back(choice) => if pick(channels.size, choice) is some(at) { @take_back(channels[at]) }
    :deliver(choice) => if pick(@on_wire.size, choice) is some(at) {
      @deliver(@on_wire[at].channel)
    }
    :start(who) => @start(who % @nodes.size)
    :give_up(who, choice) => @give_up(who % @nodes.size, choice)
    :take_packets(who) => @take_packets(who % @nodes.size)
    :take_pieces(who) => @take_pieces(who % @nodes.size)
    :collect(choice) => if pick(@in_mail.size, choice) is some(at) { @collect(at) }
    :misdeliver(choice) => if pick(@all_packets.size, choice) is some(at) { @misdeliver(at) }
    :restore(choice) => if pick(@snapshots.size, choice) is some(at) { @restore(@snapshots[at]) }
  }

  if @pace is :prompt { @empty_nodes() }
}

fn World.empty_nodes(edit self) {
  for who in 0..@nodes.size {
    @take_packets(who)
    @take_pieces(who)
  }
}

fn World.take_packets(edit self, who: Int) {
  packets = @nodes[who].take_packets()
  messages = packets.filter_map(packet => {
    :message(number) = packet.body else return none
    if @reinjected.has(number) { none } else { (copy packet.channel, number) }
  })

  expect messages == @waiting.filter(event => event.0.from == names[who])
  @waiting.retain(event => event.0.from != names[who])
  @on_wire.extend(packets)
  @all_packets.extend(packets)
}

fn World.take_pieces(edit self, who: Int) {
  pieces = @nodes[who].take_pieces()
  taken = pieces.map(piece => {
    channel: Channel? = if piece.report is :channel(report) { report.channel } else { none }
    (Size(piece.number), channel)
  })

  expect taken == replace(edit @ledgers[who].queued, [])
  @in_mail.append(pieces)
}

fn World.send(edit self, channel: Channel) {
  @next_message += 1
  @nodes[index_of(channel.from)].send(channel, @next_message)
  @histories[index_of(channel.from)].sent.push((channel, @next_message))
  @waiting.push((channel, @next_message))
}

// The newest waiting message comes back, unless it's in a state that the sender supplied for a
// snapshot which it hasn't spoiled.
fn World.take_back(edit self, channel: Channel) {
  who = index_of(channel.from)
  answer = @nodes[who].take_back(channel)
  ledger = @ledgers[who]
  if on(channel, @waiting).last() is some(newest)
      and ledger.supplied.all(
        (number, state) => ledger.spoiled.has(number) or not state.sent.has((channel, newest))
      ) {
    expect answer == newest
    @taken_back.add(newest)
    @waiting.retain(event => event.1 != newest)
    @histories[who].sent.retain(event => event.1 != newest)
  } else {
    expect answer is none
  }

  @check_node(who)
}

fn World.start(edit self, who: Int) {
  @ledgers[who].record(@nodes[who].start_snapshot(@histories[who]), @histories[who])
  @check_node(who)
}

fn World.incoming(self, who: Int) -> List<Channel> {
  @topology.channels.keys().filter(channel => channel.to == names[who])
}

fn World.markers_on(self, channel: Channel) -> Size { @markers.get(channel) else 0 }

// The number is near the process's next, on either side of it.
fn World.give_up(edit self, who: Int, choice: u8) {
  through = max(@ledgers[who].next_number() + 1 - Int(choice) % 6, 0)
  for number in @ledgers[who].given_up + 1..=through {
    is_done = @ledgers[who].supplied.has(number)
      and @incoming(who).all(channel => @markers_on(channel) >= number)
    if not is_done { @ledgers[who].spoiled.add(number) }
    @ledgers[who].given_up = number
  }

  @nodes[who].abandon_through(through)
  @check_node(who)
}

fn World.is_spoiled(self, number: Size) -> Bool {
  @ledgers.any(ledger => ledger.spoiled.has(number))
}

// A node holds each message that came after the cut of a snapshot which it hasn't given up, and
// whose marker that channel hasn't brought.
fn World.check_node(self, who: Int) {
  ledger = @ledgers[who]
  var needed = Set<Int>()
  for channel in @incoming(who) {
    for number, state in ledger.supplied {
      if number <= ledger.given_up or number <= @markers_on(channel) { continue }
      needed.extend(on(channel, @histories[who].received[state.received.size..]))
    }
  }

  expect @nodes[who].copies_held() == needed.size
  expect @nodes[who].recorded == ledger.last_recorded()
}

fn World.deliver(edit self, channel: Channel) {
  who = index_of(channel.to)
  packet = @on_wire.remove(@on_wire.find_where(it => it.channel == channel) else panic("empty"))
  is_marker = packet.body is :marker
  if is_marker { @markers[channel] = @markers_on(channel) + 1 }
  latest = @markers_on(channel)
  message = @nodes[who].receive(packet, () => {
    @ledgers[who].record(latest, @histories[who])
    copy @histories[who]
  })

  expect (message is none) == is_marker
  if is_marker and latest > @ledgers[who].given_up { @ledgers[who].queued.push((latest, channel)) }
  if message is some(number) {
    expect not @taken_back.has(number)
    sent = on(channel, @histories[index_of(channel.from)].sent)
    expect number == sent[on(channel, @histories[who].received).size]
    @histories[who].received.push((channel, number))
  }

  @check_node(who)
}

// Tries any packet that was ever sent, apart from one whose turn it is.
fn World.misdeliver(edit self, at: Int) {
  packet = @all_packets[at]
  if @on_wire.first_where(other => other.channel == packet.channel) == packet { return }

  edit node = @nodes[index_of(packet.channel.to)]
  if packet.run != @run {
    expect node.receive(packet, () => History {}) fails :wrong_run(_)
  } else if @on_wire.has(packet) {
    expect node.receive(packet, () => History {}) fails :early(_)
  } else {
    expect node.receive(packet, () => History {}) fails :repeated(_)
  }
}

fn World.collect(edit self, at: Int) {
  piece = @in_mail.remove(at)
  if piece.run != @run {
    expect @collector.add(piece) fails :wrong_run(_)
    return
  }

  everything = Missing { processes: @names(), channels: @topology.channels.keys() }
  edit missing = @missing.get_or_insert(piece.number, everything)
  match piece.report {
    :process(report) => missing.processes.retain(name => name != report.name)
    :channel(report) => missing.channels.retain(channel => channel != report.channel)
  }

  is_complete = missing.processes.is_empty() and missing.channels.is_empty()
  completed = @collector.add(piece)
  expect (completed is not none) == is_complete
  expect @collector.progress(piece.number) == if is_complete { :closed } else { :waiting(missing) }
  if completed is some(snapshot) {
    expect snapshot.run == @run and snapshot.number == piece.number
    @check(snapshot)
    @snapshots.push(snapshot)
  }
}

fn World.check(self, snapshot: Snapshot<History, Int>) {
  expect snapshot.states.keys() == @names()
  expect snapshot.channels.keys() == @topology.channels.keys()
  for who, name in @names() {
    expect snapshot.states[name] == @ledgers[who].supplied[snapshot.number]
  }

  for channel in @topology.channels {
    sent = on(channel, snapshot.states[channel.from].sent)
    received = on(channel, snapshot.states[channel.to].received)
    expect received.all(message => sent.has(message))
    expect snapshot.channels[channel].in_flight == sent.filter(message => not received.has(message))

    // Histories go back past a restore, but the snapshot's counts don't.
    traffic = snapshot.channels[channel]
    earlier = on(channel, @resumed_from[index_of(channel.to)].received).size
    expect traffic.sent == sent.size - earlier and traffic.received == received.size - earlier

    expect on(channel, snapshot.to_reinject()) == snapshot.channels[channel].in_flight
  }
}

// The pieces in the mail outlive the crash, and misdeliver brings back the old packets.
fn World.restore(edit self, snapshot: Snapshot<History, Int>) {
  @run += 1
  @nodes = @names().map(name => Node.restore(snapshot, name, @run))
  @histories = @names().map(name => snapshot.states[name])
  @resumed_from = @histories
  @collector = Collector.new(@topology, @run)
  @waiting.clear()
  @reinjected = Set.of(snapshot.to_reinject().map(event => event.1))
  @on_wire.clear()
  @ledgers = List.filled(@nodes.size, Ledger {})
  @markers.clear()
  @missing.clear()
}

// Lets everything arrive, and starts each snapshot wherever its markers couldn't reach. If the
// latest was given up, it takes one more. Every snapshot that isn't spoiled then has to complete.
fn World.settle(edit self) {
  @pace = :prompt
  @empty_nodes()
  reached = @ledgers.map(ledger => ledger.next_number() - 1).max() else panic("no processes")
  latest = if @ledgers.any(ledger => ledger.given_up == max(reached, 1)) {
    reached + 1
  } else {
    reached
  }

  for who in 0..@nodes.size {
    while not @on_wire.is_empty() { @step(:deliver(0)) }
    while @ledgers[who].last_recorded() < latest { @step(:start(who)) }
  }

  while not @on_wire.is_empty() { @step(:deliver(0)) }
  while not @in_mail.is_empty() { @step(:collect(0)) }
  for number in 1..=latest {
    completed = @snapshots.count(snapshot => snapshot.run == @run and snapshot.number == number)
    expect completed == if @is_spoiled(number) { 0 } else { 1 }
  }

  expect @collector.incomplete().all(number => @is_spoiled(number))
  expect @nodes.all(node => node.copies_held() == 0)
  for channel in @topology.channels {
    sent = on(channel, @histories[index_of(channel.from)].sent)
    expect on(channel, @histories[index_of(channel.to)].received) == sent
  }
}

test "every snapshot is consistent, and every message arrives" (
  links: List<Link>,
  steps: List<Step>,
) {
  var world = World.new(each(1, 2, 3, 7), links, each(Pace.all))
  for step in steps { world.step(step) }
  world.settle()
}

test "one start is enough just when the topology says so" (links: List<Link>, who: Who) {
  count = each(1, 2, 3, 7)
  var world = World.new(count, links, :prompt)
  world.step(:start(who))
  while not world.on_wire.is_empty() { world.step(:deliver(0)) }
  while not world.in_mail.is_empty() { world.step(:collect(0)) }
  unreached = world.topology.unreached_from([names[who % count]])
  match world.collector.progress(1) {
    :closed => expect unreached.is_empty()
    :waiting(missing) => expect not unreached.is_empty() and missing.processes == unreached
  }
}

// Generated lists are seldom long enough to finish a snapshot and then restore it.
fn long_run(count: Count, links: [Link], seed: Int, steps: Size) {
  var rng = random.new(seed), world = World.new(count, links, each(Pace.all))
  gives_up = each(false, true)
  for _ in 0..steps {
    if gives_up and rng.below(60) == 0 {
      world.step(:give_up(rng.below(count), u8(rng.below(256))))
    }

    if world.pace is :lazy and rng.below(2) == 0 {
      who = rng.below(count)
      world.step(if rng.below(2) == 0 { :take_packets(who) } else { :take_pieces(who) })
    }

    choice = u8(rng.below(256))
    world.step(match rng.below(200) {
      0..=39 => :send(choice)
      40..=109 => :deliver(choice)
      110..=117 => :start(rng.below(count))
      118..=179 => :collect(choice)
      180..=197 => :misdeliver(choice)
      else => :restore(choice)
    })
  }

  world.settle()
  expect world.run > 2 and world.snapshots.any(snapshot => not snapshot.to_reinject().is_empty())
  expect world.snapshots.any(snapshot => {
    snapshot.run > 1 and snapshot.channels.any((_, traffic) => traffic.received > 0)
  })
}

test "the same holds through long runs with many restores" {
  var links = [Link { from: 0, to: 0, is_second: true }].list()
  for from in 0..3 {
    for to in 0..3 {
      if from != to { links.push(Link { from, to, is_second: false }) }
    }
  }

  long_run(3, links, seed: each(1..=20), steps: 1500)
}

test "the same holds on larger rings, with a second channel and a shortcut" {
  count = each(4..=7)
  var links = List.filled_by(count, from => Link { from, to: (from + 1) % count, is_second: false })
  links.push(Link { from: 0, to: 1, is_second: true })
  links.push(Link { from: 3, to: 1, is_second: true })
  long_run(count, links, seed: each(1..=4), steps: 2000)
}

// Nodes are emptied seldom, and give up often, so that messages wait behind markers of every kind.
test "the same holds when messages are taken back from long queues" {
  count = each(1, 2, 3)
  var links = List.filled_by(count, from => Link { from, to: (from + 1) % count, is_second: false })
  if each(false, true) { links.pop() }
  links.push(Link { from: 0, to: 1, is_second: true })

  var rng = random.new(each(1..=10)), world = World.new(count, links, :lazy)
  for _ in 0..1000 {
    (who, choice) = (rng.below(count), u8(rng.below(256)))
    world.step(match rng.below(200) {
      0..=44 => :send(choice)
      45..=89 => :take_back(choice)
      90..=139 => :deliver(choice)
      140..=147 => :start(who)
      148..=157 => :give_up(who, choice)
      158..=167 => :take_packets(who)
      168..=173 => :take_pieces(who)
      174..=194 => :collect(choice)
      195..=198 => :misdeliver(choice)
      else => :restore(choice)
    })
  }

  world.settle()
  expect not world.taken_back.is_empty() and not world.snapshots.is_empty()
}

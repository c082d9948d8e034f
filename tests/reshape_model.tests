// Compares reshaping with a slow version that follows the rules word for word, on random systems.
// The router here goes by how often it has been asked, so equal messages may go to different
// places.
import json { Json }
import random
import snapshots {
  Channel, Handed, Inherited, ReshapeError, Route, Snapshot, Stranded, Topology, Traffic,
}

const names: List<Text> = ["a", "b", "c", "d"]

// A snapshot as it's saved, from which any snapshot can be read.
data Saved is Json {
  run: Int,
  number: Int,
  revision: Int?,
  topology: Topology,
  states: Map<Text, Int>,
  channels: Map<Channel, Traffic<Int>>,
}

data Reshaping {
  snapshot: Snapshot<Int, Int>,
  topology: Topology,
  revision: Int,
  heirs: Map<Text, Text>,
  answers: List<Route>,
}

// What the state maker is given for one process.
data Given { name: Text, inherited: List<Inherited<Int>>, handed: List<Handed<Int>> }

// A message, with its old channel and its new place.
data Move { channel: Channel, message: Int, to: Route }

fn Reshaping.heir(self, name: Str) -> Text {
  if @heirs.has(name) { @heirs[name] } else { name }
}

fn Reshaping.moves(self) -> List<Move> {
  var moves = List<Move>()
  for channel in @snapshot.topology.channels {
    usual = Channel { from: @heir(channel.from), to: @heir(channel.to), label: channel.label }
    for message in @snapshot.channels[channel].in_flight {
      answer = @answers[moves.size]
      moves.push(Move {
        channel,
        message,
        to: if answer is :as_usual { :channel(usual) } else { answer },
      })
    }
  }

  moves
}

fn Reshaping.moves_to(self, place: Route) -> List<Move> {
  @moves().filter(move => move.to == place)
}

fn Reshaping.refusal(self) -> ReshapeError? {
  old_names = @snapshot.topology.processes.keys()
  if @snapshot.revision == @revision { return :same_revision(@revision) }
  if @heirs.keys().first_where(name => not old_names.has(name)) is some(name) {
    return :unknown_old_process(name)
  }

  if old_names.first_where(name => not @topology.processes.has(@heir(name))) is some(name) {
    return :missing_heir(name)
  }

  for answer in @answers {
    match answer {
      :channel(channel) if not @topology.channels.has(channel) => return :unknown_channel(channel)
      :process(name) if not @topology.processes.has(name) => return :unknown_process(name)
      else => {}
    }
  }

  lost = @moves().filter(move => move.to is :channel(to) and not @topology.channels.has(to))
  if lost.is_empty() { return none }
  :stranded(
    @snapshot.topology.channels.keys()
      .map(channel => Stranded { channel, messages: lost.count(move => move.channel == channel) })
      .filter(stranded => stranded.messages > 0)
  )
}

fn Reshaping.given_to(self, name: Str) -> Given {
  Given {
    name,
    inherited: @snapshot.topology.processes.keys()
      .filter(old_name => @heir(old_name) == name)
      .map(old_name => Inherited { name: old_name, state: @snapshot.states[old_name] }),
    handed: @moves_to(:process(name))
      .map(move => Handed { channel: move.channel, message: move.message }),
  }
}

// Does the real thing, and expects what the slow version says.
fn Reshaping.check(self) {
  var asked = List<(Channel, Int)>(), given = List<Given>()
  reshaped = @snapshot.reshape(
    @topology,
    @revision,
    @heirs,
    router: (channel, message) => {
      asked.push((channel, message))
      @answers[asked.size - 1]
    },
    make_state: (name, inherited, handed) => {
      given.push(Given { name, inherited, handed })
      given.size - 1
    },
  ) catch refusal {
    expect @refusal() == refusal and given.is_empty()
    return
  }

  expect @refusal() is none
  expect asked == @moves().map(move => (move.channel, move.message))
  expect given == @topology.processes.keys().map(name => @given_to(name))
  expect reshaped.run == @snapshot.run and reshaped.number == @snapshot.number
  expect reshaped.revision == @revision and reshaped.topology == @topology
  expect reshaped.states.keys() == @topology.processes.keys()
  expect reshaped.states.values() == List.filled_by(given.size, at => at)
  expect reshaped.channels.keys() == @topology.channels.keys()
  for channel, traffic in reshaped.channels {
    in_flight = @moves_to(:channel(channel)).map(move => move.message)
    expect traffic == Traffic { sent: in_flight.size, received: 0, in_flight }
  }
}

// Now and then it's any name at all.
fn random_name(edit rng: random.Rng, topology: Topology) -> Text {
  choices = if rng.below(15) == 0 { names } else { topology.processes.keys() }
  choices[rng.below(choices.size)]
}

fn random_channel(edit rng: random.Rng, processes: [Text]) -> Channel {
  Channel {
    from: processes[rng.below(processes.size)],
    to: processes[rng.below(processes.size)],
    label: if rng.below(4) == 0 { "second" } else { "" },
  }
}

fn random_topology(edit rng: random.Rng, most_channels: Size) -> Topology {
  var processes = copy names
  rng.shuffle(edit processes)
  processes.truncate(1 + rng.below(names.size))
  channels = List.filled_by(rng.below(most_channels + 1), _ => random_channel(edit rng, processes))
  Topology(processes, Set.of(channels).keys())
}

// Its states and channels are in the opposite order to its topology's.
fn random_snapshot(edit rng: random.Rng) -> Snapshot<Int, Int> {
  topology = random_topology(edit rng, most_channels: 8)
  states = Map.of(topology.processes.keys().reversed(), name => (copy name, rng.below(100)))
  channels = Map.of(topology.channels.keys().reversed(), channel => {
    in_flight = List.filled_by(rng.below(5), _ => rng.below(10))
    received = rng.below(3)
    (channel, Traffic { sent: received + in_flight.size, received, in_flight })
  })

  revision = if rng.below(2) == 0 { none } else { some(rng.below(5) - 2) }
  saved = Saved { run: 3, number: 4, revision, topology, states, channels }
  json.decode<Snapshot<Int, Int>>(json.encode(saved))
}

fn random_reshaping(edit rng: random.Rng) -> Reshaping {
  snapshot = random_snapshot(edit rng)
  topology = random_topology(edit rng, most_channels: 60)
  var heirs = Map<Text, Text>()
  for _ in 0..rng.below(8) {
    name = random_name(edit rng, snapshot.topology)
    heirs[name] = random_name(edit rng, topology)
  }

  answers = snapshot.to_reinject().map(_ => match rng.below(4) {
    0 => Route.channel(random_channel(edit rng, topology.processes.keys()))
    1 => Route.process(random_name(edit rng, topology))
    else => Route.as_usual
  })

  Reshaping { snapshot, topology, revision: rng.below(5) - 2, heirs, answers }
}

test "reshaping agrees with the slow version, and every outcome comes up" {
  var rng = random.new(1), outcomes = Map<Text, Int>()
  for _ in 0..3000 {
    reshaping = random_reshaping(edit rng)
    reshaping.check()
    outcomes.increment(match reshaping.refusal() {
      none => if reshaping.answers.size > 5 { "busy" } else { "quiet" }
      some(:same_revision(_)) => "same revision"
      some(:unknown_old_process(_)) => "unknown old process"
      some(:missing_heir(_)) => "missing heir"
      some(:unknown_channel(_)) => "unknown channel"
      some(:unknown_process(_)) => "unknown process"
      some(:stranded(_)) => "stranded"
    })
  }

  expect outcomes.size == 8 and outcomes.all((_, count) => count >= 20)
}

// What a node hands to its user to be carried elsewhere.
import ./topology { Channel }

// Names one life of the system, from a start or a restore until the next. Any number will do, as
// long as every node and the collector have the same one, and no earlier life had it.
pub type Run = Int

// A place in a channel, given by how much was sent before it.
pub data Position { messages: Size = 0, markers: Size = 0 }

pub type Body<Message> = message(Message) | marker

// What travels on a channel. It says where it belongs, so that a transport that loses, repeats or
// reorders it is caught before it can spoil a snapshot.
pub data Packet<Message> { run: Run, channel: Channel, position: Position, body: Body<Message> }

// What a command and a supervisor say to each other through FOLDER/socket, a line of JSON at a
// time.
import json { Json }
import net
import streams
import ./passes { Pass }
import ./plan { Id }

// How long either side has for its first line.
pub const patience = 5s

// The supervisor speaks first, once its event loop has shown that it's running. That's all
// that `--status` needs. Any other command sends its request only if the greeting came in time, and
// then waits for the answer, so one that has given up has left nothing to be carried out later.
pub data Greeting { names: List<Text>, status: List<Text>, pass: Pass? }

// The id is a position in the greeting's names.
pub data Request { verb: Verb, id: Id }
pub type Verb = hold | release | restart

pub type Answer =
  | done
  | failed(Text)
  | not_taken  // The supervisor is exiting, or the request was too slow to come.

pub Greeting is Json
pub Request is Json
pub Answer is Json

// Returns false if the peer can't have got the whole line.
pub fn send<T: Json>(peer: net.Conn, message: T) -> Bool {
  peer.add(json.encode(message) + "\n") catch _ { return false }
  true
}

// Returns none if the peer hung up, ran out of time or said anything else.
pub fn receive<T: Json + Owned>(peer: net.Conn, max_bytes: Size) -> T? {
  var lines = streams.LineReader.new(max_bytes)
  has_line = peer.next_line(edit lines) catch _ { false }
  if has_line { json.try_decode<T>(try lines.line().utf8()) } else { none }
}

// What a command and a supervisor say to each other through FOLDER/socket, a line of JSON at a
// time.
import json { Json }
import net
import streams

// How long either side has for its first line.
pub const patience = 5s

// The supervisor speaks first, once its event loop has shown that it's running.
pub data Greeting { status: List<Text> }

pub Greeting is Json

pub fn send<T: Json>(peer: net.Conn, message: T) { peer.add(json.encode(message) + "\n") }

// Returns none if the peer hung up, ran out of time or said anything else.
pub fn receive<T: Json + Owned>(peer: net.Conn, max_bytes: Size) -> T? {
  var lines = streams.LineReader.new(max_bytes)
  has_line = peer.next_line(edit lines) catch _ { false }
  if has_line { json.try_decode<T>(try lines.line().utf8()) } else { none }
}

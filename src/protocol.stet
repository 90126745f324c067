// What a command and a supervisor say to each other through FOLDER/socket, a line of JSON at a
// time.
import json { Json }
import net
import streams
import tasks
import time
import ./passes { Pass }
import ./plan { Id }

// How long a request has to be taken, and how long a supervisor waits for a command's next line.
pub const patience = 5s

// The supervisor speaks first, once its event loop has shown that it's running. That's all
// that `--status` needs.
pub data Greeting { names: List<Text>, status: List<Text>, pass: Pass? }

pub data Request {
  verb: Verb,
  // This is a position in the greeting's names.
  id: Id,
  // The command gives up unless it hears `taken` within this time. The supervisor counts it from
  // before its greeting, so its own deadline is never later than the command's.
  time_left: time.Seconds,
}

// A command that succeeds prints the process's name and the participle.
pub table Verb | participle: Str {
  hold         | "held"
  release      | "released"
  restart      | "restarted"
}

pub type Answer =
  | done
  | failed(Text)
  | not_taken  // The supervisor is exiting, or it's too late.
  // These two aren't the last word.
  | taken
  | roll_call  // A command that's still waiting says the same back.

pub Greeting is Json
pub Request is Json
pub Answer is Json

// The other end of a connection.
pub type Peer { pub readonly conn: net.Conn, lines: streams.LineReader }

pub fn Peer.new(take conn: net.Conn, max_line_bytes: Size) -> Peer {
  Peer { conn, lines: streams.LineReader.new(max_line_bytes) }
}

// Returns false if the peer can't have got the whole line.
pub fn Peer.send<T: Json>(self, message: T) -> Bool {
  @conn.add(json.encode(message) + "\n") catch _ { return false }
  true
}

// Returns none if the peer hung up, ran out of time or said anything else.
pub fn Peer.receive<T: Json + Owned>(edit self) -> T? {
  has_line = @conn.next_line(edit @lines) catch _ { false }
  if has_line { json.try_decode<T>(try @lines.line().utf8()) } else { none }
}

// The command's side. Returns the last word, or none if the request was taken and none came.
pub fn Peer.ask(edit self, verb: Verb, id: Id, deadline: MonotonicTime) -> Answer? {
  time_left = deadline - Clock.monotonic()
  var answer = tasks.limit_waits(time_left, () => {
    if @send(Request { verb, id, time_left }) { @receive<Answer>() } else { none }
  })

  // If this command was held up, word may have come in time and be lying unread.
  if answer is none and Net.peek(@conn) is not :quiet { answer = @receive<Answer>() }
  if answer is none { return :not_taken }

  while answer is some(:taken | :roll_call) {
    if answer is some(:roll_call) { _ = @send(Answer.roll_call) }
    answer = @receive<Answer>()
  }

  answer
}

// The supervisor's side. Returns true only if the command heard that before it could give up.
pub fn Peer.say_taken(edit self, deadline: MonotonicTime) -> Bool {
  if not @send(Answer.taken) { return false }

  // If the supervisor stalled just then, only the command knows whether it heard.
  Clock.monotonic() < deadline or tasks.limit_waits(patience, () => {
    @send(Answer.roll_call) and @receive<Answer>() is some(:roll_call)
  })
}

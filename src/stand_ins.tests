// Stand-ins for control programs in a scene. They record what they do and what they're sent, so
// that a test needn't take the supervisor's word for it.
import io
import sockets
import tasks
import unix { Process }

// What a process does on one of its starts.
pub data Life {
  // It sends a heartbeat after each of these waits.
  beats: List<Duration>,
  // It exits this long after the last. With none, it hangs.
  crashes_after: Duration? = none,
  // It exits this long after SIGTERM, and carries on until then. With none, it ignores SIGTERM.
  stops_after: Duration? = 0s,
  // After a crash, its helpers take this long to die. Only then is its exit reported.
  helpers_die_after: Duration = 0s,
}

// It works until it's told to stop.
pub const steady = Life { beats: List.filled(999, 200ms) }

// What became of one start.
pub data Run {
  name: Text,
  pid: Int,
  started: Moment,
  beats: List<Moment> = [],
  told_to_stop: Moment? = none,
  last_seen: Moment,
  ending: Ending = :killed,  // A process can't record its own SIGKILL, so that's the default.
}

pub type Ending = crashed | stopped | killed
pub type Deed = beat | hear_stop | linger | end(Ending)

// Once it has been told to stop, a stand-in shows this often that it's still alive.
pub const tick = 5ms

pub port Floor {
  // Gives a life to the first start of this name that has none. The others work until they're told.
  add_life(name: Str, life: Life)

  // Records a start. Returns its position in `runs`, and what it's to do.
  begin(name: Str, pid: Int) -> (Int, Life)
  record(number: Int, deed: Deed)
  runs() -> List<Run>
}

pub shared type FakeFloor { lives: List<(Text, Life)> = [], history: List<Run> = [] }

pub fn FakeFloor.new() -> FakeFloor { FakeFloor {} }

pub FakeFloor is Floor {
  fn add_life(edit self, name: Str, life: Life) { @lives.push((name, life)) }

  fn begin(edit self, name: Str, pid: Int) -> (Int, Life) {
    @history.push(Run { name, pid, started: Clock.now(), last_seen: Clock.now() })
    life = match @lives.find_where(added => added.0 == name) {
      some(at) => @lives.remove(at).1
      none => steady
    }

    (@history.size - 1, life)
  }

  fn record(edit self, number: Int, deed: Deed) {
    edit run = @history[number]
    run.last_seen = Clock.now()
    match deed {
      :beat => run.beats.push(run.last_seen)
      :hear_stop => run.told_to_stop = run.last_seen
      :linger => {}
      :end(ending) => run.ending = ending
    }
  }

  fn runs(self) -> List<Run> { @history }
}

// The main of every stand-in. It takes the place of the shell that would start it.
pub fn play(_shell: Str) -> u8 {
  name = "{Env.args().last() else panic("the shell is given a program")}"
  (number, life) = Floor.begin(name, Process.pid())
  sockets.receive_signals([:term], signals => {
    (has_crashed, _) = tasks.race(() => work(number, life), () => await_stop(number, life, signals))
    Floor.record(number, :end(if has_crashed { :crashed } else { :stopped }))
    if not has_crashed { return 0 }
    if life.helpers_die_after > 0s { _ = tasks.sleep(life.helpers_die_after) }
    3
  })
}

// Returns true if it crashes, and false if it's canceled first.
fn work(number: Int, life: Life) -> Bool {
  for wait in life.beats {
    if tasks.sleep(wait) is not :woke { return false }
    Floor.record(number, :beat)
    io.write_stdout("heartbeat\n") catch _ { return false }
  }

  tasks.sleep(life.crashes_after else forever) is :woke
}

fn await_stop(number: Int, life: Life, signals: sockets.SignalQueue) {
  if signals.next() is none { return }
  Floor.record(number, :hear_stop)
  done = Clock.now() + (life.stops_after else forever)
  while Clock.now() < done and tasks.sleep(tick) is :woke { Floor.record(number, :linger) }
}

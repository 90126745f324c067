// Judges a whole run of the supervisor by what its children saw. It's written from SPEC.md,
// README.md and NOTES.md, and calls none of the program's code.
import time
import ./plan { Entry }
import ./stand_ins { Run }

// Each simulated call takes a millisecond or so, and "at once" means within this.
pub const slack = 40ms

pub data Shift {
  entries: List<Entry>,
  launch: Moment,
  shutdown: Moment,  // This is when the supervisor was signaled.
  runs: List<Run>,
  exit: Moment,
  exit_code: Int?,
  log: Text,
}

pub fn Shift.check(self) {
  for run in @runs {
    @check_start(run)
    @check_stop(run)
  }

  for entry in @entries {
    @check_not_left_down(entry.name)
    @check_reasons(entry.name)
    @check_giving_up(entry.name)
  }

  last_end = @runs.map(run => run.last_seen).max() else @launch
  expect is_near(@exit, max(@shutdown, last_end))
  expect @exit_code == if @log.contains("given up on") { 1 } else { 0 }
}

fn Shift.check_start(self, run: Run) {
  expect run.started < @shutdown + slack
  expect @needs(run.name).all(name => @is_beating(name, run.started, margin: slack))
  expect @dependents(run.name).all(name => not @is_running(name, run.started))
  if @latest(run.name, run.started) is some(previous) {
    expect run.started >= previous.last_seen + @entry(run.name).restart_delay
    expect not @is_out_of_restarts(previous, margin: -slack)
  }
}

// It's told to stop at once when it loses a need. Otherwise its dependents have to go first.
fn Shift.check_stop(self, run: Run) {
  dependents = @dependents(run.name)
  dependents_gone = @runs
      .filter(other => dependents.has(other.name) and run.started < other.started < run.last_seen)
      .map(other => other.last_seen)
      .max()
    else run.started
  unwanted = min(@quiet_time(run), @shutdown)
  due = max(run.started, min(@first_need_lost(run), max(unwanted, dependents_gone)))
  told = run.told_to_stop else {
    expect run.ending is :crashed and run.last_seen < due + slack
    return
  }

  expect is_near(told, due)
  end_of_grace = told + @entry(run.name).grace_period
  expect run.last_seen < end_of_grace + slack
  if run.ending is :killed { expect is_near(run.last_seen, end_of_grace) }
}

// Without this, a supervisor that started nothing would pass.
fn Shift.check_not_left_down(self, name: Str) {
  delay = @entry(name).restart_delay
  changes = @runs.flat_map(run => run.beats.first_items(1) + [run.last_seen, run.last_seen + delay])
  for moment in changes + [@launch] {
    expect not (@is_free_to_start(name, moment) and @is_free_to_start(name, moment + slack))
  }
}

fn Shift.is_free_to_start(self, name: Str, moment: Moment) -> Bool {
  if @latest(name, moment) is some(previous) {
    if moment < previous.last_seen + @entry(name).restart_delay { return false }
    if @is_out_of_restarts(previous, margin: slack) { return false }
  }

  moment < @shutdown
    and @needs(name).all(needed => @is_beating(needed, moment, margin: 0s))
    and @dependents(name).all(dependent => not @is_running(dependent, moment))
}

// Each stop is logged, with a reason that's true.
fn Shift.check_reasons(self, name: Str) {
  lines = @logged("{name}: stopping, because ")
  for run in @runs.filter(run => run.name == name) {
    told = run.told_to_stop else continue
    expect lines.any(line => is_near(line.0, told))
  }

  for (moment, reason) in lines {
    run = @latest(name, moment + 1ms) else panic("{name} was never started")
    var truths = List<Text>()
    if @quiet_time(run) < moment + slack { truths.push("it went quiet") }
    if @shutdown < moment + slack { truths.push("the supervisor is shutting down") }
    for needed in @needs(name) {
      lost = @latest(needed, run.started) else panic("{needed} was never started")
      if @failure_time(lost) < moment + slack {
        truths.push("it depends on {needed}, which failed")
      }
    }

    expect truths.has(reason)
  }
}

fn Shift.check_giving_up(self, name: Str) {
  last = @latest(name, @exit)
  is_logged = not @logged("{name}: given up on, because it fails too often").is_empty()
  if is_logged {
    expect last is some(run) and @is_out_of_restarts(run, margin: slack)
  }

  if last is some(run) and run.last_seen + slack < @shutdown {
    expect is_logged or not @is_out_of_restarts(run, margin: -slack)
  }

  for other in @entries {
    lines =
      @logged("{other.name}: staying down, because it depends on {name}, which was given up on")
    expect lines.size == Int(is_logged and @needs(other.name).has(name))
  }
}

// Whether this run failed with its window full of restarts. Near a tie, the supervisor may fairly
// decide either way. A positive margin says yes there, and a negative one says no.
fn Shift.is_out_of_restarts(self, run: Run, margin: Duration) -> Bool {
  entry = @entry(run.name)
  restarts = @runs.count(other => {
    other.name == run.name
      and run.last_seen - entry.restart_window - margin < other.started <= run.started
      and @latest(run.name, other.started) is some(previous)
      and @has_failed(previous, margin)
  })

  @has_failed(run, margin) and restarts >= entry.max_restarts
}

// It crashed or went quiet before it lost a need.
fn Shift.has_failed(self, run: Run, margin: Duration) -> Bool {
  @failure_time(run) < min(@first_need_lost(run), run.last_seen + slack * 2) + margin
}

fn Shift.failure_time(self, run: Run) -> Moment {
  if run.ending is :crashed { min(run.last_seen, @quiet_time(run)) } else { @quiet_time(run) }
}

// The first deadline for a heartbeat that it missed, or would have.
fn Shift.quiet_time(self, run: Run) -> Moment {
  entry = @entry(run.name)
  var deadline = run.started + entry.startup_timeout
  for beat in run.beats {
    if beat >= deadline { break }
    deadline = beat + entry.heartbeat_timeout
  }

  deadline
}

// From this time on, nothing may rely on it.
fn Shift.lost_time(self, run: Run) -> Moment {
  min(@quiet_time(run), run.told_to_stop else run.last_seen)
}

fn Shift.first_need_lost(self, run: Run) -> Moment {
  relied_on = @needs(run.name).filter_map(name => @latest(name, run.started))
  relied_on.map(needed => @lost_time(needed)).min() else @exit + 1h
}

fn Shift.is_beating(self, name: Str, moment: Moment, margin: Duration) -> Bool {
  run = @latest(name, moment) else return false
  first = run.beats.first() else return false
  first < @quiet_time(run) and first <= moment < @lost_time(run) + margin
}

fn Shift.is_running(self, name: Str, moment: Moment) -> Bool {
  @latest(name, moment) is some(run) and moment < run.last_seen
}

fn Shift.latest(self, name: Str, before: Moment) -> Run? {
  @runs.last_where(run => run.name == name and run.started < before)
}

fn Shift.entry(self, name: Str) -> read Entry {
  @entries.first_where(entry => entry.name == name) else panic("{name} isn't in the file")
}

fn Shift.needs(self, name: Str) -> List<Text> {
  @entry(name).depends_on.flat_map(direct => @needs(direct) + [direct])
}

fn Shift.dependents(self, name: Str) -> List<Text> {
  @entries.map(entry => Text(entry.name)).filter(other => @needs(other).has(name))
}

// Returns the time and the rest of each line that begins this way.
fn Shift.logged(self, start: Str) -> List<(Moment, Text)> {
  @log.lines().filter_map(line => {
    (stamp, message) = line.cut(' ')
    rest = try (try message).strip_prefix(start)
    (time.parse(stamp) else panic("a line has no time"), "{rest}")
  })
}

fn is_near(a: Moment, b: Moment) -> Bool { -slack < a - b < slack }

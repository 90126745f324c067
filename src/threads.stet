// Starts a running supervisor's threads. Whatever may wait for a disk or a reader has its own, so
// that it can't keep the saw from being stopped. A task isn't enough, since a call on a file blocks
// its whole thread.
import cores
import sockets
import tasks
import ./desk
import ./home { Home }
import ./journal { LinesLost, Unwritten }
import ./ledger { HeldNames, Ledger }
import ./lookout
import ./orders { Board, Orders }
import ./plan { Plan }
import ./runner { Outcome }
import ./strays { Strays }

// The first is main's own thread.
type Thread = event_loop | log | desk | lookout

// How long the others have to finish, and the log's last lines to be read, once the loop has ended.
const final_wait = 5s

// Returns the event loop's outcome, and whether every line of the log was written.
pub fn run(
  home: Home,
  plan: Plan,
  saved_holds: Set<Text>,
  adopted: Strays,
  signals: sockets.SignalQueue,
) -> (Outcome, Bool) {
  var is_log_whole = true
  (_, outcome) = with Unwritten = journal.new_queue(),
      Orders = Board.new(),
      Ledger = HeldNames.new(saved_holds) {
    tasks.race(
      () => {
        cores.each(Thread.all.size, core => match Thread.all[core] {
          :event_loop => {}  // That's the other task of this race.
          :log => journal.write_lines()
          :desk => desk.serve(home, plan)
          :lookout => lookout.watch(home)
        }) catch LinesLost(_) {
          is_log_whole = false
        }
      },
      () => {
        ended = runner.run(plan, saved_holds, home.path, adopted, signals)
        journal.close()
        _ = tasks.sleep(final_wait)  // The others cut this short when they're done.
        ended
      },
    )
  }

  (outcome, is_log_whole)
}

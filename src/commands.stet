// Carries out a request. A write gets its reply only once it's on disk, and a read sees only what's
// on disk, so a crash can't take back anything that a client has been told.
import tasks
import server/listener
import server/rules
import ./figures { Name }
import ./protocol { Request }
import ./rejection { Rejection }
import ./replies
import ./state { database, State }

pub fn respond(edit connection: listener.Connection, request: Request) {
  match request {
    :load(date, name, figures) => {
      is_new = change(state => state.archive.load(date, name, figures))
      connection.send(replies.ok(if is_new { "loaded" } else { "unchanged" }))
    }
    :start(run, date) => {
      change(state => state.runs.start(run, date, state.archive))
      send_known(edit connection, run, 0)
    }
    :known(run) => send_known(edit connection, run, database.state().runs.run(run).step)
  }
}

fn change<T: Copy + Owned>(apply: pure fn(edit State) -> T fails Rejection uses nothing) -> T {
  database.change(rules.no_caller(), (state, _) => apply(edit state))
}

// Sends all that a run knew at one of its steps. That may be most of the archive, so it goes a
// release at a time, and other clients get a turn in between. They can't change what's in the view.
fn send_known(edit connection: listener.Connection, run: Name, number: Size) {
  step = database.state().runs.step(run, number)
  stamps = database.state().archive.releases_in(step.view)
  for stamp in stamps {
    vintages = database.state().archive.standing_figures(step.view, stamp)
    connection.send(replies.vintage_rows(vintages))
    if not tasks.yield_now() { fail listener.EndReason.aborted }
  }

  connection.send(replies.ok(replies.step_words(number, step)))
}

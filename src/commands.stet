// Carries out a request. A write gets its reply only once it's on disk, and a read sees only what's
// on disk, so a crash can't take back anything that a client has been told.
import cores
import tasks
import server/listener
import server/rules
import server/saved_state
import ./archive { Archive, View }
import ./assessments
import ./comparisons
import ./figures { Name }
import ./protocol { Request }
import ./rejection { Early, Rejection }
import ./replies
import ./runs { Runs }
import ./scores
import ./state { database, State }

const max_read_ahead = 64 << 20

pub fn respond(edit connection: listener.Connection, request: Request) {
  // A change is only made for a request that asks for it, and with what that request says.
  claim before Archive.load(_, date, name, figures) { request == :load(date, name, figures) }
  claim before Runs.start(_, run, date, _) { request == :start(run, date) }
  claim before Runs.branch(_, run, parent, step) { request == :branch(run, parent, step) }
  claim before Runs.acknowledge(_, run, step, forecasts, _) {
    request == :acknowledge(run, step, forecasts)
  }

  claim before Runs.advance(_, run, step, _) { request == :next(run, step) }
  claim before Runs.finish(_, run, _) { request == :finish(run) }
  claim before Runs.remove(_, run) { request == :remove(run) }

  // No reply is begun until the request's change has been made and saved.
  claim before send(_, _) { is_saved(request) }
  claim if succeeds { is_saved(request) }

  // A reply has the figures of the run and step that were asked for. Another run may be far ahead.
  claim before send_figures(_, name, number, since) {
    match request {
      :start(run, _) => name == run and number == 0
      :next(run, step) => name == run and number == step + 1
      :read(run, step) => name == run and number == step
      :branch(run, _, step) => name == run and number == step and since is none
      :known(run) => name == run
        and since is none
        and any Runs.run(_, asked) returned found { asked == run and number == found.step }
      else => false
    }
  }

  claim before scores.score(_, run, _) { request == :score(run) }
  claim before assessments.assess(_, run, only, _) {
    if only is some(series) { request == :errors(run, series) } else { request == :horizons(run) }
  }

  claim before comparisons.compare(_, a, b, _) { request == :compare(a, b) }

  // Nothing else looks up figures, so nothing gets around those claims.
  claim never uses Archive.standing_figures except [send_figures]
  claim never uses Archive.first_value except [
    scores.score,
    assessments.assess,
    comparisons.compare,
    Runs.acknowledge,
  ]
  claim never uses Archive.latest_value except [
    scores.score,
    assessments.assess,
    comparisons.compare,
  ]

  match request {
    :load(date, name, figures) => {
      is_new = change(state => state.archive.load(date, name, figures))
      send(edit connection, replies.ok(if is_new { "loaded" } else { "unchanged" }))
    }
    :start(run, date) => {
      change(state => state.runs.start(run, date, state.archive))
      send_step(edit connection, run, 0)
    }
    :branch(run, parent, step) => {
      change(state => state.runs.branch(run, parent, step))
      send_figures(edit connection, run, step, none)
    }
    :acknowledge(run, step, forecasts) => {
      change(state => state.runs.acknowledge(run, step, forecasts, state.archive))
      send(edit connection, replies.ok("forecasts={forecasts.size}"))
    }
    :next(run, step) => {
      change(state => state.runs.advance(run, step, state.archive))
      send_step(edit connection, run, step + 1)
    }
    :finish(run) => {
      change(state => state.runs.finish(run, state.archive))
      send(edit connection, replies.status(database.state().runs, run))
    }
    :remove(run) => {
      change(state => state.runs.remove(run))
      send(edit connection, replies.ok("removed"))
    }
    :read(run, step) => send_step(edit connection, run, step)
    :known(run) => send_figures(edit connection, run, database.state().runs.run(run).step, none)
    :status(run) => send(edit connection, replies.status(database.state().runs, run))
    :forecasts(run, step) => {
      forecasts = database.state().runs.forecasts(run, step)
      rows = replies.forecast_rows(forecasts)
      send(edit connection, rows + replies.ok("forecasts={forecasts.size}"))
    }
    :score(run) =>
      send_report(edit connection, state => replies.score(state.runs, run, state.archive))
    :horizons(run) =>
      send_report(edit connection, state => replies.horizons(state.runs, run, state.archive))
    :errors(run, series) => send_report(
      edit connection,
      state => replies.error_list(state.runs, run, series, state.archive),
    )
    :compare(a, b) =>
      send_report(edit connection, state => replies.comparison(state.runs, a, b, state.archive))
    :history(run) => send_report(edit connection, state => replies.history(state.runs, run))
    :runs => send_report(edit connection, state => replies.all_runs(state.runs))
  }
}

// Whether the change that a request asks for, if any, has been accepted and then saved.
spec fn is_saved(request: Request) -> Bool {
  match request {
    :load(_, _, _) => Archive.load returned _ and saved_state.Database.change returned _
    :start(_, _) => Runs.start returned _ and saved_state.Database.change returned _
    :branch(_, _, _) => Runs.branch returned _ and saved_state.Database.change returned _
    :acknowledge(_, _, _) => Runs.acknowledge returned _ and saved_state.Database.change returned _
    :next(_, _) => Runs.advance returned _ and saved_state.Database.change returned _
    :finish(_) => Runs.finish returned _ and saved_state.Database.change returned _
    :remove(_) => Runs.remove returned _ and saved_state.Database.change returned _
    else => true
  }
}

fn change<T: Copy + Owned>(
  apply: pure fn(edit State) -> T fails Rejection | Early uses nothing,
) -> T {
  database.change(rules.no_caller(), (state, _) => apply(edit state))
}

// Sends text at once. A client may write a whole file of requests before it reads any reply, so
// this goes on reading while it waits, or each side would wait for the other.
pub fn send(edit connection: listener.Connection, text: Str) {
  connection.send_while_reading(text, max_read_ahead)
}

// Sends a reply that may take long to work out. Other clients are served meanwhile.
fn send_report(
  edit connection: listener.Connection,
  report: pure fn(State) -> Text fails Rejection uses nothing,
) {
  state = database.state()
  reply = cores.compute(() => report(state)) else fail listener.EndReason.aborted
  send(edit connection, reply)
}

fn send_step(edit connection: listener.Connection, run: Name, number: Size) {
  // All that's left out is what the run had at the step before.
  claim before send_figures(_, name, sent, since) {
    name == run
      and sent == number
      and if since is some(view) {
        any Runs.step(_, owner, asked) returned previous {
          owner == run and asked == number - 1 and previous.view == view
        }
      } else {
        number == 0
      }
  }

  since: View? = if number == 0 { none } else { database.state().runs.step(run, number - 1).view }
  send_figures(edit connection, run, number, since)
}

// Sends what a run knew at one of its steps, apart from what it had in the view `since`. That may
// be most of the archive, so it goes a release at a time, and other clients get a turn in between.
// They can't change what's in a view.
fn send_figures(edit connection: listener.Connection, run: Name, number: Size, since: View?) {
  // Figures are only read through the view of this very step, which the run has received.
  claim before Archive.standing_figures(_, view, _) {
    any Runs.step(_, name, asked) returned received {
      name == run and asked == number and received.view == view
    }
  }

  claim before Archive.releases_in(_, view, earlier) {
    earlier == since
      and any Runs.step(_, name, asked) returned received {
        name == run and asked == number and received.view == view
      }
  }

  // None of the step's releases is passed over.
  claim if succeeds {
    any Archive.releases_in(_, _, _) returned picked {
      every each in picked { Archive.standing_figures(stamp: each) returned _ }
    }
  }

  step = database.state().runs.step(run, number)
  stamps = database.state().archive.releases_in(step.view, since)
  for done, stamp in stamps {
    invariant every each in stamps[..done] { Archive.standing_figures(stamp: each) returned _ }

    vintages = database.state().archive.standing_figures(step.view, stamp)
    send(edit connection, replies.vintage_rows(vintages))
    if not tasks.yield_now() { fail listener.EndReason.aborted }
  }

  send(edit connection, replies.ok(replies.step_words(number, step)))
}

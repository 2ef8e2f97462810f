// Carries out a request. A write gets its reply only once it's on disk, and a read sees only what's
// on disk, so a crash can't take back anything that a client has been told. Each request
// looks at its run in just one state, since at any wait it may be removed, and its name used again.
import cores
import tasks
import server/listener
import server/rules
import server/saved_state
import ./archive { Archive, Plan, Stamp }
import ./assessments
import ./comparisons
import ./figures { Name }
import ./protocol { Request }
import ./rejection { Early, Rejection }
import ./removals
import ./replies
import ./runs { Delivery, Runs }
import ./scores
import ./state { database, State }
import ./wire { send }

pub fn respond(edit connection: listener.Connection, request: Request) {
  // A change is only made for a request that asks for it, and with what that request says.
  claim before Archive.load(_, date, name, figures) { request == :load(date, name, figures) }
  claim before Runs.start(_, run, date, _) { request == :start(run, date) }
  claim before Runs.branch(_, run, parent, step) { request == :branch(run, parent, step) }
  claim before Runs.acknowledge(_, run, step, forecasts, _) {
    request == :acknowledge(run, step, forecasts)
  }

  claim before Runs.advance(_, run, step, _) { request == :next(run, step) }
  claim before Runs.finish(_, run, _) { request == :finish(run) }
  claim before removals.remove(run) { request == :remove(run) }
  claim never uses Runs.remove
  claim never uses removals.Jobs except [removals.remove, removals.sweep]

  // No reply is begun until the request's change has been made and saved.
  claim before send(_, _) { is_saved(request) }
  claim before removals.sweep() { is_saved(request) }
  claim if succeeds { is_saved(request) }

  // A reply has the figures of the run and step that were asked for. Another run may be far ahead.
  claim before send_figures(_, delivery) {
    (any Runs.news(_, _, _) returned found { found == delivery })
      or any Runs.known(_, _, _) returned found { found == delivery }
  }

  claim before Runs.news(_, name, number) {
    match request {
      :start(run, _) => name == run and number == 0
      :next(run, step) => name == run and number == step + 1
      :read(run, step) => name == run and number == step
      else => false
    }
  }

  claim before Runs.known(_, name, number) {
    match request {
      :branch(run, _, step) => name == run and number == step
      :known(run) => name == run
        and any Runs.run(_, asked) returned found { asked == run and number == found.step }
      else => false
    }
  }

  claim before scores.score(_, run, _) { request == :score(run) }
  claim before assessments.assess(_, run, only, _, keeps_list) {
    if only is some(series) {
      request == :errors(run, series) and keeps_list
    } else {
      request == :horizons(run) and not keeps_list
    }
  }

  claim before comparisons.compare(_, a, b, _) { request == :compare(a, b) }

  // Nothing else looks up figures, so nothing gets around those claims.
  claim never uses Archive.standing_figures except [send_figures]
  claim never uses Archive.plan except [send_figures]
  claim never uses Archive.first_value except [
    scores.score,
    assessments.assess,
    comparisons.compare,
    Runs.acknowledge,
  ]
  claim never uses Archive.latest_value except [
    scores.score,
    assessments.assess,
    comparisons.compare,
  ]

  match request {
    :load(date, name, figures) => {
      is_new = change(state => state.archive.load(date, name, figures))
      send(edit connection, replies.ok(if is_new { "loaded" } else { "unchanged" }))
    }
    :start(run, date) => {
      delivery = change(state => {
        state.runs.start(run, date, state.archive)
        state.runs.news(run, 0)
      })

      send_figures(edit connection, delivery)
    }
    :branch(run, parent, step) => {
      delivery = change(state => {
        state.runs.branch(run, parent, step)
        state.runs.known(run, step)
      })

      send_figures(edit connection, delivery)
    }
    :acknowledge(run, step, forecasts) => {
      change(state => state.runs.acknowledge(run, step, forecasts, state.archive))
      send(edit connection, replies.ok("forecasts={forecasts.size}"))
    }
    :next(run, step) => {
      delivery = change(state => {
        state.runs.advance(run, step, state.archive)
        state.runs.news(run, step + 1)
      })

      send_figures(edit connection, delivery)
    }
    :finish(run) => {
      reply = change(state => {
        state.runs.finish(run, state.archive)
        replies.status(state.runs, run)
      })

      send(edit connection, reply)
    }
    :remove(run) => {
      removals.remove(run)
      removals.sweep()
      send(edit connection, replies.ok("removed"))
    }
    :read(run, step) => send_figures(edit connection, database.state().runs.news(run, step))
    :known(run) => send_figures(edit connection, known_now(run))
    :status(run) => send(edit connection, replies.status(database.state().runs, run))
    :forecasts(run, step) => {
      forecasts = database.state().runs.forecasts(run, step)
      rows = replies.forecast_rows(forecasts)
      send(edit connection, rows + replies.ok("forecasts={forecasts.size}"))
    }
    :score(run) =>
      send_report(edit connection, state => replies.score(state.runs, run, state.archive))
    :horizons(run) =>
      send_report(edit connection, state => replies.horizons(state.runs, run, state.archive))
    :errors(run, series) => send_report(
      edit connection,
      state => replies.error_list(state.runs, run, series, state.archive),
    )
    :compare(a, b) =>
      send_report(edit connection, state => replies.comparison(state.runs, a, b, state.archive))
    :history(run) => send_report(edit connection, state => replies.history(state.runs, run))
    :runs => send_report(edit connection, state => replies.all_runs(state.runs))
  }
}

// Whether the change that a request asks for, if any, has been accepted and then saved.
spec fn is_saved(request: Request) -> Bool {
  match request {
    :load(_, _, _) => Archive.load returned _ and saved_state.Database.change returned _
    :start(_, _) => Runs.start returned _ and saved_state.Database.change returned _
    :branch(_, _, _) => Runs.branch returned _ and saved_state.Database.change returned _
    :acknowledge(_, _, _) => Runs.acknowledge returned _ and saved_state.Database.change returned _
    :next(_, _) => Runs.advance returned _ and saved_state.Database.change returned _
    :finish(_) => Runs.finish returned _ and saved_state.Database.change returned _
    :remove(_) => removals.remove returned _
    else => true
  }
}

fn change<T: Copy + Owned>(
  apply: pure fn(edit State) -> T fails Rejection | Early uses nothing,
) -> T {
  database.change(rules.no_caller(), (state, _) => apply(edit state))
}

fn send_report(
  edit connection: listener.Connection,
  report: pure fn(State) -> Text fails Rejection uses nothing,
) {
  send(edit connection, compute(report))
}

// Works out something that may take long. Other clients are served meanwhile.
fn compute<T: Copy + Owned>(work: pure fn(State) -> T fails Rejection uses nothing) -> T {
  state = database.state()
  cores.compute(() => work(state)) else fail listener.EndReason.aborted
}

fn known_now(run: Name) -> Delivery {
  state = database.state()
  state.runs.known(run, state.runs.run(run).step)
}

// Sends a step's figures. They may be most of the archive, so they go a release at a time, and
// other clients get a turn in between. They can't change what's in a view.
fn send_figures(edit connection: listener.Connection, delivery: Delivery) {
  // Figures are only read through the view of this very step.
  claim before Archive.standing_figures(_, view, _) { view == delivery.step.view }
  claim before Archive.plan(_, view, _) { view == delivery.step.view }
  claim before Archive.releases_in(_, view, earlier) {
    view == delivery.step.view and earlier == delivery.since
  }

  // None of the step's releases is passed over.
  claim if succeeds {
    any Archive.releases_in(_, _, _) returned picked {
      every each in picked { was_read(each) }
    }
  }

  Delivery { number, step, since } = delivery
  stamps = database.state().archive.releases_in(step.view, since)

  // Planning waits for another thread, which most steps needn't do.
  plan: Plan = if archive.is_worth_planning(stamps) {
    compute(state => state.archive.plan(step.view, stamps))
  } else {
    :read_each
  }

  for done, stamp in stamps {
    invariant every each in stamps[..done] { was_read(each) }

    rows = plan.remnant(stamp) else database.state().archive.standing_figures(step.view, stamp)
    send(edit connection, replies.figure_rows(rows))
    if not tasks.yield_now() { fail listener.EndReason.aborted }
  }

  send(edit connection, replies.ok(replies.step_words(number, step)))
}

// Whether a release's standing figures have been looked up, in either way.
spec fn was_read(release: Stamp) -> Bool {
  Archive.standing_figures(stamp: release) returned _
    or any Archive.plan(_, _, _) returned plan { plan.remnant(release) is not none }
}

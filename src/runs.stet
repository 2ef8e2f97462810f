// Runs, and the steps that each has taken through the archive. runs/terms.stet explains the terms
// that the claims use.
part runs/removing, runs/soundness, runs/terms, proofs/soundness

import crc
import time
import server/store
import ./archive { Archive, Stamp, View }
import ./figures { Figure, Name }
import ./lineage { Lineage, RunId, Span }
import ./rejection { Rejection }

const max_runs = 100_000
const max_depth = 1_000

pub type Event = start | release(Name) | finish

// One delivery to a run. Step 0 is what was known on the day that it started. A step never changes,
// so it's here that the forecasts for the step before it are locked.
pub data Step { event: Event, view: View, earned_by: List<Figure> = [] }

// What to send for a step: the figures in its view, apart from those in the view `since`.
pub data Delivery { number: Size, step: Step, since: View? }

pub data Origin { parent: Name, step: Size }

pub data Run {
  serial: Size = 0,
  origin: Origin? = none,  // Where it was branched from, if it was.
  lineage: Lineage = Lineage.new(),
  step: Size = 0,
  pending: List<Figure> = [],  // The forecasts for that step, which can still be replaced.
} where lineage.ends_by(step)

// A step is stored under the run that took it, and its number.
type StepKey = (RunId, Size)

// In these methods, `name` is the run's own.
fn Run.id(self, name: Name) -> RunId { RunId { name, serial: @serial } }

fn Run.key(self, name: Name, number: Size) -> StepKey {
  (@lineage.owner(@id(name), number), number)
}

fn Run.has_step(self, name: Name, key: StepKey) -> Bool {
  key.1 <= @step and @key(name, key.1) == key
}

fn Run.family(self, name: Name) -> RunId { @key(name, 0).0 }

// Returns the run that was sent the ACK for one of this run's steps. Those forecasts are stored
// with the next step, so it's whichever run took that, or has yet to.
pub fn Run.forecaster(self, name: Name, number: Size) -> RunId { @key(name, number + 1).0 }

// A removed run whose steps from `next` on have yet to be deleted.
data Leftover { run: Run, next: Size }

// A family is all the runs that have the same step 0.
data RunIndexes { family: store.Index<RunId> }

RunIndexes is store.Indexes<Name, Run> {
  fn add_keys(edit self, name: Name, run: Run) { @family.add(run.family(name)) }
}

pub type Runs {
  runs: store.Table<Name, Run, store.InMemory, RunIndexes> = store.Table(),
  steps: store.Table<StepKey, Step> = store.Table(),
  leftovers: store.Table<RunId, Leftover> = store.Table(),
  last_serial: Size = 0,
}

pub Runs is store.Tables { steps as store.key_version(2, by: upgrade_key) }

fn upgrade_key(key: (Name, Size)) -> StepKey? { (RunId { name: key.0, serial: 0 }, key.1) }

pub fn Runs.new() -> Runs { Runs {} }

// ## Reading

pub fn Runs.names(self) -> List<Name> { @runs.all().keys() }

// Returns a copy of the run, with all of its pending forecasts. So to read many of its steps, call
// this once, and pass the result to `step_of`, `current_step` and `forecasts_of`.
pub fn Runs.run(self, name: Name) -> Run { @runs.get(name) else fail Rejection.missing }

pub fn Runs.step(self, name: Name, number: Size) -> Step {
  claim if succeeds {
    @received(name, number) == some(result)
  } else {
    @received(name, number) is none
  }

  @step_of(name, @run(name), number)
}

pub fn Runs.step_of(self, name: Name, run: Run, number: Size) -> Step {
  proved require @holds(name, run)

  if number > run.step { fail Rejection.ahead }
  @steps.get(run.key(name, number)) else panic("a step is kept while any run has it")
}

pub fn Runs.current_step(self, name: Name, run: Run) -> Step {
  proved require @holds(name, run)

  claim succeeds and @current(name) == some(result)

  @step_of(name, run, run.step)
}

// Returns what a step added to what the run knew.
pub fn Runs.news(self, name: Name, number: Size) -> Delivery {
  // All that's left out is what the run had at the step before.
  claim if succeeds {
    result.number == number
      and @received(name, number) == some(result.step)
      and if number == 0 {
        result.since is none
      } else {
        @received(name, number - 1) is some(previous) and result.since == some(previous.view)
      }
  }

  since: View? = if number == 0 { none } else { @step(name, number - 1).view }
  Delivery { number, step: @step(name, number), since }
}

// Returns all that a run knew at a step.
pub fn Runs.known(self, name: Name, number: Size) -> Delivery {
  claim if succeeds {
    result.number == number
      and @received(name, number) == some(result.step)
      and result.since is none
  }

  Delivery { number, step: @step(name, number), since: none }
}

// Returns the forecasts with which a step was acknowledged.
pub fn Runs.forecasts(self, name: Name, number: Size) -> List<Figure> {
  claim every next: Size {
    if next == number + 1 and @received(name, next) is some(step) {
      succeeds and result == step.earned_by
    }
  }

  claim if @runs.row(name) is some(run) and run.step == number {
    succeeds and result == run.pending
  }

  claim if succeeds { result == @given(name, number) }

  @forecasts_of(name, @run(name), number)
}

pub fn Runs.forecasts_of(self, name: Name, run: Run, number: Size) -> List<Figure> {
  proved require @holds(name, run)

  claim if succeeds { result == @given(name, number) }

  if number > run.step { fail Rejection.ahead }
  if number == run.step { run.pending } else { @step_of(name, run, number + 1).earned_by }
}

// ## Changes

pub fn Runs.start(edit self, name: Name, date: time.Date, archive: Archive) {
  claim succeeds == (old self).has_room_for(name)
  claim if succeeds {
    @is_at(name, 0, [])
      and @received(name, 0) == Step { event: :start, view: archive.view_on(date) }
  }

  claim @leaves_others(old self, name)

  // It's no relative of any run, even if its name was once their parent's.
  claim if succeeds and (old self).is_forest() { @is_alone_from(name, 0) }

  @check_can_add(name)
  run = Run { serial: @next_serial() }
  @runs.insert(name, run)
  @steps.insert((run.id(name), 0), Step { event: :start, view: archive.view_on(date) })
}

// Adds a run that has just received one of the parent's steps, and has yet to acknowledge it.
pub fn Runs.branch(edit self, name: Name, parent: Name, number: Size) {
  // **Branches.** A branch has its parent's steps up to the branching point, and no others.
  claim if succeeds {
    every each: Size {
      @received(name, each) == if each <= number { (old self).received(parent, each) } else { none }
    }
  }

  // It has no forecasts pending, whatever its parent has, and the parent doesn't change.
  claim if succeeds { (old self).has_room_for(name) and @is_at(name, number, []) }
  claim @leaves_others(old self, name)

  // Its own ACKs won't be taken for another run's, whichever had its name before.
  claim if succeeds and (old self).is_forest() { @is_alone_from(name, number) }

  // Within the limits, a run can be branched at any step that it has reached.
  claim if (old @runs).row(parent) is some(run)
      and number <= run.step
      and run.lineage.depth() < 1_000 {
    succeeds == (old self).has_room_for(name)
  }

  source = @run(parent)
  if number > source.step { fail Rejection.ahead }
  @check_can_add(name)

  lineage = source.lineage.branch(source.id(parent), number)
  if lineage.depth() > max_depth { fail Rejection.deep }
  serial = @next_serial()
  @runs.insert(name, Run { serial, origin: Origin { parent, step: number }, lineage, step: number })
}

// Sets the forecasts for the run's current step, in place of any that it had.
pub fn Runs.acknowledge(
  edit self,
  name: Name,
  number: Size,
  forecasts: [Figure],
  archive: Archive,
) {
  // The forecasts that the next step will lock are the ones that were sent.
  claim if succeeds { @is_at(name, number, forecasts) }
  claim @leaves_others(old self, name)

  // They're taken just when the step is current, the run hasn't finished, and it has no figure for
  // any of their periods. So a refusal tells nothing about later figures.
  claim succeeds
    == ((old @runs).row(name)?.step == number
      and (old self).received(name, number) is some(step)
      and step.event != :finish
      and every forecast in forecasts {
        not archive.knows(step.view, forecast.series, forecast.period)
      })

  run = @run(name)
  if number > run.step { fail Rejection.ahead }
  if number < run.step { fail Rejection.locked }

  Step { event, view, .. } = @current_step(name, run)
  if event is :finish { fail Rejection.finished }
  if forecasts.any(
    forecast => archive.first_value(view, forecast.series, forecast.period) is not none
  ) {
    fail Rejection.published
  }

  @runs.put(name, Run { ..run, pending: copy forecasts })
}

// Makes sure that the run has the step after this one. If it has already, nothing changes, so a
// client that lost the reply can ask again without skipping a release.
pub fn Runs.advance(edit self, name: Name, number: Size, archive: Archive) {
  // A new step goes as far as the next release, and no further. It doesn't finish the run.
  claim every next: Size {
    if succeeds and next == number + 1 and (old self).run(name).step == number {
      (old self).received(name, number) is some(last)
        and archive.next_view(last.view) is some((view, release))
        and @received(name, next)?.view == view
        and @received(name, next)?.event == :release(release)
    }
  }

  // A step that's been acknowledged is followed by the next release, if there is one.
  claim if (old @runs).row(name) is some(was)
      and was.step == number
      and (old self).received(name, number) is some(last) {
    has_next = any stamp: Stamp { archive.has_release(stamp) and stamp > last.view.through }
    if last.event != :finish and not was.pending.is_empty() and has_next {
      succeeds and @is_at(name, number + 1, [])
    } else {
      fails
    }
  }

  // Asking again changes nothing.
  claim if (old @runs).row(name) is some(was) and number < was.step {
    succeeds and identical(self, old self)
  }

  claim @leaves_others(old self, name)

  run = @run(name)
  if number > run.step { fail Rejection.ahead }
  if number < run.step { return }

  current = @current_step(name, run)
  if current.event is :finish { fail Rejection.finished }
  if run.pending.is_empty() { fail Rejection.unacknowledged }
  (view, release) = archive.next_view(current.view) else fail Rejection.end
  @add_step(name, :release(release), view)
}

// Ends a run's forecasting, and moves it to the end of the archive, where it can be scored against
// final figures. A finished run can be finished again, to take in what's been loaded since.
pub fn Runs.finish(edit self, name: Name, archive: Archive) {
  // A run that has just finished has every release.
  claim if succeeds {
    @current(name) is some(last) and last.event is :finish and every stamp: Stamp {
      if archive.is_valid() and archive.has_release(stamp) { last.view.includes(stamp) }
    }
  }

  claim succeeds
    == ((old @runs).row(name) is some(was)
      and (not was.pending.is_empty() or (old self).current(name)?.event == :finish))

  claim @leaves_others(old self, name)

  run = @run(name)
  current = @current_step(name, run)
  view = archive.final_view(current.view)
  if current.event is :finish {
    if view == current.view { return }
  } else if run.pending.is_empty() {
    fail Rejection.unacknowledged
  }

  @add_step(name, :finish, view)
}

fn Runs.add_step(edit self, name: Name, event: Event, view: View) {
  run = @run(name)
  @steps.insert((run.id(name), run.step + 1), Step { event, view, earned_by: run.pending })
  @runs.put(name, Run { ..run, step: run.step + 1, pending: [] })
}

fn Runs.next_serial(edit self) -> Size {
  @last_serial += 1
  @last_serial
}

fn Runs.check_can_add(self, name: Name) {
  if @runs.has(name) { fail Rejection.exists }
  if @runs.size() >= max_runs { fail Rejection.full }
}

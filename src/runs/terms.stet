// The terms that claims use about runs.
//
// Three of them describe the stored runs as a whole, and none follows from the others:
// - `is_forest` is about keys. Runs share only their first steps, and none has a step that's
//   waiting to be deleted. That's what makes it safe to delete steps, so it's defined in
//   removing.stet.
// - `is_valid` is about each run's steps. They're all there, and their views never go back.
// - `fits` is about the archive. No step's view could gain a release that's loaded later.
//
// The proofs of state.stet's rules show that every change keeps all three. `is_sound`, in
// soundness.stet, is no term but code, which runs at each start. Runs that pass it are proved to
// have all three, so they always hold while the server is serving.
part of runs

// ## One run

pub spec fn Runs.holds(self, name: Name, run: Run) -> Bool { @runs.row(name) == some(run) }

// The step that a run has received under a number, if it has.
pub spec fn Runs.received(self, name: Name, number: Size) -> Step? {
  run = @runs.row(name) else return none
  if number > run.step { none } else { @steps.row(run.key(name, number)) }
}

// The last step that a run has received.
pub spec fn Runs.current(self, name: Name) -> Step? {
  run = @runs.row(name) else return none
  @received(name, run.step)
}

pub spec fn Runs.step_count(self, name: Name) -> Int {
  if @runs.row(name) is some(run) { run.step + 1 } else { 0 }
}

// The forecasts that a run has for a step, which are pending at its current one and locked before.
pub spec fn Runs.given(self, name: Name, number: Int) -> [Figure] {
  run = @runs.row(name) else return []
  if number == run.step { return run.pending }
  if 0 <= number < run.step and @received(name, number + 1) is some(next) {
    next.earned_by
  } else {
    []
  }
}

// A run's forecasts for its first `count` steps.
pub spec fn Runs.all_given(self, name: Name, count: Int) -> [Figure] {
  if count <= 0 { [] } else { @all_given(name, count - 1) + @given(name, count - 1) }
}

// Whether the run is at this step, with these forecasts pending.
spec fn Runs.is_at(self, name: Name, number: Int, pending: [Figure]) -> Bool {
  @runs.row(name) is some(run) and run.step == number and run.pending == pending
}

spec fn Runs.has_room_for(self, name: Name) -> Bool {
  @runs.row(name) is none and @runs.count_in(:all) < 100_000
}

// Whether two runs read their forecasts for a step from the very same place.
pub spec fn Runs.share_ack(self, name: Name, other: Name, number: Size) -> Bool {
  @runs.row(name) is some(one)
    and @runs.row(other) is some(two)
    and one.forecaster(name, number) == two.forecaster(other, number)
}

// Whether a run will have no ACK in common with any other, from this step to the last that a Size
// can count.
spec fn Runs.is_alone_from(self, name: Name, first: Size) -> Bool {
  every other: Name {
    every number: Size {
      if other != name and first <= number < 1 << 56 { not @share_ack(name, other, number) }
    }
  }
}

// ## All the runs

// Whether every run has all of its steps, each with a view that goes as far as the earlier ones.
pub spec fn Runs.is_valid(self) -> Bool {
  every name: Name {
    every number: Size {
      if @runs.row(name) is some(run) and number <= run.step {
        @received(name, number) is some(step) and every earlier: Size {
          if earlier <= number and @received(name, earlier) is some(past) {
            past.view.is_within(step.view)
          }
        }
      }
    }
  }
}

// Whether no step's view has room for a release that has yet to be loaded.
pub spec fn Runs.fits(self, archive: Archive) -> Bool {
  every name: Name {
    every number: Size {
      if @received(name, number) is some(step) { step.view.loaded <= archive.release_count() }
    }
  }
}

pub proof fn new_runs_are_valid() {
  claim Runs.new().is_valid()
  claim Runs.new().is_forest()
  claim Runs.new().fits(Archive.new())
}

// ## Before and after a change

// Whether every run that's still there has each step that it had, including the forecasts that
// earned it. Each change claims which runs it leaves there.
pub spec fn Runs.keeps_history(self, before: Runs) -> Bool {
  every name: Name {
    every number: Size {
      if @runs.row(name) is not none and before.received(name, number) is some(step) {
        @received(name, number) == some(step)
      }
    }
  }
}

// Whether each run that moved took one step, which locked the forecasts that it had given. Only a
// finished run can move without any, and then it's still finished.
pub spec fn Runs.earns_each_step(self, before: Runs) -> Bool {
  every name: Name {
    if before.runs.row(name) is some(was)
        and @runs.row(name) is some(run)
        and run.step != was.step {
      was_finished = before.received(name, was.step)?.event == :finish
      run.step == was.step + 1
        and @received(name, run.step) is some(step)
        and step.earned_by == was.pending
        and run.pending.is_empty()
        and if was_finished { step.event is :finish } else { not was.pending.is_empty() }
    }
  }
}

// Whether every other run is at the same step, with the same pending forecasts.
spec fn Runs.leaves_others(self, before: Runs, name: Name) -> Bool {
  every other: Name { other == name or @runs.row(other) == before.runs.row(other) }
}

// Whether every step of every run has the same figures in both archives.
pub spec fn Runs.sees_no_change(self, before: Archive, after: Archive) -> Bool {
  every name: Name {
    every number: Size {
      if @received(name, number) is some(step) { after.looks_like(before, step.view) }
    }
  }
}

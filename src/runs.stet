// Runs, and the steps that each has taken through the archive.
import time
import server/store
import ./archive { Archive, View }
import ./figures { Name }
import ./rejection { Rejection }

const max_runs = 100_000

// One delivery to a run. Step 0 is what was known on the day that it started.
pub data Step { view: View }

pub data Run { step: Size = 0 }

pub type Runs {
  runs: store.Table<Name, Run> = store.Table(),
  steps: store.Table<(Name, Size), Step> = store.Table(),
}

pub Runs is store.Tables

pub fn Runs.new() -> Runs { Runs {} }

// ## Reading

pub fn Runs.run(self, name: Name) -> Run { @runs.get(name) else fail Rejection.missing }

pub fn Runs.step(self, name: Name, number: Size) -> Step {
  if number > @run(name).step { fail Rejection.ahead }
  @steps.get((name, number)) else panic("a run's steps are never removed")
}

// ## Changes

pub fn Runs.start(edit self, name: Name, date: time.Date, archive: Archive) {
  @check_can_add(name)
  @runs.insert(name, Run {})
  @steps.insert((name, 0), Step { view: archive.view_on(date) })
}

fn Runs.check_can_add(self, name: Name) {
  if @runs.has(name) { fail Rejection.exists }
  if @runs.size() >= max_runs { fail Rejection.full }
}

// Removes a run, and deletes those of its steps that no other run has. removals.stet has the task
// that calls this.
part of runs

// Deleting this many steps takes little enough memory for a server that's full.
const steps_per_sweep = 500

// Removes a run, and begins to delete those of its steps that no other run has. They may include
// some that it had from a run that's been removed already. Any past the limit are left for `sweep`.
pub fn Runs.remove(edit self, name: Name, limit: Size = steps_per_sweep) {
  // **Removing.** Any run can be removed, and a refusal changes nothing.
  claim succeeds == ((old @runs).row(name) is not none)
  claim @runs.row(name) is none
  claim if fails { identical(self, old self) }

  // No other run loses a step or a forecast, even one that it has from this run.
  claim @leaves_others(old self, name)
  claim if (old self).is_forest() { @is_forest() and @keeps_history(old self) }

  run = Run { ..@run(name), pending: [] }
  @runs.remove(name)
  shared = @count_shared(name, run)
  prove if (old self).is_forest() { @is_forest() }
  prove if (old self).is_forest() { @is_apart_from(name, run, shared) }
  @delete_steps(run.id(name), Leftover { run, next: shared }, limit)
}

pub fn Runs.has_leftovers(self) -> Bool { @leftovers.size() > 0 }

// Deletes some more of the steps that removed runs have left.
pub fn Runs.sweep(edit self, limit: Size = steps_per_sweep) {
  claim identical(@runs, old @runs)
  claim if (old self).is_forest() { @is_forest() and @keeps_history(old self) }

  for (id, leftover) in @leftovers.all().limit(1).to_list() { @delete_steps(id, leftover, limit) }
}

fn Runs.delete_steps(edit self, id: RunId, leftover: Leftover, limit: Size) {
  claim identical(@runs, old @runs)
  claim if (old self).is_forest()
      and (old self).is_apart_from(id.name, leftover.run, leftover.next)
      and leftover.run.has_serials_within(id.name, old @last_serial) {
    @is_forest() and @keeps_history(old self)
  }

  Leftover { run, next } = leftover
  end = min(next + limit, run.step + 1)
  for number in next..end { @steps.remove(run.key(id.name, number)) }

  if end > run.step {
    @leftovers.remove(id)
  } else {
    @leftovers.put(id, Leftover { run, next: end })
  }
}

// Returns how many of a removed run's steps some other run has. They're always its first ones,
// since two runs that have parted never meet again.
fn Runs.count_shared(self, name: Name, run: Run) -> Size {
  claim result <= run.step + 1

  // No step is kept for nobody.
  claim result == 0 or any other: Name {
    @runs.row(other) is some(kept) and kept.has_step(other, run.key(name, result - 1))
  }

  // No run has all of those and the next.
  claim result > run.step or every other: Name {
    if @runs.row(other) is some(kept) { kept.parts_by(other, run, name, result) }
  }

  var count: Size = 0
  for row in @runs.all_with_key(it => it.family, run.family(name)) {
    invariant count > run.step or every other: Name {
      if @runs.row(other) is some(kept) and _rest.rows_left().get(other) is none {
        kept.parts_by(other, run, name, count)
      }
    }

    while count <= run.step and row.read(other => other.has_step(row.key(), run.key(name, count))) {
      count += 1
    }
  }

  count
}

// ## Terms for claims

// Whether the steps are stored as `remove` and `sweep` take them to be.
pub spec fn Runs.is_forest(self) -> Bool {
  @has_no_future_serial() and @shares_only_beginnings() and @needs_no_leftover()
}

// Whether the next serial number will give a run keys that no other has, or has had.
spec fn Runs.has_no_future_serial(self) -> Bool {
  (every name: Name {
    if @runs.row(name) is some(run) { run.has_serials_within(name, @last_serial) }
  }) and @has_no_future_leftover()
}

spec fn Runs.has_no_future_leftover(self) -> Bool {
  every id: RunId {
    if @leftovers.row(id) is some(left) { left.run.has_serials_within(id.name, @last_serial) }
  }
}

spec fn Run.has_serials_within(self, name: Name, last: Size) -> Bool {
  every number: Size { @key(name, number).0.serial <= last }
}

// Whether two runs have one key for a step only if both have received it, and share all before it.
spec fn Runs.shares_only_beginnings(self) -> Bool {
  every name: Name {
    every other: Name {
      every number: Size {
        if name != other
            and @runs.row(name) is some(one)
            and @runs.row(other) is some(two)
            and one.key(name, number) == two.key(other, number) {
          number <= one.step and every earlier: Size {
            if earlier <= number { one.key(name, earlier) == two.key(other, earlier) }
          }
        }
      }
    }
  }
}

// Whether no run has, or will have, the key of a step that's waiting to be deleted.
spec fn Runs.needs_no_leftover(self) -> Bool {
  every id: RunId {
    if @leftovers.row(id) is some(left) { @is_apart_from(id.name, left.run, left.next) }
  }
}

// Whether no run shares any of a removed run's keys from the step `first` on.
spec fn Runs.is_apart_from(self, name: Name, run: Run, first: Size) -> Bool {
  every other: Name {
    every number: Size {
      if number >= first and @runs.row(other) is some(kept) {
        kept.key(other, number) != run.key(name, number)
      }
    }
  }
}

// Whether this run lacks one of another's steps, up to and including `last`.
spec fn Run.parts_by(self, name: Name, other: Run, other_name: Name, last: Size) -> Bool {
  any number: Size {
    number <= last and not @has_step(name, other.key(other_name, number))
  }
}

// Terms and lemmas for the claim that runs which pass the check are sound.
part of runs

// Whether a step is stored, fits the archive, and goes on from the one that `previous` stores.
spec fn Runs.goes_on(self, owner: RunId, number: Size, previous: RunId?, archive: Archive) -> Bool {
  @steps.row((owner, number)) is some(step)
    and step.view.loaded <= archive.release_count()
    and (number == 0
      or (previous is some(other)
        and @steps.row((other, number - 1)) is some(past)
        and past.view.is_within(step.view)))
}

spec fn Run.has_span(self, name: Name, number: Size, span: Span) -> Bool {
  @lineage.is_described(@id(name), number, span)
    and if span.is_own {
      span.owner == @id(name) and span.last == @step
    } else {
      span.last <= @step
    }
}

// Whether the longest span of a step's owner says the same of that step as the run does.
spec fn Run.agrees_with(self, name: Name, number: Size, best: Span) -> Bool {
  @lineage.is_described(@id(name), number, best)
    and if number <= @step {
      number <= best.last
    } else {
      number > best.last and best.owner.name == name
    }
}

spec fn Runs.run_agrees(self, name: Name, shard: Shard, longest: Map<RunId, Span>) -> Bool {
  every number: Size {
    if @runs.row(name) is some(run) and shard.has(run.key(name, number).0) {
      longest.get(run.key(name, number).0) is some(best)
        and run.agrees_with(name, number, best)
        and best.owner.serial <= @last_serial
    }
  }
}

spec fn Runs.leftover_is_apart(self, id: RunId, longest: Map<RunId, Span>) -> Bool {
  every number: Size {
    if @leftovers.row(id) is some(left) {
      owner = left.run.key(id.name, number).0
      owner.serial <= @last_serial
        and not (number >= left.next
          and longest.get(owner) is some(best)
          and (best.is_own or number <= best.last))
    }
  }
}

// Whether all is well with one key of a run, looking back just one step.
spec fn Runs.is_sound_at(self, name: Name, run: Run, number: Size, archive: Archive) -> Bool {
  key = run.key(name, number)
  previous: RunId? = if number == 0 { none } else { run.key(name, number - 1).0 }
  key.0.serial <= @last_serial
    and (number > run.step or @goes_on(key.0, number, previous, archive))
    and (every other: Name {
      if other != name and @runs.row(other) is some(two) and two.key(other, number) == key {
        number <= run.step and (number == 0 or previous == some(two.key(other, number - 1).0))
      }
    })
    and every id: RunId {
      if @leftovers.row(id) is some(left) and number >= left.next {
        left.run.key(id.name, number) != key
      }
    }
}

spec fn Runs.is_sound_for(self, owner: RunId, archive: Archive) -> Bool {
  every name: Name {
    every number: Size {
      if @runs.row(name) is some(run) and run.key(name, number).0 == owner {
        @is_sound_at(name, run, number, archive)
      }
    }
  }
}

spec fn Runs.is_sound_everywhere(self, archive: Archive) -> Bool {
  every name: Name {
    every number: Size {
      if @runs.row(name) is some(run) { @is_sound_at(name, run, number, archive) }
    }
  }
}

proof fn owners_are_enough(runs: Runs, archive: Archive) {
  require every owner: RunId { runs.is_sound_for(owner, archive) }
  require runs.has_no_future_leftover()

  claim runs.is_forest() and runs.is_valid() and runs.fits(archive)

  prove runs.is_sound_everywhere(archive)
  prove every name: Name {
    every other: Name {
      every number: Size { runs.shares_beginning(name, other, number) }
    }
  } by {
    shared_back_to_start(runs, archive, name, other, number)
  }

  prove every name: Name {
    every number: Size { runs.rises_to(name, number) }
  } by {
    rises_from_start(runs, archive, name, number)
  }
}

spec fn Runs.shares_beginning(self, name: Name, other: Name, number: Size) -> Bool {
  every earlier: Size {
    if name != other
        and earlier <= number
        and @runs.row(name) is some(one)
        and @runs.row(other) is some(two)
        and one.key(name, number) == two.key(other, number) {
      one.key(name, earlier) == two.key(other, earlier)
    }
  }
}

proof fn shared_back_to_start(runs: Runs, archive: Archive, name: Name, other: Name, number: Size) {
  require runs.is_sound_everywhere(archive)

  claim runs.shares_beginning(name, other, number)

  if number > 0 { shared_back_to_start(runs, archive, name, other, number - 1) }
}

spec fn Runs.rises_to(self, name: Name, number: Size) -> Bool {
  every earlier: Size {
    if earlier <= number
        and @received(name, number) is some(step)
        and @received(name, earlier) is some(past) {
      past.view.is_within(step.view)
    }
  }
}

proof fn rises_from_start(runs: Runs, archive: Archive, name: Name, number: Size) {
  require runs.is_sound_everywhere(archive)

  claim runs.rises_to(name, number)

  if number > 0 { rises_from_start(runs, archive, name, number - 1) }
}

// Checks stored runs, which may have been converted from an older layout.
//
// Comparing each run with every other would take too long. So this finds the longest span that any
// run has from each owner, reads its steps once, and checks that every other span is a beginning of
// it.
part of runs

const bytes_per_owner = 512

// The owners are divided into `count` shards, which are checked one after another to save memory.
data Shard { number: Size, count: Size } where count > 0

fn Shard.has(self, owner: RunId) -> Bool { shard_of(owner, @count) == @number }

fn shard_of(owner: RunId, count: Size) -> Size {
  require count > 0

  claim result < count

  (Int(crc.crc32(0, owner.name)) + owner.serial) % count
}

// Whether the runs are as every change is proved to keep them. This takes about `memory` bytes at
// most.
pub fn Runs.is_sound(self, archive: Archive, memory: Int) -> Bool {
  require memory > 0

  claim if result { @is_forest() and @is_valid() and @fits(archive) }

  count: Size = 1 + (@runs.size() + @steps.size()) * bytes_per_owner / memory
  for number in 0..count {
    invariant number == 0 or @has_no_future_leftover()
    invariant every owner: RunId {
      if shard_of(owner, count) < number { @is_sound_for(owner, archive) }
    }

    if not @is_shard_sound(Shard { number, count }, archive) { return false }
  }

  proof owners_are_enough(self, archive)
  true
}

fn Runs.is_shard_sound(self, shard: Shard, archive: Archive) -> Bool {
  claim if result { @has_no_future_leftover() }
  claim if result {
    every owner: RunId {
      if shard.has(owner) { @is_sound_for(owner, archive) }
    }
  }

  longest = @longest_spans(shard)
  @runs_agree(shard, longest)
    and @leftovers_are_apart(longest)
    and longest.all((_, span) => @has_steps(span, archive))
}

fn Run.spans(self, name: Name) -> List<Span> {
  claim every number: Size {
    any span in result { @has_span(name, number, span) }
  }

  @lineage.spans(@id(name), @step)
}

// A run's own span is taken in place of any other, since nobody can have more of its steps.
fn Runs.longest_spans(self, shard: Shard) -> Map<RunId, Span> {
  var longest = Map<RunId, Span>()
  for row in @runs.all() {
    for span in row.value().spans(row.key()) {
      if not shard.has(span.owner) { continue }
      edit best = longest.get_or_insert(span.owner, span)
      if span.is_own or (not best.is_own and span.last > best.last) { best = span }
    }
  }

  longest
}

fn Runs.runs_agree(self, shard: Shard, longest: Map<RunId, Span>) -> Bool {
  claim if result {
    every name: Name { @run_agrees(name, shard, longest) }
  }

  for row in @runs.all() {
    invariant every name: Name {
      _rest.rows_left().get(name) is not none or @run_agrees(name, shard, longest)
    }

    if not row.value()
        .spans(row.key())
        .all(span => not shard.has(span.owner) or @agrees(span, longest)) {
      return false
    }
  }

  true
}

fn Runs.agrees(self, span: Span, longest: Map<RunId, Span>) -> Bool {
  best = longest.get(span.owner) else return false
  span.owner.serial <= @last_serial
    and (span.owner, span.first, span.previous) == (best.owner, best.first, best.previous)
    and if span.is_own { best.is_own and span.last == best.last } else { span.last <= best.last }
}

fn Runs.leftovers_are_apart(self, longest: Map<RunId, Span>) -> Bool {
  claim if result {
    every id: RunId { @leftover_is_apart(id, longest) }
  }

  for row in @leftovers.all() {
    invariant every id: RunId {
      _rest.rows_left().get(id) is not none or @leftover_is_apart(id, longest)
    }

    Leftover { run, next } = row.value()
    if not run.spans(row.key().name).all(span => @can_delete(span, next, longest)) { return false }
  }

  true
}

// Whether no run has, or will have, any of this span's steps from `next` on.
fn Runs.can_delete(self, span: Span, next: Size, longest: Map<RunId, Span>) -> Bool {
  if span.owner.serial > @last_serial { return false }
  best = longest.get(span.owner) else return true
  (not span.is_own and span.last < next) or (not best.is_own and best.last < next)
}

// Whether each of a span's steps is stored, and goes on from the one before it.
fn Runs.has_steps(self, span: Span, archive: Archive) -> Bool {
  claim if result {
    every number: Size {
      if span.first <= number <= span.last {
        @goes_on(span.owner, number, span.owner_before(number), archive)
      }
    }
  }

  every number in span.first..=span.last { @follows_on(span, number, archive) }
}

fn Runs.follows_on(self, span: Span, number: Size, archive: Archive) -> Bool {
  claim if result {
    @goes_on(span.owner, number, span.owner_before(number), archive)
  }

  view = @steps.get((span.owner, number))?.view else return false
  if view.loaded > archive.size() { return false }
  if number == 0 { return true }

  owner = span.owner_before(number) else return false
  before = @steps.get((owner, number - 1))?.view else return false
  before.through <= view.through and before.loaded <= view.loaded
}

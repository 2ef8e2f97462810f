// Which run stores each step of a run's history. A branch has no copy of the steps that it shares
// with its parent, but reads the very same ones.
//
// A `Stretch` is what's saved. It's as small as it can be, so it only makes sense in its place in a
// lineage, and a run's own steps have none. A `Span` is worked out from those and never saved. It
// makes sense by itself, so that runs/soundness.stet can compare what different runs have from one
// owner.
import bytes { Bytes }
import ./figures { Name }

// Tells a run from any other that has had its name. Serial numbers count from 1, and a run that was
// saved before there were any has 0.
pub data RunId { name: Name, serial: Size }
pub RunId is Ordered

// The steps up to `last` are stored by `owner`, unless an earlier stretch has them.
data Stretch { owner: RunId, last: Size }
data StretchV1 { owner: Name, last: Size }

pub StretchV1 is Bytes

pub Stretch is Bytes {
  version = 2

  fn upgrade(take old: StretchV1) -> Stretch {
    Stretch { owner: RunId { name: old.owner, serial: 0 }, last: old.last }
  }
}

pub type Lineage { stretches: List<Stretch> = [] }

pub Lineage is Bytes

pub fn Lineage.new() -> Lineage { Lineage {} }

// The number of other runs that this one has steps from.
pub fn Lineage.depth(self) -> Size { @stretches.size }

// Whether every step after this one is the run's own.
pub fn Lineage.ends_by(self, step: Size) -> Bool { @stretches.all(stretch => stretch.last <= step) }

// Returns the run that stores a step of the run `id`, whose lineage this is.
pub fn Lineage.owner(self, id: RunId, step: Size) -> RunId {
  claim every earlier in 0..step {
    if @ends_by(earlier) { result == id }
  }

  index = @stretches.find_where(stretch => step <= stretch.last) else return id
  @stretches[index].owner
}

// Returns the lineage of a branch that leaves the run `parent` at a step.
pub fn Lineage.branch(self, parent: RunId, at: Size) -> Lineage {
  claim result.ends_by(at)
  claim every id: RunId {
    every step in 0..=at { result.owner(id, step) == @owner(parent, step) }
  }

  kept = @stretches.find_where(stretch => at <= stretch.last) else @stretches.size
  var stretches = copy @stretches[..kept]
  stretches.push(Stretch { owner: @owner(parent, at), last: at })
  Lineage { stretches }
}

// The steps that a run has from one owner. Only the run's own span can grow, and it may be empty.
pub data Span {
  owner: RunId,
  first: Int,
  last: Size,
  previous: RunId?,  // Who stores the step before `first`, if there is one.
  is_own: Bool,
} where first >= 0

// Returns who stores the step before one of this span's.
pub fn Span.owner_before(self, step: Int) -> RunId? {
  if step == @first { @previous } else { @owner }
}

// Whether a span says who stores a step of the run `id`, and the step before it.
pub spec fn Lineage.is_described(self, id: RunId, step: Size, span: Span) -> Bool {
  span.owner == @owner(id, step)
    and span.first <= step
    and (span.is_own or step <= span.last)
    and (step == 0 or span.owner_before(step) == some(@owner(id, step - 1)))
}

// Returns where the steps of the run `id` are, when it has reached the step `current`.
pub fn Lineage.spans(self, id: RunId, current: Size) -> List<Span> {
  claim every step: Size {
    any span in result { @is_described(id, step, span) }
  }

  claim every span in result {
    not span.is_own or (span.owner == id and span.last == current)
  }

  claim if @ends_by(current) {
    every span in result { span.last <= current }
  }

  var spans = List<Span>(), first = 0, previous: RunId? = none
  for done, Stretch { owner, last } in @stretches {
    invariant every stretch in @stretches[..done] { stretch.last < first }
    invariant every step: Size {
      if step + 1 == first { previous == some(@owner(id, step)) }
    }

    invariant every step: Size {
      if step < first {
        any span in spans { @is_described(id, step, span) }
      }
    }

    if last < first { continue }
    spans.push(Span { owner, first, last, previous, is_own: false })
    (first, previous) = (last + 1, owner)
  }

  spans.push(Span { owner: id, first, last: current, previous, is_own: true })
  spans
}

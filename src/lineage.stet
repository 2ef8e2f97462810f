// Which run stores each step of a run's history. A branch has no copy of the steps that it shares
// with its parent, but reads the very same ones.
import bytes { Bytes }
import ./figures { Name }

// The steps up to `last` are stored by `owner`, unless an earlier stretch has them.
data Stretch { owner: Name, last: Size }

pub type Lineage { stretches: List<Stretch> = [] }

pub Lineage is Bytes

pub fn Lineage.new() -> Lineage { Lineage {} }

// The number of other runs that this one has steps from.
pub fn Lineage.depth(self) -> Size { @stretches.size }

// Whether every step after this one is the run's own.
pub fn Lineage.ends_by(self, step: Size) -> Bool { @stretches.all(stretch => stretch.last <= step) }

// Returns the run that stores a step of the run `name`, whose lineage this is.
pub fn Lineage.owner(self, name: Name, step: Size) -> Name {
  claim every earlier in 0..step {
    if @ends_by(earlier) { result == name }
  }

  index = @stretches.find_where(stretch => step <= stretch.last) else return name
  @stretches[index].owner
}

// Returns the lineage of a branch that leaves the run `parent` at a step.
pub fn Lineage.branch(self, parent: Name, at: Size) -> Lineage {
  claim result.ends_by(at)
  claim every name: Name {
    every step in 0..=at { result.owner(name, step) == @owner(parent, step) }
  }

  kept = @stretches.find_where(stretch => at <= stretch.last) else @stretches.size
  var stretches = copy @stretches[..kept]
  stretches.push(Stretch { owner: @owner(parent, at), last: at })
  Lineage { stretches }
}

// The quick way through releases that have mostly been revised.
//
// The plain way to find a step's figures is to read each of its releases, and drop what's been
// revised. When each release repeats the whole history, nearly all of that work is wasted. The
// quick way visits each series and period once, looks up its latest figure, and files that under
// the release that gave it. What's filed under a release is its *remnant*: all that still stands of
// it.
part of archive

// The quick way pays once a step's releases have this many figures for each series and period in
// the archive.
const min_figures_per_period = 4

// A remnant is kept only if it has at most one in this many of its release's figures. That bounds
// the memory that they take, and a release with more standing is quick to read for what it sends.
const remnant_share = 16

// How to find the figures of a step's releases.
pub type Plan = read_each | use_remnants(Remnants)

// Each release is in one of these at most. One that's in neither has no figure standing.
pub type Remnants {
  by_release: Map<Stamp, List<DatedFigure>>,
  too_large: Set<Stamp>,  // These releases' remnants weren't kept, so they have to be read.
}

// Returns what `standing_figures` would, or none if the release has to be read.
pub fn Plan.remnant(self, stamp: Stamp) -> List<DatedFigure>? {
  :use_remnants(remnants) = self else return none
  if remnants.too_large.has(stamp) { return none }
  if remnants.by_release.get(stamp) is some(rows) { rows } else { List<DatedFigure>() }
}

// Whether `Archive.plan` could choose the quick way. A release has at most one figure for each
// series and period, so it takes at least n releases to have n figures for each.
pub fn is_worth_planning(stamps: [Stamp]) -> Bool { stamps.size >= min_figures_per_period }

// Chooses the quicker way to read these releases through a view.
pub fn Archive.plan(self, view: View, stamps: [Stamp]) -> Plan {
  claim @is_right_plan(view, result)

  given = stamps.sum(stamp => @figure_count(stamp))
  if @has_more_periods_than(given / min_figures_per_period) { return :read_each }
  :use_remnants(@find_remnants(view))
}

// Whether all that's claimed of `standing_figures` holds of each remnant that a plan gives.
spec fn Archive.is_right_plan(self, view: View, plan: Plan) -> Bool {
  every stamp: Stamp {
    if plan.remnant(stamp) is some(rows) {
      @were_published(view.date(), rows) and @are_rows_to_send(view, stamp, rows)
    }
  }
}

fn Archive.find_remnants(self, view: View) -> Remnants {
  claim @is_right_plan(view, :use_remnants(result))

  var by_release = Map<Stamp, List<DatedFigure>>(), too_large = Set<Stamp>()
  var last: (Name, Period)? = none
  loop {
    invariant every stamp, rows in by_release {
      every row in rows {
        row.published.day_number() == stamp.day and @is_standing(view, stamp, row.figure)
      }
    }

    invariant every stamp: Stamp {
      every figure: Figure {
        if @is_standing(view, stamp, figure)
            and not is_after(figure.series, figure.period, last)
            and not too_large.has(stamp) {
          by_release.get(stamp) is some(rows) and any row in rows { row.figure == figure }
        }
      }
    }

    (series, period) = @period_after(last) else return Remnants { by_release, too_large }
    if @latest(view, series, period) is some((stamp, value)) and not too_large.has(stamp) {
      edit rows = by_release.get_or_insert(stamp, [])
      rows.push(DatedFigure { figure: Figure { series, period, value }, published: stamp.date() })

      if rows.size * remnant_share > @figure_count(stamp) {
        _ = by_release.swap_remove(stamp)
        too_large.add(stamp)
      }
    }

    last = (series, period)
  }
}

fn Archive.figure_count(self, stamp: Stamp) -> Int { @figures.count_by(it => it.release, stamp) }

// An archive with few revisions pays for this in vain, so it reads straight on, which is several
// times quicker than `period_after`. It only jumps when it meets a revision.
fn Archive.has_more_periods_than(self, limit: Int) -> Bool {
  var rows = @figures.all(), count = 0
  var last: (Name, Period)? = none
  while count <= limit {
    (series, period, _) = rows.next()?.key() else return false
    if last is some(counted) and counted.0 == series and counted.1 == period {
      rows = @figures.all().after((series, period))
    } else {
      last = (series, period)
      count += 1
    }
  }

  true
}

spec fn is_after(series: Name, period: Period, last: (Name, Period)?) -> Bool {
  if last is some(done) { (series, period) > done } else { true }
}

// Returns the next series and period that has a figure, passing over all of this one's revisions.
fn Archive.period_after(self, last: (Name, Period)?) -> (Name, Period)? {
  claim every key: FigureKey {
    if @figures.row(key) is not none and is_after(key.0, key.1, last) {
      result is some(next) and next <= (key.0, key.1)
    }
  }

  var later = @figures.all()
  if last is some((series, period)) {
    // The prover can't tell how a bound compares with another name, so check what it leaves out.
    var passed = @figures.all().through((series, period)).reversed()
    if passed.next()?.key() is some(end) and (end.0 != series or end.1 != period) {
      panic("a bound ends with the figures that it names")
    }

    later = later.after((series, period))
  }

  key = (try later.next()).key()
  (key.0, key.1)
}

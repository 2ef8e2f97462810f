// Every release that has been loaded. Releases are only ever added, in any order of dates.
part archive/revisions, proofs/archive

import time
import server/store
import ./figures { Figure, first_day, Name, Period, Value }
import ./rejection { Early, Rejection }

const max_releases = 100_000

// A release's place in the order of publication. Serial numbers count from 1 in the order of
// loading, which also settles the order of the releases of one day.
pub data Stamp { day: time.DayNumber, serial: Size }
pub Stamp is Ordered

fn Stamp.date(self) -> time.Date {
  claim result.day_number() == @day

  time.Date.from_day_number(@day)
}

// What a run can see of the archive: the releases up to a place in the order of publication, out of
// the first `loaded` to be loaded. So what's in a view never changes, whatever is loaded later.
pub data View { through: Stamp, loaded: Size }

pub fn View.date(self) -> time.Date { @through.date() }

// Claims use this and not `has`, so that a slip in the code doesn't change what they say.
pub spec fn View.includes(self, stamp: Stamp) -> Bool {
  stamp <= @through and stamp.serial <= @loaded
}

pub spec fn View.is_within(self, later: View) -> Bool {
  @through <= later.through and @loaded <= later.loaded
}

fn View.has(self, stamp: Stamp) -> Bool { stamp <= @through and stamp.serial <= @loaded }

// Returns a view of the releases that are in both.
pub fn View.intersection(self, other: View) -> View {
  claim every stamp: Stamp {
    result.includes(stamp) == (@includes(stamp) and other.includes(stamp))
  }

  through = if @through < other.through { @through } else { other.through }
  View { through, loaded: min(@loaded, other.loaded) }
}

// A figure, with the date of the release that gave it.
pub data DatedFigure { figure: Figure, published: time.Date }

data Release { name: Name }
data ReleaseIndexes { title: store.Index<(time.DayNumber, Name)>, serial: store.Index<Size> }

ReleaseIndexes is store.Indexes<Stamp, Release> {
  fn add_keys(edit self, stamp: Stamp, release: Release) {
    @title.add_unique((stamp.day, release.name))
    @serial.add_unique(stamp.serial)
  }
}

// A period's first figure and its revisions are next to each other, in the order of publication.
type FigureKey = (Name, Period, Stamp)
data FigureIndexes { release: store.Index<Stamp> }

FigureIndexes is store.Indexes<FigureKey, Value> {
  fn add_keys(edit self, key: FigureKey, _value: Value) { @release.add(key.2) }
}

pub type Archive {
  releases: store.Table<Stamp, Release, store.InMemory, ReleaseIndexes> = store.Table(),
  figures: store.Table<FigureKey, Value, store.InMemory, FigureIndexes> = store.Table(),
}

pub Archive is store.Tables

pub fn Archive.new() -> Archive { Archive {} }

pub fn Archive.size(self) -> Size { @releases.size() }

// ## Terms for claims and rules

pub spec fn Archive.has_release(self, stamp: Stamp) -> Bool { @releases.row(stamp) is not none }

pub spec fn Archive.release_count(self) -> Int { @releases.count_in(:all) }

// Whether the release at this stamp has that date and name.
pub spec fn Archive.is_titled(self, stamp: Stamp, date: time.Date, name: Name) -> Bool {
  stamp.day == date.day_number() and @releases.row(stamp)?.name == name
}

// Whether the release at this stamp has that figure.
pub spec fn Archive.gives(self, stamp: Stamp, figure: Figure) -> Bool {
  @figures.row((figure.series, figure.period, stamp)) == some(figure.value)
}

// Whether every figure belongs to a release, and no serial number is ahead of the count.
pub spec fn Archive.is_valid(self) -> Bool {
  (every stamp: Stamp {
    if @has_release(stamp) { stamp.serial <= @release_count() }
  })
    and every key: FigureKey {
      if @figures.row(key) is not none { @has_release(key.2) }
    }
}

pub proof fn new_archive_is_valid() { claim Archive.new().is_valid() }

// Whether some release that's dated no later than `date` gave this value for the period.
pub spec fn Archive.had_published(
  self,
  date: time.Date,
  series: Name,
  period: Period,
  value: Value,
) -> Bool {
  any stamp: Stamp {
    stamp.day <= date.day_number() and @figures.row((series, period, stamp)) == some(value)
  }
}

// The value that one release gave for a period, if that release is in the view.
pub spec fn Archive.seen(self, view: View, series: Name, period: Period, stamp: Stamp) -> Value? {
  if view.includes(stamp) { @figures.row((series, period, stamp)) } else { none }
}

// Whether any release in the view has a figure for the period.
pub spec fn Archive.knows(self, view: View, series: Name, period: Period) -> Bool {
  any stamp: Stamp { @seen(view, series, period, stamp) is not none }
}

// Whether a release in the view gave this value for the period, and no earlier one gave any.
pub spec fn Archive.is_first(self, view: View, series: Name, period: Period, value: Value) -> Bool {
  any stamp: Stamp {
    @seen(view, series, period, stamp) == some(value) and every other: Stamp {
      if other < stamp { @seen(view, series, period, other) is none }
    }
  }
}

// Whether a release in the view gave this value for the period, and no later one gave any.
pub spec fn Archive.is_latest(
  self,
  view: View,
  series: Name,
  period: Period,
  value: Value,
) -> Bool {
  any stamp: Stamp {
    @seen(view, series, period, stamp) == some(value)
      and @has_no_revision(view, series, period, stamp)
  }
}

// Whether no release in the view that comes after this one has a figure for the period.
pub spec fn Archive.has_no_revision(
  self,
  view: View,
  series: Name,
  period: Period,
  stamp: Stamp,
) -> Bool {
  every other: Stamp {
    if other > stamp { @seen(view, series, period, other) is none }
  }
}

// Whether two archives have the same release, with the same figures, at a stamp.
pub spec fn Archive.agrees_at(self, other: Archive, stamp: Stamp) -> Bool {
  @releases.row(stamp) == other.releases.row(stamp) and every series: Name {
    every period: Period {
      @figures.row((series, period, stamp)) == other.figures.row((series, period, stamp))
    }
  }
}

// Whether two archives have the same releases and figures in a view, whatever else they have.
pub spec fn Archive.looks_like(self, other: Archive, view: View) -> Bool {
  every stamp: Stamp {
    if view.includes(stamp) { @agrees_at(other, stamp) }
  }
}

// Whether each release that there was still has just the figures that it had.
pub spec fn Archive.keeps_releases(self, before: Archive) -> Bool {
  every stamp: Stamp {
    if before.has_release(stamp) { @agrees_at(before, stamp) }
  }
}

// Whether each figure that's been added is for a period that had begun by its release's date. Older
// data may have figures that aren't, so this isn't part of `is_valid`.
pub spec fn Archive.adds_nothing_early(self, before: Archive) -> Bool {
  every key: FigureKey {
    if @figures.row(key) is not none and before.figures.row(key) is none {
      first_day(key.1) <= key.2.day
    }
  }
}

// Whether every release and figure that was in the archive is still there, unchanged.
pub fn Archive.only_adds_to(self, before: Archive) -> Bool {
  @releases.all_old_rows(before.releases, _ => false)
    and @figures.all_old_rows(before.figures, _ => false)
}

// ## Loading

spec fn have_begun(figures: [Figure], date: time.Date) -> Bool {
  every figure in figures { first_day(figure.period) <= date.day_number() }
}

// Adds a release, whose figures are in order of series and period. Returns false if it's there
// already, so that a file of releases can be sent again after a lost reply.
pub fn Archive.load(edit self, date: time.Date, name: Name, figures: [Figure]) -> Bool {
  // **Loading.** Once a release is confirmed, it's there under its date with just these figures.
  claim if succeeds and (old self).is_valid() {
    any stamp: Stamp {
      @is_titled(stamp, date, name)
        and every figure: Figure { @gives(stamp, figure) == figures.has(figure) }
    }
  }

  // Nothing is stored under any other date, or as part of another release.
  claim every other: Stamp {
    if other.day != date.day_number() or other.serial != (old self).release_count() + 1 {
      @agrees_at(old self, other)
    }
  }

  // Whatever its date, it's in no view that has already been taken.
  claim every view: View {
    if view.loaded <= (old self).release_count() { @looks_like(old self, view) }
  }

  claim if succeeds and result {
    @release_count() == (old self).release_count() + 1
  } else {
    identical(self, old self)
  }

  // A release is added just when it's new, all of its periods have begun, and there's room.
  claim (succeeds and result)
    == ((old self).release_count() < 100_000
      and have_begun(figures, date)
      and not any stamp: Stamp { (old self).is_titled(stamp, date, name) })

  // It's refused as early just when it's new and a period hasn't begun, and such a row is named.
  claim (fails Early)
    == (not have_begun(figures, date)
      and not any stamp: Stamp { (old self).is_titled(stamp, date, name) })
  claim if fails Early { figure } { figures.has(figure) and not have_begun([figure], date) }
  claim never fails Rejection.early

  claim if (old self).is_valid() { @is_valid() }

  day = date.day_number()
  if @releases.find(it => it.title, (day, name)) is some((stamp, _)) {
    if @figures_of(stamp) != figures { fail Rejection.conflict }
    return false
  }

  if figures.first_where(it => first_day(it.period) > day) is some(figure) { fail Early { figure } }
  if @releases.size() >= max_releases { fail Rejection.full }
  stamp = Stamp { day, serial: @releases.size() + 1 }
  @releases.insert(stamp, Release { name })
  for done, figure in figures {
    invariant every each: Figure {
      @gives(stamp, each) == ((old self).gives(stamp, each) or figures[..done].has(each))
    }

    @figures.insert((figure.series, figure.period, stamp), figure.value)
  }

  true
}

fn Archive.figures_of(self, stamp: Stamp) -> List<Figure> {
  claim every figure in result {
    @figures.row((figure.series, figure.period, stamp)) == some(figure.value)
  }

  claim every series: Name {
    every period: Period {
      if @figures.row((series, period, stamp)) is some(value) {
        result.has(Figure { series, period, value })
      }
    }
  }

  rows = @figures.all_with_key(it => it.release, stamp).to_list()
  rows.map(((key, value)) => Figure { series: key.0, period: key.1, value })
}

// ## Views

// Returns a view of all that had been published by the end of a day.
pub fn Archive.view_on(self, date: time.Date) -> View {
  claim result.date() == date
  claim result.loaded == @release_count()
  claim every stamp: Stamp {
    if @is_valid() and @has_release(stamp) {
      result.includes(stamp) == (stamp.day <= date.day_number())
    }
  }

  // A release of that day that's loaded afterward is still to come.
  claim result.through.serial == @release_count()

  loaded = @releases.size()
  View { through: Stamp { day: date.day_number(), serial: loaded }, loaded }
}

// Returns the view that ends with the first release after this one's, and that release's name.
pub fn Archive.next_view(self, view: View) -> (View, Name)? {
  // No release is skipped.
  claim every stamp: Stamp {
    if @releases.row(stamp) is not none and stamp > view.through {
      result is some((next, _)) and next.through <= stamp
    }
  }

  claim if result is some((next, _)) { next.through > view.through }

  // It doesn't stop short of the release, and has all that came before, even those loaded late.
  claim if result is some((next, name)) {
    @is_titled(next.through, next.date(), name) and next.loaded == @release_count()
  }

  claim every stamp: Stamp {
    if @is_valid() and @has_release(stamp) and result is some((next, _)) {
      next.includes(stamp) == (stamp <= next.through)
    }
  }

  var later = @releases.all().after(view.through)
  row = try later.next()
  (View { through: row.key(), loaded: @releases.size() }, row.value().name)
}

// Returns a view of every release, whose date is no earlier than this one's.
pub fn Archive.final_view(self, view: View) -> View {
  claim result.through >= view.through
  claim result.through == view.through or @has_release(result.through)
  claim result.loaded == @release_count()
  claim every stamp: Stamp {
    if @is_valid() and @has_release(stamp) { result.includes(stamp) }
  }

  var newest_first = @releases.all().reversed()
  last = newest_first.next()?.key() else view.through
  View { through: if last > view.through { last } else { view.through }, loaded: @releases.size() }
}

// ## Reading through a view

// Returns the releases that a view has and an earlier one didn't, in the order of publication.
pub fn Archive.releases_in(self, view: View, since: View?) -> List<Stamp> {
  claim every stamp: Stamp {
    is_new = view.includes(stamp) and not (since is some(earlier) and earlier.includes(stamp))
    result.has(stamp) == (@has_release(stamp) and is_new)
  }

  var stamps = @releases.all().after(since?.through).through(view.through).keys()
  prove every stamp: Stamp {
    is_later = not (since is some(earlier) and stamp <= earlier.through)
    stamps.has(stamp) == (@has_release(stamp) and is_later and stamp <= view.through)
  }

  if since is some(earlier) {
    // These were loaded after the earlier view was taken, with dates that it had already passed.
    loaded_since = @loaded_between(earlier.loaded, view.loaded)
    late = loaded_since.filter(stamp => stamp <= earlier.through).sorted()
    prove every stamp: Stamp {
      late.has(stamp) == (loaded_since.has(stamp) and stamp <= earlier.through)
    }

    stamps = late + stamps
  }

  stamps.filter(stamp => view.has(stamp))
}

fn Archive.loaded_between(self, after: Size, through: Size) -> List<Stamp> {
  claim every stamp: Stamp {
    if result.has(stamp) { @has_release(stamp) and after < stamp.serial }
  }

  claim every stamp: Stamp {
    if @has_release(stamp) and after < stamp.serial <= through { result.has(stamp) }
  }

  @releases.all_by(it => it.serial).after(after).through(through).keys()
}

// Returns the value that was first published for a period, if the view has it.
pub fn Archive.first_value(self, view: View, series: Name, period: Period) -> Value? {
  claim if result is some(value) { @had_published(view.date(), series, period, value) }
  claim if result is some(value) { @is_first(view, series, period, value) }
  claim (result is not none) == @knows(view, series, period)

  proof bounds_by_stamp(series, period, view.through)
  for row in @figures.all().under((series, period)).through((series, period, view.through)) {
    invariant every stamp: Stamp {
      if @seen(view, series, period, stamp) is not none {
        _rest.rows_left().get((series, period, stamp)) is not none
      }
    }

    prove row.key().0 == series and row.key().1 == period
    prove if view.has(row.key().2) {
      @seen(view, series, period, row.key().2) == some(row.value())
    }

    if view.has(row.key().2) { return row.value() }
  }

  none
}

// Returns the value that was last published for a period, out of those in the view.
pub fn Archive.latest_value(self, view: View, series: Name, period: Period) -> Value? {
  claim if result is some(value) { @had_published(view.date(), series, period, value) }
  claim if result is some(value) { @is_latest(view, series, period, value) }
  claim (result is not none) == @knows(view, series, period)

  (_, value) = try @latest(view, series, period)
  value
}

fn Archive.latest(self, view: View, series: Name, period: Period) -> (Stamp, Value)? {
  claim if result is some((stamp, value)) {
    @seen(view, series, period, stamp) == some(value)
      and @has_no_revision(view, series, period, stamp)
  }

  claim (result is not none) == @knows(view, series, period)

  proof bounds_by_stamp(series, period, view.through)
  for row in @figures.all()
      .under((series, period))
      .through((series, period, view.through))
      .reversed() {
    invariant every stamp: Stamp {
      if @seen(view, series, period, stamp) is not none {
        _rest.rows_left().get((series, period, stamp)) is not none
      }
    }

    prove row.key().0 == series and row.key().1 == period

    if view.has(row.key().2) { return (row.key().2, row.value()) }
  }

  none
}

// Whether these are all of a release's standing figures and no others, each with the release's
// date.
spec fn Archive.are_rows_to_send(self, view: View, stamp: Stamp, rows: [DatedFigure]) -> Bool {
  (every row in rows {
    row.published.day_number() == stamp.day and @is_standing(view, stamp, row.figure)
  })
    and every figure: Figure {
      if @is_standing(view, stamp, figure) {
        any row in rows { row.figure == figure }
      }
    }
}

// Whether a release in the view gave this figure, and no later one there has revised it.
spec fn Archive.is_standing(self, view: View, stamp: Stamp, figure: Figure) -> Bool {
  Figure { series, period, value } = figure
  @seen(view, series, period, stamp) == some(value)
    and @has_no_revision(view, series, period, stamp)
}

spec fn Archive.were_published(self, date: time.Date, rows: [DatedFigure]) -> Bool {
  every row in rows {
    Figure { series, period, value } = row.figure
    row.published.day_number() <= date.day_number()
      and @had_published(row.published, series, period, value)
  }
}

// Returns a release's figures, apart from those that a later release in the view has revised.
pub fn Archive.standing_figures(self, view: View, stamp: Stamp) -> List<DatedFigure> {
  // **No looking ahead.** A figure only comes out through a view whose date it was published by.
  claim @were_published(view.date(), result)

  // **The latest figures.** They're all that this release gave, and that haven't been revised.
  claim @are_rows_to_send(view, stamp, result)

  if not view.has(stamp) { return [] }
  standing = @figures_of(stamp).filter(figure => not @is_revised(view, figure, stamp))
  standing.map(figure => DatedFigure { figure, published: stamp.date() })
}

fn Archive.is_revised(self, view: View, figure: Figure, stamp: Stamp) -> Bool {
  claim result == not @has_no_revision(view, figure.series, figure.period, stamp)

  Figure { series, period, .. } = figure
  proof bounds_by_stamp(series, period, stamp)
  for row in @figures.all().under((series, period)).after((series, period, stamp)) {
    invariant every other: Stamp {
      if other > stamp and @seen(view, series, period, other) is not none {
        _rest.rows_left().get((series, period, other)) is not none
      }
    }

    prove row.key().0 == series and row.key().1 == period
    prove row.key().2 > stamp

    later = row.key().2
    if view.has(later) { return true }
    if later > view.through { return false }
  }

  false
}

// ## Comparing two reads

// The figures for a score don't depend on the releases outside the view, whether they're in its
// future or were loaded after it was taken.
pub proof fn only_the_view_is_scored(
  one: Archive,
  other: Archive,
  view: View,
  series: Name,
  period: Period,
) {
  require one.looks_like(other, view)

  claim one.first_value(view, series, period) == other.first_value(view, series, period)
  claim one.latest_value(view, series, period) == other.latest_value(view, series, period)
}

// Nor do the releases and figures that are picked for a step.
pub proof fn only_the_view_is_sent(
  one: Archive,
  other: Archive,
  view: View,
  since: View?,
  stamp: Stamp,
  figure: Figure,
) {
  require one.looks_like(other, view)

  claim one.releases_in(view, since).has(stamp) == other.releases_in(view, since).has(stamp)
  claim one.standing_figures(view, stamp).any(it => it.figure == figure)
    == other.standing_figures(view, stamp).any(it => it.figure == figure)

  prove every each: Stamp {
    one.seen(view, figure.series, figure.period, each)
      == other.seen(view, figure.series, figure.period, each)
  }
}

// A client that held the latest figures holds them again after a step. Each is either in one of the
// step's releases, or was the latest already.
pub proof fn a_step_catches_up(
  archive: Archive,
  since: View,
  view: View,
  figure: Figure,
  stamp: Stamp,
) {
  require archive.is_valid() and since.is_within(view)
  require view.includes(stamp) and archive.gives(stamp, figure)
  require archive.has_no_revision(view, figure.series, figure.period, stamp)

  claim archive.releases_in(view, since).has(stamp)
    or archive.is_latest(since, figure.series, figure.period, figure.value)
}

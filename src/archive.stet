// Every release that has been loaded. Releases are only ever added, in any order of dates.
import time
import server/store
import ./figures { Figure, Name, Period, Value }
import ./rejection { Rejection }

const max_releases = 100_000

// A release's place in the order of publication. Serial numbers count from 1 in the order of
// loading, which also settles the order of the releases of one day.
pub data Stamp { date: time.Date, serial: Size }
pub Stamp is Ordered

// What a run can see of the archive: the releases up to a place in the order of publication, out of
// the first `loaded` to be loaded. So what's in a view never changes, whatever is loaded later.
pub data View { through: Stamp, loaded: Size }

pub fn View.date(self) -> time.Date { @through.date }

fn View.has(self, stamp: Stamp) -> Bool { stamp <= @through and stamp.serial <= @loaded }

// A figure as one release gave it.
pub data Vintage { figure: Figure, published: time.Date }

data Release { name: Name }
data ReleaseIndexes { title: store.Index<(time.Date, Name)>, serial: store.Index<Size> }

ReleaseIndexes is store.Indexes<Stamp, Release> {
  fn add_keys(edit self, stamp: Stamp, release: Release) {
    @title.add_unique((stamp.date, release.name))
    @serial.add_unique(stamp.serial)
  }
}

// A period's first figure and its revisions are next to each other, in the order of publication.
type FigureKey = (Name, Period, Stamp)
data FigureIndexes { release: store.Index<Size> }

FigureIndexes is store.Indexes<FigureKey, Value> {
  fn add_keys(edit self, key: FigureKey, _value: Value) { @release.add(key.2.serial) }
}

pub type Archive {
  releases: store.Table<Stamp, Release, store.InMemory, ReleaseIndexes> = store.Table(),
  figures: store.Table<FigureKey, Value, store.InMemory, FigureIndexes> = store.Table(),
}

pub Archive is store.Tables

pub fn Archive.new() -> Archive { Archive {} }

// ## Loading

// Adds a release, whose figures are in order of series and period. Returns false if it's there
// already, so that a file of releases can be sent again after a lost reply.
pub fn Archive.load(edit self, date: time.Date, name: Name, figures: [Figure]) -> Bool {
  if @releases.find(it => it.title, (date, name)) is some((stamp, _)) {
    if @figures_of(stamp) != figures { fail Rejection.conflict }
    return false
  }

  if @releases.size() >= max_releases { fail Rejection.full }
  stamp = Stamp { date, serial: @releases.size() + 1 }
  @releases.insert(stamp, Release { name })
  for figure in figures {
    @figures.insert((figure.series, figure.period, stamp), figure.value)
  }

  true
}

fn Archive.figures_of(self, stamp: Stamp) -> List<Figure> {
  rows = @figures.all_with_key(it => it.release, stamp.serial).to_list()
  rows.map(((key, value)) => Figure { series: key.0, period: key.1, value })
}

// ## Views

// Returns a view of all that had been published by the end of a day.
pub fn Archive.view_on(self, date: time.Date) -> View {
  loaded = @releases.size()
  View { through: Stamp { date, serial: loaded }, loaded }
}

// Returns the view that ends with the first release after this one's, and that release's name.
pub fn Archive.next_view(self, view: View) -> (View, Name)? {
  [(stamp, release)] = @releases.all().after(view.through).limit(1).to_list() else return none
  (View { through: stamp, loaded: @releases.size() }, release.name)
}

// Returns a view of every release, whose date is no earlier than this one's.
pub fn Archive.final_view(self, view: View) -> View {
  later = @releases.all().after(view.through).reversed().limit(1).keys()
  View { through: later.first() else view.through, loaded: @releases.size() }
}

// ## Reading through a view

// Returns the releases that a view has and an earlier one didn't, in the order of publication.
pub fn Archive.releases_in(self, view: View, since: View?) -> List<Stamp> {
  var stamps = @releases.all().after(since?.through).through(view.through).keys()
  if since is some(earlier) {
    // These were loaded after the earlier view was taken, with dates that it had already passed.
    loaded_since = @releases.all_by(it => it.serial).after(earlier.loaded).through(view.loaded)
    stamps = loaded_since.keys().filter(stamp => stamp <= earlier.through).sorted() + stamps
  }

  stamps.filter(stamp => view.has(stamp))
}

// Returns the value that was first published for a period, if the view has it.
pub fn Archive.first_value(self, view: View, series: Name, period: Period) -> Value? {
  for row in @figures.all().from((series, period)).through((series, period, view.through)) {
    if view.has(row.key().2) { return row.value() }
  }

  none
}

// Returns the value that was last published for a period, out of those in the view.
pub fn Archive.latest_value(self, view: View, series: Name, period: Period) -> Value? {
  for row in @figures.all()
      .from((series, period))
      .through((series, period, view.through))
      .reversed() {
    if view.has(row.key().2) { return row.value() }
  }

  none
}

// Returns a release's figures, apart from those that a later release in the view has revised.
pub fn Archive.standing_figures(self, view: View, stamp: Stamp) -> List<Vintage> {
  if not view.has(stamp) { return [] }
  standing = @figures_of(stamp).filter(figure => not @is_revised(view, figure, stamp))
  standing.map(figure => Vintage { figure, published: stamp.date })
}

fn Archive.is_revised(self, view: View, figure: Figure, stamp: Stamp) -> Bool {
  Figure { series, period, .. } = figure
  later = @figures.all().after((series, period, stamp)).through((series, period, view.through))
  later.any(row => view.has(row.key().2))
}

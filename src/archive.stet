// Every release that has been loaded. Releases are only ever added, in any order of dates.
import time
import server/store
import ./figures { Figure, Name, Period, Value }
import ./rejection { Rejection }

const max_releases = 100_000

// A release's place in the order of publication. Serial numbers count from 1 in the order of
// loading, which also settles the order of the releases of one day.
pub data Stamp { date: time.Date, serial: Size }
pub Stamp is Ordered

data Release { name: Name }
data ReleaseIndexes { title: store.Index<(time.Date, Name)> }

ReleaseIndexes is store.Indexes<Stamp, Release> {
  fn add_keys(edit self, stamp: Stamp, release: Release) {
    @title.add_unique((stamp.date, release.name))
  }
}

// A period's first figure and its revisions are next to each other, in the order of publication.
type FigureKey = (Name, Period, Stamp)
data FigureIndexes { release: store.Index<Size> }

FigureIndexes is store.Indexes<FigureKey, Value> {
  fn add_keys(edit self, key: FigureKey, _value: Value) { @release.add(key.2.serial) }
}

pub type Archive {
  releases: store.Table<Stamp, Release, store.InMemory, ReleaseIndexes> = store.Table(),
  figures: store.Table<FigureKey, Value, store.InMemory, FigureIndexes> = store.Table(),
}

pub Archive is store.Tables

pub fn Archive.new() -> Archive { Archive {} }

// Adds a release, whose figures are in order of series and period. Returns false if it's there
// already, so that a file of releases can be sent again after a lost reply.
pub fn Archive.load(edit self, date: time.Date, name: Name, figures: [Figure]) -> Bool {
  if @releases.find(it => it.title, (date, name)) is some((stamp, _)) {
    if @figures_of(stamp) != figures { fail Rejection.conflict }
    return false
  }

  if @releases.size() >= max_releases { fail Rejection.full }
  stamp = Stamp { date, serial: @releases.size() + 1 }
  @releases.insert(stamp, Release { name })
  for figure in figures {
    @figures.insert((figure.series, figure.period, stamp), figure.value)
  }

  true
}

fn Archive.figures_of(self, stamp: Stamp) -> List<Figure> {
  rows = @figures.all_with_key(it => it.release, stamp.serial).to_list()
  rows.map(((key, value)) => Figure { series: key.0, period: key.1, value })
}

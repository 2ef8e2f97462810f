// Lemmas for the archive's claims.
part of archive

spec fn bound(series: Name, period: Period, stamp: Stamp) -> store.Prefix<FigureKey> {
  (series, period, stamp)
}

// Among one period's figures, a walk's bound divides those before a stamp from those after it.
proof fn bounds_by_stamp(series: Name, period: Period, limit: Stamp) {
  claim every stamp: Stamp {
    bound(series, period, limit).follows((series, period, stamp)) == (stamp < limit)
  } by {
    follows_earlier_stamp(series, period, limit, stamp)
  }

  claim every stamp: Stamp {
    bound(series, period, limit).covers((series, period, stamp)) == (stamp == limit)
  }
}

proof fn follows_earlier_stamp(series: Name, period: Period, limit: Stamp, stamp: Stamp) {
  claim bound(series, period, limit).follows((series, period, stamp)) == (stamp < limit)

  // The prover only sees this of a prefix that's written out.
  prefix: store.Prefix<FigureKey> = (series, period, limit)
  prove prefix.follows((series, period, stamp)) == (stamp < limit)
}

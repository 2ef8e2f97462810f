# Notes

## Open questions
None.

## Rules that must always hold
1. My run never receives a figure that was published after its current date. A score or any other
   report uses a figure only if every run named in the request has taken in its release.
2. My run gets no release until I've acknowledged the last one with a forecast.
3. Once the next release is delivered, my forecast can't be changed within that run.
4. A branch has exactly its parent's history up to the branching point, and nothing that either does
   afterward changes the other.
5. After each step, I hold the latest figure that was known then for every series and period.
6. A crash undoes nothing that the server has confirmed or delivered. It's there until I remove it,
   and once a removal is confirmed, that run never comes back.
7. My scores compare the forecasts that I made with the first and the final figures, exactly. Each
   forecast is just one of scored, waiting and superseded, and HORIZONS summarizes just the errors that
   ERRORS lists.
8. A comparison is fair: both runs are measured on forecasts of the same things, made on the same
   dates, against the same figures. Swapping the runs only swaps the numbers.
9. No release that I load has a figure for a period that hadn't begun by its date, and no other
   release is refused as early.
10. I can remove any run, even when memory is full, and that changes no release and no other run. A new
    run under its name behaves just as it would under a fresh one.
11. Sound data from an older version opens, even with an early release in it, and its runs keep their
    figures, forecasts and scores.
12. A request that's cut short changes nothing, and I'm told so if I'm still listening, unless it's a
    shutdown that cut it short.
13. If my connection breaks before a reply can be sent, one line of the log says that any later
    requests were dropped.
14. A reply that's missing rows never ends in OK.
15. I'm never told that nothing changed when my write was saved.
16. A request that fails for lack of memory gets `ERR unsaved` or `ERR memory`, unless README.md says
    that the line can't be delivered. Just one other failure may be called `memory`: when memory is over
    half full and every connection is taken, a request that's ended to let another client in may get it
    in place of `ERR full`, since the listener doesn't tell the two apart.

## Other rules
- The final figure is the latest one loaded for its series and period, by date of publication. There's
  no way to mark one as final.
- A release can't be acknowledged without a forecast. A client that has nothing new to say repeats its
  forecast. SCORE counts each repeat, and HORIZONS and ERRORS only the last at each horizon.
- A forecast of a period that the run already has a figure for is refused, since it would get a
  perfect score against the first figure.
- A release that's loaded with a date that a run has passed leaves the run's steps as they were. The
  run gets its figures with its next step, which needs a later release or FINISH. Until then it can
  forecast them, and is scored for it.
- A release can't be withdrawn, and its date can't be mended. A wrong value can be revised by another
  release, but it stays the first figure in every score, even if it's corrected on the same day.
- A refused ACK changes nothing, so a NEXT after it locks the step's earlier forecasts.
- There are no accounts, so anyone who can connect may load releases or use any run, and RUNS shows
  everyone where each has reached. The server guards against accidents: someone who wants to see the
  future can start a later run, or step a branch ahead and then change its parent's forecasts.
- The releases of one day are separate steps, in the order that they were loaded. A run that starts
  on that day begins with all that have been loaded.
- A release is known by its date and name. Sending it again with other figures is refused.
- A request with a mistake in any row, or with two rows for one series and period, is refused whole.
- `early` names the first such row in order of series and period. It comes after the refusals for a
  mistake in a request, `conflict` and `OK unchanged`, and before `full`.
- A forecast may be for any series and period that the run has no figure for, even one that's never
  published, since refusing it would tell the client what's coming.
- FINISH needs the current step to be acknowledged, even after the last release.
- After the last release NEXT is refused, and the forecasts can still be replaced. The run can go on
  once a later release is loaded.
- A finished run can still be branched. The branch can forecast if it leaves before the finish.
- SCORE includes the forecasts that a branch inherits, and gives every forecast the same weight,
  however far ahead it was. Results are rounded to six places, with a half going away from zero.
- In a year of 52 weeks, W53 has the same horizon as the next year's W01. They're still two periods,
  so neither supersedes the other, pairs with it or is scored against its figure.
- A pending forecast supersedes and pairs like any other, until an ACK replaces it.
- COMPARE pairs forecasts by date, whatever each run knew. One may have had more of that day's
  releases, or a release that was loaded behind the other.
- Two finished runs are compared on figures that are called `final`, even if one finished before a
  revision was loaded. That revision is left out until both have taken it in by FINISH.
- A removed run's steps and forecasts keep their room for as long as some branch has them, and no
  longer. It still counts among the 1,000 runs that such a branch may have steps from.
- If a crash or a failing disk interrupts a REMOVE once the run is gone, the rest of its room is freed
  by the next REMOVE or the next start.
- `parent=` gives the name that the parent had at the branching. It isn't marked if that run has been
  removed, or if the name is now another run's.
- COMPARE still leaves out an ACK that two branches have from a removed run.
- A reply is about the run that had the name when the request was carried out, and is sent whole even
  if that run is removed meanwhile. A client that goes on using the name isn't told that it's now
  another run's, and a REMOVE that's sent again removes the new run.
- A connection is closed after an hour of silence between requests, or a minute within one. A request
  has five minutes to arrive. Spaces with no newline after them get a request's time limits, but no
  reply.
- A connection that's reset between requests is also logged as having dropped any later ones, since
  the server can't tell whether the reset discarded some.
- The server only sees a client's reading in steps of up to about 360 KB, so one that reads less than
  that in an hour may count as not reading.
- Once memory is over half full, a request that pauses as it arrives may get `ERR memory`.
- The runs are checked at every start, and not just when they're converted, since an earlier version
  may have converted them. If any is unsound, the server serves none.

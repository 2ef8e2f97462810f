# Notes

## Open questions
None.

## Rules that must always hold
1. My run never receives a figure that was published after its current date. A score or any other
   report uses a figure only if every run named in the request has taken in its release.
2. My run gets no release until I've acknowledged the last one with a forecast.
3. Once the next release is delivered, my forecast can't be changed within that run.
4. A branch has exactly its parent's history up to the branching point, and nothing that either does
   afterward changes the other.
5. After each step, I hold the latest figure that was known then for every series and period.
6. A crash undoes nothing that the server has confirmed or delivered. It's there until I remove it,
   and once a removal is confirmed, that run never comes back.
7. My scores compare the forecasts that I made with the first and the final figures, exactly. Each
   forecast is just one of scored, waiting and superseded, and HORIZONS summarizes just the errors that
   ERRORS lists.
8. A comparison is fair: both runs are measured on forecasts of the same things, made on the same
   dates, against the same figures. Swapping the runs only swaps the numbers.
9. No release that I load has a figure for a period that hadn't begun by its date, and no other
   release is refused as early.
10. I can remove any run, even when memory is full, and that changes no release and no other run. A new
    run under its name behaves just as it would under a fresh one.
11. Sound data from an older version opens, even with an early release in it, and its runs keep their
    figures, forecasts and scores.
12. A request that's cut short changes nothing, and I'm told so if I'm still listening, unless it's a
    shutdown that cut it short.
13. If my connection breaks before a reply can be sent, one line of the log says that any later
    requests were dropped.
14. A reply that's missing rows never ends in OK.
15. I'm never told that nothing changed when my write was saved.
16. A request that fails for lack of memory gets `ERR unsaved` or `ERR memory`, unless README.md says
    that the line can't be delivered. Just one other failure may be called `memory`: when memory is over
    half full and every connection is taken, a request that's ended to let another client in may get it
    in place of `ERR full`, since the listener doesn't tell the two apart.

## Other rules
### Requests and releases
- A request with a mistake is refused whole, for its first mistake as sent, and only then for a missing
  run.
- Words may be separated by spaces or tabs, and a line may end in a carriage return and a newline. A
  value may be spelled as `+5`, `.5`, `007` or `1e3`, and is sent back in its plain form.
- `early` names the first such row in order of series and period. It comes after the refusals for a
  mistake in a request, `conflict` and `OK unchanged`, and before `full`.
- The releases of one day are separate steps, in the order that they were loaded. A run that starts
  on that day begins with all that have been loaded.
- A release that's loaded with a date that a run has passed comes with the run's next step, which needs
  a later release or FINISH. Until then the run can forecast its figures, and is scored for it.

### Runs
- A forecast may be for any series and period that the run has no figure for, even one that's never
  published, since refusing it would tell the client what's coming.
- A refused ACK leaves the step's earlier forecasts, so a NEXT after it locks those.
- After the last release, the forecasts can still be replaced, and FINISH still needs some. The run can
  go on once a later release is loaded.
- A finished run can still be branched. The branch can forecast if it leaves before the finish.
- The server only guards against accidents. Anyone who can connect may load releases or use any run, so
  someone who wants to see the future can start a later run, or step a branch ahead and then change its
  parent's forecasts.

### Reports
- The final figure is the latest one loaded for its series and period, by date of publication. There's
  no way to mark one as final.
- A wrong value stays the first figure in every score, even if it's corrected on the same day.
- SCORE includes the forecasts that a branch inherits, and gives every forecast the same weight, however
  far ahead it was and even if it repeats another. A half is rounded away from zero.
- A pending forecast counts, supersedes and pairs like any other, until an ACK replaces it.
- In a year of 52 weeks, W53 has the same horizon as the next year's W01. They're still two periods,
  so neither supersedes the other, pairs with it or is scored against its figure.
- COMPARE pairs forecasts by date, whatever each run knew. One may have had more of that day's
  releases, or a release that was loaded behind the other.
- Two finished runs are compared on figures that are called `final`, even if one finished before a
  revision was loaded. That revision is left out until both have taken it in by FINISH.

### Removed runs
- A removed run still counts among the 1,000 that its branches may have steps from, and COMPARE still
  leaves out an ACK that two branches have from it.
- If a crash or a failing disk interrupts a REMOVE once the run is gone, the rest of its room is freed
  by the next REMOVE or the next start.
- A reply is about the run that had the name when the request was carried out, and is sent whole even
  if that run is removed meanwhile. A client that goes on using the name isn't told that it's now
  another run's, and a REMOVE that's sent again removes the new run.

### Connections
- Spaces with no newline after them get a request's time limits, but no reply.
- A connection that's reset between requests is also logged as having dropped any later ones, since
  the server can't tell whether the reset discarded some.
- The server only sees a client's reading in steps of up to about 360 KB, so one that reads less than
  that in an hour may count as not reading.
- Once memory is over half full, there may be too little to wait for a request that pauses as it
  arrives, which then gets `ERR memory`.

# Notes

## Open questions
SPEC.md is silent on these. Each has the answer that the program gives today.

- **When may a run see its score against final figures?** A score gives away the figure that it's
  measured against. So a run is scored only on what it has received, and FINISH, which ends its
  forecasting for good, moves it to the end of the archive, where the latest figures are final.
- **What makes a figure final?** It's the latest one loaded for its series and period, by date of
  publication. There's no way to mark one as final.
- **May a client acknowledge a release without a forecast?** No. One that has nothing new to say
  repeats its forecast, and each repeat is scored.
- **May a client forecast a revision?** No. A forecast of a period that the run already has a figure
  for is refused, since it would get a perfect score against the first figure.
- **What if a release is loaded with a date that a run has passed?** The steps that the run has had
  stay as they were, and it gets the late figures along with its next step, which needs a later
  release or FINISH. Until then it can forecast them, and is scored for it. Instead, a late release
  could be a step of its own, or such forecasts could be left out of the score.
- **Can a release that was loaded by mistake be withdrawn?** No, since runs may have received it. A
  wrong value can be revised by another release, but it stays the first figure in every score, even
  if it's corrected on the same day. A wrong date can't be mended at all. Instead, a release could be
  withdrawn from the runs that have yet to receive it.
- **Should a refused ACK clear the step's earlier forecasts?** It doesn't, so a client that sends NEXT
  without reading the refusal locks the earlier ones. Instead, NEXT could need another ACK.
- **Who may load releases or use a run?** Anyone who can connect, so the server listens only on the
  loopback address. It guards against accidents: someone who wants to see the future can start a
  second run at a later date, or step a branch ahead and then change its parent's forecasts. RUNS
  shows everyone the date and release that each run has reached. Stopping that would need accounts.

## Rules that must always hold
1. My run never receives a figure that was published after its current date, not even in a score.
2. My run gets no release until I've acknowledged the last one with a forecast.
3. Once the next release is delivered, my forecast can't be changed within that run.
4. A branch has exactly its parent's history up to the branching point, and nothing that either does
   afterward changes the other.
5. After each step, I hold the latest figure that was known then for every series and period.
6. Whatever the server has confirmed or delivered is still there after a crash.
7. My scores compare the forecasts that I made with the first and the final figures, exactly.
8. No release that I load has a figure for a period that hadn't begun by its date, and no other
   release is refused as early.
9. My existing data opens, even with an early release in it, and every run's figures, forecasts and
   scores are as they were.
10. A request that's cut short changes nothing, and I'm told so if I'm still listening, unless it's a
    shutdown that cut it short.

## Other rules
- The releases of one day are separate steps, in the order that they were loaded. A run that starts
  on that day begins with all that have been loaded.
- A release is known by its date and name. Sending it again with other figures is refused.
- A request with a mistake in any row, or with two rows for one series and period, is refused whole.
- `early` names the first such row in order of series and period. It comes after the refusals for a
  mistake in a request, `conflict` and `OK unchanged`, and before `full`.
- A forecast may be for any series and period that the run has no figure for, even one that's never
  published, since refusing it would tell the client what's coming.
- FINISH needs the current step to be acknowledged, even after the last release.
- After the last release NEXT is refused, and the forecasts can still be replaced. The run can go on
  once a later release is loaded.
- A finished run can still be branched. The branch can forecast if it leaves before the finish.
- A score includes the forecasts that a branch inherits, and gives every forecast the same weight,
  however far ahead it was. Results are rounded to six places, with a half going away from zero.
- Runs are never removed, and a name can't be used twice.
- A connection is closed after an hour of silence between requests, or a minute within one. A request
  has five minutes to arrive. Spaces with no newline after them get a request's time limits, but no
  reply.

# Economic Release Replay
A TCP server that replays statistics as they became known, so that forecasts can be tested without
figures that were revised later. You load dated *releases*. A *run* starts at any date with what was
known then, and gets each later release once it has acknowledged the last with forecasts. The server
saves each run's place, lets it branch, and scores it against the first and the final figures:
overall, by how far ahead it forecast, or beside another run.

## Running it
```sh
stet build
tmp/main --port 7400 --data data
```
It listens on 127.0.0.1 only, has no accounts, and keeps everything in the `--data` folder. SIGTERM
stops it cleanly. **Copy the folder only after a clean stop,** since any other copy may open without
its last writes. Data from before REMOVE opens as it is, but an older build may then refuse it, so copy
the folder first if you might go back. Each time it starts, the server checks that every run has all of
its steps, and shares only its first ones. If not, it logs that the data is damaged and exits with 4.

**A request is only sure to have been carried out once you've read its OK.** If a connection breaks
before a reply can be sent, the server logs one line saying that `any later requests were dropped`.
So **don't load a file with `cat samples/island.txt > /dev/tcp/127.0.0.1/7400`.** That command
succeeds, but it leaves without reading, and only the first release or two may be loaded.

A file of releases is just a list of LOAD requests. This bash function loads one of any size. It reads
every reply while it sends, and fails if any release wasn't confirmed. You can then mend the file and
load it again.
```sh
load_releases() (
  exec 3<> /dev/tcp/127.0.0.1/7400 || exit 1
  # The reply to this STATUS marks the end, whether or not there's such a run.
  { cat "$1" && printf '\nSTATUS end-of-file\n' || echo unreadable; } >&3 &
  failed=0
  for ((number = 1; ; number++)); do
    read -r reply <&3 || { echo 'the connection ended early' >&2; exit 1; }
    case $reply in
      'OK loaded' | 'OK unchanged') ;;
      'OK step='* | 'ERR missing '*) exit "$failed" ;;
      *) echo "release $number: $reply" >&2; failed=1 ;;
    esac
  done
)

load_releases samples/island.txt
```
Each release gets its reply as soon as it's saved. A client of your own may send 64 MB before it reads
any, or less if the server is short of memory.

Here is a run on those releases. The lines after `>` are the client's.
```text
> START baseline 2024-03-01
arrivals 2024-01 900 2024-02-10
cpi 2024-01 101.2 2024-02-10
OK step=0 date=2024-03-01 event=start
> NEXT baseline 0
ERR unacknowledged the run's current step has to be acknowledged first
> ACK baseline 0
> arrivals 2024-02 1030
> END
OK forecasts=1
> NEXT baseline 0
arrivals 2024-01 950 2024-03-10
arrivals 2024-02 1000 2024-03-10
cpi 2024-02 101.6 2024-03-10
OK step=1 date=2024-03-10 event=release:february
> ACK baseline 1
> arrivals 2024-03 1160
> END
OK forecasts=1
> FINISH baseline
OK step=2 date=2024-12-01 event=finish forecasts=0
> SCORE baseline
arrivals first n=2 bias=-5 mae=35 rmse=35.355339
arrivals final n=2 bias=25 mae=35 rmse=43.011626
OK step=2 date=2024-12-01 event=finish scored=2 waiting=0
> BRANCH cautious baseline 1
cpi 2024-01 101.2 2024-02-10
arrivals 2024-01 950 2024-03-10
arrivals 2024-02 1000 2024-03-10
cpi 2024-02 101.6 2024-03-10
OK step=1 date=2024-03-10 event=release:february
```
The branch makes a lower forecast for March, and is compared with its parent. February's forecast is
left out, since both have it from the same ACK. The baseline was closer to the first figure, and the
branch to the final one.
```text
> ACK cautious 1
> arrivals 2024-03 1120
> END
OK forecasts=1
> FINISH cautious
OK step=2 date=2024-12-01 event=finish forecasts=0 parent=baseline:1
> COMPARE baseline cautious
arrivals month h=0 first n=1 bias=-40,-80 mae=40,80 rmse=40,80 closer=1,0
arrivals month h=0 final n=1 bias=60,20 mae=60,20 rmse=60,20 closer=0,1
OK scored=1 waiting=0
> HORIZONS cautious
arrivals month h=-1 first n=1 bias=30 mae=30 rmse=30
arrivals month h=-1 final n=1 bias=-10 mae=10 rmse=10
arrivals month h=0 first n=1 bias=-80 mae=80 rmse=80
arrivals month h=0 final n=1 bias=20 mae=20 rmse=20
OK scored=2 waiting=0 superseded=0
> ERRORS cautious arrivals
arrivals 2024-02 h=-1 step=0 date=2024-03-01 forecast=1030 first=30 final=-10
arrivals 2024-03 h=0 step=1 date=2024-03-10 forecast=1120 first=-80 final=20
OK scored=2 waiting=0 superseded=0
```

## The protocol
A request is a line of words. LOAD and ACK are followed by one or more rows of `SERIES PERIOD VALUE`,
and then `END`. Every line needs its newline, even a file's last. A reply is any number of rows, and
then `OK …` or `ERR CODE explanation`. A figure comes as `SERIES PERIOD VALUE PUBLISHED`, and replaces
any that you hold for that series and period. A run belongs to no connection, so to resume one, ask
for its STATUS or what's KNOWN to it.

| Request | What it does |
|-|-|
| `LOAD date name` | Adds a release, which may correct earlier periods. Releases can be loaded in any order of dates, and sending one again changes nothing. |
| `START run date` | Starts a run at step 0, and sends what was known at the end of that day. |
| `ACK run step` | Sets the forecasts for the run's current step, in place of any that it had. |
| `NEXT run step` | Locks that step's forecasts, and sends the next release. Asking again gets the same reply. |
| `BRANCH run parent step` | Starts a run with the parent's history up to that step, which it has yet to acknowledge, and sends what was known there. |
| `FINISH run` | Locks the current step's forecasts, ends the run's forecasting, and moves it past the last release. It sends no figures, so READ the new step for those. Send it again to take in releases loaded since. |
| `REMOVE run` | Removes a run at any step, with its steps and forecasts, and replies `OK removed`. |
| `SCORE run` | Scores each series against the `first` figures, and against the `latest` that the run has, which are called `final` once it has finished. |
| `HORIZONS run` | Scores each series, unit and horizon apart, against the same figures as SCORE. |
| `ERRORS run series` | Lists the forecasts of that series that HORIZONS scores, with their errors. |
| `COMPARE a b` | Scores two runs side by side, by series, unit and horizon, with a's number before b's. |
| `READ run step` | Sends a step's figures again. |
| `KNOWN run` | Sends the latest figure that the run has for each series and period. |
| `FORECASTS run step` | Sends the forecasts that acknowledged a step. |
| `STATUS run`, `HISTORY run`, `RUNS` | Describe a run's current step, each of its steps, and every run. |

A score has the number of forecasts, their mean error (`bias`, forecast less figure), mean absolute
error and root mean square error. `waiting` counts the forecasts that the run has no figure for.

A period's *unit* is `year`, `quarter`, `month`, `week` or `day`, and units sort in that order. A
forecast's *horizon*, `h`, is the number of those from the period that contains its step's date to the
one forecast: 0 for the current one, and negative for an earlier one. In HORIZONS and ERRORS, only the
latest step's forecast counts for each series, period and horizon, and the others are `superseded`.
Rows are sorted by series, unit and horizon, and in ERRORS then by period.

COMPARE first leaves out the forecasts that both runs have from the same ACK, through any chain of
branches. A *pair* is each run's last forecast of one series and period on one date, and only the
latest date's pair counts at each horizon. Both sides are measured against the first and the latest
figures in the releases that both runs have taken in, and a pair with none is `waiting`. `closer`
counts the pairs in which each had the smaller absolute error, and a tie counts for neither. `latest`
reads `final` only if both have finished.

- A name has 1 to 64 of `a-z`, `0-9`, `-`, `_` and `.`. A date is written as 2024-03-31.
- A period is written as 2024, 2024-Q1, 2024-03, 2024-W13 or 2024-03-31.
- A value is within a trillion of 0, with up to six decimal places.
- A line may have 256 bytes, a release 10,000 figures and an ACK 1,000 forecasts. There may be
  100,000 releases and 100,000 runs, and a branch may have steps from 1,000 others. It's all held in
  memory, at about 100 bytes for each figure or forecast, and for each run that a branch has steps
  from. Once memory is three quarters full, writes that add data are refused, and a request may use
  only about a 70th of it. ERRORS needs about 400 bytes for each row that it sends.
- Sending a step takes a few microseconds for each figure in its releases. If those have over four
  figures for each series and period in the whole archive, as when each repeats the whole history, it
  takes about that for each series and period instead.

A new release is refused whole if it has a figure for a period that begins after the release's date,
so projections can't be loaded. The reply is `ERR early`, and names one such series and period. A
period may begin on that very date, and needn't have ended. A year, quarter or month begins on its
first day. Week 1 begins on the Monday on or before 4 January, and each later week seven days after
the last, up to W53 in every year. An early release that's already stored is used like any other.

**A wrong date that passes this check can't be told from a right one.** February's figures are
accepted under 2024-02-10 in mistake for 2024-03-10, and runs then get them a month early. A release
can't be withdrawn, so check the dates before you load.

**Anyone who can connect can remove any run, and there's no undo.** A removed run gets `ERR missing`,
is no longer listed or counted, and leaves its name and its room free. REMOVE works even when memory
is full, unless you've since lowered the limit to barely more than the data takes. The run's branches
stay exactly as they were: they keep the steps and forecasts that they had from it, whose room is
freed when the last of them goes. They also keep its name in `parent=`, though a new run of that name
isn't their parent.

If a request has begun, and you close your sending side or a time limit passes before it's complete,
it changes nothing and gets `ERR incomplete`, after the replies to those before it. The limits are a
minute of silence and five minutes in all. Blank lines and spaces don't begin a request. One that's
cut short by a shutdown gets no reply.

You may be silent for an hour between requests, and go an hour without reading in the middle of a
reply. Other clients don't wait for you, and a shutdown cuts you off within four seconds. A reply
that's cut off never ends in OK, and READ gets a step's figures again.

src/rejection.stet lists the codes of a refused request. If the store can't take a write, the code
is `unsaved` when nothing changed and `unsure` when it may have. Those two, `memory`, `unknown`, `long`
and `incomplete` close the connection, and so does `full` when it's the connection that there's no
room for.

A request that fails for lack of memory gets `ERR memory`, on its own line after any rows that were
already sent. **A write may still have been saved,** so ask for the run's STATUS, or load the release
again. Removing runs frees room. The line can't be delivered in these cases, where the connection just
ends, perhaps in the middle of a row:
- Memory runs out just while the server is waiting for you to read, as it can if you send more requests
  then.
- So little is left that even sending the line fails.
- You've left, you haven't read the earlier rows within an hour, or the server is shutting down.

## What's proved, and what's tested
These rules are proved of the code that carries out a request. Reading the request and writing its
reply are only tested.
- **Confirming.** A write gets no OK, and no figures, until it has been accepted and saved.
- **Loading.** A confirmed release is stored under its date with the figures that were sent, and no
  others. No write changes it, adds to it or removes it.
- **Nothing early.** No write stores a figure under a date before its period's first day. A release is
  refused as early just when it's new and has such a figure, and the refusal names one of those.
  Working out a period's first day is only tested.
- **No looking ahead.** The figures that are picked for a run's step, or looked up for its score,
  were published by that step's date, and no later release affects which they are. A run starts on
  the date that it asked for, and its date never goes back. Figures are picked only for the run and
  step that a request is about, and a score only for the run that it names.
- **The latest figures.** A run starts with every loaded release up to the end of its first day. NEXT
  goes exactly to the next release and takes in any that were loaded behind the run, and FINISH takes
  them all in. A step's figures are all those of its new releases that hadn't been revised by then,
  and no others, so a client that held the latest figures holds them again.
- **Holding back.** A run that hasn't finished takes no step until it has given a forecast.
- **Locked forecasts.** An accepted ACK sets just the forecasts that were sent, and the next step
  locks those. Until a run is removed, no write changes a step that it has received, the forecasts that
  it locked, or its figures, even by loading a release with an earlier date.
- **Branches.** A new branch has exactly its parent's steps, figures and locked forecasts up to the
  branching point, no others, and no forecasts pending. A request for one run leaves every other
  run's place and pending forecasts alone.
- **Removing.** REMOVE is accepted just when there's such a run, and then there's none. Every other run
  keeps all of its steps and forecasts, even those that it had from the removed one. A new run under
  the same name starts with none of the old one's, unless it's branched from a run that has them.
  Freeing the room is only tested.
- **Valid requests are accepted.** Within the limits, the rules let through a new release that isn't
  early, a START or a BRANCH with a new name, an ACK of the current step for periods that the run has
  no figure for, and then NEXT (if there's a later release) or FINISH. The store can still fail to
  save one. Counting the 1,000 runs that a branch may have steps from is only tested.
- **Scores.** Each of a run's forecasts, whether locked, inherited or pending, is counted once: as
  scored if the run has a figure for it, and otherwise as waiting. Its errors go to its own series,
  and are against the first and the latest figures that the run has. `bias` and `mae` are their exact
  means, rounded to six places, and the sum of their squares is exact.
- **Horizons.** For each series, period and horizon, a run's last forecast is scored or waiting, as in
  a score, and its earlier ones are superseded. None is missed or counted twice. HORIZONS sums up just
  the scored ones, and ERRORS lists just those of the series that you name. Working out a unit and a
  horizon is only tested, and so is the subtraction in a row of ERRORS.
- **Fair comparisons.** Each pair that COMPARE counts has a forecast from each of the named runs, of
  the same series and period, made on the same date. There's at most one for a series, period and
  horizon. It's scored just when a release that both runs have taken in has its figure, and both sides'
  errors and `closer` go by the first and the latest of those. Finding the pairs is only tested: that
  none is missed, that they're the last ones, and that just the shared ACKs are left out.
- **Stored runs.** The server serves or changes nothing until the stored runs have passed its check,
  and runs that pass have all that these proofs need of them. So a run keeps its steps and forecasts
  even if it was converted from older data. That the conversion leaves their values alone, and that
  sound data passes, are only tested.

The proofs assume that the store's library works as it says, and that a REMOVE and its outcome are
passed faithfully to and from the task that removes runs. They also assume that some version of this
server wrote the releases, which are neither converted nor checked. Where the server jumps over a
period's revisions, it checks on every jump that no other period was passed.

The proofs don't rule out a panic or a shortage of memory, either of which ends one connection. In
the task that removes runs, either would end the server.

These are only tested:
- Parsing requests, and wording and sending replies, including the order of rows and which code a
  refusal has.
- That a reply has every figure that it should, and what STATUS, HISTORY, FORECASTS and RUNS show.
- The day on which a period begins, for every year, quarter, month and week from year 0 to 9999, and
  for random days.
- That older data with an early release in it opens, and is delivered and scored.
- That older data with branches in it opens unchanged, and that its runs can be removed in any order.
- That a run under a used name gets word for word the replies that it would under a fresh one.
- That removals leave just the steps that some run has. On the built server, fifty trials of 50,000
  forecasts fit in 32 MB if each is removed, and long, deep and large runs can be removed once memory
  is full.
- That swapping the runs in a comparison only swaps the numbers.
- The division and square root in `rmse`.
- That the same release is accepted again, and that a run with steps from 1,000 others can be branched.
- That what's confirmed survives a crash, a power failure or a failing disk, for each kind of write,
  so that a removed run never comes back.
- That a run's replies and refusals are word for word the same whatever is published after its date.
  A client can still learn of later releases through another run, or by trying to load one.
- That a request that's cut short at any byte changes nothing, and gets `incomplete`.
- Races between clients, the time limits, pausing in a reply, and sending a long file before reading
  any reply.
- That dropped requests are logged, and that `load_releases` fails on a release that isn't confirmed.
- The largest requests, and that each gets its reply, `unsaved` or `memory` once memory is full, on the
  built server.
- That START, BRANCH, KNOWN and READ each take under a second on 600 vintages of 9,600 figures.
- That pending forecasts don't slow HISTORY and SCORE on a run of 20,000 steps, and that HORIZONS,
  ERRORS and COMPARE each take under a second on runs of 50,000 forecasts.

Every command is also compared with a plain model on random requests, with values of any size, every
kind of period, and dates from year 0 to 9999.

The forms of names, periods and values are checked at run time, as they're read. Every write is also
checked not to edit or remove a stored release or figure.

The scripts in slow/ take minutes each, so `stet test --scripts` leaves them out. After `stet build`,
run one in an empty folder:
```sh
stet build slow/vintages.stet --dev -o tmp/slow
project=$PWD
(cd "$(mktemp -d)" && PROGRAM="$project/tmp/main" PORT=7401 "$project/tmp/slow")
```

## The code
| In src/ | Job |
|-|-|
| main, talk | Start the server, and handle each connection. |
| protocol, commands, replies, rejection | Parse a request, carry it out, and word its reply. |
| figures | Names, periods and values. |
| archive | The releases, and the unchanging views through which runs read them. Its lemmas are in proofs/archive. |
| runs, lineage | Runs, their steps, how a branch shares its parent's, and which go with a removed run. |
| soundness | Check the stored runs at each start. It's part of runs, and its lemmas are in proofs/soundness. |
| removals | Remove runs in a task that a connection's limit on memory doesn't apply to. |
| scores, accuracy | Match forecasts to figures, and measure the errors. |
| horizons, forecasts | How far ahead each forecast was made, and which ones repeat another. |
| assessments, comparisons | Score one run by horizon, and compare two. |
| state | The stored data, and the rules for every change to it. |

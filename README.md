# Economic Release Replay
This TCP server replays statistics as they became known, so that you can test forecasts without using
figures that were revised later. You load dated *releases*. A *run* starts at any date with what was
known then, and gets each later release once it has acknowledged the last with forecasts. The server
saves each run's place, lets it branch, and scores it against the first and the final figures.

## From building to a score
Build the server in the project's folder, and leave it running.
```sh
stet build
tmp/main --port 7400 --data data
```
Open bash in the same folder, and paste in these two functions. `ask` sends its arguments as the lines
of one request, and prints the reply. `load_releases` loads a file of any size, and fails if a release
wasn't confirmed. You can then mend the file and load it again.
```bash
ask() (
  exec 3<> /dev/tcp/127.0.0.1/7400 || exit 1
  printf '%s\n' "$@" >&3
  sed -E '/^(OK|ERR) /q' <&3
)

load_releases() (
  exec 3<> /dev/tcp/127.0.0.1/7400 || exit 1
  # The reply to this STATUS marks the end, whether or not there's such a run.
  { cat "$1" && printf '\nSTATUS end-of-file\n' || echo unreadable; } >&3 &
  failed=0
  for ((number = 1; ; number++)); do
    read -r reply <&3 || { echo 'the connection ended early' >&2; exit 1; }
    case $reply in
      'OK loaded' | 'OK unchanged') ;;
      'OK step='* | 'ERR missing '*) exit "$failed" ;;
      *) echo "release $number: $reply" >&2; failed=1 ;;
    esac
  done
)
```
Now load the sample's four releases, and forecast the arrivals for February and March. The lines that
begin with `#>` show the replies.
```bash
load_releases samples/island.txt
ask 'START baseline 2024-03-01'
#> arrivals 2024-01 900 2024-02-10
#> cpi 2024-01 101.2 2024-02-10
#> OK step=0 date=2024-03-01 event=start
ask 'NEXT baseline 0'
#> ERR unacknowledged the run's current step has to be acknowledged first
ask 'ACK baseline 0' 'arrivals 2024-02 1030' END
#> OK forecasts=1
ask 'NEXT baseline 0'
#> arrivals 2024-01 950 2024-03-10
#> arrivals 2024-02 1000 2024-03-10
#> cpi 2024-02 101.6 2024-03-10
#> OK step=1 date=2024-03-10 event=release:february
ask 'ACK baseline 1' 'arrivals 2024-03 1160' END
#> OK forecasts=1
ask 'FINISH baseline'
#> OK step=2 date=2024-12-01 event=finish forecasts=0
ask 'SCORE baseline'
#> arrivals first n=2 bias=-5 mae=35 rmse=35.355339
#> arrivals final n=2 bias=25 mae=35 rmse=43.011626
#> OK step=2 date=2024-12-01 event=finish scored=2 waiting=0
```
On average, the forecasts were 5 below the first figures and 25 above the final ones. To try a lower
forecast for March, branch the run and compare the two. The baseline turns out closer to the first
figure, and the branch to the final one.
```bash
ask 'BRANCH cautious baseline 1' > /dev/null
ask 'ACK cautious 1' 'arrivals 2024-03 1120' END
#> OK forecasts=1
ask 'FINISH cautious'
#> OK step=2 date=2024-12-01 event=finish forecasts=0 parent=baseline:1
ask 'COMPARE baseline cautious'
#> arrivals month h=0 first n=1 bias=-40,-80 mae=40,80 rmse=40,80 closer=1,0
#> arrivals month h=0 final n=1 bias=60,20 mae=60,20 rmse=60,20 closer=0,1
#> OK scored=1 waiting=0
ask 'HORIZONS cautious'
#> arrivals month h=-1 first n=1 bias=30 mae=30 rmse=30
#> arrivals month h=-1 final n=1 bias=-10 mae=10 rmse=10
#> arrivals month h=0 first n=1 bias=-80 mae=80 rmse=80
#> arrivals month h=0 final n=1 bias=20 mae=20 rmse=20
#> OK scored=2 waiting=0 superseded=0
ask 'ERRORS cautious arrivals'
#> arrivals 2024-02 h=-1 step=0 date=2024-03-01 forecast=1030 first=30 final=-10
#> arrivals 2024-03 h=0 step=1 date=2024-03-10 forecast=1120 first=-80 final=20
#> OK scored=2 waiting=0 superseded=0
```

## The protocol and its limits
### Requests and replies
A request is a line of words. LOAD and ACK are followed by one or more rows of `SERIES PERIOD VALUE`,
and then `END`. Every line needs its newline, even a file's last, and may have 256 bytes before it. A
reply is any number of rows, and then `OK …` or `ERR CODE explanation`. A figure comes as
`SERIES PERIOD VALUE PUBLISHED`, and replaces any that you hold for that series and period.

- A name has 1 to 64 of `a-z`, `0-9`, `-`, `_` and `.`. A date is written as 2024-03-31.
- A period is written as 2024, 2024-Q1, 2024-03, 2024-W13 or 2024-03-31.
- A value is within a trillion of 0, with up to six decimal places.

| Request | What it does |
|-|-|
| `LOAD date name` | Adds a release, which may correct earlier periods. |
| `START run date` | Starts a run at step 0, and sends what was known at the end of that day. |
| `ACK run step` | Sets the forecasts for the run's current step, in place of any that it had. |
| `NEXT run step` | Locks that step's forecasts, and sends the next release. Asking again gets the same reply. |
| `BRANCH run parent step` | Starts a run with the parent's history up to that step, which it has yet to acknowledge, and sends what was known there. |
| `FINISH run` | Locks the current step's forecasts, ends the run's forecasting, and moves it past the last release. It sends no figures, so READ the new step for those. Send it again to take in releases loaded since. |
| `REMOVE run` | Removes a run at any step, with its steps and forecasts, and replies `OK removed`. |
| `SCORE run` | Scores each series against the `first` figures, and against the `latest` that the run has, which are called `final` once it has finished. |
| `HORIZONS run` | Scores each series, unit and horizon apart, against the same figures as SCORE. |
| `ERRORS run series` | Lists the forecasts of that series that HORIZONS scores, with their errors. |
| `COMPARE a b` | Scores two runs side by side, by series, unit and horizon, with a's number before b's. |
| `READ run step` | Sends a step's figures again. |
| `KNOWN run` | Sends the latest figure that the run has for each series and period. |
| `FORECASTS run step` | Sends the forecasts that acknowledged a step. |
| `STATUS run`, `HISTORY run`, `RUNS` | Describe a run's current step, each of its steps, and every run. |

### Releases
There may be 100,000 releases of up to 10,000 figures. They can be loaded in any order of dates, and
sending one again changes nothing. A file of releases is just a list of LOAD requests.

A new release is refused whole if it has a figure for a period that begins after the release's date,
so projections can't be loaded. A period may begin on that very date, and needn't have ended. A year,
quarter or month begins on its first day. Week 1 begins on the Monday on or before 4 January, and each
later week seven days after the last, up to W53 in every year. An early release that's already stored
is used like any other.

**A wrong date that passes this check can't be told from a right one.** February's figures are
accepted under 2024-02-10 in mistake for 2024-03-10, and runs then get them a month early. A release
can't be withdrawn, so check the dates before you load.

### Runs
There may be 100,000 runs. An ACK may have 1,000 forecasts, and a branch may have steps from 1,000
other runs. A run belongs to no connection, so to resume one, ask for its STATUS or what's KNOWN to it.

**Anyone who can connect can remove any run, and there's no undo.** A removed run gets `ERR missing`,
is no longer listed or counted, and leaves its name and its room free. Its branches stay exactly as
they were. They keep the steps and forecasts that they had from it, whose room is freed when the last
of them goes. They also keep its name in `parent=`, unmarked, though a new run of that name isn't their
parent.

Sending a step takes a few microseconds for each figure in its releases. If those have over four
figures for each series and period in the whole archive, it takes about that for each series and period
instead. That's the case with *vintages*, which are releases that repeat the whole history.

### Scores
A score has the number of forecasts, their mean error (`bias`, forecast less figure), mean absolute
error and root mean square error. `waiting` counts the forecasts that the run has no figure for.

A period's *unit* is `year`, `quarter`, `month`, `week` or `day`, and units sort in that order. A
forecast's *horizon*, `h`, is the number of those from the period that contains its step's date to the
one forecast: 0 for the current one, and negative for an earlier one. In HORIZONS and ERRORS, only the
latest step's forecast counts for each series, period and horizon, and the others are `superseded`.
Rows are sorted by series, unit and horizon, and in ERRORS then by period.

COMPARE first leaves out the forecasts that both runs have from the same ACK, through any chain of
branches. A *pair* is each run's last forecast of one series and period on one date, and only the
latest date's pair counts at each horizon. Both sides are measured against the first and the latest
figures in the releases that both runs have taken in, and a pair with none is `waiting`. `closer`
counts the pairs in which each had the smaller absolute error, and a tie counts for neither. `latest`
reads `final` only if both have finished.

### Refusals
After these codes, nothing has changed and the connection stays open.

| Code | Why |
|-|-|
| `arguments` | A line has the wrong number of words. |
| `bad_name`, `bad_date`, `bad_period`, `bad_value` | A word doesn't have the form given above. |
| `bad_step` | A step isn't a whole number from 0. |
| `empty` | A LOAD or an ACK has no rows. |
| `duplicate` | Two rows have the same series and period. |
| `conflict` | A release with that date and name has other figures. |
| `early` | A period begins after the release's date. The reply names one such series and period. |
| `exists`, `missing` | There's already a run with that name, or there's none. |
| `ahead` | The run hasn't reached that step. |
| `locked` | The next step has been delivered, so those forecasts can't change. |
| `published` | The run already has a figure for a period that you forecast. |
| `unacknowledged` | The current step has to be acknowledged before NEXT or FINISH. |
| `end` | There's no later release. |
| `finished` | The run has finished forecasting. |
| `deep` | The branch would have steps from too many runs. |
| `full` | There would be too many releases or runs. |

After these, the server closes the connection.

| Code | Why |
|-|-|
| `unknown` | There's no such command. |
| `long` | A line is too long, or there are too many rows. |
| `incomplete` | The request was cut short. |
| `full` | There's no room for the connection. |
| `unsaved` | A write couldn't be saved, as when the memory or the disk is full, and nothing changed. |
| `unsure` | A write failed, and may or may not have been saved. |
| `memory` | The request ran out of memory. |

### Connections
**A request is only sure to have been carried out once you've read its OK.** If a connection breaks
before a reply can be sent, the server logs one line saying that `any later requests were dropped`.
So **don't load a file with `cat samples/island.txt > /dev/tcp/127.0.0.1/7400`.** That command
succeeds, but it leaves without reading, and only the first release or two may be loaded. Use
`load_releases`, which reads each reply as soon as its release is saved. A client of your own may send
64 MB before it reads any, or less if the server is short of memory.

If a request has begun, and you close your sending side or a time limit passes before it's complete,
it changes nothing and gets `ERR incomplete`, after the replies to those before it. The limits are a
minute of silence and five minutes in all. Blank lines and spaces don't begin a request. One that's
cut short by a shutdown gets no reply.

You may be silent for an hour between requests, and go an hour without reading in the middle of a
reply, before the connection is closed. Other clients don't wait for you, and a shutdown cuts you off
within four seconds. A reply that's cut off never ends in OK, and READ gets a step's figures again.

### Memory
All the data is held in memory, at about 100 bytes for each figure or forecast, and for each run that a
branch has steps from. The environment variable `STET_MEMORY` sets the limit, as in `STET_MEMORY=2G`.
Without it, the limit is the container's, or else all of the machine's memory.

Once memory is three quarters full, writes that add data are refused, and a request may use only about
a 70th of it. ERRORS needs about 400 bytes for each row that it sends. Removing runs frees room, and
works even then, unless you've since lowered the limit to barely more than the data takes.

A request that fails for lack of memory gets `ERR memory`, on its own line after any rows that were
already sent. **A write may still have been saved,** so ask for the run's STATUS, or load the release
again. The line can't be delivered in these cases, where the connection just ends, perhaps in the
middle of a row:
- Memory runs out just while the server is waiting for you to read, as it can if you send more requests
  then.
- So little is left that even sending the line fails.
- You've left, you haven't read the earlier rows within an hour, or the server is shutting down.

### The server and its data
The server listens on 127.0.0.1 only, has no accounts, and keeps everything in the `--data` folder,
which is `data` by default. SIGTERM stops it cleanly. **Copy the folder only after a clean stop,** since
any other copy may open without its last writes. Data from before REMOVE opens as it is, but an older
build may then refuse it, so copy the folder first if you might go back.

Each time it starts, the server checks that every run has all of its steps, and shares only its first
ones. If not, it logs that the data is damaged, and serves none of it.

| Exit code | Why |
|-|-|
| 0 | It was stopped cleanly. |
| 2 | An option is wrong, or `--port` is missing. |
| 3 | Another server is using the data folder. |
| 4 | The data is damaged. |
| 1 | It failed in some other way, as when the port is taken. |

## What's proved, and what's tested
### What's proved
These rules are proved of the code that carries out a request, between reading it and writing its reply.
- **Confirming.** A write gets no OK, and no figures, until it has been accepted and saved.
- **Loading.** A confirmed release is stored under its date with just the figures that were sent, and no
  write changes or removes it.
- **Nothing early.** No write stores a figure under a date before its period's first day. A release is
  refused as early just when it's new and has such a figure, which the refusal names.
- **No looking ahead.** The figures that are picked for a step or a score were published by the date of
  the step that was asked about, and no later release affects which they are. A run starts on the date
  that it asked for, and its date never goes back.
- **The latest figures.** A run starts with every loaded release up to the end of its first day. NEXT
  goes exactly to the next release and takes in any that were loaded behind the run, and FINISH takes
  them all in. A step's figures are just those of its new releases that hadn't been revised by then, so
  a client that held the latest figures holds them again.
- **Holding back.** A run that hasn't finished takes no step until it has given a forecast.
- **Locked forecasts.** An accepted ACK sets just the forecasts that were sent, and the next step locks
  those. Until a run is removed, no write changes the steps that it has received, their figures or its
  locked forecasts.
- **Branches.** A new branch has exactly its parent's steps, figures and locked forecasts up to the
  branching point, and none pending. A request for one run leaves every other's place and pending
  forecasts alone.
- **Removing.** REMOVE is accepted just when there's such a run, and then there's none. Every other run
  keeps all of its steps and forecasts. A new run of that name has none of the old one's, unless it's
  branched from a run that has them.
- **Valid requests.** Within the limits, the rules let through a new release that isn't early, a START
  or a BRANCH with a new name, an ACK of the current step for periods that the run has no figure for,
  and then NEXT (if there's a later release) or FINISH. The store can still fail to save one.
- **Scores.** Each of a run's forecasts is counted once, as scored if the run has a figure for it, and
  otherwise as waiting. Its errors go to its own series, and are against the first and the latest
  figures that the run has. `bias` and `mae` are their exact means, rounded to six places, and the sum
  of their squares is exact.
- **Horizons.** For each series, period and horizon, a run's last forecast is counted as in a score, and
  its earlier ones as superseded. HORIZONS sums up just the scored ones, and ERRORS lists just those of
  the series that you name.
- **Fair comparisons.** Each pair has a forecast from each named run, of the same series and period,
  made on the same date. At most one counts for a series, period and horizon. It's scored just when a
  release that both runs have taken in has its figure, and both sides go by the first and the latest of
  those.
- **Stored runs.** The server serves nothing until the stored runs have passed its check, and runs that
  pass have all that these proofs need of them, even if they were converted from older data.

### What the proofs assume
The proofs assume that the store's library works as it says, and that a REMOVE and its result are
passed faithfully to and from the task that removes runs. They also assume that some version of this
server wrote the releases, which are neither converted nor checked.

Three things are checked as the server runs: that names, periods and values have the right form, that no
write edits or removes a stored release or figure, and that a jump over a period's revisions passes no
other period.

The proofs don't rule out a panic or a shortage of memory, either of which ends one connection. In
the task that removes runs, either would end the server.

### What's only tested
Every command is compared with a plain model on random requests, with values of any size, every kind of
period, and dates from year 0 to 9999. That and the other tests are the only check on the following.
- **Requests and replies.** Tests cover parsing, wording, the order of rows, which code a refusal has,
  that a reply has every figure that it should, and what STATUS, HISTORY, FORECASTS and RUNS show.
- **Dates and arithmetic.** They cover a period's first day (for every year, quarter, month and week,
  and for random days), its unit and its horizon, the subtraction in a row of ERRORS, and the division
  and square root in `rmse`.
- **Finding COMPARE's pairs.** None is missed, they're the last ones, just the shared ACKs are left out,
  and swapping the runs only swaps the numbers.
- **Accepting requests.** The same release is accepted again, and the 1,000 runs that a branch may have
  steps from are counted rightly.
- **Giving nothing away.** A run's replies and refusals are word for word the same whatever is
  published after its date. A client can still learn of later releases through another run, or by
  trying to load one.
- **Names and room.** A run under a used name gets the replies that it would under a fresh one.
  Removals leave just the steps that some run has, so fifty trials of 50,000 forecasts fit in 32 MB if
  each is removed.
- **Stored data.** Each kind of confirmed write survives a crash, a power failure or a failing disk.
  Sound data passes the check at the start. Older data with branches or an early release opens
  unchanged, and its runs can be scored and removed. The exit codes are as given above.
- **Connections.** Tests cover races between clients, the time limits, pauses, long files, requests
  that are cut short at any byte, the logging of dropped requests, `load_releases` and this page's
  example.
- **Size and memory.** The largest requests work on the built server. Once memory is full, each gets
  its reply, `unsaved` or `memory`, and long, deep and large runs can be removed.
- **Speed.** START, BRANCH, KNOWN and READ each take under a second on 600 vintages of 9,600 figures,
  and so do HORIZONS, ERRORS and COMPARE on runs of 50,000 forecasts. Pending forecasts don't slow
  HISTORY and SCORE on a run of 20,000 steps.

## The code
NOTES.md has the rules that must always hold, and some finer points that this page leaves out.

| In src/ | Job |
|-|-|
| main, talk | Start the server, and read each connection's requests. |
| wire, endings | Set a connection's limits and write to it, and end it. |
| protocol, commands, replies, rejection | Parse a request, carry it out, and word its reply or refusal. |
| figures | Define names, periods and values. |
| archive | Keep the releases, which runs read through unchanging views. Its part archive/revisions is the quick way through vintages. |
| runs | Keep the runs and their steps. Its parts in runs/ remove a run, check the stored runs at each start, and define the terms for claims. |
| lineage | Say which run stores each step of a branch. |
| removals | Remove runs in a task that a connection's limit on memory doesn't apply to. |
| outcomes, accuracy | Find the figures that every report measures against, and sum up the errors. |
| horizons, forecasts | Say how far ahead each forecast was made, and which ones repeat another. |
| scores, assessments, comparisons | Score one run by series or by horizon, and compare two. |
| state | Define the stored data, and the rules for every change to it. |
| proofs/ | Hold the lemmas for the archive and for the check of stored runs. |

| Tests | What they cover |
|-|-|
| src/*.tests | Each tests its own module, apart from model.tests, which is the plain model. |
| src/scenes/ | Each runs the whole server on one subject, with a simulated network, disk and clock. They share client.tests and fixtures.tests. |
| test/, slow/ | Each script runs the built server on one subject. They share the harnesses and fixtures in test/. |

`stet prove` proves the claims, and `stet test --scripts` runs all the tests but those in slow/, which
take minutes each. After `stet build`, run one of those in an empty folder:
```sh
stet build slow/vintages.stet --dev -o tmp/slow
project=$PWD
(cd "$(mktemp -d)" && PROGRAM="$project/tmp/main" PORT=7401 "$project/tmp/slow")
```

# Economic Release Replay
A TCP server that replays statistics as they became known, so that forecasts can be tested without
figures that were revised later. You load dated *releases*. A *run* starts at any date with what was
known then, and gets each later release once it has acknowledged the last with forecasts. The server
saves each run's place, lets it branch, and scores it against the first and the final figures.

## Running it
```sh
stet build
tmp/main --port 7400 --data data
```
It listens on 127.0.0.1 only, has no accounts, and keeps everything in the `--data` folder. SIGTERM
stops it cleanly. A file of releases is just a list of requests, so any TCP client can load one. In
bash, this loads the four in the sample:
```sh
exec 3<> /dev/tcp/127.0.0.1/7400
cat samples/island.txt >&3
head -n 4 <&3
```
Here is a run on those releases. The lines after `>` are the client's.
```text
> START baseline 2024-03-01
arrivals 2024-01 900 2024-02-10
cpi 2024-01 101.2 2024-02-10
OK step=0 date=2024-03-01 event=start
> NEXT baseline 0
ERR unacknowledged the run's current step has to be acknowledged first
> ACK baseline 0
> arrivals 2024-02 1030
> END
OK forecasts=1
> NEXT baseline 0
arrivals 2024-01 950 2024-03-10
arrivals 2024-02 1000 2024-03-10
cpi 2024-02 101.6 2024-03-10
OK step=1 date=2024-03-10 event=release:february
> ACK baseline 1
> arrivals 2024-03 1160
> END
OK forecasts=1
> FINISH baseline
OK step=2 date=2024-12-01 event=finish forecasts=0
> SCORE baseline
arrivals first n=2 bias=-5 mae=35 rmse=35.355339
arrivals final n=2 bias=25 mae=35 rmse=43.011626
OK step=2 date=2024-12-01 event=finish scored=2 waiting=0
> BRANCH cautious baseline 1
cpi 2024-01 101.2 2024-02-10
arrivals 2024-01 950 2024-03-10
arrivals 2024-02 1000 2024-03-10
cpi 2024-02 101.6 2024-03-10
OK step=1 date=2024-03-10 event=release:february
```

## The protocol
A request is a line of words. LOAD and ACK are followed by one or more rows of `SERIES PERIOD VALUE`,
and then `END`. A reply is any number of rows, and then `OK …` or `ERR CODE explanation`. A figure
comes as `SERIES PERIOD VALUE PUBLISHED`, and replaces any that you hold for that series and period.
A run belongs to no connection, so to resume one, ask for its STATUS or what's KNOWN to it.

| Request | What it does |
|-|-|
| `LOAD date name` | Adds a release, which may correct earlier periods. Releases can be loaded in any order of dates, and sending one again changes nothing. |
| `START run date` | Starts a run at step 0, and sends what was known at the end of that day. |
| `ACK run step` | Sets the forecasts for the run's current step, in place of any that it had. |
| `NEXT run step` | Locks that step's forecasts, and sends the next release. Asking again gets the same reply. |
| `BRANCH run parent step` | Starts a run with the parent's history up to that step, which it has yet to acknowledge, and sends what was known there. |
| `FINISH run` | Locks the current step's forecasts, ends the run's forecasting, and moves it past the last release. Send it again to take in releases loaded since. |
| `SCORE run` | Scores each series against the `first` figures, and against the `latest` that the run has, which are called `final` once it has finished. |
| `READ run step` | Sends a step's figures again. |
| `KNOWN run` | Sends the latest figure that the run has for each series and period. |
| `FORECASTS run step` | Sends the forecasts that acknowledged a step. |
| `STATUS run`, `HISTORY run`, `RUNS` | Describe a run's current step, each of its steps, and every run. |

A score has the number of forecasts, their mean error (`bias`, forecast less figure), mean absolute
error and root mean square error. `waiting` counts the forecasts that the run has no figure for.

- A name has 1 to 64 of `a-z`, `0-9`, `-`, `_` and `.`. A date is written as 2024-03-31.
- A period is written as 2024, 2024-Q1, 2024-03, 2024-W13 or 2024-03-31.
- A value is within a trillion of 0, with up to six decimal places.
- A line may have 256 bytes, a release 10,000 figures and an ACK 1,000 forecasts. There may be
  100,000 releases and 100,000 runs, and a branch may have steps from 1,000 others. It's all held in
  memory, at about 100 bytes for each figure or forecast.

src/rejection.stet lists the codes of a refused request. If the store can't take a write, the code
is `unsaved` when nothing changed and `unsure` when it may have. Those two, `unknown` and `long`
close the connection.

## What's proved, and what's tested
These are proved, assuming that the store's library works as it says:
- **No looking ahead.** The figures that are picked for a run's step, or looked up for its score,
  were published by the date of a step that it has received. A run starts on the date that it asked
  for, and its date never goes back.
- **Holding back.** A run that hasn't finished takes no step until it has given a forecast. Stepping
  forward, unlike finishing, goes no further than the next release.
- **Locked forecasts.** No write changes a step that a run has received, or the forecasts that it
  gave for the step before.
- **Branches.** A new branch has exactly its parent's steps and locked forecasts up to the branching
  point, and no others.
- A release is never changed or removed once it's loaded. That's also checked on every write.

The rest is only tested: reading requests and wording replies, that a step has every figure that it
should and only the latest ones, which figures count as first and final, and a score's arithmetic.
Those are compared with a plain model on random requests. Other tests race clients against each
other, crash the server and fail its disk in mid-write, and send the built server the largest
requests. The forms of names, periods and values are checked at run time, as they're read.

## The code
| In src/ | Job |
|-|-|
| main, talk | Start the server, and handle each connection. |
| protocol, commands, replies, rejection | Parse a request, carry it out, and word its reply. |
| figures | Names, periods and values. |
| archive | The releases, and the unchanging views through which runs read them. |
| runs, lineage | Runs, their steps, and how a branch shares its parent's. |
| scores, accuracy | Match forecasts to figures, and measure the errors. |
| state | The stored data, and the rules for every change to it. |

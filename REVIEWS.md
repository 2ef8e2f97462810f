# Reviews

## 2027-01-08, at 47a11e6
I found one bug, which is slowness on a large archive. I saw no wrong figure or score, and no
confirmed write was lost in a crash.

### Bug: START and BRANCH take minutes when each release repeats the whole history
- **Input.** Load one release a day from 2000-01-01, for 2,400 days. Each is a whole vintage, as
  real-time datasets are published: the series s0 to s39 for each month from 1980-01 to 1999-12, or
  9,600 rows, with the release's number as the value. That's within the limits, and takes 0.8 GB. Send
  `START a 2006-07-26`, acknowledge step 0, and send `NEXT a 0` and `BRANCH b a 1`.
- **The right answer.** Each of those three replies has 9,600 figures, so each should take seconds at
  most. Starting at any date and branching are the spec's main jobs, and are done for every trial.
- **What it did.** NEXT took 0.07 s, but START took 107 s and BRANCH 103 s. START took 97 s with nothing
  else running. With 600 vintages, which is fifty years of monthly ones, each took over 20 s.

### For the owner to decide
README.md or NOTES.md already names all but the last two. I tried each, and each could hurt a user.
The short cases are on samples/island.txt.
1. **Peeking leaves no trace.** Branch `a` at its current step, step the branch ahead and REMOVE it.
   Then ACK `a` with the figure that the branch got. `a` scores `mae=0`, and RUNS no longer shows that
   there was a branch. Should stepping a branch lock its parent's forecasts?
2. **A reused name isn't noticed.** If someone removes `a` and starts it again at 2024-12-31, a client
   that was at 2024-02-01 gets December's figures from `KNOWN a`. A REMOVE that's sent again removes
   the new run, and anyone who can connect can send one.
3. **`parent=` can name the wrong run.** After `BRANCH b a 1`, `REMOVE a` and `BRANCH a b 1`, RUNS shows
   each as the other's parent. This is the open question in NOTES.md.
4. **A mistake in a release is permanent.** February's arrivals, loaded under 2024-02-11, reach a run
   on 2024-02-15. Loaded as 10000 and corrected to 1000 that same day, they give a forecast of 1000
   `first … bias=-9000`. Should there be a way to withdraw a release?
5. **A release that's loaded behind a run can be forecast.** A run at 2024-03-01 forecast a figure that
   had just been loaded under 2024-02-20, and scored `mae=0` for it.
6. **A refused ACK doesn't stop the NEXT behind it.** After a correction was refused as `bad_value`,
   NEXT locked the earlier forecast.
7. **Removed runs count toward a branch's 1,000.** If you step, branch and remove the parent over and
   over, the 1,001st BRANCH gets `ERR deep`, while RUNS lists one run.
8. **With memory full, ERRORS can close the connection with no ERR line.** It did for 20,100 rows under
   `STET_MEMORY=64M`. Writes get `ERR unsaved`, which doesn't say that removing a run would help.
9. **Removing many branches of one run is slow.** With 100 at each of 500 steps, removing all 50,000
   took 7 minutes, against 33 s for as many unrelated runs. That's about 8 ms for each, well within
   the ticket's second, so I haven't called it a bug.
10. **A data file that's cut short after a kill opens without its last writes,** so a removed run came
    back. Only the log says that anything was dropped. After a clean stop, the same damage is refused.
    So copy the folder only once SIGTERM has stopped the server.

### What else I tried, on the built server
- 315,000 random requests of every kind, against a model that I wrote in Python, with kills, reused
  names, late releases, ties, extreme values, and years from 2 to 9999. In 60 of the 210 sessions, the
  build from before REMOVE wrote the first third of the data. Every row and code agreed.
- Twelve clients at once, half of them racing for three names, through 30 kills.
- SIGKILL and SIGTERM during the removal of a run of 30,000 steps. Its branch was unchanged.
- Filling 64 MB, restarting, removing every run and filling it again. Nearly all the room came back.
  Older data with 890,000 steps opened under that limit too.
- CRLF, tabs, a byte order mark, odd numbers, huge steps, a missing END, commands among rows, an HTTP
  request, and 60 MB of requests sent before any reply was read.
- A second server on the same folder, and a folder that's reached through a link or replaced in use.

## 2027-01-08, a second review, at 2807edd
The code is as it was for the review above, so its bug is still open. I looked where it didn't: at the
limits, slow and careless clients, a failing disk and the oldest data. I found one small bug. I saw no
wrong figure or score for what had been loaded, and no confirmed write was lost.

### Bug: with little memory, and that full, a very deep branch can't be removed
- **Input.** Start the server with `STET_MEMORY=32M`, and load 1,000 daily releases of one figure. Start
  a run before them, and give every run of this chain a name of 64 characters. Then, 999 times: ACK one
  forecast, send NEXT, branch at the new step, remove the parent and go on with the branch. Take one
  more step. Start other runs, each with an ACK of 1,000 forecasts, until a write gets `ERR unsaved`,
  which takes about 240. On a new connection, REMOVE the last branch.
- **The right answer.** `OK removed`, since README.md says "REMOVE works even when memory is full".
- **What it did.** It reset the connection with no reply, and the run was still there. It did the same
  after a restart, and worked once three of the other runs had been removed.
- **How far it goes.** Few users will meet it. It didn't happen under 48 MB or 64 MB, nor under 32 MB
  with names of 20 characters. Under 16 MB, those were enough.

### More on the slow START and BRANCH
KNOWN, and READ of a FINISH step, are slow on the same archive. With 600 vintages, each took 11 s to
send 9,600 rows.

### For the owner to decide
These follow the ten above. Neither README.md nor NOTES.md names the first two.

11. **A file that's sent without reading the replies is only partly loaded.** In bash,
    `cat samples/island.txt > /dev/tcp/127.0.0.1/7400` succeeds, but loaded just two of the four
    releases each time, and the log says nothing. Files of 100 and 5,000 also stopped at two. A forecast
    of 1030 for February's arrivals then scores `final … bias=30`, and not -10. I haven't called it a
    bug, since the rest were never confirmed and README.md's way works. But it says that "any TCP
    client" will do, and no request lists the releases. Should it warn of this, or should there be one?
12. **A client that reads a long reply slowly is cut off.** START's 300,000 rows ended in a reset when
    the client paused for 70 s, or read 20 rows a second. A pause of 50 s, or 100 rows a second, was
    fine. The run has started, so `READ run 0` is the way to get them again.
13. **With memory full, item 8 isn't only about ERRORS or very long replies.** Under
    `STET_MEMORY=128M`, KNOWN and READ were reset at a release of 10,000 figures. So was a LOAD of one,
    with no `ERR unsaved`. Under 32 MB, so were RUNS and a HORIZONS of 1,000 forecasts. Under 1 GB, all
    were answered.

### What else I tried, on the built server
- Data from two builds older than the last review's (2af3cde and 0b79647), with kills as it was first
  opened. Its runs read the same, and went on doing so as the others were removed in random order.
- Four clients writing and removing, through 40 kills and stops timed to fall in a rewrite of the log.
- A limit on file size that made writes fail. Reads and REMOVE worked, and writes did once it was lifted.
- Flipping bits in the data files, and emptying or deleting each. The server had all the data, or exited
  with 4.
- Filling memory with releases of several shapes, and starting again under the same limit.
- The limits of 100,000 releases and runs. Each report on 99,999 steps from 1,000 runs took under 1 s.
- Runs of 9 million forecasts, with nine reports at once, a REMOVE among them, and another client's
  writes, which waited under 0.1 s. The slowest report on its own was a COMPARE of 13 s.
- 1,505 clients stepping at once, which is all that the server took on this machine. It takes 4 under
  64 MB. The next gets `ERR full`.
- SIGTERM, a half-close and a bad line in a long file of releases, and a reply sent back as requests.
- Lines of 255 to 257 bytes, other spellings of dates, and unusual spaces.

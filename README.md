# Keep the Interesting Requests

Storing every debug record costs too much, but nobody knows which ones matter until a request ends.
This server is a sampling collector that waits to find out. Your services send it their records over
TCP, and it holds them in memory until it sees how each request ends. It keeps every request that it
knows by then to have failed or to be rare, favors slow requests, and samples the rest to fit a
budget. Each kept request says why it was kept and at what rate, so the server can also estimate your
totals.

## Try it
Build the server and start it. It keeps its data in a folder named `data`, and Ctrl-C stops it.

    stet build
    tmp/main --listen 127.0.0.1:7411

There's no sign-in, so listen only where every caller may read, write and delete everything.

In a second terminal, run these lines in bash. They send a request that fails, and then read it back.

    exec 3<>/dev/tcp/127.0.0.1/7411
    echo 'LOG r1 debug opening cart' >&3
    echo 'END r1 /cart error 12' >&3
    echo 'GET 1' >&3
    echo 'TOTALS' >&3
    head -n 7 <&3

On a new server you get these replies, apart from the time:

    OK waiting
    OK kept 1
    OK 3
    1 id=r1 reason=error rate=1/1 records=2 failed=true endpoint=/cart ms=12 at=2027-01-06T07:00:00.000Z
    1 LOG debug opening cart
    2 END /cart error 12
    OK requests=1 failures=1 records=2 samples=1

The first record waited in memory. The second ended the request with an error after 12 ms, so the
server kept the whole request, as number 1. `GET 1` gave its summary and its two records, and
`TOTALS` estimated the traffic so far.

## Sending records
A service gives each request an id. It sends a `LOG` line for each record, and an `END` line when the
request is over:

    LOG id level message
    END id endpoint status ms

The level is `debug`, `info`, `warn` or `error`, and the status is `ok` or `error`. An endpoint
should be a route, such as `/cart`, and shouldn't contain ids. Each line gets one reply, in order,
which is `OK waiting`, `OK kept number`, `OK dropped` or an [error](#the-protocol). A service can
send many lines without waiting, and should read the replies as they come.

**A message can't have a line break, so a service must replace or escape any.** Otherwise the next
line is read as a command, and one that says `DELETE 1` is obeyed.

## What's kept
A request is decided once, on the records that have arrived by then. The first reason that applies
is the one that's shown. The options' defaults are in parentheses.

| Reason | The request | Its chance |
|-|-|-|
| `error` | had logged an error, or ended with one | always kept |
| `rare` | is among its endpoint's first `--rare` (5) in this minute and the last | always kept |
| `slow` | took `--slow` (1s) or longer | favored |
| `timed_out` | hadn't ended `--hold` (1m) after its first record | favored |
| `shutdown` | was waiting when the server was stopped | favored |
| `evicted` | was the oldest when the waiting records went over `--memory-kb` (65536) | ordinary |
| `ordinary` | is any other | ordinary |

`--budget` (1000) is the number of records to keep each second. What's always kept is paid for first,
and is kept even over the budget. Favored requests have first call on half of the rest, and ordinary
ones get what's left. A request that had one chance in n shows `rate=1/n`, and counts n times in the
estimates.

A record that arrives within `--grace` (30s) of the decision follows it. Kept requests stay in the
folder `--data` (data) for `--retention` (168h), and then they expire.

**A failure or a rarity can be dropped if it's decided before it shows itself.** If `LIST` shows the
reasons `evicted` or `timed_out`, raise `--memory-kb` or `--hold`. [Early decisions and late
records](#early-decisions-and-late-records) explains why.

## Looking into an outage
The figures in this section are only an illustration. Say that you're paged at 07:20. First see
**what's failing now**:

    BREAKDOWN endpoint from=-5m failed=true
    OK 2
    /cart requests=3 failures=3 records=12 samples=3 p50=14 p95=31 p99=31
    /pay requests=412 failures=412 records=2060 samples=412 p50=5010 p95=5030 p99=5090

It's `/pay`. Find out **since when**, and use `hour` in place of `minute` to look further back:

    BREAKDOWN minute endpoint=/pay from=-30m
    OK 31
    …
    2027-01-06T07:11:00.000Z requests=604 failures=0 records=3020 samples=151 p50=82 p95=140 p99=210
    2027-01-06T07:12:00.000Z requests=598 failures=77 records=2990 samples=208 p50=95 p95=5010 p99=5030
    …

See **how slow** the requests that still succeed have been since then:

    ESTIMATE endpoint=/pay failed=false from=2027-01-06T07:12:00Z
    OK requests=4170 failures=0 records=20850 samples=1050 p50=97 p95=2310 p99=4480

Then list **the newest failures**, and read one's records with `GET 90412`:

    SEARCH endpoint=/pay failed=true
    OK 100
    90412 id=r77 reason=error rate=1/1 records=5 failed=true endpoint=/pay ms=5012 at=2027-01-06T07:19:59.871Z
    …

Requests that hang have no endpoint or duration yet, so look for them with `SEARCH endpoint=-`. If a
request has logged a secret, `DELETE` with its number [removes it](#deleting-a-request).

**`at` is when a request was decided,** and not when it began. That's usually when its `END` came.
One that hangs only shows up after `--hold`, and keeps that `at` even if it ends much later.

**An estimate from few samples is rough.** `samples` is how many stored requests it rests on. Five
that were kept at 1/200 give `requests=1000`, which could be out by half, and their p99 is just the
slowest of the five. A minute or an endpoint with light traffic may have no samples at all.

## What's proved and what's only tested
Stet's compiler proves the rules below for every input, except where a line says otherwise. **The
proofs cover what happens to the stored tables once a command has been read. Reading commands and
options, handing them on and writing replies are only tested, and so is what survives a crash, a
power loss or a full or failing disk.** The proofs are about changes that finish, since one that
panics saves nothing. They assume that Stet's store works as it says, and that the data began as an
empty folder and was only written by this program.

**Counts and limits**
- The count of records received equals those of kept, dropped and waiting records.
- A record is counted unless it's refused as busy, which only happens when `--max-requests` are
  waiting or in their grace period. No record takes the server over that limit, or takes the bytes
  charged for waiting records over `--memory-kb`.
- It's checked on every change, and not proved, that the waiting and kept counts match the records
  that are held, stored or have been removed.
- It's only tested that nothing but a crash or a bad disk makes records `lost`, and that a
  server comes down to a lowered `--max-requests`.

**Keeping and sampling**
- A request that's known to have failed, or to be rare, when it's decided is kept.
  Rarity depends on the limit of 10,000 endpoints, and goes by their SHA-256 digests.
- A kept request has all its waiting records, in order. Until it expires or is deleted, it has the
  same id, time, reason and rate, and none of its records is altered, moved or removed.
- The rate that a kept request shows is the chance that it really had. For a given forecast of
  traffic, nothing is dropped if it all fits the budget, and otherwise the samples' expected cost
  fits their share. A favored request's chance is never worse than an ordinary one's.
- It's only tested which of the sampled reasons a request gets, which request is evicted, that none
  times out early, that quiet endpoints are forgotten when they're due, and that what's kept comes
  close to the budget.

**Late records**
- A request that's decided before its `END` stays *open* for `--linger`, unless it's closed sooner by
  its `END`, by expiry or to make room. The one that's closed to make room is the earliest decided of
  those past their grace period.
- Within a grace period, or while its request is open, a record follows the decision and adds no
  request to the totals. No change to the data shortens a grace period.
- It's only tested that no more requests are closed to make room than are needed.

**Expiry and deletion**
- A request doesn't expire before it's `--retention` old, or in its grace period.
- No batch of expiry passes over a request that's older than both `--retention` and `--grace`, unless
  it's in its grace period or a jump of the clock has paused expiry.
- A deletion succeeds just when a stored request has that number. That request leaves the archive and
  the totals, the other requests and `STATS` don't change, and the number isn't given again.
- It's only tested that expiry runs to the end, that it and the timeouts come when they're due, and
  that a jump of the clock pauses it. On a busy server they can be late.
- It's only tested that no reply shows a deleted request, that `FIND` still finds the others, and
  that its records are removed and then erased from the files.

**Totals and questions**
- The totals that `TOTALS` and `ENDPOINTS` read are the sums over the stored requests, each weighted
  by its rate.
- A question changes nothing that's stored. Within each part of the archive that's in order of time,
  looking up `from` and `to` finds just the requests between them.
- The rest of a question is only tested: its filters, pages, sums, groups and percentiles, that its
  estimates are from one moment, and that records are still accepted meanwhile.
- It's only tested that a request's `failed`, endpoint and duration match all of its records, and
  that the estimates come close to the real traffic.

`stet prove --list-claims` prints every claim in its exact form, with some finer ones that are left
out here. [The code](#the-code) says what the tests do.

## The fine print
### The protocol
A command is a line of UTF-8, of up to 16,384 bytes, with one space between words. An id (up to 128
bytes) and an endpoint (256) are printable ASCII. One connection has reached 170,000 records a second.

| Command | Meaning |
|-|-|
| `LOG id level message` | A record. |
| `END id endpoint status ms` | The record that ends a request. |
| `LIST [after]` | The kept requests, by number. |
| `FIND id [after]` | The kept requests that have this id. |
| `GET number [after]` | A kept request, and then its records. |
| `TOTALS` | The estimated traffic that the stored requests stand for, and how many those are. It falls as they expire or are deleted. |
| `ENDPOINTS [after]` | The same for each endpoint. `-` means that none is known, whether a request hasn't ended or its `END` said `-`. |
| `STATS` | Exact counts of records, for all time. `lost` is the part of `dropped` that a crash took, or that a shutdown couldn't save. |
| `DELETE number` | Removes a kept request and all of its records. The reply is `OK deleted`. |
| `SEARCH [filters]` | The requests that match, as in `LIST`, but highest number first. |
| `ESTIMATE [filters]` | `TOTALS` for the matches, and then `p50`, `p95` and `p99` if any has ended. |
| `BREAKDOWN endpoint\|minute\|hour [filters]` | The same for each group that has a match, in order of its key. Minutes and hours go by `at`, in UTC. |

A record that gets `OK kept` is on disk by then, unless its request has been deleted, but waiting
records are only in memory. A listing is `OK n` and then n lines, with at most 100 items. For the
next page, pass the first word of the last item as `after`, even if that has since gone. Split
replies only at `\n`, since a message comes back as it was sent, with any carriage return or other
control character.

| Error | Meaning |
|-|-|
| `ERR busy` | There are too many requests to start another. Send the record again later. |
| `ERR down` | The disk or memory is full or failing, and nothing was saved. |
| `ERR unsure` | The record or the deletion may have been saved. The same goes for one that gets no reply. |
| `ERR missing` | No stored request has that number. |
| `ERR invalid`, `ERR too_long` | The line was skipped, and marks nothing as failed. |
| `ERR unknown` | The line isn't a command, and the connection is closed. |

### Questions
`SEARCH`, `ESTIMATE` and `BREAKDOWN` take these filters, in any order and each at most once. A request
matches if its `LIST` line passes them all, so late records count.

| Filter | The request |
|-|-|
| `from=TIME`, `to=TIME` | has an `at` that's at or after `from`, and before `to` |
| `endpoint=E` | has just that endpoint, where `-` is as in `ENDPOINTS` |
| `failed=true`, `failed=false` | has failed, or hasn't |
| `reason=R` | was kept for that reason |
| `min_ms=N` | has ended, and took at least N ms |

A TIME is `2027-01-06T07:00:00Z`, with or without `.000`, or a time ago: `-90s`, `-15m` or `-2h`. For
a listing's next page, add `after=` and the last item's first word, anywhere among the filters.

A request that was kept at 1/n weighs n. p95 is the least duration such that the ended matches which
took no longer have 95% of their weight, rounded up to three significant digits. All the estimates in
one reply are from the same moment.

A question reads only its stretch of time, at about two million requests a second on an idle server,
and a `SEARCH` stops when its page is full. So on a large archive, give a `from=`. Other connections
are answered meanwhile, but later lines on the same one wait, so don't ask on a service's connection.

### Early decisions and late records
A request that times out, is evicted or is waiting at a shutdown is sampled, unless it has already
logged an error. If it's dropped, so is an error or an end that follows while it's open or in its grace
period, and so is an error that follows a dropped request's `END`. In heavy traffic with too little
`--memory-kb`, that can be nearly every failure. The estimates still count them, by the weights of the
few that were kept.

A request that's decided before its `END` is *open*: its records follow the decision however long it
has been silent, through any restart or crash. It's open until its `END`, which starts a fresh grace
period, or until `--linger` (1h) after the decision. Records don't extend that, and it never shortens
a grace period. Set `--linger` above your longest requests, or each is counted more than once.

A record that comes after the grace period starts a new request, unless its request is still open.
Late records count toward the budget, but there's no limit on how many a kept request can have.

A request never expires in its grace period. Being open doesn't put its expiry off, and a request
that expires is closed.

### Memory and disk
With the defaults the server needs 1,581 MB of memory for the worst case, and won't start with less.
It usually uses far less.

At most `--max-requests` (1000000) may be waiting, open or in their grace period. If a new request
has no other room, the earliest decided of the open ones that are past their grace period is closed,
and its id will start a new request. While 10,000 endpoints have been seen in this minute and the
last, a further one isn't rare.

Keeping the largest request holds up every caller, for about 3 seconds at the defaults and 15 at the
largest `--memory-kb`.

**The store holds up to 350 MB of the disk in reserve, so records get `ERR down` before the disk is
full.**

### Deleting a request
Once `DELETE` has been answered `OK deleted`, readers see the request as they would one that has
expired, even after a crash. `STATS` doesn't change, and the number isn't given again. If the id has
been used for other requests, `FIND` lists those, and each takes a `DELETE` of its own. After
`ERR unsure`, send it again.

A request can be deleted as soon as it's kept, so you needn't wait for its end or its grace period.
Its late records still get `OK kept number` and count as kept, but they're deleted as they arrive,
and never stored.

**The deleted text can stay in the data folder's files for up to a day,** if the server keeps running
and its disk has room. The records are removed in the background, at about 300,000 a second, and are
erased when the store next rewrites its files: every eight hours, and a minute after a start. So to
erase them sooner, give the removal a few seconds and restart the server. For the request's id, that
day starts once its grace period and any linger are over. Its endpoint goes with its records, unless
another request has it, though a SHA-256 digest of that can stay for the day. Nothing is erased from
a stopped server's folder, from your backups, or from disk blocks that the files no longer use.

### A wrong clock
**When the clock jumps forward by more than an hour while the server runs, no stored request expires
for the next ten minutes of real time,** and the server says so on standard error. After that, expiry
goes by the clock as it then stands. Holds, grace periods, lingers and `DELETE` aren't held up.

**The clock is trusted at a start,** so put it right before you restart the server.

A request that was kept while the clock was fast stays until its own `at` is `--retention` old, or
until you delete it. The others still expire in their own time.

### Stopping
SIGTERM or Ctrl-C decides the waiting requests, and stores those that are kept. With memory full, that
takes as long as keeping the largest request, so have a supervisor allow for it. SIGHUP is ignored, so
the server outlives its terminal.

A shutdown works on a nearly full disk too, where records get `ERR down`. It then saves one request
at a time, which can take a minute with memory full of small ones. **It leaves the last 24 MB of the
disk's room, or half of it if that's less.** The room is the free space and the store's reserve in
`store/room`.

Requests go oldest first, and each has to fit by its charge against `--memory-kb`: its text, about
256 bytes for each record, and 512 more. The first 512 KB are always tried. One that doesn't fit is
passed over, and is never stored in part. If any are left, the server says `couldn't store N waiting
records` on standard error and exits with 1, and the next start counts them as `lost`.

### Upgrading
The first start on an earlier version's folder can need a few MB of free disk, and that version may
not start on the folder afterward. If the data is from before there were questions, the server reads
its requests once before it listens, which takes about a second for each million.

## The code
Start at src/collector.stet. NOTES.md has the rules that must always hold, and the finer ones.

| In src/ | What it does |
|-|-|
| `collector` | It takes a record from `waiting`, through `rarity` and `sampler`, to `decisions` and `archive`. |
| `archive`, archive/ | They store the kept requests. The top of archive.stet explains gaps, holes, setbacks and runs. |
| `state`, `changes` | The first has the rules for every change. The second makes those that are allowed on a full disk. |
| `talk`, `protocol`, `replies` | They serve a connection, read its lines and write the replies. |
| `questions`, `scans` | They work out a question's answer, and read the archive for it a batch at a time. |
| `housekeeping` | It times requests out, and clears old data. |
| `expiry`, `clock_watch` | They decide which requests have expired, and notice a jump of the clock. |
| `main`, `startup`, `shutdown` | They start and stop the server. `disk_allowance` limits what a shutdown writes. |

`stet prove --thorough` proves the claims, and `stet test --thorough --scripts` runs these tests:
- src/scenes runs the real server on a simulated network, disk and clock, with a file for each
  subject.
- src/model.tests checks every decision and count against a plain model, and src/question_model.tests
  is a model for the questions. The other .tests files in src test the module of the same name.
- test/run.stet fills every limit of the built server at once, at small settings, in the memory that
  it asks for. test/questions.stet asks 60 costly questions at once during traffic. test/deletes.stet
  deletes a request of 200,001 records, and 10,000 small ones from 50 connections.

The tests' nearly full disks are simulated, and 30 MB at most. Disks of 200 and 500 MB were tried by
hand, with a tracer that faked their size. Questions were timed by hand, on three million requests.
The share of memory for a week's archive comes from the store's manual, and wasn't measured.

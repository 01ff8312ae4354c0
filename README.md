# Keep the Interesting Requests

A sampling collector. Services stream their debug records to it over TCP, and it holds them in
memory until it sees how each request ends. It keeps every request that it knows by then to have
failed or to be rare, favors slow requests, and samples the rest to fit a budget. Each kept request
says why it was kept and at what rate, so the traffic's totals can be estimated.

    stet build
    tmp/main --listen 127.0.0.1:7411

There's no sign-in, so listen only where every caller may read, write and delete everything.

    $ printf 'LOG r1 debug opening cart\nEND r1 /cart error 12\nGET 1\nTOTALS\nSTATS\n' | nc -N 127.0.0.1 7411
    OK waiting
    OK kept 1
    OK 3
    1 id=r1 reason=error rate=1/1 records=2 failed=true endpoint=/cart ms=12 at=2027-01-06T07:00:00.000Z
    1 LOG debug opening cart
    2 END /cart error 12
    OK requests=1 failures=1 records=2 samples=1
    OK received=2 kept=2 dropped=0 waiting=0 lost=0

## Looking into an outage
Say that you're paged at 07:20. First see **what's failing now**:

    BREAKDOWN endpoint from=-5m failed=true
    OK 2
    /cart requests=3 failures=3 records=12 samples=3 p50=14 p95=31 p99=31
    /pay requests=412 failures=412 records=2060 samples=412 p50=5010 p95=5030 p99=5090

It's `/pay`. Find out **since when**, and use `hour` in place of `minute` to look further back:

    BREAKDOWN minute endpoint=/pay from=-30m
    OK 31
    …
    2027-01-06T07:11:00.000Z requests=604 failures=0 records=3020 samples=151 p50=82 p95=140 p99=210
    2027-01-06T07:12:00.000Z requests=598 failures=77 records=2990 samples=208 p50=95 p95=5010 p99=5030
    …

See **how slow** the requests that still succeed have been since then:

    ESTIMATE endpoint=/pay failed=false from=2027-01-06T07:12:00Z
    OK requests=4170 failures=0 records=20850 samples=1050 p50=97 p95=2310 p99=4480

Then list **the newest failures**, and read one's records with `GET 90412`:

    SEARCH endpoint=/pay failed=true
    OK 100
    90412 id=r77 reason=error rate=1/1 records=5 failed=true endpoint=/pay ms=5012 at=2027-01-06T07:19:59.871Z
    …

Requests that hang have no endpoint or duration yet, so look for them with `SEARCH endpoint=-`.

**`at` is when a request was decided,** and not when it began. That's usually when its `END` came.
One that hangs only shows up after `--hold`, and keeps that `at` even if it ends much later.

**An estimate from few samples is rough.** `samples` is how many stored requests it rests on. Five
that were kept at 1/200 give `requests=1000`, which could be out by half, and their p99 is just the
slowest of the five. A minute or an endpoint with light traffic may have no samples at all.

## Deleting a request that logged a secret

    DELETE 90412
    OK deleted

From then on, even after a crash, readers see it as they would a request that has expired. `STATS`
doesn't change, and the number isn't given again. If the id has been used for other requests, `FIND`
lists those, and each takes a `DELETE` of its own. After `ERR unsure`, send it again.

You needn't wait for the request to end, or for its grace period. Its late records still get
`OK kept number` and count as kept, but they're deleted as they arrive, and never stored.

**The deleted text can stay in the data folder's files for up to a day,** if the server keeps running
and its disk has room. The records are removed in the background, at about 300,000 a second, and are
erased when the store next rewrites its files: every eight hours, and a minute after a start. So to
erase them sooner, give the removal a few seconds and restart the server. For the request's id, that
day starts once its grace period and any linger are over. Its endpoint goes with its records, unless
another request has it, though a SHA-256 digest of that can stay for the day. Nothing is erased from a
stopped server's folder, from your backups, or from disk blocks that the files no longer use.

## What's kept
A request is decided once, on the records that have arrived by then. The first reason that applies
is the one that's shown.

| Reason | The request | Its chance |
|-|-|-|
| `error` | had logged an error, or ended with one | always kept |
| `rare` | is among its endpoint's first `--rare` (5) in this minute and the last | always kept |
| `slow` | took `--slow` (1s) or longer | favored |
| `timed_out` | hadn't ended `--hold` (1m) after its first record | favored |
| `shutdown` | was waiting when the server was stopped | favored |
| `evicted` | was the oldest when the waiting records went over `--memory-kb` (65536) | ordinary |
| `ordinary` | is any other | ordinary |

**A failure or a rarity can be dropped if it's decided before it shows itself.** A request that times
out, is evicted or is waiting at a shutdown is sampled, unless it has already logged an error. If
it's dropped, so is an error or an end that follows while it's open or in its grace period, and so
is an error that follows a dropped request's `END`. In heavy traffic with too little `--memory-kb`,
that can be nearly every failure. The estimates still count them, by the weights of the few that were
kept. If `LIST` shows `evicted` or `timed_out`, raise `--memory-kb` or `--hold`.

While 10,000 endpoints have been seen in this minute and the last, a further one isn't rare.

`--budget` (1000) is the number of records to keep each second. What's always kept is paid for first.
Favored requests have first call on half of the rest, and ordinary ones get what's left. Failures and
rarities are kept even over the budget, and a kept request's late records have no limit.

A record that arrives within `--grace` (30s) of the decision follows it. A later one starts a new
request, unless its request is still open.

A request that's decided before its `END` is *open*: its records follow the decision however long it
has been silent, through any restart or crash. It's open until its `END`, which starts a fresh grace
period, or until `--linger` (1h) after the decision. Records don't extend that, and it never shortens
a grace period. Set `--linger` above your longest requests, or each is counted more than once.

At most `--max-requests` (1000000) may be waiting, open or in their grace period. If a new request
has no other room, the earliest decided of the open ones that are past their grace period is closed,
and its id will start a new request.

Kept requests stay in the folder `--data` (data) for `--retention` (168h). Past the grace period,
being open doesn't put that off, and a request that expires is closed. With these defaults the server
needs 1,581 MB of memory for the worst case, and won't start with less. It usually uses far less.

Keeping the largest request holds up every caller, for about 3 seconds at the defaults and 15 at the
largest `--memory-kb`. A shutdown with memory full takes as long, so have a supervisor allow for it.

## A wrong clock
**When the clock jumps forward by more than an hour while the server runs, no stored request expires
for the next ten minutes of real time,** and the server says so on standard error. After that, expiry
goes by the clock as it then stands. Holds, grace periods, lingers and `DELETE` aren't held up.

**The clock is trusted at a start,** so put it right before you restart the server.

A request that was kept while the clock was fast stays until its own `at` is `--retention` old, or
until you delete it. The others still expire in their own time.

## Stopping
SIGTERM or Ctrl-C decides the waiting requests, and stores those that are kept. That works on a nearly
full disk too, where records get `ERR down`. It then saves one request at a time, which can take a
minute with memory full of small ones. SIGHUP is ignored, so the server outlives its terminal.

**A shutdown leaves the last 24 MB of the disk's room, or half of it if that's less,** so that the
server can start again and expire what's stored. The room is the free space and the store's reserve
in `store/room`. Requests go oldest first, and each has to fit by its charge against `--memory-kb`:
its text, about 256 bytes for each record, and 512 more. The first 512 KB are always tried. One that
doesn't fit is passed over, and is never stored in part. If any are left, the server says
`couldn't store N waiting records` on standard error and exits with 1, and the next start counts
them as `lost`.

## The protocol
A command is a line of UTF-8, of up to 16,384 bytes, with one space between words. Each gets one
reply, in order. Send many without waiting, and read the replies as they come: that reached 170,000
records a second on one connection. An id (up to 128 bytes) and an endpoint (256) are printable ASCII.

| Command | Meaning |
|-|-|
| `LOG id level message` | A record. The level is `debug`, `info`, `warn` or `error`. |
| `END id endpoint status ms` | The record that ends a request. The status is `ok` or `error`. |
| `LIST [after]` | The kept requests, by number. |
| `FIND id [after]` | The kept requests that have this id. |
| `GET number [after]` | A kept request, and then its records. |
| `TOTALS` | The estimated traffic that the stored requests stand for, and how many those are. |
| `ENDPOINTS [after]` | The same for each endpoint. `-` means that none is known, whether a request hasn't ended or its `END` said `-`. |
| `STATS` | Exact counts of records. `lost` is the part of `dropped` that a crash took, or that a shutdown couldn't save. |
| `DELETE number` | Removes a kept request and all of its records. The reply is `OK deleted`. |
| `SEARCH [filters]` | The requests that match, as in `LIST`, but highest number first. |
| `ESTIMATE [filters]` | `TOTALS` for the matches, and then `p50`, `p95` and `p99` if any has ended. |
| `BREAKDOWN endpoint\|minute\|hour [filters]` | The same for each group that has a match, in order of its key. Minutes and hours go by `at`, in UTC. |

A record gets `OK waiting`, `OK kept number` or `OK dropped`. What's kept is on disk by then,
unless its request has been deleted, but waiting records are only in memory. A listing is `OK n` and
then n lines, with at most 100 items. For the next page, pass the first word of the last item as
`after`, even if that has since gone. Split replies only at `\n`, since a message comes back as it
was sent, with any carriage return or other control character.

| Error | Meaning |
|-|-|
| `ERR busy` | There are too many requests to start another. Send the record again later. |
| `ERR down` | The disk or memory is full or failing, and nothing was saved. |
| `ERR unsure` | The record or the deletion may have been saved. The same goes for one that gets no reply. |
| `ERR missing` | No stored request has that number. |
| `ERR invalid`, `ERR too_long` | The line was skipped, and marks nothing as failed. |
| `ERR unknown` | The line isn't a command, and the connection is closed. |

### Questions
`SEARCH`, `ESTIMATE` and `BREAKDOWN` take these filters, in any order and each at most once. A request
matches if its `LIST` line passes them all, so late records count.

| Filter | The request |
|-|-|
| `from=TIME`, `to=TIME` | has an `at` that's at or after `from`, and before `to` |
| `endpoint=E` | has just that endpoint, where `-` is as in `ENDPOINTS` |
| `failed=true`, `failed=false` | has failed, or hasn't |
| `reason=R` | was kept for that reason |
| `min_ms=N` | has ended, and took at least N ms |

A TIME is `2027-01-06T07:00:00Z`, with or without `.000`, or a time ago: `-90s`, `-15m` or `-2h`. For
a listing's next page, add `after=` and the last item's first word, anywhere among the filters.

A request that was kept at 1/n weighs n. p95 is the least duration such that the ended matches which
took no longer have 95% of their weight, rounded up to three significant digits. All the estimates in
one reply are from the same moment.

A question reads only its stretch of time, at about two million requests a second on an idle server,
and a `SEARCH` stops when its page is full. So on a large archive, give a `from=`. Other connections
are answered meanwhile, but later lines on the same one wait, so don't ask on a service's connection.

The first start on data from before there were questions reads its requests once before it listens,
which takes about a second for each million. An earlier version won't start on a folder that this one
has used, and this one's first start needs a few MB of free disk.

## What's proved
**Of every change to the data,** including any that's added later:
- The count of records received equals those of kept, dropped and waiting records.
- A decision is neither forgotten nor replaced until its grace period is over, and that period is
  never shortened. For that long, a request that was kept stays in the archive, unless it's deleted.
  After that it can expire even if it's open, and is then closed.
- Until it expires or is deleted, a kept request has the same id, time, reason and rate, and none of
  its records is altered, moved or removed. After that, no request is ever stored under its number.
- The totals that `TOTALS` and `ENDPOINTS` read are the sums over the stored requests, each weighted
  by its rate. The sums in `ESTIMATE` and `BREAKDOWN` are only tested.
- The stored requests are in order of time, except where the archive has noted that the clock was set
  back. An earlier version's requests are covered once they've been read at the first start.

**Of each record:**
- It's counted, unless it's refused as busy, which happens only when `--max-requests` are waiting or
  in their grace period.
- It only causes a request to be decided if it's that request's `END`, or if it takes the waiting
  records over `--memory-kb`.
- If it's said to be waiting or kept, it's there, after the records that were held for its request.
  The exception is a late record of a deleted request, which isn't stored.
- Within a grace period, or while its request is open, it follows the decision, adds no request to
  the totals, and is charged to the budget at its request's priority.
- An open request's `END` closes it and starts a fresh grace period. No other late record moves a
  deadline.
- It only closes another open request if it starts a new request, and the server is full.
- If it's accepted, and ends an undecided request that has failed or is rare, that request is kept at
  the rate 1/1. An error that's accepted before the decision marks its request as failed.
- It doesn't take the server over `--max-requests`, or the bytes charged for waiting records over
  `--memory-kb`. The charge is for its id, its text and a fixed overhead.

**Of each decision:**
- While the server runs, a request only leaves memory by being decided, with the full grace period. If
  it's marked as failed it's kept, and if it's kept the archive has all its waiting records, in order.
- A request that hasn't ended is left open, with `--linger` as its deadline. It can be closed sooner,
  by its `END`, by expiry or to make room. One that has ended isn't open.
- The rate that a kept request shows is the chance that it really had, in a single random draw. That
  chance comes from its reason in the table above, the budget and the recent traffic.
- A request that has outlasted `--hold` is never sampled as an ordinary one.
- A request that ends in time counts toward its endpoint's traffic, even if it failed, and is kept
  if that count is within `--rare`. Both depend on the limit of 10,000 endpoints in NOTES.md, and
  take two endpoints with the same SHA-256 digest to be one.
- For a given forecast of traffic, nothing is dropped if it all fits the budget. Otherwise the
  samples' expected cost fits their share, and no chance is much under half of what sampling them
  all alike would give. A favored request's chance is never worse than an ordinary one's.
- A kept request doesn't expire before it's `--retention` old. Expiry goes through the archive in
  batches, and none leaves behind a request that's older than both that and `--grace`, unless it's in
  its grace period, or a jump of the clock has paused expiry. That holds whatever the times of the
  others, and whichever have been deleted. Running the batches to the end is only tested.
- Expiry only closes an open request that has left the archive, unless the server is over a lowered
  `--max-requests`.
- When an open request is closed to make room, it's the earliest decided of those past their grace
  period. None is closed if forgetting a decision that's already over would make room.

**Of each deletion:**
- Only the code for `DELETE` makes one, and it succeeds just when a stored request has that number.
- That request leaves the archive and the totals. Its records are removed later, and it's only tested
  that they go, and that no reply shows them meanwhile.
- Every other request and its records are as they were.
- The counts in `STATS`, the waiting records and the other decisions don't change. The deleted
  request's grace period and linger run on as before.

**Of each question:**
- It makes no change to what's stored.
- Looking up `from` and `to` finds just the stored requests between them, whichever have been deleted.
  If the clock has been set back, that's proved for each part of the archive that's in order of time.
- It reads those requests in batches, and takes from each just the ones that the filter accepts. What
  a filter accepts, and putting the parts and the batches together, are only tested.

**Where the proofs stop.** They start once a command has been read and handed on, and end at the
stored tables, so they say nothing of the replies or the files. They're about changes that finish,
since one that panics saves nothing. They assume that Stet's store works as it says, and that the data
began as an empty folder and was only written by this program.

**Checked on every change,** which isn't saved if it fails: the waiting count is the number of
records in memory, and the kept count is the number of records in the archive plus those that have
expired or been deleted.

**Only tested:**
- Reading commands and options, handing them to the proved code, and writing replies, including how a
  reader's pages are fetched.
- A question's pages, sums, groups and percentiles, and that its estimates are from one moment.
- That no reply shows a deleted request, that `FIND` still finds the others, and that the deleted
  records are removed, and then erased from the files.
- That records are answered, and none is refused, while questions run.
- Which of the sampled reasons a request gets, including `slow`, and which request is evicted.
- That no more open requests are closed to make room than are needed, and that a server comes down to
  a lowered `--max-requests`.
- That a jump of the clock is noticed, and holds up expiry for ten minutes.
- That no request times out early, and that timeouts, expiry and the forgetting of quiet endpoints
  happen when they're due. On a busy server they can be late.
- That a stored request's `failed`, endpoint and duration, which the estimates use, match all of its
  records.
- That the estimates come close to the real traffic, and what's kept close to the budget.
- What survives a crash, a power loss or a full or failing disk, and that records are only counted as
  `lost` after one.

src/model.tests checks every decision and count against a plain model, and
src/question_model.tests is one for the questions. test/run.stet fills every limit at once, at small
settings, in the memory that the server asks for, and test/questions.stet asks 60 costly questions at
once during traffic. test/deletes.stet deletes a request of 200,001 records, and 10,000 small ones
from 50 connections. The share of memory for a week's archive comes from the store's manual, and
wasn't measured. Questions were timed by hand, on three million requests from the earlier version.
The tests' nearly full disks are simulated, and 30 MB at most. Disks of 200 and 500 MB were tried by
hand, with a tracer that faked their size for the built server.

## The code
Start at src/collector.stet, which takes a record through `waiting`, `sampler`, `decisions` and
`archive`. `state` has the rules for every change. `talk`, `protocol` and `queries` serve the
clients. `questions` works out its answers from `scans`, which read the archive a batch at a time.
`housekeeping` runs timeouts, expiry and the shutdown.
NOTES.md has the open questions, the rules and the finer points.

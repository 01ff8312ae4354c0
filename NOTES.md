# Notes

## Rules that must always hold
1. Records received always equal those kept, dropped and still waiting.
2. No accepted record is counted as `lost`, unless the server crashed, or the disk failed or had no
   room for it. The limit is that a shutdown leaves the last of the disk's room unused, since a server
   on a completely full disk can't start or expire anything.
3. A record that arrives within a grace period follows the decision already made for its request,
   however full the server is.
4. A request whose `END` comes within `--linger` of its decision is decided once and counted once,
   unless it had to give way or has expired.
5. A request that's known to have failed, or to be rare, when it's decided is always kept.
6. A kept request is whole: it has every record that was held for it, in order. Once the server has
   said that it's kept, a crash doesn't lose it, and only its own expiry or its own `DELETE` removes
   it, or hides it from any command.
7. Every stored request expires in its own time and never early, whichever others have been deleted
   and whatever the clock said when they were kept. On a running server, a forward jump of over an
   hour that's put right within ten minutes removes no request that would otherwise have stayed. The
   limit is that a jump may cut short the fresh grace period from a late `END`, so a request that's
   past `--retention`, and was only staying for that, can go sooner.
8. Once a `DELETE` has been answered `OK deleted`, no later command shows that request or any of its
   records, even after a crash. Its number is never given again.
9. Every kept request carries the rate at which it was sampled, and each reply's estimates are the
   sums over just the stored requests that matched at one moment, weighted by those rates. So with no
   filter they equal `TOTALS`, and while nothing changes, a breakdown's four counts add up to
   `ESTIMATE`'s.
10. The rates follow the budget, and a slow request is never less likely to be kept than an ordinary
    one.
11. The server never holds more waiting records, or tracks more requests, than its options allow. It
    only says `ERR busy` when `--max-requests` are waiting or in a grace period.
12. Paging through a `SEARCH` gives no request that doesn't match, and gives exactly once each one
    that matches throughout, whatever arrives, expires or is deleted meanwhile.
13. No question changes what's stored, or causes a record to be refused.

## Other rules
### Records
- An `END` is counted and kept like any other record. A record that's sent twice is counted twice, and
  a refused line isn't counted.
- A late record updates its kept request and the totals. The first `END` gives the request's endpoint
  and duration, and any later error still marks it as failed.
- After a crash, a request that was waiting starts again with its next record, so it can be kept
  without its earlier ones.

### Grace periods and open requests
- A grace period and a linger include their last moment. A restart with other settings doesn't change
  those that have begun, and a fresh grace period never ends before the one that it replaces.
- If `--linger` is the shorter, a first `END` within the grace period still starts a fresh one.
- After a restart with a lower `--max-requests`, the open requests that are over it are closed as
  their grace periods end, earliest decided first. While the server is still 1,000 or more over the
  limit, a new request takes the place of just one.

### Sampling
- A rate is 1 in a whole number, so traffic just over the budget uses only about half of it.
- Rates go by the busier of this ten-second period and the last. In the first period of a surge, the
  server can keep a few times its budget.
- Sampled requests get a fifth of the budget even when failures and rarities take all of it.
- Only a request that ends before it's decided can be rare, or counts toward its endpoint's traffic
  for that purpose.

### Deleting
- A `DELETE` isn't refused just because the store has stopped taking new data for lack of room.
- It gives nothing back to the budget or to the endpoint's traffic, and the request counts toward
  `--max-requests` until its grace period and any linger are over.
- A question that's already under way when a request is deleted may still show it or count it.

### The clock
- Times are the machine's clock. Setting it forward ends holds, grace periods, lingers and retention
  early, and setting it back prolongs them.
- Each forward jump of over an hour starts the ten minutes without expiry again, even one that puts a
  slow clock right. From then until a restart, no request expires before it's `--grace` old.
- After a restart with a `--grace` that's longer than before and than `--retention`, a request may
  stay until it's `--grace` old.
- If the clock is set back by up to a minute while the server runs, `at` stands still until the clock
  has caught up.

### Connections and commands
- A connection is closed after ten minutes of silence, or if a line takes over 30 seconds to arrive.
- A new connection is served along with the others, and doesn't wait for a busy server to catch up.
- A number in a command is at most 2^56.

### Questions
- A time is in UTC, with a capital `T` and `Z`, and three digits of milliseconds or none. A time ago
  counts back from when the server takes up the line.
- `after=` for minutes or hours may be any written time, and gives the groups whose keys are later.
  It can't be a time ago.
- A `SEARCH` judges each request as it reaches it, so a page needn't be from one moment.
- A question about a short stretch of time, or a `SEARCH` with no filter, doesn't get slower as the
  archive grows, apart from a few reads for each time that the clock was set back. A deleted request
  takes up its place in a stretch, here and in the sizes below, but an expired one doesn't.
- An `ESTIMATE` or a `BREAKDOWN` waits for earlier ones of its own size: those whose stretch of time
  has up to 100,000 stored requests, up to 3,000,000, or more. Its moment is when its turn comes. It's
  still worked out if its client has gone.
- A question that's under way when the store rewrites its files, a minute after a start and every
  eight hours, may have to start again. It gets `ERR down` if its reads are cut off four times.

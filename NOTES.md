# Notes

## Open questions
- **May a shutdown use the very last of the disk?** It's to store what it can, but when it filled a
  disk completely, the server couldn't start or expire anything until it was given more space. So it
  stops a little short, at the limit in README.md, and rule 14's "no room" means that limit.
- **Should a fresh grace period outlast a jump of the clock?** A jump ends grace periods, as it always
  has, but by rule 15 it mustn't remove a request that was only staying for one. So after a jump,
  requests stay until they're `--grace` old. That doesn't cover one that's past `--retention` and
  has over ten minutes left of the fresh grace period from a late `END`, which goes that much sooner.

## Rules that must always hold
1. Records received always equal those kept, dropped and still waiting.
2. A record that arrives within a grace period follows the decision already made for its request,
   however full the server is.
3. A request that's known to have failed, or to be rare, when it's decided is always kept.
4. A kept request is whole: it has every record that was held for it, in order. Once I'm told that
   it's kept, a crash doesn't lose it. Only expiry or a `DELETE` removes it.
5. Every kept request carries the rate at which it was sampled, and the estimated totals are the
   kept requests weighted by those rates.
6. The server never holds more waiting records, or tracks more requests, than I allowed. It only
   says `ERR busy` when `--max-requests` are waiting or in a grace period.
7. The rates follow the budget, and a slow request is never less likely to be kept than an
   ordinary one.
8. A request whose `END` comes within `--linger` of its decision is decided once and counted once,
   unless it had to give way or has expired.
9. Paging through a `SEARCH` gives no request that doesn't match, and gives exactly once each one that
   matches throughout, whatever arrives, expires or is deleted meanwhile.
10. Each reply's estimates are the weighted sums of just the requests that matched at one moment. So
    with no filter they equal `TOTALS`, and while nothing changes, a breakdown's four counts add up to
    `ESTIMATE`'s.
11. No question changes what's stored, or causes a record to be refused.
12. Once a `DELETE` has been answered `OK deleted`, no later command shows that request or any of its
    records, even after a crash. Its number is never given again.
13. A `DELETE` leaves every other stored request as it was. Each is still found by every command that
    found it before, and still expires.
14. No record that was accepted is counted as `lost`, unless the server crashed, or the disk failed or
    had no room for it.
15. No request expires early, and a forward jump of over an hour that's put right within ten minutes,
    on a running server, removes no request that would otherwise have stayed.
16. Every stored request expires in its own time, whatever the clock said when the others were kept.

## Other rules
- An `END` is a record, and is counted and kept like any other. A refused line isn't counted.
- A request's first `END` gives its endpoint and duration. Any later error still marks it as failed.
- A late record updates a kept request and the totals, but never its reason or rate.
- A grace period and a linger include their last moment. A restart with other settings doesn't change
  those that have begun, and a fresh grace period never ends before the one that it replaces.
- If `--linger` is the shorter, a first `END` within the grace period still starts a fresh one.
- After a restart with a lower `--max-requests`, the open requests that are over it are closed as
  their grace periods end, earliest decided first. While the server is still 1,000 or more over the
  limit, a new request takes the place of just one.
- A record that's sent twice is counted twice.
- After a crash, a request that was waiting starts again with its next record. So it can be kept
  without its earlier ones, which are counted as `lost`.
- A rate is 1 in a whole number, so traffic just over the budget uses only about half of it.
- Rates go by the busier of this ten-second period and the last. In the first period of a surge, the
  server can keep a few times its budget.
- Sampled requests get a fifth of the budget even when failures and rarities take all of it.
- Late records count toward the budget.
- Only a request that ends before it's decided can be rare, or counts toward its endpoint's traffic
  for that purpose. While 10,000 endpoints have been seen in this minute and the last, a further one
  isn't rare, so endpoints should be routes and not contain ids.
- The totals cover the stored requests, so they fall as those expire or are deleted. `STATS` covers
  all time.
- A request never expires during its grace period. After a restart with a `--grace` that's longer than
  before and than `--retention`, one may stay until it's `--grace` old.
- A deleted request's late records get `OK kept number`, since the decision to keep it stands.
- A deleted request still counts toward the budget and its endpoint's traffic. Until its grace period
  and any linger are over, it counts toward `--max-requests` too.
- A `DELETE` isn't refused just because the store has stopped taking new data for lack of room.
- A question that's already under way when a request is deleted may still show it or count it.
- Times are the machine's clock. Setting it forward ends holds, grace periods, lingers and retention
  early, and setting it back prolongs them.
- Each forward jump of over an hour starts the ten minutes without expiry again, even one that puts a
  slow clock right. From then until a restart, no request expires before it's `--grace` old.
- A connection is closed after ten minutes of silence, or if a line takes over 30 seconds to arrive.
- A new connection is served along with the others, and doesn't wait for a busy server to catch up.
- A question about a short stretch of time, or a `SEARCH` with no filter, doesn't get slower as the
  archive grows, apart from a few reads for each time that the clock was set back. A deleted request
  still takes up its place in a stretch, here and in the sizes below. An expired one doesn't.
- An `ESTIMATE` or a `BREAKDOWN` waits for earlier ones of its own size: those whose stretch of time
  has up to 100,000 stored requests, up to 3,000,000, or more. Its moment is when its turn comes. It's
  still worked out if its client has gone.
- A question that's under way when the store rewrites its files, a minute after a start and every
  eight hours, may have to start again. It gets `ERR down` if its reads are cut off four times.
- A `SEARCH` judges each request as it reaches it, so a page needn't be from one moment.
- If the clock is set back by up to a minute while the server runs, `at` stands still until the clock
  has caught up.
- A time in a question is in UTC, with a capital `T` and `Z`, and three digits of milliseconds or none.
  A time ago counts back from when the server takes up the line.
- A number in a question is at most 2^56, as in the other commands.
- `after=` for minutes or hours may be any written time, and gives the groups whose keys are later.
  It can't be a time ago.

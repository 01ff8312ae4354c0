# Notes

## Open questions
- **What if a request has to be decided before it ends?** Memory is bounded, so that can happen. If
  it has logged an error, it's kept. Otherwise it's sampled, and an error that arrives within the
  grace period follows that decision, even if it was to drop. Keeping all of these would lose no
  failure, but would give up the budget just when the server is overloaded.
- **What if failures and rarities alone are over the budget?** They're all kept, and the budget is
  exceeded. Slow requests are favored, but they're sampled when there are too many.
- **What if a request outlasts both its hold and its grace period?** Its later records start a new
  request, so it's sampled in parts, and the totals count it once for each part.
- **Should an error that's too long, or isn't UTF-8, still mark its request as failed?** The line is
  refused, so it doesn't. REVIEWS.md has the figures for these, and some smaller questions.
- **Who may connect?** The spec names no users, so there's no sign-in.

## Rules that must always hold
1. Records received always equal those kept, dropped and still waiting.
2. A record that arrives within the grace period follows the decision already made for its request.
3. A request that's known to have failed, or to be rare, when it's decided is always kept.
4. A kept request is whole: it has every record that was held for it, in order. Once I'm told that
   it's kept, a crash doesn't lose it.
5. Every kept request carries the rate at which it was sampled, and the estimated totals are the
   kept requests weighted by those rates.
6. The server never holds more waiting records, or tracks more requests, than I allowed.
7. The rates follow the budget, and a slow request is never less likely to be kept than an
   ordinary one.

## Other rules
- An `END` is a record, and is counted and kept like any other. A refused line isn't counted.
- A request's first `END` gives its endpoint and duration. Any later error still marks it as failed.
- A late record updates a kept request and the totals, but never its reason or rate.
- The grace period runs from the decision, and late records don't extend it. After it, the id starts
  a new request.
- A record that's sent twice is counted twice.
- After a crash, a request that was waiting starts again with its next record. So it can be kept
  without its earlier ones, which are counted as `lost`.
- A rate is 1 in a whole number, so traffic just over the budget uses only about half of it.
- Rates go by the busier of this ten-second period and the last. In the first period of a surge, the
  server can keep a few times its budget.
- Sampled requests get a fifth of the budget even when failures and rarities take all of it.
- Late records count toward the budget.
- Only a request that ends before it's decided can be rare, or counts toward its endpoint's traffic
  for that purpose. While 10,000 endpoints have been seen in this minute and the last, a further one
  isn't rare, so endpoints should be routes and not contain ids.
- An endpoint that's named `-` is totaled together with the requests that never ended.
- The totals cover the stored requests, so they fall as those expire. `STATS` covers all time.
- Requests expire in order of their numbers, and never during their grace period. So one that was
  kept while the clock was fast holds up the expiry of all that came after it.
- Times are the machine's clock. Setting it forward ends holds, grace periods and retention early,
  and setting it back prolongs them.
- A connection is closed after ten minutes of silence, or if a line takes over 30 seconds to arrive.

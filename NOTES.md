# Notes

## Open questions
- **What if a request has to be decided before it ends?** Memory is bounded, so that can happen. If
  it has logged an error, it's kept. Otherwise it's sampled, and an error that arrives within the
  grace period follows that decision, even if it was to drop. Keeping all of these would lose no
  failure, but would give up the budget just when the server is overloaded.
- **What if failures and rarities alone are over the budget?** They're all kept, and the budget is
  exceeded. Slow requests are favored, but they're sampled when there are too many.
- **Who may connect?** The spec names no users, so there's no sign-in.

## Rules that must always hold
1. Records received always equal those kept, dropped and still waiting.
2. A record that arrives within the grace period follows the decision already made for its request.
3. A request that's known to have failed, or to be rare, when it's decided is always kept.
4. A kept request is whole: it has every record that was held for it, in order. Once I'm told that
   it's kept, a crash doesn't lose it.
5. Every kept request carries the rate at which it was sampled, and the estimated totals are the
   kept requests weighted by those rates.
6. The server never holds more waiting records, or tracks more requests, than I allowed.
7. The rates follow the budget, and a slow request is never less likely to be kept than an
   ordinary one.

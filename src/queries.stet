// Writes the replies to readers' queries.
import ./protocol { Query }
import ./state { State }

pub fn answer(state: State, query: Query) -> Text {
  match query {
    :stats => stats(state)
  }
}

fn stats(state: State) -> Text {
  counts = state.counts
  "OK received={counts.received} kept={counts.kept} dropped={counts.dropped}"
    + " waiting={counts.waiting} lost={counts.lost}\n"
}

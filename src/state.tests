// These tests break the rules on purpose. The collector never does, so nothing else would notice if
// a rule allowed too much.
import ./records { Record, Summary }
import ./sampler { Sample }

const note = Record.log(:info, "note")

fn is_allowed(after: State) -> Bool {
  var tx = saved_state.fake_tx("", Moment.epoch())
  tx.skip_proof()
  saved_state.run_rules(State {}, after, edit tx)
  tx.broken_rule is none
}

test "a record can't be held without being counted as waiting, or the other way round" {
  is_held = each(true, false)
  is_counted = each(true, false)

  var state = State {}
  if is_held { state.waiting.hold("r", note, Moment.epoch()) }
  if is_counted { state.counts.receive() }
  expect is_allowed(state) == (is_held == is_counted)
}

test "a record can't be stored without being counted as kept, or the other way round" {
  is_stored = each(true, false)
  is_counted = each(true, false)

  var state = State {}
  if is_stored {
    sample = Sample { reason: :ordinary, rate: 1 }
    kept = Kept { id: "r", decided_at: Moment.epoch(), sample, summary: Summary { records: 1 } }
    _ = state.archive.keep(kept, [note])
  }

  state.counts.receive()
  if is_counted { state.counts.keep(1) } else { state.counts.drop(1) }
  expect is_allowed(state) == (is_stored == is_counted)
}

// What the server does to its data before it listens.
import ./changes
import ./collector

const survey_batch_size = 5_000

pub fn write_off_lost_records() {
  changes.even_when_full((state, _) => collector.write_off_waiting(edit state))
}

// This only has work to do at the first start on an earlier version's data. If it's interrupted,
// the next start goes on from there.
pub fn survey_archive() {
  changes.in_batches((state, _) => state.archive.survey(survey_batch_size))
}

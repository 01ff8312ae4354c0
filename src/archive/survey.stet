// Finds the setbacks in an archive from before they were recorded. Once it has caught up, `keep`
// surveys each new request.
part of archive

// Looks for setbacks among up to `limit` of the requests that an earlier version stored, and
// returns whether there are more.
pub fn Archive.survey(edit self, limit: Size) -> Bool {
  claim @preserves(old self)
  claim if (old self).totals_add_up() { @totals_add_up() }
  claim if (old self).is_valid() and (old self).runs_are_in_order() { @runs_are_in_order() }

  @surveyed_through = max(@surveyed_through, @first_number - 1)
  end = min(@surveyed_through + limit, @last_number) + 1
  for (number, kept) in @requests_among(Numbers { start: @surveyed_through + 1, end }) {
    if number != @surveyed_through + 1 { panic("an earlier version's numbers have no gaps") }
    @survey_next(kept.decided_at)
  }

  if @surveyed_through + 1 != end { panic("an earlier version's numbers have no gaps") }
  @surveyed_through < @last_number
}

fn Archive.survey_next(edit self, time: Moment) {
  @surveyed_through += 1
  if time < @surveyed_time { @setbacks.put(@surveyed_through, ()) }
  @surveyed_time = time
}

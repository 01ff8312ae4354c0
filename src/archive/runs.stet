// Finds requests by their times, which are in order within each run. archive.stet has the terms.
part of archive

// Returns the last run among the stored requests whose numbers are below `below`.
pub fn Archive.last_run(self, below: Int) -> Numbers? {
  require @surveyed_through == @last_number

  // So taking one run after another leaves no request out.
  claim if result is some(run) { @is_run(run) and run.start < run.end <= below }
  claim if @is_valid() and @runs_are_in_order() {
    every number: Int {
      if (result?.end else @first_number) <= number < below { @request(number) is none }
    }
  }

  var start = @first_number, end = min(below, @last_number + 1)
  while @last_hole(end) is some(hole) {
    if hole.end < end {
      start = max(start, hole.end)
      break
    }

    end = hole.start
  }

  if end <= start { return none }

  setbacks = @setbacks.all().from(start).before(end).reversed().limit(1).keys()
  Numbers { start: setbacks.first() else start, end }
}

// Returns the last hole that starts below this number.
fn Archive.last_hole(self, below: Int) -> Numbers? {
  claim if result is some(hole) { hole.start < below and @holes.row(hole.start) == hole.end }

  (start, end) = try @holes.all().before(below).reversed().limit(1).to_list().first()
  Numbers { start, end }
}

// Returns the first number after this request's whose request could be older than it.
pub fn Archive.next_setback(self, after: Int) -> Int {
  require @surveyed_through == @last_number

  claim if @is_valid() and @runs_are_in_order() and @request(after) is some(first) {
    result > after and every number in after..result {
      if @request(number) is some(kept) { kept.decided_at >= first.decided_at }
    }
  }

  @setbacks.all().after(after).limit(1).keys().first() else @last_number + 1
}

// Returns the part of a run that was decided at or after `from`, and before `to`.
pub fn Archive.between(self, run: Numbers, from: Moment?, to: Moment?) -> Numbers {
  // **Stretches.** It has just the run's requests that are within those times.
  claim if @runs_are_in_order() and @is_run(run) {
    run.start <= result.start and result.end <= run.end and every number in run.start..run.end {
      if @time_of(number) is some(time) {
        (result.start <= number < result.end)
          == (time >= (from else time) and if to is some(end) { time < end })
      }
    }
  }

  Numbers {
    start: if from is some(time) { @first_from(run, time) } else { run.start },
    end: if to is some(time) { @first_from(run, time) } else { run.end },
  }
}

// The run's requests from before this time have numbers below the result, and the others don't. It
// may be a deleted request's number, or the run's end.
fn Archive.first_from(self, run: Numbers, time: Moment) -> Int {
  spec is_in_order = @runs_are_in_order() and @is_run(run)
  claim if is_in_order {
    run.start <= result <= run.end and every number in run.start..run.end {
      if @time_of(number) is some(at) { (at < time) == (number < result) }
    }
  }

  var low = run.start, high = run.end
  while low < high {
    invariant if is_in_order {
      run.start <= low <= high <= run.end
        and every number in run.start..low {
          if @time_of(number) is some(at) { at < time }
        }
        and every number in high..run.end {
          if @time_of(number) is some(at) { at >= time }
        }
    }

    middle = low + (high - low) / 2
    next = @first_among(Numbers { start: middle, end: high })
    if next is some((number, kept)) and kept.decided_at < time {
      low = number + 1
    } else {
      high = middle
    }
  }

  low
}

fn Archive.first_among(self, numbers: Numbers) -> (Int, Kept)? {
  claim if result is some((first, kept)) {
    numbers.start <= first < numbers.end
      and @request(first) == kept
      and every number in numbers.start..first { @request(number) is none }
  } else {
    every number in numbers.start..numbers.end { @request(number) is none }
  }

  first = try @requests.all().from(numbers.start).before(numbers.end).limit(1).keys().first()
  (first, @requests.get(first) else panic("a walk only has the table's rows"))
}

// ## Terms for the claims

// **Runs.** As far as the survey has gone, no request is earlier than one before it in the same
// run. That holds across the gaps that deleted requests leave, since their setbacks stay. No
// request is stored in a hole.
pub spec fn Archive.runs_are_in_order(self) -> Bool {
  opaque
  @holes_are_empty()
    and @surveyed_through <= @last_number
    and every number in @first_number..=@surveyed_through {
      if @time_of(number) is some(time) {
        (time <= @surveyed_time or @has_setback(number, @surveyed_through))
          and every later in number..=@surveyed_through {
            time <= (@time_of(later) else time) or @has_setback(number, later)
          }
      }
    }
}

spec fn Archive.holes_are_empty(self) -> Bool {
  every start: Int {
    if @holes.row(start) is some(end) {
      start < end <= @last_number + 1 and every number in start..end { @request(number) is none }
    }
  }
}

spec fn Archive.has_setback(self, after: Int, through: Int) -> Bool {
  any number in after + 1..=through { @setbacks.row(number) is not none }
}

spec fn Archive.time_of(self, number: Int) -> Moment? { @request(number)?.decided_at }

spec fn Archive.is_run(self, run: Numbers) -> Bool {
  @first_number <= run.start <= run.end <= @surveyed_through + 1
    and every number in run.start + 1..run.end { @setbacks.row(number) is none }
}

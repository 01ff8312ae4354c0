// Estimates of the traffic that kept requests stand for.
import ./rates { Rate }
import ./records { Summary }

pub data Estimate {
  requests: Int = 0,
  failures: Int = 0,
  records: Int = 0,
  samples: Int = 0,  // how many kept requests it rests on
}

// A request that had one chance in `rate` of being kept stands for `rate` requests like it.
pub fn of_request(summary: Summary, rate: Rate) -> Estimate {
  Estimate {
    requests: rate,
    failures: if summary.has_failed { rate } else { 0 },
    records: summary.records * rate,
    samples: 1,
  }
}

pub fn Estimate.plus(self, other: Estimate) -> Estimate {
  Estimate {
    requests: @requests + other.requests,
    failures: @failures + other.failures,
    records: @records + other.records,
    samples: @samples + other.samples,
  }
}

pub fn Estimate.negated(self) -> Estimate {
  Estimate { requests: -@requests, failures: -@failures, records: -@records, samples: -@samples }
}

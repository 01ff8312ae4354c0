// What services send, and what it says about a request.

// Ids and endpoints are words of printable ASCII, so a reply can show them as they are.
pub type RequestId = Text where 1 <= it.size <= 128 and is_word(it)
pub type Endpoint = Text where 1 <= it.size <= 256 and is_word(it)

pub type Level = debug | info | warn | error
pub type Status = ok | error

pub data Outcome { endpoint: Endpoint, status: Status, ms: Size }

// An end is a record too, and is counted and kept like any other.
pub type Record = log(level: Level, message: Text) | end(Outcome)

// What a request's records say so far.
pub data Summary { records: Size = 0, has_failed: Bool = false, outcome: Outcome? = none }

fn is_word(text: Str) -> Bool { text.bytes.all(byte => byte is '!'..='~') }

pub fn Summary.add(edit self, record: Record) {
  // **Failures.** A request has failed once it has logged an error or ended with one.
  claim @has_failed
    == (old @has_failed or record is :log(:error, _) | :end(Outcome { status: :error, .. }))
  claim @records == old @records + 1

  // Its first end gives its endpoint and duration.
  claim @outcome
    == if old @outcome is none and record is :end(outcome) { outcome } else { old @outcome }

  @records += 1
  match record {
    :log(level, _) => if level is :error { @has_failed = true }
    :end(outcome) => {
      if outcome.status is :error { @has_failed = true }
      if @outcome is none { @outcome = outcome }
    }
  }
}

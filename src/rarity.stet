// Counts each endpoint's recent requests, to tell which endpoints are rare.
import sha256
import server/store
import ./recent { Recent }
import ./records { Endpoint }

const period_length = 1m

// A service that puts ids in its endpoints would otherwise have every request kept as a rarity.
const max_endpoints = 10_000

// An endpoint may hold a secret, and its count outlasts a deleted request, so only a digest is
// saved.
type Digest = [u8; 32]

fn digest(endpoint: Text) -> Digest { sha256.sha256(endpoint.bytes) }

data CountIndexes { period: store.Index<Int> }

CountIndexes is store.Indexes<Digest, Recent> {
  fn add_keys(edit self, _endpoint: Digest, count: Recent) { @period.add(count.period) }
}

pub type Rarity {
  counts: store.Table<Digest, Recent, store.InMemory, CountIndexes> = store.Table(),
}

pub Rarity is store.Tables {
  may edit
  counts as store.key_version(2, by: upgrade_key)
}

fn upgrade_key(endpoint: Text) -> Digest? { digest(endpoint) }

pub fn Rarity.new() -> Rarity { Rarity {} }

// An endpoint's requests in this minute and the last.
pub spec fn Rarity.traffic(self, endpoint: Text, now: Moment) -> Int {
  count = @counts.row(digest(endpoint)) else return 0
  (current, previous) = count.as_of(now.ms().floor_div(60_000))
  current + previous
}

pub spec fn Rarity.can_track(self, endpoint: Text) -> Bool {
  @counts.row(digest(endpoint)) is not none or @counts.count_in(:all) < 10_000
}

// Whether the endpoint's next request would be a rarity.
pub spec fn Rarity.is_rare(self, endpoint: Text, rare: Int, now: Moment) -> Bool {
  @can_track(endpoint) and @traffic(endpoint, now) < rare
}

// Whether one request has been counted since `before`, for this endpoint and no other.
pub spec fn Rarity.has_counted(self, before: Rarity, endpoint: Text, now: Moment) -> Bool {
  @counts.differs_only_at(before.counts, digest(endpoint))
    and @traffic(endpoint, now)
      == before.traffic(endpoint, now) + if before.can_track(endpoint) { 1 } else { 0 }
}

// Counts a request, and returns whether it's among the first `rare` that its endpoint has had in
// this minute and the last one together.
pub fn Rarity.observe(edit self, endpoint: Endpoint, rare: Size, now: Moment) -> Bool {
  claim result == (old self).is_rare(endpoint, rare, now)
  claim @has_counted(old self, endpoint, now)

  key = digest(endpoint)
  if @counts.size() >= max_endpoints and not @counts.has(key) { return false }

  var count = @counts.get(key) else Recent {}
  count.advance(recent.period_at(now, period_length))
  count.current += 1
  @counts.put(key, count)
  count.previous + count.current <= rare
}

pub fn Rarity.forget_quiet_endpoints(edit self, now: Moment) {
  period = recent.period_at(now, period_length)
  _ = @counts.remove_range_by(it => it.period, :before(period - 1))

  // These were counted before the clock was set back.
  _ = @counts.remove_range_by(it => it.period, :between(period + 1, Int.max_value()))
}

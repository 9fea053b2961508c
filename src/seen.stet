// The reports that have been accepted, kept so that their duplicates can be dropped.
import siphash
import server/store
import ./report { BeaconName, Report, Second }

pub type HashKey = [u8; 16]

// The reports that share a time and a hash. There's almost always just one, since a sender who
// doesn't know the hash key can't make them collide.
pub data Bucket { reports: List<Report> }

// The time comes first so that new rows are written next to each other.
pub type BucketKey = (Second, u64)

// How many seconds a report is remembered for, counted from its own time.
const memory_span = 7 * 86_400

pub data BucketIndexes { expires: store.Due }

pub BucketIndexes is store.Indexes<BucketKey, Bucket> {
  fn add_keys(edit self, key: BucketKey, _bucket: Bucket) {
    @expires.add(Moment.from_seconds(key.0 + memory_span + 1))
  }
}

pub type Seen {
  hash_key: HashKey? = none,
  pub readonly buckets: store.Table<BucketKey, Bucket, store.OnDisk, BucketIndexes> = store.Table(),
  // The time of the latest report that was forgotten. It's saved since the clock may be set back.
  forgotten_through: Int = -1,
}

pub Seen is store.Tables

pub fn Seen.new() -> Seen { Seen {} }

// Whether this has the key that `earlier` had, if it had one.
pub spec fn Seen.keeps_key_of(self, earlier: Seen) -> Bool {
  earlier.hash_key is none or @hash_key == earlier.hash_key
}

// Call this before adding a report. The first key stays, because saved reports are found by it.
pub fn Seen.offer_hash_key(edit self, key: HashKey) {
  claim if old @hash_key is none { @hash_key == key }

  if @hash_key is none { @hash_key = key }
}

fn Seen.bucket_key(self, report: Report) -> BucketKey {
  key = @hash_key else panic("a hash key is chosen before any report is read")
  (report.time, siphash.siphash(key, report.contents()))
}

spec fn Seen.has_at(self, key: BucketKey, report: Report) -> Bool {
  @buckets.row(key) is some(bucket) and bucket.reports.has(report)
}

// Whether this very report is stored, where `add` would look for it.
pub spec fn Seen.has(self, report: Report) -> Bool {
  @hash_key is not none and @has_at(@bucket_key(report), report)
}

// Whether it's stored anywhere at all.
pub spec fn Seen.stores(self, report: Report) -> Bool {
  any key: BucketKey { @has_at(key, report) }
}

// Whether the report would be dropped or refused.
pub spec fn Seen.keeps_out(self, report: Report) -> Bool {
  @has(report) or @has_forgotten(report.time)
}

// Whether it no longer knows which reports of this time it has accepted.
pub spec fn Seen.has_forgotten(self, time: Int) -> Bool { time <= @forgotten_through }

// Whether all the times that were forgotten since `earlier` are over a week before `now`.
pub spec fn Seen.forgot_in_time(self, earlier: Seen, now: Moment) -> Bool {
  every time: Second {
    if @has_forgotten(time) {
      earlier.has_forgotten(time) or now.seconds() - time > 7 * 86_400
    }
  }
}

// Whether a report of this time is too old to be told from a duplicate.
pub fn Seen.is_too_old(self, time: Second, now: Moment) -> Bool {
  time < now.seconds() - memory_span or time <= @forgotten_through
}

// Whether `other` is the report under one of these names.
spec fn is_under(other: Report, names: [BeaconName], report: Report) -> Bool {
  other == Report { ..report, beacon: other.beacon } and names.has(other.beacon)
}

// Stores the report under each of these names, in place of the one that it gives. Returns false,
// and changes nothing, if it's already stored under any of them.
pub fn Seen.add(edit self, report: Report, names: [BeaconName]) -> Bool {
  claim result == every name in names { not (old self).has(Report { ..report, beacon: name }) }
  claim every other: Report {
    @has(other) == ((old self).has(other) or (result and is_under(other, names, report)))
  }

  claim every other: Report {
    if @stores(other) {
      (old self).stores(other) or (result and is_under(other, names, report))
    }
  }

  // Nothing is put until every name has been looked for. Two names may share a bucket.
  var filled = Map<BucketKey, Bucket>()
  for done, name in names {
    invariant done == 0 or @hash_key is not none
    invariant every other: Report {
      if is_under(other, names[..done], report) {
        not @has(other) and filled.get(@bucket_key(other)) is some(it) and it.reports.has(other)
      }
    }

    invariant every key, bucket in filled {
      every other: Report {
        bucket.reports.has(other)
          == (@has_at(key, other)
            or (is_under(other, names[..done], report) and @bucket_key(other) == key))
      }
    }

    renamed = report.under(name)
    key = @bucket_key(renamed)
    bucket = @buckets.get(key) else Bucket { reports: [] }
    if bucket.reports.has(renamed) { return false }
    filled.get_or_insert(key, bucket).reports.push(renamed)
  }

  for key, bucket in filled {
    invariant every other: BucketKey {
      @buckets.row(other)
        == if filled.has(other) and not _rest.has(other) {
          filled.get(other)
        } else {
          (old @buckets).row(other)
        }
    }

    @buckets.put(key, bucket)
  }

  true
}

// Forgets a bucket that has expired, and to save on changes, a batch of others of the same time.
pub fn Seen.forget(edit self, key: BucketKey, now: Moment) {
  claim every time: Int {
    @has_forgotten(time) == ((old self).has_forgotten(time) or time <= key.0)
  }

  claim every report: Report {
    report.time <= key.0 or @has(report) == (old self).has(report)
  }

  if now.seconds() <= key.0 + memory_span { panic("a bucket expires only after a week") }
  @forgotten_through = max(@forgotten_through, key.0)
  @buckets.remove(key)
  _ = @buckets.remove_range(:under(key.0), limit: 1_000)
}

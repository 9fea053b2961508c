// The reports that have been accepted, kept so that their duplicates can be dropped.
import siphash
import server/store
import ./report { Report, Second }

pub type HashKey = [u8; 16]

// The reports that share a time and a hash. There's almost always just one, since a sender who
// doesn't know the hash key can't make them collide.
data Bucket { reports: List<Report> }

// The time comes first so that new rows are written next to each other.
type BucketKey = (Second, u64)

pub type Seen {
  hash_key: HashKey? = none,
  buckets: store.Table<BucketKey, Bucket, store.OnDisk> = store.Table(),
}

pub Seen is store.Tables

pub fn Seen.new() -> Seen { Seen {} }

// Call this before adding a report. The first key stays, because saved reports are found by it.
pub fn Seen.offer_hash_key(edit self, key: HashKey) {
  if @hash_key is none { @hash_key = key }
}

fn Seen.bucket_key(self, report: Report) -> BucketKey {
  key = @hash_key else panic("a hash key is chosen before any report is read")
  (report.time, siphash.siphash(key, report.contents()))
}

// Returns false, and changes nothing, if the report is a duplicate.
pub fn Seen.add(edit self, report: Report) -> Bool {
  key = @bucket_key(report)
  var bucket = @buckets.get(key) else Bucket { reports: [] }
  if bucket.reports.has(report) { return false }
  bucket.reports.push(report)
  @buckets.put(key, bucket)
  true
}

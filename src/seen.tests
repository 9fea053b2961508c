const heard = Report { listener: "IO91", beacon: "A", band: "20m", time: 1_000, signal: -12 }

fn seen_with_key(byte: u8) -> Seen {
  var seen = Seen()
  seen.offer_hash_key([byte; 16])
  seen
}

// Adds the report under just the name that it gives.
fn Seen.accepts(edit self, report: Report) -> Bool { @add(report, [report.beacon]) }

test "a report is a duplicate only if every part matches" {
  var seen = seen_with_key(1)
  expect seen.accepts(heard)
  other = each(
    Report { ..heard, listener: "IO92" },
    Report { ..heard, beacon: "B" },
    Report { ..heard, band: "40m" },
    Report { ..heard, time: 1_001 },
    Report { ..heard, signal: -11 },
  )
  expect seen.bucket_key(other).1 != seen.bucket_key(heard).1
  expect seen.accepts(other)
  expect not seen.accepts(heard) and not seen.accepts(other)
}

test "the hash depends on the key, and the first key stays" {
  var seen = seen_with_key(1)
  expect seen.bucket_key(heard) != seen_with_key(2).bucket_key(heard)
  seen.offer_hash_key([2; 16])
  expect seen.bucket_key(heard) == seen_with_key(1).bucket_key(heard)
}

// Saved reports are found by this, so after a change to it their duplicates would be accepted. The
// number is from another SipHash-2-4, of "IO91 A 20m 1000 -12".
test "the hash is SipHash of the whole report, by the whole key" {
  var seen = Seen()
  seen.offer_hash_key([0, 1, 2, 3, 4, 5, 6, 7, 8, 9, 10, 11, 12, 13, 14, 15])
  expect seen.bucket_key(heard) == (1_000, 0xbc00_9ac2_e118_ddd7)
}

test "a report whose hash collides with another's isn't dropped" {
  var seen = seen_with_key(1)
  other = Report { ..heard, signal: 3 }
  seen.buckets.put(seen.bucket_key(heard), Bucket { reports: [other] })
  expect seen.accepts(heard) and not seen.accepts(heard)
  expect seen.buckets.get(seen.bucket_key(heard))?.reports == [other, heard]
}

test "forgetting removes only the reports that are then too old" {
  var seen = seen_with_key(1)
  later = Report { ..heard, time: 1_001 }
  expect seen.accepts(heard) and seen.accepts(Report { ..heard, signal: 3 }) and seen.accepts(later)
  seen.forget(seen.bucket_key(heard), Moment.from_seconds(heard.time + 7 * 86_400 + 1))
  expect seen.buckets.all().keys() == [seen.bucket_key(later)]
  now = Moment.from_seconds(1_000)
  expect seen.is_too_old(heard.time, now) and not seen.is_too_old(later.time, now)
}

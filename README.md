# Beacon spot opening collector

A UDP server that takes reception reports of beacons, drops the duplicates, and merges the rest into band openings for each path, from a beacon's square to a listener's. An opening ends after two silent beacon cycles.

## Running it
Build it with `stet build`, and start it with a list of beacons like the one in beacons.json:

    tmp/main --listen 127.0.0.1:7373 --beacons beacons.json

`--data FOLDER` says where it saves its data (`data` by default), and `--per-minute N` how many requests one address may make (60,000). It logs dropped duplicates, and openings that open, close or are revised, as JSON on standard error. To try it from bash:

    exec 3<>/dev/udp/127.0.0.1/7373
    send() { printf '%-1200s' "$*" >&3; dd bs=1200 count=1 status=none <&3; }
    send REPORT IO91 ALPHA 20m "$(date -u +%FT%TZ)" -12
    send CURRENT

## Protocol
A request is one datagram of words, up to 1,200 bytes. If no reply comes, it's safe to send it again.

| Request | Reply |
|-|-|
| `REPORT listener beacon band time signal` | `OK` once it's on disk, or `DUPLICATE` |
| `CURRENT [from to band] [AFTER cursor]` | The current openings, in order of path |
| `PAST [from to band] [AFTER cursor]` | The past openings, with the latest to begin first |

`listener`, `from` and `to` are grid squares, `time` is in RFC 3339, and `signal` is in whole decibels. **Pad a query with spaces to 1,200 bytes,** because a reply is never longer than its request. The reply counts its openings, and has a line for each: from, to, band, first heard, last heard, seconds between those, reports and best signal.

    OK 1
    FN31 IO91 20m 2027-03-01T08:59:00Z 2027-03-01T09:00:00Z 60 2 -7

If there are over eight, it ends with `MORE cursor`. Repeat the query with `AFTER cursor` for the next page.

A refusal is `ERR` and one word. `syntax`, `square`, `beacon`, `band`, `time` and `signal` name what's wrong with the request. `future` is a report that's over a minute ahead, `old` is one that's over a week old, and `pad` is a query that's too short. After `busy` (over the quota) or `down` (the disk failed), try again later.

## What's proved
The proofs trust the library that stores the data.
- A report is dropped as a duplicate only if that very report is already stored, so a hash collision loses nothing. A new one from the last week is accepted, if it's later than all that have been forgotten. A duplicate changes no opening, and a report that was accepted is never accepted again, even once it's forgotten.
- Openings on one path and band never overlap.
- An accepted report is inside exactly one opening on its path and band, and stays so. That opening is due to end no sooner than two of the beacon's cycles after the report, and a report never makes an opening span a longer silence.

## What's checked as it runs, or only tested
- That an opening isn't closed before it's due is checked each time that one closes. That a reply is no longer than its request is checked on every reply.
- Only tested: reading requests, looking up a report's beacon, keeping different paths and bands apart, the lists and figures in replies, closing and forgetting on time, the log, the quota, and surviving crashes and a failing disk. The tests compare the replies with a model of the spec, and simulate faults.

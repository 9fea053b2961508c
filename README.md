# Beacon spot opening collector

A UDP server that takes reception reports of beacons, drops the duplicates, and merges the rest into band openings for each path, from a beacon's square to a listener's. An opening ends after two silent beacon cycles.

## Running it
Build it with `stet build`, and start it with a list of beacons like the one in beacons.json:

    tmp/main --listen 127.0.0.1:7373 --beacons beacons.json

`--data FOLDER` says where it saves its data (`data` by default), and `--per-minute N` how many requests one address may make (60,000). It logs dropped duplicates, and openings that open, close or are revised, as JSON on standard error. To try it from bash:

    exec 3<>/dev/udp/127.0.0.1/7373
    send() { printf '%-1200s' "$*" >&3; dd bs=1200 count=1 status=none <&3; }
    send REPORT IO91 ALPHA 20m "$(date -u +%FT%TZ)" -12
    send CURRENT

**Anyone who can reach the port is believed.** There's no sign-in, so a stranger can make up openings, join real ones from the last week or give one a signal of 999, and nothing undoes that. A sender's address can be forged too, to use up another's quota. So listen only where you trust the senders.

## Renaming a beacon
Change its `name` in the list, add the old name to its `former_names`, and restart the server:

    { "name": "DELTA", "former_names": ["ALPHA"], "square": "FN31", "band": "20m", "cycle_seconds": 60 }

A report that gives ALPHA is then a report of DELTA. It has to give DELTA's band, and takes the square and cycle that are listed now. Copies of one report are duplicates whichever names they give, even if the first came before the renaming. The saved openings don't change.

An entry may have up to eight former names, each written as a `name` is. No name may appear twice in the list, as a present name or a former one. A list that breaks these rules stops the server at the start, with exit code 2.

Once the listeners have caught up, take the former name out and restart, and a report that gives it is `ERR beacon` again. **Wait eight days after the renaming before you take the old name out, or give it to another beacon.** Reports from before the renaming are remembered under the old name for a week, so without it a copy that gives the new name would be counted again.

## What a listener can ask
What's open to my square?

    send 'CURRENT * IO91 *'

What did I hear today? This lists the openings that began today and have ended, and the first query has those that haven't.

    send "PAST * IO91 * SINCE $(date -u +%F)T00:00:00Z"

At which hours does a path usually open? The `HOURS` line has its seconds for each hour of the day.

    send TOTAL FN31 IO91 20m

## Protocol
A request is one datagram of words, up to 1,200 bytes. If no reply comes, it's safe to send it again.

| Request | Reply |
|-|-|
| `REPORT listener beacon band time signal` | `OK` once it's on disk, or `DUPLICATE` |
| `CURRENT [from to band] [AFTER cursor]` | The current openings, in order of path |
| `PAST [from to band] [SINCE time] [UNTIL time] [AFTER cursor]` | The past openings, with the latest to begin first |
| `TOTAL [from to band] [SINCE time] [UNTIL time] [AFTER cursor]` | What the openings of that same `PAST` add up to |

`listener`, `from` and `to` are grid squares, `time` is in RFC 3339, and `signal` is in whole decibels. **Pad a query with spaces to 1,200 bytes,** because a reply is never longer than its request. A list's reply counts its openings, and has a line for each: from, to, band, first heard, last heard, seconds between those, reports and best signal.

    OK 1
    FN31 IO91 20m 2027-03-01T08:59:00Z 2027-03-01T09:00:00Z 60 2 -7

A page has up to eight openings. If there may be more, it ends with `MORE cursor`, and you repeat the query with `AFTER cursor` for the next page. **Go on until there's no `MORE`,** because a page can be short, or even empty, when the server has had to look through many openings that aren't in the list.

In a query, each of `from`, `to` and `band` may be `*`, which matches all. `SINCE` keeps the openings first heard at or after its time, and `UNTIL` those first heard before its time, so an opening belongs, whole, to the day on which it began. Those times may be of any age, or in the future, but `UNTIL` can't be earlier than `SINCE`. The parts have to be in the order shown.

A total has three lines, or is just `OK 0 0 0` if there are no openings:

    OK 3 12600 5
    LONGEST JO62 IO91 20m 2027-03-01T23:00:00Z 2027-03-02T00:45:00Z 6300 2 -12
    HOURS 2700 0 0 0 0 0 0 0 1800 3600 900 0 0 0 0 0 0 0 0 0 0 0 0 3600

The first has the number of openings, their seconds and their reports. The second has the one that lasted longest, and a tie goes to the one that `PAST` lists first. The third says how many of the seconds fell in each UTC hour from 0 to 23, on any day. An opening's seconds run from its first heard to its last heard.

A request adds up a hundred openings at most. If there may be more, the reply is just `MORE cursor`, and you repeat the query with `AFTER cursor` until the last reply covers the whole. A cursor from a different query starts from the beginning. **An opening that's revised or ends between two requests may be counted twice or missed,** in a total as in the pages of a list.

A refusal is `ERR` and one word. `syntax`, `square`, `beacon`, `band`, `time` and `signal` name what's wrong with the request. `future` is a report that's over a minute ahead, `old` is one that's over a week old, and `pad` is a query that's too short. After `busy` (over the quota) or `down` (the disk failed), try again later.

## What's proved
The proofs trust the library that stores the data. Those about saved data hold for every change that the server makes, starting from an empty folder.
- **Duplicates.** A report is dropped as a duplicate only if that very report is already stored, under one of its beacon's names, so a hash collision loses nothing. A report that was accepted is never accepted again, even once it's forgotten, so long as the name that its beacon had then is still one of that beacon's names. No opening is made, lengthened or reopened unless the same change stores a new report that's inside it.
- **Openings.** Those on one path and band never overlap. An accepted report is inside exactly one opening on its own path and band, and stays so. An opening is due to end just when each of its reports has been followed by two cycles of its beacon, and it never spans a longer silence.
- **Figures.** A saved opening's first and last heard are the times of the earliest and latest accepted reports in it. Its count is how many it has, and its best signal is the best of theirs. Writing those in a reply, with how long it lasted, is only tested.
- **Accepting.** A report is recorded with the listed beacon that it names, and `OK` or `DUPLICATE` is the answer only once the store has confirmed the change. Unless the store fails, a new report of a listed beacon and band is accepted if it's from the last week or the coming minute, and later than all that were forgotten. That last condition can only matter if the clock is set back, as reports aren't forgotten early (see below). The proof begins after the request has been read and the quota has let it in, and ends when the answer is chosen.
- **Former names.** In a list that's accepted, each present or former name leads to its own entry, no two entries share a name, and no other name leads anywhere. The same report and the same beacon are put to the store whichever of its names a report gives. That a good list is accepted, and that one is refused for a ninth former name or a name that's twice in one entry, are only tested.
- **Queries.** An opening that a query finds is a saved one, on a path and band that were asked for, and first heard inside the window. It's current only from its first report until it's due to end, and past only if it's overdue or closed. Looking up a page reads 202 openings at most, however many are saved. That a list has all of them, in order, is only tested, and so are how long a query takes and how many requests it needs.
- **Totals.** A request looks up one page at most, and of its own query's list. Adding a page to a total is exact: the count, the reports, each hour's seconds and the longest are then those of the earlier openings and the page's, with a tie going to the first, and the hours add up to how long they all lasted. That the pages together are the whole list, carrying a total in a cursor, and writing it in a reply are only tested.
- **The hash key.** It's the 16 bytes that the system's random source gave, and it never changes. Whether a report is accepted, dropped or refused doesn't depend on it. That it stays out of the log and of the rest of a reply is only tested, and how long a reply takes isn't covered.
- **The quota.** Checking a request spends one from the allowance that's named after its sender's address. That every request is checked, that addresses get different names, and the counting itself are only tested.

## What's checked as it runs
For each of these, it's proved that no code gets round the check.
- An opening isn't closed before it's due. That's checked each time that one closes.
- A report isn't forgotten until it's over a week old. That's checked each time that some are forgotten.
- A reply is no longer than its request. That's checked on every reply. A datagram gets one reply at most, to its sender, and the server sends no other datagrams.

## What's only tested
Besides the parts that are named above: reading requests and the file of beacons, which hash is used, paging, closing and forgetting without delay, the log, keeping the data from other users, and surviving crashes and a failing disk.

The tests compare every page of the lists, and every total, with a model of the spec, while reports come in any order and are forgotten, beacons are renamed and the clock is set back. They also simulate faults, and run the built server through a kill and a renaming, with an opening for every square, and with each mix of stars and window. slow/joined.py, which the gate doesn't run, has one report join a week of openings. The two simulations that check the openings at every step try only a sample of their faults, unless you give them longer with `stet test --for`.

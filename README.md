# Beacon spot opening collector

A UDP server that takes reception reports of beacons, drops the duplicates, and merges the rest into band openings for each path, from a beacon's square to a listener's. An opening ends after two silent beacon cycles.

## Running it
Build it with `stet build`, and start it with a list of beacons like the one in beacons.json:

    tmp/main --listen 127.0.0.1:7373 --beacons beacons.json

`--data FOLDER` says where it saves its data (`data` by default), and `--per-minute N` how many requests one address may make (60,000). It logs dropped duplicates, and openings that open, close or are revised, as JSON on standard error. A failure of the store is logged as an error, and an ordinary stop, by SIGTERM, isn't. A request that the stop catches may go unanswered, and a report counts once when it's sent again. To try it from bash:

    exec 3<>/dev/udp/127.0.0.1/7373
    send() { printf '%-1200s' "$*" >&3; dd bs=1200 count=1 status=none <&3; }
    send REPORT IO91 ALPHA 20m "$(date -u +%FT%TZ)" -12
    send CURRENT

**Anyone who can reach the port is believed.** There's no sign-in, so a stranger can make up openings, join real ones from the last week or give one a signal of 999, and nothing undoes that. A sender's address can be forged too, to use up another's quota. So listen only where you trust the senders.

## Renaming a beacon
Change its `name` in the list, add the old name to its `former_names`, and restart the server:

    { "name": "DELTA", "former_names": ["ALPHA"], "square": "FN31", "band": "20m", "cycle_seconds": 60 }

A report that gives ALPHA is then a report of DELTA. It has to give DELTA's band, and takes the square and cycle that are listed now. The saved openings don't change.

Two reports are of the same beacon if their entries, each as it was listed when that report came, share any name, present or former. So copies of one report are duplicates whichever names they give, even if the first came before the renaming, or you've since gone back to the old list. That holds even if the name has gone to another beacon, as such a report can't be told from a late copy.

An entry may have up to eight former names, each written as a `name` is. No name may appear twice in the list, as a present name or a former one. A list that breaks these rules stops the server at the start, with exit code 2.

Once the listeners have caught up, take the former name out and restart, and a report that gives it is `ERR beacon` again. **Wait eight days after the renaming before you take the old name out, or give it to another beacon.** Entries that share no name are different beacons, and reports from before the renaming are remembered for a week under the old name alone. So without it, a copy that gives the new name would be counted again.

## What a listener can ask
What's open to my square?

    send 'CURRENT * IO91 *'

What did I hear today? This lists the openings that began today and have ended, and the first query has those that haven't.

    send "PAST * IO91 * SINCE $(date -u +%F)T00:00:00Z"

At which hours does a path usually open? The `HOURS` line has its seconds for each hour of the day.

    send TOTAL FN31 IO91 20m

## Protocol
A request is one datagram of words, up to 1,200 bytes. If no reply comes, it's safe to send it again.

| Request | Reply |
|-|-|
| `REPORT listener beacon band time signal` | `OK` once it's on disk, or `DUPLICATE` |
| `CURRENT [from to band] [AFTER cursor]` | The current openings, in order of path |
| `PAST [from to band] [SINCE time] [UNTIL time] [AFTER cursor]` | The past openings, with the latest to begin first |
| `TOTAL [from to band] [SINCE time] [UNTIL time] [AFTER cursor]` | What the openings of that same `PAST` add up to |

`listener`, `from` and `to` are grid squares, `time` is in RFC 3339, and `signal` is in whole decibels. **Pad a query with spaces to 1,200 bytes,** because a reply is never longer than its request. A list's reply counts its openings, and has a line for each: from, to, band, first heard, last heard, seconds between those, reports and best signal.

    OK 1
    FN31 IO91 20m 2027-03-01T08:59:00Z 2027-03-01T09:00:00Z 60 2 -7

A page has up to eight openings. If there may be more, it ends with `MORE cursor`, and you repeat the query with `AFTER cursor` for the next page. **Go on until there's no `MORE`,** because a page can be short, or even empty, when the server has had to look through many openings that aren't in the list. A cursor from a different query starts from the beginning. So does one that's cut short, or has one character changed, added or dropped, or two neighbors swapped. A cursor with a space in it, or nothing after `AFTER`, is `ERR syntax`.

In a query, each of `from`, `to` and `band` may be `*`, which matches all. `SINCE` keeps the openings first heard at or after its time, and `UNTIL` those first heard before its time, so an opening belongs, whole, to the day on which it began. Those times may be of any age, or in the future, but `UNTIL` can't be earlier than `SINCE`. The parts have to be in the order shown.

A total has three lines, or is just `OK 0 0 0` if there are no openings:

    OK 3 12600 5
    LONGEST JO62 IO91 20m 2027-03-01T23:00:00Z 2027-03-02T00:45:00Z 6300 2 -12
    HOURS 2700 0 0 0 0 0 0 0 1800 3600 900 0 0 0 0 0 0 0 0 0 0 0 0 3600

The first has the number of openings, their seconds and their reports. The second has the one that lasted longest, and a tie goes to the one that `PAST` lists first. The third says how many of the seconds fell in each UTC hour from 0 to 23, on any day. An opening's seconds run from its first heard to its last heard.

A request adds up a hundred openings at most. If there may be more, the reply is just `MORE cursor`, and you repeat the query with `AFTER cursor` until the last reply covers the whole. A wrong cursor starts from the beginning here too. **An opening that's revised or ends between two requests may be counted twice or missed,** in a total as in the pages of a list.

A refusal is `ERR` and one word. `syntax`, `square`, `beacon`, `band`, `time` and `signal` name what's wrong with the request. `future` is a report that's over a minute ahead, `old` is one that's over a week old, and `pad` is a query that's too short. After `busy` (over the quota) or `down` (the disk failed), try again later. A report or a query that meets damaged data is `down` too, and the log says which file to restore from a backup.

## Limits
- A cycle that was listed too long still holds open the openings that were reported under it, after it's corrected.
- After a beacon moves, a late report from before the move takes the new square.
- Data that's cut short after a kill can lose accepted reports, with only a warning.
- A clock that jumps ahead ends openings early. If it jumps over a week, late reports from before the jump are then `ERR old`.

## What's proved
The proofs trust the library that stores the data. Those about saved data hold for every change that the server makes, starting from an empty folder. They cover the steps below, and not a request's whole way through the server: **reading a request, passing it to the right step just once, and writing the reply are only tested.**
- **Duplicates.** A report is dropped as a duplicate only if the same report is already stored under one of its beacon's names, so a hash collision loses nothing. A report is stored only under the names that its entry had when it was accepted. A copy of it is never accepted under an entry that has any of those names, even once it's forgotten. That doesn't protect you if you take a name out too soon after a renaming. Only a new report can make, lengthen or reopen an opening, and it's then inside that opening.
- **Openings.** Those on one path and band never overlap. An accepted report is inside exactly one opening on its own path and band, and stays so. An opening is due to end once two cycles have passed since each of its reports, going by that report's beacon. It never spans a longer silence.
- **Figures.** A saved opening's first and last heard are the times of the earliest and latest accepted reports in it. Its count is how many it has, and its best signal is the best of theirs. Working out how long it lasted, for a reply, is only tested.
- **Accepting.** A report is recorded with the listed beacon that it names, and the answer is `OK` or `DUPLICATE` only once the store has confirmed it. A new report of a listed beacon and band is accepted if it's from the last week or the coming minute. The exceptions are a sender who's over the quota, a stop, a failure of the store, and a clock that was set back to a time whose reports have been forgotten.
- **Former names.** If the server accepts a list of beacons, no two beacons share a name. Each present or former name stands for the beacon that lists it, and no other name stands for any. A report is recorded in the same way whichever of its beacon's names it gives. It's only tested that a good list is accepted, and that a ninth former name, or a name that's twice in one entry, is refused.
- **Queries.** Looking up a page finds only saved openings that match the path, band and window that it's given. An opening is found as current only from its first report until it's due to end, and as past only if it's overdue or closed. It's only tested that a list has every match, in order, and how many requests it takes.
- **A query's cost.** Looking up a page asks for 202 openings at most, however many are saved. It's only tested that fetching those doesn't read the rest, and so that a query stays quick.
- **Totals.** A request looks up one page at most, from its own query's list. Adding that page to a total gives exactly the right count, reports, seconds for each hour and longest opening, and a tie goes to the first. The hours add up to how long the openings lasted. It's only tested that the pages make up the whole list, and that a cursor carries the total from one request to the next.
- **The hash key.** A server that has no key takes 16 bytes from the system's random source, and a key never changes. Whether a report is accepted, dropped or refused doesn't depend on it. It's only tested that a new server begins without a key, and so gets a random one, and that the key stays out of the log and the rest of a reply. Nothing checks whether a reply's timing gives it away.
- **The quota.** When a request is checked, it's counted once, against the allowance for its sender's address. It's only tested that every request is checked, that different addresses have different allowances, and that the counting is right.

## What's checked as it runs
For each of these, it's proved that no code gets round the check.
- An opening isn't closed before it's due. That's checked each time that one closes.
- A report isn't forgotten until it's over a week old. That's checked each time that some are forgotten.
- A reply is no longer than its request. That's checked on every reply. Handling a datagram sends one reply at most, to its sender, and the server sends no other datagrams.

## What's only tested
Besides the parts that are named above: reading the file of beacons, which hash is used, paging, noticing a miscopied cursor, closing and forgetting without delay, the log, keeping the data from other users, and surviving stops, crashes, a failing disk and damaged data.

The tests compare every page of the lists, and every total, with a model of the spec, while reports come in any order and are forgotten, beacons are renamed or take each other's names, and the clock is set back. They also simulate faults, and run the built server through a kill, stops in the middle of its work, a damaged table, a renaming and its undoing, with an opening for every square, and with each mix of stars and window. slow/joined.py, which the gate doesn't run, has one report join a week of openings. The two simulations that check the openings at every step try only a sample of their faults, unless you give them longer with `stet test --for`.

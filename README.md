# Beacon spot opening collector

Radio hobbyists run a network of beacons, each of which sends on a fixed band at a fixed cycle. Listeners report over UDP whenever they hear one. This server takes those reports, drops the duplicates, and merges the rest into *openings*. An opening is a stretch of time in which a band was open on a *path*, from a beacon's grid square to a listener's. It ends once two of the beacon's cycles have passed with no report. Anyone can then ask which openings are current, and how long past ones lasted.

**Anyone who can reach the port is believed.** There's no sign-in, so a stranger can make up openings, join real ones from the last week or give one a signal of 999, and nothing undoes that. A sender's address can be forged too, to use up another's quota. So listen only where you trust the senders.

## Try it
All of this runs in one bash terminal on Linux, from the project's folder. First build the server, start it in the background, and define a `send` command that sends a request and prints the reply.

```bash
stet build
tmp/main --listen 127.0.0.1:7373 --beacons beacons.json 2>server.log &
sleep 1
exec 3<>/dev/udp/127.0.0.1/7373
send() { printf '%-1200s' "$*" >&3; dd bs=1200 count=1 status=none <&3; }
```

Now report that a listener in IO91 heard the beacon ALPHA twice yesterday, and once just now. The comments show the replies, in which your dates and times will differ.

```bash
yesterday=$(date -u -d yesterday +%F)
send REPORT IO91 ALPHA 20m ${yesterday}T08:59:00Z -12
# OK
send REPORT IO91 ALPHA 20m ${yesterday}T09:01:00Z -7
# OK
send REPORT IO91 ALPHA 20m ${yesterday}T09:01:00Z -7
# DUPLICATE
send REPORT IO91 ALPHA 20m $(date -u +%FT%TZ) -15
# OK
```

Then ask what's open to IO91, what it has heard since yesterday began, and at which hours of the day its path from ALPHA's square has been open. The last line stops the server.

```bash
send 'CURRENT * IO91 *'
# OK 1
# FN31 IO91 20m 2027-01-07T18:00:00Z 2027-01-07T18:00:00Z 0 1 -15
send "PAST * IO91 * SINCE ${yesterday}T00:00:00Z"
# OK 1
# FN31 IO91 20m 2027-01-06T08:59:00Z 2027-01-06T09:01:00Z 120 2 -7
send TOTAL FN31 IO91 20m
# OK 1 120 2
# LONGEST FN31 IO91 20m 2027-01-06T08:59:00Z 2027-01-06T09:01:00Z 120 2 -7
# HOURS 0 0 0 0 0 0 0 0 60 60 0 0 0 0 0 0 0 0 0 0 0 0 0 0
kill $!
```

## Reporting and asking
A request is one datagram of words, up to 1,200 bytes. If no reply comes, it's safe to send it again. **Pad a query with spaces to 1,200 bytes,** because a reply is never longer than its request.

| Request | Reply |
|-|-|
| `REPORT listener beacon band time signal` | `OK` once it's on disk, or `DUPLICATE` |
| `CURRENT [from to band] [AFTER cursor]` | The current openings, in order of path |
| `PAST [from to band] [SINCE time] [UNTIL time] [AFTER cursor]` | The past openings, with the latest to begin first |
| `TOTAL [from to band] [SINCE time] [UNTIL time] [AFTER cursor]` | What the openings of that same `PAST` add up to |

`listener`, `from` and `to` are grid squares, `time` is in RFC 3339, and `signal` is in whole decibels. The parts have to be in the order shown.

### Reports
A report has to give a listed beacon and that beacon's band, and a time in the last week or the coming minute. It's a duplicate if an accepted report had the same listener's square, beacon, band, second and signal, whoever sent it.

### Lists
In a query, each of `from`, `to` and `band` may be `*`, which matches all. `SINCE` keeps the openings first heard at or after its time, and `UNTIL` those first heard before its time, so an opening belongs, whole, to the day on which it began. Those times may be of any age, or in the future, but `UNTIL` can't be earlier than `SINCE`.

The reply to `CURRENT` or `PAST` counts its openings, and then has a line for each. The line gives the two squares, the band, when it was first and last heard, the seconds between those times, the number of reports and the best signal.

A page has up to eight openings. If there may be more, it ends with `MORE cursor`, and you repeat the query with `AFTER cursor` for the next page. **Go on until there's no `MORE`,** because a page can be short, or even empty, when the server has had to look through many openings that aren't in the list.

### Totals
A total has three lines, or is just `OK 0 0 0` if there are no openings. The first has the number of openings, their seconds and their reports. The second has the one that lasted longest, and a tie goes to the one that `PAST` lists first. The third says how many of the seconds fell in each UTC hour from 0 to 23, on any day.

A request adds up a hundred openings at most. If there may be more, the reply is just `MORE cursor`, and you repeat the query with `AFTER cursor` until the last reply covers the whole.

### Cursors
A cursor from a different query starts the list or the total from the beginning. So does one that's cut short, or has one character changed, added or dropped, or two neighbors swapped. But a cursor with a space in it, or nothing after `AFTER`, is `ERR syntax`.

**An opening that's revised or ends between two requests may be counted twice or missed,** in a total as in the pages of a list.

### Refusals
A refusal is `ERR` and one word.

| Word | What it means |
|-|-|
| `syntax` | The request has too many words or too few, or they're out of order. |
| `square`, `beacon`, `band`, `time`, `signal` | That part of the request is wrong. |
| `future` | The report is over a minute ahead of the server's clock. |
| `old` | The report is over a week old. |
| `pad` | The query isn't padded to 1,200 bytes. |
| `busy` | The sender is over its quota, and should try again later. |
| `down` | The disk failed, or the request met damaged data. Try again later. |

## Running a server
| Option | What it sets |
|-|-|
| `--listen HOST:PORT` | Where requests arrive. It's required. |
| `--beacons FILE` | The list of beacons. It's required. |
| `--data FOLDER` | Where the server saves its data, which is `data` by default. |
| `--per-minute N` | The quota of requests that one address may make in a minute, which is 60,000 by default. |

The server logs dropped duplicates, and openings that open, close or are revised, as JSON on standard error. It logs a failure of its store as an error. To stop it, send it SIGTERM, which logs no error. A request that the stop catches may go unanswered, and a report counts once when it's sent again.

### The list of beacons
The list is a JSON array with an entry for each beacon, as in beacons.json. The server reads it only at the start.

```json
[
  { "name": "ALPHA", "square": "FN31", "band": "20m", "cycle_seconds": 60 },
  { "name": "BRAVO", "square": "JO62", "band": "40m", "cycle_seconds": 180 }
]
```

| Field | What it holds |
|-|-|
| `name` | It has 1 to 32 capital letters, digits, `/` and `-`. |
| `square` | It's a grid square of four characters, in upper case. |
| `band` | It has 1 to 16 small letters, digits and `.`. |
| `cycle_seconds` | It's how often the beacon sends, from 1 second to 366 days. |
| `former_names` | It's optional, and lists up to eight earlier names, each written as a `name` is. |

No name may appear twice in the list, as a present name or a former one.

### Warnings at a first start
A first start logs three warnings, and none of them means that anything is wrong.
- Two say that the data folder had no store, so an empty one was made. On a later start, they would mean that `--data` is wrong or the data is gone. Once you have data, set the environment variable `DATA_THERE=1`, and the server refuses to start without it.
- One says that the server knows of no backup, and comes back at every start. It can't see the copies that you make as below, so set `BACKUP_SENT=none` to turn it off.

### Backups
To make a backup, stop the server, copy the whole data folder, and start the server again. The data holds a secret key, so keep the copy as private as the original, as this command does:

```bash
cp -a data data-backup
```

If the log says that a file in data/store is damaged, stop the server and put back the file of that name from a backup. If no backup has that file, or something else is damaged, replace the whole folder with a backup. That loses the reports that came after it was made.

### Exit codes
| Code | What it means |
|-|-|
| 0 | The server was told to stop, and stopped cleanly. |
| 1 | Something else failed. For example, the port is in use. |
| 2 | An option or the list of beacons is wrong, or `DATA_THERE=1` is set and there's no data. It's also the code if the journal (state.0 and state.1 in the data folder) is missing, or older than the files in data/store. |
| 3 | Another server is using the data folder. |
| 4 | The start found other damage to the data. |
| 101, 102 | A bug stopped the server (101), or it ran out of memory (102). |
| 143 | A stop interrupted a write. |

### Renaming a beacon
Change its `name` in the list, add the old name to its `former_names`, and restart the server:

```json
{ "name": "DELTA", "former_names": ["ALPHA"], "square": "FN31", "band": "20m", "cycle_seconds": 60 }
```

A report that gives ALPHA is then a report of DELTA. It has to give DELTA's band, and takes the square and cycle that are listed now. The saved openings don't change.

Two reports are of the same beacon if their entries, each as it was listed when that report came, share any name, present or former. So copies of one report are duplicates whichever names they give, even if the first came before the renaming, or you've since gone back to the old list. That holds even if the name has gone to another beacon, as such a report can't be told from a late copy.

Once the listeners have caught up, take the former name out and restart, and a report that gives it is `ERR beacon` again. **Wait eight days after the renaming before you take the old name out, or give it to another beacon.** Entries that share no name are different beacons, and reports from before the renaming are remembered for a week under the old name alone. So without it, a copy that gives the new name would be counted again.

## Limits
- A cycle that was listed too long still holds open the openings that were reported under it, after it's corrected.
- After a beacon moves, a late report from before the move takes the new square.
- Data that's cut short after a kill can lose accepted reports, with only a warning.
- A clock that jumps ahead ends openings early. If it jumps over a week, late reports from before the jump are then `ERR old`.

## What's proved
Each rule here is proved of one step in the server, such as recording a report or looking up a page. None covers a request's whole way from datagram to reply. The proofs trust the library that stores the data, and those about saved data hold for every change that the server makes, starting from an empty folder.

**Reports**
- Recording a report of a listed beacon and its band puts it to the store with that beacon, in the same way whichever of its names it gives.
- The answer is `OK` or `DUPLICATE` only once the store has confirmed it.
- Recording refuses a report for just three reasons: it's over a minute ahead, over a week old, or no later than one that has been forgotten.

**Duplicates**
- A report that isn't refused is dropped just if the same report is already stored under one of its beacon's names. So a hash collision loses nothing.
- A report is stored only under the names that its entry had when it was accepted. A copy of it is never accepted under an entry that has any of those names, even once it's forgotten.
- Only a new report can make, lengthen or reopen an opening.

**Openings**
- Openings on one path and band never overlap.
- An accepted report is inside exactly one opening on its own path and band, and stays so.
- An opening is due to end once two cycles have passed since each of its reports, going by that report's beacon. It never spans a longer silence.
- A saved opening's first and last heard, its count and its best signal are those of the accepted reports in it.

**Lists and totals**
- Looking up a page finds only saved openings that match the path, band and times that it's given.
- An opening is found as current only from its first report until it's due to end, and as past only if it's overdue or closed.
- Looking up a page asks for 202 openings at most, however many are saved.
- A request for a total looks up one page at most, from its own query's list.
- Adding a page to a total gives exactly the right count, reports, seconds for each hour and longest opening, with a tie going to the first. The hours add up to how long the openings lasted.

**The list of beacons**
- If the server accepts a list, no two beacons share a name.
- Each present or former name stands for the beacon that lists it, and no other name stands for any.

**The hash key, by which duplicates are found**
- A server that has no key takes 16 bytes from the system's random source, and a key never changes.
- Whether a report is accepted, dropped or refused doesn't depend on the key.

**The quota**
- Checking a request counts it once, against the allowance for its sender's address.

## What's checked as it runs
For each of these, it's proved that no code gets round the check.
- An opening isn't closed before it's due. That's checked each time that one closes.
- A report isn't forgotten until it's over a week old. That's checked each time that some are forgotten.
- A reply is no longer than its request. That's checked on every reply. Handling a datagram sends one reply at most, to its sender, and the server sends no other datagrams.

## What's only tested
Nothing here is proved.
- **Requests.** A request is read rightly and passed to the right step just once. Its reply is written rightly, including how long each opening lasted.
- **Lists.** A list has every match, in order, and takes no more requests than it should. Fetching a page doesn't read the other openings, so a query stays quick.
- **Totals.** The pages that are added make up the whole list.
- **Cursors.** A cursor carries its place, and any total, from one request to the next. One that's miscopied is noticed.
- **The list of beacons.** The file is read rightly, and a good list is accepted. A bad entry is refused, as is a ninth former name or a name that's twice in one entry.
- **The hash key.** The hash is SipHash. A new server begins without a key, and so gets a random one. The key stays out of the log and the replies, and other users of the machine can't read the data.
- **The quota.** Every request that can be read is checked, different addresses have different allowances, and the counting is right.
- **Timers and the log.** Openings are closed, and reports forgotten, without delay, and the log says what it should.
- **Failures.** The server survives stops, crashes, a failing disk and damaged data, and a backup restores it.

Nothing checks whether a reply's timing gives the hash key away.

`stet prove` runs the proofs, and `stet test --scripts` runs the tests. The tests compare every list and total with a model of the spec, while reports come in any order, beacons are renamed and the clock is set back. They also simulate faults, and run the built server on real sockets. The simulations try only a sample of their faults, unless you give them longer with `stet test --for`. slow/joined.py, which is run by hand, has one report join a week of openings.

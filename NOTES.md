# Notes

## Rules that must always hold
1. A duplicate report never lengthens or restarts an opening.
2. An opening ends only after two whole beacon cycles pass with no report for that path and band.
3. Openings on the same path and band never overlap in time.
4. Every accepted report falls inside exactly one opening, even after a crash.
5. A new report is never dropped as a duplicate of a different one, whatever a hostile sender crafts.
6. Nobody can use the collector to flood someone else: a reply is never longer than its request.
7. An opening's first and last heard, its count and its best signal are those of the accepted reports inside it.
8. A report isn't forgotten until it's over a week old.
9. The hash key is random, never changes, and can't be learned by a sender or by another user of the machine.
10. A query reads only a few openings, however many are saved and whatever its cursor, so that it can't keep reports waiting.
11. While the openings don't change, a total is exactly that of the openings that the same `PAST` lists, however many requests it takes, and its hours add up to its seconds.
12. A narrowed list has just the matching openings of the full list, in the same order.
13. A report has the same reply and the same effect, whichever of its beacon's names it gives.
14. Renaming a beacon changes no saved opening.
15. A copy of an accepted report never counts again, if its beacon's entry shares a name with the entry that the first came under.
16. A miscopied cursor never makes a list skip an opening.

## Other rules
- An opening lasts from its first reception to its last. The two silent cycles don't count, so a single reception lasts 0 seconds.
- Silence is measured by the time in a report, and not by when it arrives. So a late report can lengthen an opening that had ended, or join two. A listener whose clock is over two cycles slow gets `OK`, but never makes an opening current.
- Reports are remembered for a week, and an older one is refused. Openings are kept for good.
- Two listeners in one square aren't told apart. If IO91aa and IO91xx give the same beacon, second and signal, the later report is a duplicate.
- Anyone who can reach the port is believed. There's no sign-in, and the quota goes by the sender's address, which can be forged.
- The quota is 60,000 requests a minute, unless `--per-minute` changes it. That leaves room for a busy relay, though it lets one address fill the disk in time or keep the server's core busy.
- Beacons in one square and on one band may have very different cycles. One report of the slow one joins all the quick one's openings that it spans, even if that holds up other reports. With cycles of a second and a year, it can take about 10 seconds and a gigabyte of memory.
- A duplicate has the same listener's square, beacon, band, second and signal, whoever sends it. A report that differs only in its signal is a new one, though it lengthens nothing.
- Only an accepted report is remembered, and not its duplicates. So if a report came under A, a copy under D with the former name A is dropped, but a later one under D alone is accepted.
- A report is remembered once for each name in its beacon's entry, so former names make it slower to save and take more of the disk for a week. One that was saved by an earlier build is remembered under just the name that its beacon had then.
- A duplicate is logged under the name that its beacon has when it arrives, whichever name it gave.
- In a request, upper and lower case are alike in squares, beacons and bands, and a six-character locator stands for its square. A fraction of a second is dropped, and a leap second counts as the second after it.
- In the list of beacons, names, former names and squares have to be in upper case, bands in lower case, and squares four characters long. An entry has eight former names at most, and no name may appear twice in the list, as a present name or a former one.
- A report exactly two cycles after the last one continues the opening. One a second later begins another.
- Beacons in one square and on one band share their openings. Each report holds the opening for two cycles of its own beacon.
- A report has to give a listed beacon's present or former name, and that beacon's band. It takes the square and cycle that are listed now. The list is read at the start, and changing it doesn't change the saved openings.
- An opening that begins in the coming minute, by a listener's fast clock, is in neither list until then.
- A late report inside a closed opening is counted, and the opening is logged as revised and then as closed again.
- A datagram that's over 1,200 bytes, isn't a request, or is shorter than its refusal gets no reply.
- Damage to the parts of a table that are read at the start stops the server there, with exit code 4. With other damage it runs, but unless the file is restored, it in time can't save at all. A new report then gets `ERR down` after about 10 seconds.
- Past openings that began in the same second are listed in reverse order of path and band.
- If the clock is set back, an opening that was closed stays past, and a report is still refused as `old` if it's no later than one that was forgotten.
- A page ends early once it has looked through 100 openings. It passes over those that haven't begun or are waiting to be closed, and `PAST` passes over the current ones that match, if it names a square or a band or while any are waiting.
- Once closing has caught up, openings of other paths, bands and times add no requests to a query, for any mix of stars and window. A total takes at most one request, plus one for each full hundred of matching openings, current ones included.
- A cursor that's unknown or from an earlier build starts from the beginning. Two spellings of one query share their cursors. An opening that's revised between two pages may be on both or neither.
- A window's times may be before 1970, though a report's may not. Their fractions of a second are dropped before they're compared.
- A query whose words are in the wrong shape is `ERR syntax`, whatever else is wrong with it. Otherwise the refusal names the first part that's wrong.
- Each IPv4 address has a quota of its own, and all the addresses in an IPv6 /48 share one. Once 100,000 senders are being counted, further ones share counts.
- A request that can't be read is refused without counting toward the quota.

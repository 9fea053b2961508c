# Notes

## Rules that must always hold
1. A copy of an accepted report never counts again, and so never lengthens or restarts an opening, if its beacon's entry shares a name with the entry that the first came under.
2. A new report is never dropped as a duplicate of a different one, whatever a hostile sender crafts.
3. A report isn't forgotten until it's over a week old.
4. A report has the same reply and the same effect whichever of its beacon's names it gives, and changing the list of beacons changes no saved opening.
5. An opening ends only after two whole beacon cycles pass with no report for that path and band.
6. Openings on the same path and band never overlap in time.
7. Every accepted report falls inside exactly one opening, even after a crash. An opening's first and last heard, its count and its best signal are those of the reports inside it.
8. A narrowed list has just the matching openings of the full list, in the same order.
9. While the openings don't change, a total is exactly that of the openings that the same `PAST` lists, however many requests it takes, and its hours add up to its seconds.
10. A miscopied cursor never makes a list skip an opening.
11. A query reads only a few openings, however many are saved and whatever its cursor, so that it can't keep reports waiting.
12. Nobody can use the collector to flood someone else: a reply is never longer than its request.
13. The hash key is random, never changes, and can't be learned by a sender or by another user of the machine.

## Other rules

### Requests
- Upper and lower case are alike in a request's squares, beacons and bands. A six-character locator stands for its square, so two listeners in one square aren't told apart.
- A time's fraction of a second is dropped before it's used. A leap second counts as the second after it, and is `ERR time` on a day that can't have one. A report's time can't be before 1970.
- A query whose words are in the wrong shape is `ERR syntax`, whatever else is wrong with it. Otherwise the refusal names the first part that's wrong.
- A datagram that's over 1,200 bytes, isn't a request, or is shorter than its refusal gets no reply.
- A request that can't be read doesn't count toward the quota, and every other refusal does.
- Each IPv4 address has a quota of its own, and all the addresses in an IPv6 /48 share one. Once 100,000 senders are being counted, further ones share counts. The usual quota leaves room for a busy relay, so it lets one address fill the disk in time or keep the server's core busy.

### Duplicates and names
- An accepted report is remembered for a week, once for each name in its beacon's entry, so former names make it slower to save and take more of the disk. Its duplicates aren't remembered. So if a report came under A, a copy under D with the former name A is dropped, but a later one under D alone is accepted.
- A duplicate is logged under the name that its beacon has when it arrives, whichever name it gave.

### Openings
- Openings are kept for good.
- A report exactly two cycles after the last one continues the opening, and one a second later begins another.
- Silence is measured by the time in a report, and not by when it arrives. So a late report can lengthen an opening that had ended, or join two. One that falls in a closed opening is counted, and the opening is logged as revised and then as closed again.
- A listener whose clock is over two cycles slow gets `OK`, but never makes an opening current. An opening that begins in the coming minute, by a fast clock, is in neither list until then.
- Beacons in one square and on one band share their openings, and each report holds the opening for two cycles of its own beacon. One report of a slow beacon joins all of a quick one's openings that it spans, even if that holds up other reports. With cycles of a second and a year, it can take about 10 seconds and a gigabyte of memory.

### Lists and totals
- Past openings that began in the same second are listed in reverse order of path and band.
- A page ends early once it has looked through 100 openings. It passes over those that haven't begun or are waiting to be closed, and `PAST` passes over the current ones that match, if it names a square or a band or while any are waiting.
- Once closing has caught up, openings of other paths, bands and times add no requests to a query. A total takes at most one request, plus one for each full hundred of matching openings, current ones included.
- Two spellings of one query share their cursors, and a cursor still works after a restart. One that the server doesn't recognize starts from the beginning.

### Failures
- If the server's clock is set back, an opening that was closed stays past, and a report is still refused as `old` if it's no later than one that was forgotten.
- Damage to the parts of a table that are read at the start stops the server there. With other damage it runs, but unless the file is restored, it in time can't save at all. A new report then gets `ERR down` after about 10 seconds.

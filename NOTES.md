# Notes

## Open questions
- **Do the two silent cycles count toward how long an opening lasted?** Here they don't. It lasted from its first reception to its last, so a single reception lasted 0 seconds.
- **Is silence measured by the time in a report, or by when the report arrives?** Here it's the time in the report, so relays and delays don't change the history. A late report can therefore lengthen an opening that had ended, or join two, by showing that the path wasn't silent after all. But a listener whose clock is over two cycles slow gets `OK`, and never makes an opening current.
- **How late may a report be?** The spec sets no limit, but spotting duplicates forever would mean keeping every report. Here reports are remembered for a week, and an older one is refused. Openings are kept for good.
- **Are two listeners in one square told apart?** The spec's report names only the square, so here they aren't. If IO91aa and IO91xx give the same beacon, second and signal, the later report is dropped as a duplicate. Only the count of reports is affected.
- **May anyone report?** The spec names no sign-in, so anyone who can reach the port is believed. A stranger can make up openings, join real ones from the last week or give one a signal of 999, and nothing undoes that. The quota goes by the sender's address, which UDP lets anyone forge, so a forger can use up another sender's, or crowd out new senders by using over 100,000 addresses. A key for each listener would stop those.
- **Is 60,000 requests a minute the right quota?** It leaves room for a busy relay. But it lets one address add about 10 GB of openings and 23 GB of log a day, or keep the server's core busy with queries just after many openings have closed. `--per-minute` lowers it.
- **May beacons in one square and on one band have very different cycles?** Here they may, and one report of the slow one joins all the quick one's openings that it spans. With cycles of a second and a year, that can hold up other reports for 4 seconds.

## Rules that must always hold
1. A duplicate report never lengthens or restarts an opening.
2. An opening ends only after two whole beacon cycles pass with no report for that path and band.
3. Openings on the same path and band never overlap in time.
4. Every accepted report falls inside exactly one opening, even after a crash.
5. A new report is never dropped as a duplicate of a different one, whatever a hostile sender crafts.
6. Nobody can use the collector to flood someone else: a reply is never longer than its request.
7. An opening's first and last heard, its count and its best signal are those of the accepted reports inside it.
8. A report isn't forgotten until it's over a week old.
9. The hash key is random, never changes, and can't be learned by a sender or by another user of the machine.
10. A query reads only a few openings, however many are saved, so that it can't keep reports waiting.

## Other rules
- A duplicate has the same listener's square, beacon, band, second and signal, whoever sends it. A report that differs only in its signal is a new one, though it lengthens nothing.
- In a request, upper and lower case are alike in squares, beacons and bands, and a six-character locator stands for its square. A fraction of a second is dropped, and a leap second counts as the second after it.
- In the list of beacons, names and squares have to be in upper case, bands in lower case, and squares four characters long.
- A report exactly two cycles after the last one continues the opening. One a second later begins another.
- Beacons in one square and on one band share their openings. Each report holds the opening for two cycles of its own beacon.
- A report has to name a listed beacon and that beacon's band. The list is read at the start, and changing it doesn't change the saved openings.
- An opening that begins in the coming minute, by a listener's fast clock, is in neither list until then.
- A late report inside a closed opening is counted, and the opening is logged as revised and then as closed again.
- A datagram that's over 1,200 bytes, isn't a request, or is shorter than its refusal gets no reply.
- Past openings that began in the same second are listed in reverse order of path and band.
- If the clock is set back, an opening that was closed stays past, and a report is still refused as `old` if it's no later than one that was forgotten.
- A page ends early once it has looked through 100 openings. It passes over those that haven't begun or are waiting to be closed, and `PAST` passes over current ones while any are waiting.
- An unknown cursor gives the first page. An opening that's revised between two pages may be on both or neither.
- Each IPv4 address has a quota of its own, and all the addresses in an IPv6 /48 share one. Once 100,000 senders are being counted, further ones share counts.
- A request that can't be read is refused without counting toward the quota.

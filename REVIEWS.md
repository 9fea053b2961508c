# Reviews
The owner has answered the seven questions below. The third is settled by README.md's rule for which reports are of the same beacon. The rest stay as built, except that a report that meets damage now gets `ERR down`. The bug in cursors is fixed.

## 2027-01-07, at aa207ed
**No bug found.** All of this was tried on the built server.
- **Answers.** In 25 random runs with renamings, moves, kills and restarts, about 6,000 mixes of stars and window gave the same `CURRENT`, `PAST` and `TOTAL` as a separate model.
- **Edges.** Bad lists of beacons, odd spellings, times and cursors, keywords as names, the last second of a week and of two cycles, and data saved by the build at 0a5d989.
- **Several callers.** Four sent the same 65,000 reports, under two names, through 16 kills and stops. None was lost or counted twice. The quota kept senders apart, and 120,000 of them didn't shut out another.
- **Faults.** Each data file cut, removed or altered, the folder replaced while in use or reached through a link, a second server, failing writes, and a log that nobody reads.
- **Size.** With 486,000 openings ending in one second, closing took 40 s, and queries a few milliseconds meanwhile. One report joined 201,000 openings in 8 s and 1.3 GB, and such a join lost none of 100 other reports a second.

A clock that's set back or forward wasn't tried, as the project's simulations are the only way to do that here.

### For the owner to decide
README.md or NOTES.md allows each of these, or doesn't rule it out, but each could hurt a user.
1. **Should senders have to sign in?** Any sender's report with a signal of 999 is `OK`, and stays that opening's best signal for good.
2. **Should a mistyped cycle be repairable?** With A listed at a cycle of 30 days, report it once, correct the cycle to 60 seconds and restart. The opening is still current, and a report 4,900 seconds after the first joins it. Going by the rule, so will every report on that path for 60 days, and nothing can split them again.
3. **Should the server guard the eight days after a renaming?** README.md says to wait, but the server starts without a warning in each of these cases.
   - Report A, rename it to D, and take A out of the former names. The same report under D is `OK`, and the opening counts two.
   - Rename A to D, report it, and then go back to the old list. The same report is `OK` again, and the opening counts two. README.md doesn't say that undoing a renaming needs D as a former name.
   - Report A, rename it to D, and give the name A to a beacon in another square. That beacon's first report, with the same listener, band, second and signal, is `DUPLICATE`, and its path gets no opening. README.md warns only of counting twice.
4. **Should a late report keep the square that its beacon had then?** After A moves from FN31 to QF56, a report from before the move makes an opening from QF56, on a path that was never heard. The ticket asks for this.
5. **Should a total say when it was disturbed?** With 150 past openings, join the 100th and 101st between a total's two requests. It gives `OK 150 200 152`, where it would be `OK 150 0 150` before and `OK 149 200 151` after. README.md warns of this, but the reply doesn't.
6. **Is the store's handling of damaged files enough?** Most damage that mattered stopped the server at the start, or gave `ERR down`. These two didn't:
   - After a kill, cut the last third off the journal. The server starts with 227 of 300 accepted reports, and warns only that it removed 205 bytes. After a clean stop, it refuses to start.
   - Overwrite 40 bytes in a table. The reports that need them get no reply, where README.md might lead one to expect `ERR down`. The log says what to restore.

## 2027-01-07, at 3e93791
**One small bug found.** This review looked where the last one didn't, all on the built server.

### Bug: a damaged cursor can make `PAST` or `CURRENT` leave out openings, with no warning
**Input.** Start with an empty folder and beacons.json, on 2027-01-07 after 09:03 UTC. Send `REPORT IO91 ALPHA 20m 2027-01-07T00:00:00Z -12`, and the same for each hour up to 09:00. `PAST` lists eight of the ten openings, and ends with `MORE past/all/FN31/IO91/20m/1799287200`. Send that cursor without its last character, as when it's miscopied:

    PAST AFTER past/all/FN31/IO91/20m/179928720

**Right answer.** The first page again, as `PAST AFTER junk` gives. NOTES.md says, "A cursor that's unknown, damaged or from a different query starts from the beginning."

**What it did.** It answered `OK 0` with no `MORE`, so the list seems complete, and the openings of 00:00 and 01:00 are never shown. `PAST * IO91 *` and `PAST FN31 IO91 20m` did the same with their cursors.

`CURRENT` has it too. With ten current openings to IO90 through IO99, changing `IO97` to `IO98` in the cursor leaves out IO98's opening, and dropping the last character lists IO97's twice.

Nothing that's saved is harmed, and a client that sends its cursor back exactly never meets this.

### What else was tried
- **The clock.** The server's own clock was set forward by 30 seconds to a century, and back by 30 seconds to before 1970, and then put right, both while running and across a kill. No report was counted twice, and openings went on closing. Setting it back didn't upset the quota.
- **A month of running.** With the clock moved a day at a time, and four kills, 600,000 reports gave the same 328,336 openings as a separate model. Copies were `DUPLICATE` for a week and then `ERR old`. The server used 130 MB of memory.
- **Steady load.** At 950 reports a second, each making an opening, none was lost or refused, and closing kept up for the 105 seconds that were measured.
- **Interrupted work.** Six kills while upgrading 100,000 openings saved by 0a5d989, together with a renaming, and then going back to that build and forward again. Kills and a stop during a join of 201,000 openings, and a kill just after its `OK`. Nothing was lost or half done, and queries after the join took under 2 ms.
- **Input.** 150,000 requests with random damage and odd characters all got a reply, as did totals' cursors forged with extreme numbers. Also IPv6, IPv4 senders on an IPv6 socket, a port in use, odd `--data` paths, and writes that fail and then work again.

### For the owner to decide
The six questions above are still open, and there's one more.

7. **Should the server distrust a clock that jumps far ahead?** Report ALPHA, set the clock eight days ahead for a few seconds, and put it right. Every report up to the latest accepted one is now `ERR old`, even a new one that's 25 seconds old, so what relays still hold from that week is lost. The openings that were current are past until they're next reported, though two cycles haven't gone by. NOTES.md allows both. If the clock is put right while the server is stopped, the log doesn't warn of it either.

# Reviews

## 2027-01-07, at aa207ed
**No bug found.** All of this was tried on the built server.
- **Answers.** In 25 random runs with renamings, moves, kills and restarts, about 6,000 mixes of stars and window gave the same `CURRENT`, `PAST` and `TOTAL` as a separate model.
- **Edges.** Bad lists of beacons, odd spellings, times and cursors, keywords as names, the last second of a week and of two cycles, and data saved by the build at 0a5d989.
- **Several callers.** Four sent the same 65,000 reports, under two names, through 16 kills and stops. None was lost or counted twice. The quota kept senders apart, and 120,000 of them didn't shut out another.
- **Faults.** Each data file cut, removed or altered, the folder replaced while in use or reached through a link, a second server, failing writes, and a log that nobody reads.
- **Size.** With 486,000 openings ending in one second, closing took 40 s, and queries a few milliseconds meanwhile. One report joined 201,000 openings in 8 s and 1.3 GB, and such a join lost none of 100 other reports a second.

A clock that's set back or forward wasn't tried, as the project's simulations are the only way to do that here.

### For the owner to decide
README.md or NOTES.md allows each of these, or doesn't rule it out, but each could hurt a user.
1. **Should senders have to sign in?** Any sender's report with a signal of 999 is `OK`, and stays that opening's best signal for good.
2. **Should a mistyped cycle be repairable?** With A listed at a cycle of 30 days, report it once, correct the cycle to 60 seconds and restart. The opening is still current, and a report 4,900 seconds after the first joins it. Going by the rule, so will every report on that path for 60 days, and nothing can split them again.
3. **Should the server guard the eight days after a renaming?** README.md says to wait, but the server starts without a warning in each of these cases.
   - Report A, rename it to D, and take A out of the former names. The same report under D is `OK`, and the opening counts two.
   - Rename A to D, report it, and then go back to the old list. The same report is `OK` again, and the opening counts two. README.md doesn't say that undoing a renaming needs D as a former name.
   - Report A, rename it to D, and give the name A to a beacon in another square. That beacon's first report, with the same listener, band, second and signal, is `DUPLICATE`, and its path gets no opening. README.md warns only of counting twice.
4. **Should a late report keep the square that its beacon had then?** After A moves from FN31 to QF56, a report from before the move makes an opening from QF56, on a path that was never heard. The ticket asks for this.
5. **Should a total say when it was disturbed?** With 150 past openings, join the 100th and 101st between a total's two requests. It gives `OK 150 200 152`, where it would be `OK 150 0 150` before and `OK 149 200 151` after. README.md warns of this, but the reply doesn't.
6. **Is the store's handling of damaged files enough?** Most damage that mattered stopped the server at the start, or gave `ERR down`. These two didn't:
   - After a kill, cut the last third off the journal. The server starts with 227 of 300 accepted reports, and warns only that it removed 205 bytes. After a clean stop, it refuses to start.
   - Overwrite 40 bytes in a table. The reports that need them get no reply, where README.md might lead one to expect `ERR down`. The log says what to restore.

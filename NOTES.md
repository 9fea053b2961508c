# Notes

## Open questions
- **Do the two silent cycles count toward how long an opening lasted?** Here they don't. It lasted from its first reception to its last, so a single reception lasted 0 seconds.
- **Is silence measured by the time in a report, or by when the report arrives?** Here it's the time in the report, so relays and delays don't change the history. A late report can therefore lengthen an opening that had ended, or join two, by showing that the path wasn't silent after all.
- **May anyone report?** The spec names no sign-in, so anyone who can reach the port is believed.

## Rules that must always hold
1. A duplicate report never lengthens or restarts an opening.
2. An opening ends only after two whole beacon cycles pass with no report for that path and band.
3. Openings on the same path and band never overlap in time.
4. Every accepted report falls inside exactly one opening, even after a crash.
5. A new report is never dropped as a duplicate of a different one, whatever a hostile sender crafts.
6. Nobody can use the collector to flood someone else: a reply is never longer than its request.

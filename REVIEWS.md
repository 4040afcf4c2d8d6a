# Reviews
Since these reviews, gaps 1, 3, 8 and 11 have been fixed, and README.md gives the cost in gap 10.
The owner has decided that the others stay as they are.

## 2027-01-08, at e79ea98
**I found no bug.** All of this was tried on the built server, over sockets:
- About 22,000 random runs agreed with a new model, written for this review. They had ties, 1 ns
  windows, leads and tails, busy periods, masks at the edge of `ERR late`, DROP, STOP and about
  4,500 kills.
- Four boards streamed at once, one of them on two connections, through 16 masks and 8 kills. The
  139,721 events and the totals matched a replay with one board at a time.
- Odd numbers and spacing, lines cut short, half-closed connections, strangers, a report that took
  90 s to arrive, 1,000 silent connections, and up to 1,000 busy or stalled readers.
- A second server on the same folder, a linked folder, and an upgrade from f420c67 in mid-run. A
  journal that's cut short is refused. If only its last writes are cut off, they're lost, and the
  log says that it removed a torn end.
- A run of 2.5 million events, a backlog of 50,000 reports, a 1 s lead or tail with tiny reports,
  and 128 boards with full quotas. Nothing slowed down as a run grew.

### For the owner to decide
README.md or NOTES.md names each of these. The runs use `window=10 threshold=2 before=20 after=50`
unless they say otherwise.

1. **A shield that's wholly masked still counts as watching.** With `s:shield:2`, `MASK R s 0 0` and
   `MASK R s 1 0`, a shield pulse at 490 and a coincidence at 500 give an event, and `live=912` of
   971. The ticket asks for that event, but a shield that's busy or has left makes such time blind.
   Only STATUS's `masked=` shows that there was no veto.
2. **A mask can't go back to when the tube went hot.** Once the only board has sent `UPTO 1000`,
   `MASK R a 1 500` and even `MASK R a 1 999` get `ERR late`, where the ticket names only `OK`. The
   false events and dead time up to then stay. A guess that's too far ahead can't be mended either:
   after `MASK R a 1 5000`, `MASK R a 1 500` gets `ERR masked`.
3. **A shield's mask can be late with nothing settled, because of another channel.** After just
   `PULSE 5 1 9`, `PULSE 490 0 9`, `UPTO 1000` from the shield, `MASK R s 0 0` gets `ERR late` at
   `length=0`. `MASK R s 0 6` works. After an upgrade, a shield that had reported up to 600 to the
   old release couldn't be masked from 599, though only 493 ns were settled.
4. **A masked tube can still cost its whole board.** With 128 boards and a 1 s window, a board's
   share is 1,953 pulses a slot. A masked channel at 2 kHz gets `ERR dense`, so the board has to
   report itself busy. The ticket asks for this.
5. **A clock jump of up to an hour becomes live time.** One `UPTO 3600000000000` from the only board
   gave `live=3599999999991` for good, and its true next report got `ERR backward`.
6. **STOP with a detector board that never connected loses the whole run.** It gave `blind=1000` of
   1000, and rejected the other board's coincidence. After DROP instead, that's an event.
7. **Anyone who can connect can read, and so use much memory.** 1,000 stalled readers of a
   240,000-pulse event took the server to 1.4 GB. With `STET_MEMORY=512M`, it stayed under the limit
   and reset a few of 60 readers of the largest event. No board's report was refused in either case.

## 2027-01-08, a second look, at ed6239f
**I found no bug.** I looked where the review above didn't, on the built server, over sockets:
- 1,329 large random runs agreed with a new model, written for this review. They had 66 million
  records in all, from up to 128 boards at once, with crowded spans and masks while a run was
  `ending`. They went through 424 kills, 378 SIGTERMs and 523 handovers by `STET_TAKE_OVER`.
- The data folder or its journal removed, moved or replaced while in use, and a journal that
  couldn't grow. The next report got `ERR down`. With a table file that was damaged, cut short or
  missing, the server answered correctly, gave `ERR down` or refused to start.
- Upgrades in mid-run, with a backlog, from a76f175, 2509840 and d585b1a gave the same results as no
  upgrade. Each of those releases then refused the newer data.
- 128 of the largest reports at once. Full quotas in 1.5 million one-record reports, up to 2.4 years
  into a run. Short runs after long ones, and a store of 20,000 runs.
- 1,200 strangers against 1,024 file descriptors, with wrong tokens or lines that never end, and
  floods of STATUS. None shut a board out. Empty, repeated and odd tokens in `TOKENS`.

### For the owner to decide
These add to the seven above, with the same settings.

8. **Masked channels still count as watching an event's tail.** Take `tail=100 a:detector:2
   b:detector:2`, with `MASK R b 0 0` and `MASK R b 1 0`. a sends `PULSE 990 0 3`, `PULSE 992 1 4`,
   `UPTO 1000` and leaves. If b leaves after `UPTO 1000`, that candidate is rejected, with
   `live=891`. If b leaves after `UPTO 2000`, it's an event, with `live=991`, though no unmasked
   channel saw any of its tail. NOTES.md means masks to cost no event, but its rule 4 can be read as
   ruling this one out.
9. **Time is fully live with most of the detector gone.** With `a:detector:256 b:detector:2`, a
   leaves at 100 and b at 1000. That gives `live=991` of 1000, nine tenths of it with 2 channels of
   258. Only a's `reported=100` shows that.
10. **Full quotas can cost more than README.md's "about 250 MB" and "a second or two".** With a 1 s
    window, no margins and a lagging detector board, 31 shields filled their shares of pulses and
    busy periods in three slots, within 2 s, an hour into the run. At one record a report, settling
    took 500 MB and held the operator up for 9 s. With `STET_MEMORY=384M`, it also reset a
    connection. The results were the same as at 1,000 records a report, which cost what README.md
    says. I doubt that a real board would send this.
11. **A token with a space in it is taken at startup, but can't sign in.** With
    `operator:correct horse battery staple` in `TOKENS`, nothing warns, and its AUTH gets `ERR bad`.

# Notes

## Open questions about the spec
None.

## Rules that must always hold
An event's *span* runs from `lead` before its window to `tail` past it. In rules 4 and 5, a masked
pulse doesn't count as a pulse.

1. No event is final until every active board has reported past its span.
2. Live time plus dead time is exactly the run's length, and overlapping vetoes count once.
3. Repeated pulses on one channel never make an event by themselves, and pulses in a lead or a tail
   never count towards `threshold`.
4. No event begins in dead time, and no nanosecond is live if its span was close to a shield pulse
   or in blind time. That includes a span which a board that STOP cut off hadn't fully reported,
   which overlaps a time with too few unmasked detector channels, or which comes within the margins
   of a time when the whole shield was masked. Time that an earlier release settled keeps its totals
   and events, though.
5. Every coincidence that begins in live time is an event, with every detector pulse of its span
   exactly once and no others. No pulse is in two events, and a run has as many events as it says
   that it accepted.
6. The events and the live time don't depend on which board was slow, or on how it split its
   reports. Only what a board had yet to report at its DROP, or at STOP, is lost.
7. A confirmed MASK gives the same events and totals whenever it was sent: no pulse that it masks is
   in any event of its run, or has made or vetoed one. The channel's earlier pulses, and those of
   every other channel, still make candidates and vetoes. A mask is never moved or lifted, and lasts
   just as long as its run.
8. Nothing that's settled ever changes, even by STOP or MASK, so an event that has been read stays
   as it is. Settled time and a board's reported time never go back, a board that has left stays
   out, and a run that has ended never changes.
9. A confirmed report counts exactly once, through crashes and resends. A refused report or MASK
   changes nothing.
10. No report moves a board on by more than an hour.
11. No limit leaves an active board with nothing true that it can report.
12. Only a board can report its own pulses, and only the operator can start or stop a run, or mask a
    channel.
13. Every token that the server starts with can sign in.

## Other rules
- A board's name is 1 to 32 lower-case letters, digits, `-` or `_`. It has to have a token when the
  run starts, and can't be `operator`.
- `threshold` is at least 2, and no more than the run's detector channels.
- An event's pulses are listed by time, and then by the board's place in START, channel and charge.
- A page of events ends with the event that brings it to 10,000 pulses.
- Runs and events are never deleted, and rejected candidates are only counted. Pulses that aren't in
  an accepted event are only kept while a later event's lead could reach them, and never past the
  end of their run. The rows of vetoes that began before their run are removed in the background,
  soon after they're settled.
- A busy period has to lie within its report, so a board splits a long one at each UPTO.
- A report's time is usually settled by its reply. A long backlog, or a span with more than about
  1,000 records, is settled in the background, which may begin a second later.
- A run shows as `ending` while its last backlog is settled, and the next can't start until then.
  A crash, a DROP or another STOP in that time doesn't change its outcome.
- A board that has left can still be masked, and so can one in a run that's `ending`.
- MASK is refused for the first of these that applies: `bad`, `denied`, `missing`, `channel`,
  `masked`, `late`.
- DROP and STOP may be repeated. A repeated MASK answers `OK` however late it is, even after the run
  has ended.
- A line that isn't a command, or a wrong token, ends the connection.
- Connections that don't begin with AUTH get at most half of the server's places, and after that
  `ERR full`, so that readers can't shut out the boards or the operator.
- After `ERR down`, the connection ends. After that or a lost reply, STREAM, or STATUS after AUTH,
  tells whether the write was saved. They wait for writes that are still being saved, and answer
  `ERR down` while the disk is failing.
- EVENTS, and STATUS without AUTH, never wait for a write. They show what's on disk so far.
- A run that was stopped by a release in which STOP only dropped the boards keeps that meaning, even
  if it was still `ending` at the upgrade.
- After an upgrade in mid-run, a shield's mask can get `ERR late` in two more cases, even with
  nothing settled. One is a `time` within the reports that a release without MASK took, since their
  vetoes were saved with no channel. The other is a `time` within the reports that a release with no
  table of early vetoes took, and at or before a shield pulse that it counted in the run's first
  `window + tail + before - 1` ns, since it put such a veto straight in the ledger.

# Detector Coincidence Builder

A TCP server that merges pulses from a detector's readout boards into events, rejects those near a
pulse in the shield, and accounts for every nanosecond of a run as live or dead.

    stet build
    TOKENS=operator:change-me-operator,tpc:change-me-board-tpc,muon:change-me-board-muon \
      tmp/main --listen 127.0.0.1:9000 --data data

`TOKENS` names the operator and each board. A token is 1 to 8,187 bytes of UTF-8, with no space or
ASCII control character, and no two are the same. Given any other, the server exits with 2, before
it listens or touches its data. If AUTH couldn't carry the token, it says whose it is and what's
wrong. Make each from at least 16 random bytes. For one with `,` or `"` in it, write `TOKENS` as
JSON, as in `{"a,token":"tpc"}`.

Anyone who can connect can read, and nothing is encrypted, so keep it on the experiment's own
network. Try it from another terminal, in bash:

    say() { exec 3<>/dev/tcp/127.0.0.1/9000; printf '%s\n' "$@" >&3; timeout 1 cat <&3; }

    say 'AUTH change-me-operator' \
      'START window=10 threshold=2 before=20 after=50 tpc:detector:8 muon:shield:2'
    say 'AUTH change-me-board-tpc' 'STREAM 1' \
      'PULSE 100 0 35' 'PULSE 104 3 12' 'PULSE 200 5 9' 'PULSE 201 5 9' \
      'PULSE 320 1 80' 'PULSE 321 2 75' 'BUSY 700 720' 'UPTO 1009'
    say 'AUTH change-me-board-muon' 'STREAM 1' 'PULSE 300 0 900' 'PULSE 310 1 850' 'UPTO 1029'
    say 'STATUS' 'EVENTS 1'

The pulses at 200 are all on one channel, and those at 320 are vetoed, so that ends with:

    OK 5
    RUN 1 running window=10 threshold=2 before=20 after=50
    TIME length=1000 live=822 dead=178 veto=90 blind=79 holdoff=9
    CANDIDATES accepted=1 rejected=1
    BOARD tpc:detector:8 active reported=1009
    BOARD muon:shield:2 active reported=1029
    OK 1
    EVENT 1 100 tpc:0:100:35 tpc:3:104:12

## Events and live time
Times are whole nanoseconds since the run began, on a clock that the boards share. A stretch of time
includes its start and not its end.

Each detector pulse in turn opens a `window`. If at least `threshold` different channels fired in
it, it's a *candidate*, whose time is the window's start. The window's *span* runs from `lead`
before its start to `tail` past its end, and both of those are 0 unless START gives them. After a
candidate, the search goes on from its time plus `lead + window + tail`, so spans never overlap.

A candidate is accepted as an event if its time is live, and then it lists every detector pulse in
its span. A nanosecond is dead if a window that began then would have one of these spans, and it
counts under the first that applies:

| Cause | The span |
|-|-|
| `veto` | overlaps the time from `before` ahead of a shield pulse through `after` past it |
| `blind` | begins before the run, or overlaps a detector board's busy period, or a time when fewer than `threshold` detector channels are both present and unmasked. Or it comes within those margins of a time when a shield board was busy, had left or hadn't started, or when the whole shield was masked |
| `holdoff` | overlaps an earlier candidate's span |

A time is *settled*, and final, once every active detector board has reported `window + tail` past
it, and every active shield board `window + tail + before`. The lead adds no wait. A run's `length`
is what's settled so far. It ends when no board is active, at the furthest time that any reported.
One run is open at a time.

`STOP` cuts off the boards that are still active. A detector board among them counts as busy from
its reported time to the end of the run, and shows as `left`. After `DROP` or `LEAVE`, the run goes
on without that board instead, and a later `STOP` doesn't make its absence blind.

## Recording a whole scatter
A scatter makes a faint flash, and a bright one much later. A short window keeps dark counts from
making candidates, and a lead and a tail keep both flashes in one event. To go on from the example
above:

    say 'AUTH change-me-operator' 'STOP 1' \
      'START window=10 threshold=2 before=20 after=50 lead=30 tail=100 tpc:detector:8'
    say 'AUTH change-me-board-tpc' 'STREAM 2' \
      'PULSE 169 0 1' 'PULSE 170 0 2' 'PULSE 200 1 3' 'PULSE 205 4 4' \
      'PULSE 280 2 50' 'PULSE 281 5 60' 'PULSE 309 3 7' 'PULSE 310 3 8' 'UPTO 1000' 'LEAVE'
    say 'STATUS' 'EVENTS 2'

The window at 200 has two channels, so its span runs from 170 up to 310. The flash at 280 is in its
tail, and isn't a second candidate. That ends with:

    OK 4
    RUN 2 ended window=10 threshold=2 before=20 after=50 lead=30 tail=100
    TIME length=1000 live=722 dead=278 veto=0 blind=139 holdoff=139
    CANDIDATES accepted=1 rejected=0
    BOARD tpc:detector:8 left reported=1000
    OK 1
    EVENT 1 200 tpc:0:170:2 tpc:1:200:3 tpc:4:205:4 tpc:2:280:50 tpc:5:281:60 tpc:3:309:7

A longer span costs live time. The first 30 ns and the last 109 ns are blind, since their spans
don't fit in the run, and the 139 ns after the event are holdoff.

## Masking a hot channel
A tube that goes hot makes false events, or in the shield, dead time. `MASK run board channel time`
masks that channel's pulses at or after `time`, and keeps the board's other channels. A masked pulse
opens no window, doesn't count towards `threshold`, is listed in no event and vetoes nothing. To go
on from the example above:

    say 'AUTH change-me-operator' \
      'START window=10 threshold=2 before=20 after=50 tpc:detector:8' 'MASK 3 tpc 1 500'
    say 'AUTH change-me-board-tpc' 'STREAM 3' \
      'PULSE 200 1 3' 'PULSE 205 4 4' 'PULSE 500 1 5' 'PULSE 505 4 6' 'UPTO 1009'
    say 'STATUS' 'EVENTS 3'

The pulse at 500 is masked, so that ends with:

    OK 4
    RUN 3 running window=10 threshold=2 before=20 after=50
    TIME length=1000 live=991 dead=9 veto=0 blind=0 holdoff=9
    CANDIDATES accepted=1 rejected=0
    BOARD tpc:detector:8 active reported=1009 masked=1@500
    OK 1
    EVENT 1 200 tpc:1:200:3 tpc:4:205:4

The board needn't know. Its reports are checked, held to the limits and confirmed as before, masked
pulses included, and its busy periods still count. A mask can't be moved or lifted. It lasts to the
end of its run, through crashes, and the next run starts with none.

**A masked channel isn't watching.** Once fewer than `threshold` detector channels are present and
unmasked, every span that reaches that time is blind. Once every channel of every shield board is
masked, the shield counts as having left at the latest of those masks' times. While any shield
channel is unmasked, masks on the shield make nothing blind. Unmasked pulses still make candidates,
which are rejected if they begin in blind time.

**A mask can't reach into settled time,** which is final. It does cover pulses that are still
waiting for a slower board. Once anything is settled, `time` has to be at least
`length + window + tail - 1`, and for a shield `before` more, or else no earlier than the board's
`reported`. Otherwise MASK gets `ERR late` and changes nothing, as it does in a run that has ended.
So while the boards are streaming, choose a time a little ahead of what STATUS shows. While an open
run's length is 0, no mask is late, except for some reports that an earlier release took (NOTES.md).
A confirmed mask gives the same results as if it had come straight after START.

## The protocol
A request is a line of words. The reply is `OK …`, or `ERR name reason` (src/rejection.stet lists
them). A listing is `OK n` followed by n lines. A write is confirmed only once it's on disk.

| Who | Request | Reply |
|-|-|-|
| anyone | `AUTH token` | `OK name` |
| anyone | `STATUS [run]` | a listing as above, for the latest run by default. It shows `lead` and `tail` if either is above 0, and a board's masks in order of channel, as in `masked=1@500,3@900` |
| anyone | `EVENTS run [after]` | a page of the events numbered above `after`, each as `EVENT number time board:channel:time:charge…`. Ask again from its last number, until it's empty |
| operator | `START window=N threshold=N before=N after=N [lead=N] [tail=N] name:role:channels…` | `OK run`. The settings come in that order, and a role is `detector` or `shield` |
| operator | `DROP run board` | `OK`. The run stops waiting for that board |
| operator | `MASK run board channel time` | `OK`, also if it's repeated. Another time for that channel gets `ERR masked`, and a time that's too early `ERR late` |
| operator | `STOP run` | `OK`. It cuts off every active board, so time that any of them hasn't reported is dead. To keep what a slow board has yet to send, let it `LEAVE` instead |
| board | `STREAM run` | `OK time`, which is where the board has to resume |

After `STREAM`, the connection takes only these:

| Line | Meaning |
|-|-|
| `PULSE time channel charge` | No reply. Channels count from 0, and a charge is a whole number under 2^32 |
| `BUSY from to` | No reply. A board that has lost data reports that time as busy too |
| `UPTO time` | `OK time`. It ends a *report*: the lines since the last `UPTO`, in any order, are all that the board saw from that one's time to this one's |
| `LEAVE` | `OK`. The board has finished with this run |

A report is saved whole or not at all. Any error ends a board's connection. After that or a crash,
it connects again and resends from the time that `STREAM` gives. A connection that's silent for a
minute is closed, and events wait for the slowest board, so a quiet one should keep sending `UPTO`.

**Limits.** A run has up to 128 boards of up to 256 channels, and lasts up to 10^18 ns. A window, a
margin, a lead or a tail is at most a second, and a report has at most 100,000 records. In each
span-long slot of time, the boards have equal shares of 250,000 pulses, and of as many busy periods.
A report that's just one busy period, at least a span long, doesn't count, so a board that's over
its share can always go on with that.

With every share full, what settling a span costs depends on how the boards split their reports.
slow/full_quotas.sh measures it. The times vary, so each range is of those that were measured.

| Boards | Records a report | Memory | Other writes are held up for |
|-|-|-|-|
| 32, an hour into the run | 1,000 | 258 MB | 0.6 to 1.8 seconds |
| 32, an hour into the run | 1 | 490 MB | 4.5 to 10.7 seconds |
| 128, 21,000 hours into the run | 1,000 | 280 MB | 0.7 seconds, measured once |
| 128, 21,000 hours into the run | 1 | 544 MB | 5.0 to 9.4 seconds |

A report covers at most an hour, 3,600,000,000,000 ns, even if it's a board's first or is only a
busy period. A longer one gets `ERR far`, so a board that was away for longer catches up by several
reports. A smaller jump in a board's clock is still believed, and can't be taken back. The server's
own clock plays no part, so a recorded run can be replayed at full speed.

## What's proved
**Of the stored data, after any series of writes:**
- No time is settled, and no event is final, until every active board has reported past its span,
  and a shield board past its margin too.
- Live time plus dead time equals the length.
- Every event has pulses from at least `threshold` different channels within its window, so one
  channel never makes an event alone, whatever is in its lead or its tail.
- No event has a pulse from outside its span, and no pulse is in two events.
- No event has a masked pulse, whenever its mask was confirmed.
- No event begins in time that the table above calls `veto` or `blind`, whatever is reported later
  and whichever board leaves. A masked shield pulse doesn't count.
- All through each event's span, at least `threshold` detector channels were present and unmasked.
  No event comes within the margins of a time when the whole shield was masked.
- Every board that STOP cut off had reported all of each event's span. The run's live time is no
  more than the time whose spans that board had reported.
- Only the latest run can be open, and a run begins with nothing of the last still waiting.

**Of each write.** These are also checked as the server runs, and a write that broke one would be
refused.
- An event is never changed or removed. A run stores as many events as it says that it accepted,
  numbered from 1, and each is saved by the write that settles its time.
- A run is never removed, and keeps its trigger and its boards. Its length, its totals and each
  board's reported time never go back.
- No board moves on by more than an hour.
- A mask is never moved or lifted.
- A board that has left stays out, and a run that has ended never changes.

**Of each report:**
- It's only accepted if it begins where the board's last one ended.
- A run accepts an active board's next report if it's valid, covers at most an hour, and would fit
  in what's left of the board's share of its latest slot.
- Whatever an active board has sent before, the run accepts a report that it was busy throughout,
  for any time from a span to an hour.
- One that's refused changes nothing in the store.
- It has every record that was read since the last `UPTO`. After a refused line or a failed write,
  that connection takes no more reports.
- It's only confirmed after the store has taken it. That moves its own board on to the report's
  end, and neither moves nor drops any other.
- Each record, unless it's a masked pulse, is saved once in the *backlog*, where it waits until its
  time is settled. A detector pulse stays for another `lead`, unless the run ends first. A veto that
  begins before the run waits among the *early vetoes* instead, and blind time that does is saved
  with the run's totals.

**Of masking a channel:**
- It sets that one mask, and one that's refused changes nothing.
- A record is masked exactly if it's a pulse on that channel at or after the mask's time.
- A new mask never covers a reported pulse that's in a settled time's span, or a shield's margin.
  Nor would it have made any settled time blind.
- A run accepts a repeat. Until it ends, it also accepts a new mask from the board's reported time
  or later. For a detector board, any time past every settled span will do.

**Of stopping a run:** it cuts off just the boards that are active. A time becomes blind exactly if
one of them hadn't reported all of its span, or a shield board its margin too. Nothing that's
settled changes.

**Of each step that settles time,** given the backlog and the early vetoes without their masked
pulses, and the dead time that has begun:
- `live`, `veto`, `blind` and `holdoff` each grow by exactly the nanoseconds that the table gives
  them, so overlapping vetoes count once. None is live if its span had too few unmasked detector
  channels, or came within the margins of a time when the whole shield was masked.
- The new events are exactly the coincidences that begin in live time, each with every pulse that
  the backlog has in its span, once. Every other candidate is counted as rejected.
- It settles some time whenever the boards allow, and never drops a board or moves one on.
- Dead time that runs past the step's end is carried into the next step, and no other is.

**Of a connection:** it only reports or leaves for the board that it signed in as, and can only make
any other write if it signed in as the operator.

**Where the proofs stop.** They begin at a parsed line and end at the store. They take the store's
word that a write is all or nothing and that rows read back unchanged, and they don't rule out a
panic. Apart from the rules for each write, they assume data that began as an empty store and that
only this release wrote, which nothing checks as it runs. So they don't cover a store that an
earlier release began. These are only tested:
- That a board or the operator gets `OK` for a report or a mask that the run accepts. A report of
  over 100,000 records is refused before the run sees it, and any write can get `ERR down`.
- That the steps add up to the same result for a whole run, however the boards lag, split their
  reports or are dropped. So it's only tested that a whole run's live time is exact, that it misses
  no event, and that an event has every unmasked pulse in its span. Random runs are compared with a
  plain model, with leads and tails, DROP and STOP, masks, long backlogs, and crashes.
- That a mask gives the same results whenever it was sent, so a masked shield pulse leaves no dead
  time behind. Also just when a shield's mask can reach back into what it has reported, as it always
  can while nothing is settled.
- That the commands STOP, DROP, LEAVE and MASK each set off the right change, in the run that's
  meant.
- Parsing lines, checking tokens at startup and in AUTH, writing STATUS and EVENTS, paging, and the
  order of an event's pulses.
- That a report over the quota is refused, and that a long or crowded backlog gets settled in the
  background, without being rewritten for every report.
- Crashes, disk faults and races, in simulations, and the largest sizes and a crowd of readers, in
  test/run.stet. slow/longest_run.sh, which is run by hand, takes a run to 10^18 ns.

## How it's built
- **main**, **talk**, **protocol**, **replies** and **access** serve connections.
- **reports** turns a board's records into pulses and dead time, within the quota in **density**.
  They wait in the **backlog** on disk, which also keeps the settled pulses that a lead could reach.
  Vetoes that begin before the run wait in **early_vetoes**.
- **runs** and **boards** decide how far time can be settled. **ledger** settles it, with
  **coincidence** and **stretches**. None of those waits or touches the disk.
- **state** has the stored tables, and **settling** works through a long or crowded backlog in the
  background.
- **progress** has the tests behind the store's rules. **accounting** and **invariants** define what
  the claims say about a step and about the stored data, and src/proofs/ has the lemmas.

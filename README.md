# Detector Coincidence Builder

This server builds the events of a dark matter detector, which records far more stray pulses than
interesting ones. Readout boards stream their pulses and busy periods to it over TCP, each with its
own delay. It finds the moments when enough channels fired together, and rejects any that are close
to a pulse in the surrounding shield. Physicists read the surviving events and the *live time*,
which is how long an event could have been accepted. An operator starts and stops the runs.

## A first run
Build the server, and start it with a token for the operator and one for each board:

    stet build
    TOKENS=operator:change-me-operator,tpc:change-me-board-tpc,muon:change-me-board-muon \
      tmp/main --listen 127.0.0.1:9000 --data data

From another terminal, in bash, start a run, report for a detector board and a shield board, and
read the result:

    say() { exec 3<>/dev/tcp/127.0.0.1/9000; printf '%s\n' "$@" >&3; timeout 1 cat <&3; }

    say 'AUTH change-me-operator' \
      'START window=10 threshold=2 before=20 after=50 tpc:detector:8 muon:shield:2'
    say 'AUTH change-me-board-tpc' 'STREAM 1' \
      'PULSE 100 0 35' 'PULSE 104 3 12' 'PULSE 200 5 9' 'PULSE 201 5 9' \
      'PULSE 320 1 80' 'PULSE 321 2 75' 'BUSY 700 720' 'UPTO 1009'
    say 'AUTH change-me-board-muon' 'STREAM 1' 'PULSE 300 0 900' 'PULSE 310 1 850' 'UPTO 1029'
    say 'STATUS' 'EVENTS 1'

The pulses at 200 are all on one channel, and those at 320 are vetoed, so that ends with:

    OK 5
    RUN 1 running window=10 threshold=2 before=20 after=50
    TIME length=1000 live=822 dead=178 veto=90 blind=79 holdoff=9
    CANDIDATES accepted=1 rejected=1
    BOARD tpc:detector:8 active reported=1009
    BOARD muon:shield:2 active reported=1029
    OK 1
    EVENT 1 100 tpc:0:100:35 tpc:3:104:12

So 822 of the first 1,000 ns were live, and there was one event, at 100 ns. Each of its pulses is
listed as `board:channel:time:charge`.

## Events and live time
Times are whole nanoseconds since the run began, on a clock that the boards share. A stretch of time
includes its start and not its end.

Each detector pulse in turn opens a `window`. If at least `threshold` different channels fired in
it, it's a *candidate*, whose time is the window's start. The window's *span* runs from `lead`
before its start to `tail` past its end, and both of those are 0 unless START gives them. After a
candidate, the search goes on from its time plus `lead + window + tail`, so spans never overlap.

A candidate is accepted as an event if its time is live, and then it lists every detector pulse in
its span. A nanosecond is dead if a window that began then would have one of these spans, and it
counts under the first that applies:

| Cause | The span |
|-|-|
| `veto` | overlaps the time from `before` ahead of a shield pulse through `after` past it |
| `blind` | begins before the run, or overlaps a detector board's busy period, or a time when fewer than `threshold` detector channels are both present and unmasked. Or it comes within those margins of a time when a shield board was busy, had left or hadn't started, or when the whole shield was masked |
| `holdoff` | overlaps an earlier candidate's span |

The shield starts with the run, so the first `lead` nanoseconds of a run are dead, or with a shield,
the first `lead + after`.

**Time is fully live while `threshold` channels remain,** however much of the detector has left or
been masked. If a board of 256 channels leaves and one of 2 stays, a run with `threshold=2` goes on
counting live time. Only the BOARD lines of STATUS show that, so read them before you use a live
time.

A time is *settled*, and final, once every active detector board has reported `window + tail` past
it, and every active shield board `window + tail + before`. The lead adds no wait. A run's `length`
is what's settled so far. It ends when no board is active, at the furthest time that any reported.
One run is open at a time.

## Ending a run
A board stays active until it sends `LEAVE`, or the operator sends `DROP` or `STOP`. A timeout or a
lost connection never ends that, so a dead board holds every later event back.

After `DROP` or `LEAVE`, the run goes on without that board, and a later `STOP` doesn't make its
absence blind. `STOP` cuts off the boards that are still active. A detector board among them counts
as busy from its reported time to the end of the run, and shows as `left`.

**Drop a dead detector board before STOP,** or all the time since its last report is blind, and the
other boards' candidates in that time are rejected. If it never connected, that's the whole run.

## Recording a whole scatter
A scatter makes a faint flash, and a bright one much later. A short window keeps dark counts from
making candidates, and a lead and a tail keep both flashes in one event. To go on from the example
above:

    say 'AUTH change-me-operator' 'STOP 1' \
      'START window=10 threshold=2 before=20 after=50 lead=30 tail=100 tpc:detector:8'
    say 'AUTH change-me-board-tpc' 'STREAM 2' \
      'PULSE 169 0 1' 'PULSE 170 0 2' 'PULSE 200 1 3' 'PULSE 205 4 4' \
      'PULSE 280 2 50' 'PULSE 281 5 60' 'PULSE 309 3 7' 'PULSE 310 3 8' 'UPTO 1000' 'LEAVE'
    say 'STATUS' 'EVENTS 2'

The window at 200 has two channels, so its span runs from 170 up to 310. The flash at 280 is in its
tail, and isn't a second candidate. That ends with:

    OK 4
    RUN 2 ended window=10 threshold=2 before=20 after=50 lead=30 tail=100
    TIME length=1000 live=722 dead=278 veto=0 blind=139 holdoff=139
    CANDIDATES accepted=1 rejected=0
    BOARD tpc:detector:8 left reported=1000
    OK 1
    EVENT 1 200 tpc:0:170:2 tpc:1:200:3 tpc:4:205:4 tpc:2:280:50 tpc:5:281:60 tpc:3:309:7

A longer span costs live time. The first 30 ns and the last 109 ns are blind, since their spans
don't fit in the run, and the 139 ns after the event are holdoff.

## Masking a hot channel
A tube that goes hot makes false events, or in the shield, dead time. `MASK run board channel time`
masks that channel's pulses at or after `time`, and keeps the board's other channels. A masked pulse
opens no window, doesn't count towards `threshold`, is listed in no event and vetoes nothing. To go
on from the example above:

    say 'AUTH change-me-operator' \
      'START window=10 threshold=2 before=20 after=50 tpc:detector:8' 'MASK 3 tpc 1 500'
    say 'AUTH change-me-board-tpc' 'STREAM 3' \
      'PULSE 200 1 3' 'PULSE 205 4 4' 'PULSE 500 1 5' 'PULSE 505 4 6' 'UPTO 1009'
    say 'STATUS' 'EVENTS 3'

The pulse at 500 is masked, so that ends with:

    OK 4
    RUN 3 running window=10 threshold=2 before=20 after=50
    TIME length=1000 live=991 dead=9 veto=0 blind=0 holdoff=9
    CANDIDATES accepted=1 rejected=0
    BOARD tpc:detector:8 active reported=1009 masked=1@500
    OK 1
    EVENT 1 200 tpc:1:200:3 tpc:4:205:4

The board needn't know. Its reports are checked, held to the limits and confirmed as before, masked
pulses included, and its busy periods still count. A mask can't be moved or lifted. It lasts to the
end of its run, through crashes, and the next run starts with none.

**A masked channel isn't watching.** Once fewer than `threshold` detector channels are present and
unmasked, every span that reaches that time is blind. Once every channel of every shield board is
masked, the shield counts as having left at the latest of those masks' times. While any shield
channel is unmasked, masks on the shield make nothing blind. Unmasked pulses still make candidates,
which are rejected if they begin in blind time.

**A mask can't reach into settled time,** which is final. It does cover pulses that are still
waiting for a slower board. Once anything is settled, `time` has to be at least
`length + window + tail - 1`, and for a shield `before` more, or else no earlier than the board's
`reported`. Otherwise MASK gets `ERR late` and changes nothing, as it does in a run that has ended.
So while the boards are streaming, choose a time a little ahead of what STATUS shows. While an open
run's length is 0, no mask is late, except for some reports that an earlier release took (NOTES.md).
A confirmed mask gives the same results as if it had come straight after START.

## The protocol
A request is a line of words. The reply is `OK …`, or `ERR name reason` (src/rejection.stet lists
them). A listing is `OK n` followed by n lines. A write is confirmed only once it's on disk.

| Who | Request | Reply |
|-|-|-|
| anyone | `AUTH token` | `OK name` |
| anyone | `STATUS [run]` | a listing as above, for the latest run by default. It shows `lead` and `tail` if either is above 0, and a board's masks in order of channel, as in `masked=1@500,3@900` |
| anyone | `EVENTS run [after]` | a page of the events numbered above `after`, each as `EVENT number time board:channel:time:charge…`. Ask again from its last number, until it's empty |
| operator | `START window=N threshold=N before=N after=N [lead=N] [tail=N] name:role:channels…` | `OK run`. The settings come in that order, and a role is `detector` or `shield` |
| operator | `DROP run board` | `OK`. The run stops waiting for that board |
| operator | `MASK run board channel time` | `OK`, also if it's repeated. Another time for that channel gets `ERR masked`, and a time that's too early `ERR late` |
| operator | `STOP run` | `OK`. It cuts off every active board, so time that any of them hasn't reported is dead. To keep what a slow board has yet to send, let it `LEAVE` instead |
| board | `STREAM run` | `OK time`, which is where the board has to resume |

After `STREAM`, the connection takes only these:

| Line | Meaning |
|-|-|
| `PULSE time channel charge` | No reply. Channels count from 0, and a charge is a whole number under 2^32 |
| `BUSY from to` | No reply. A board that has lost data reports that time as busy too |
| `UPTO time` | `OK time`. It ends a *report*: the lines since the last `UPTO`, in any order, are all that the board saw from that one's time to this one's |
| `LEAVE` | `OK`. The board has finished with this run |

A report is saved whole or not at all. Any error ends a board's connection. After that or a crash,
it connects again and resends from the time that `STREAM` gives. A connection that's silent for a
minute is closed, and events wait for the slowest board, so a quiet one should keep sending `UPTO`.

## Limits
A run has up to 128 boards of up to 256 channels, and lasts up to 10^18 ns. A window, a margin, a
lead or a tail is at most a second, and a report has at most 100,000 records. In each span-long slot
of time, the boards have equal shares of 250,000 pulses, and of as many busy periods.
A report that's just one busy period, at least a span long, doesn't count, so a board that's over
its share can always go on with that.

With every share full, what settling a span costs depends on how the boards split their reports.
slow/full_quotas.sh measures it. The times vary, so each range is of those that were measured.

| Boards | Records a report | Memory | Other writes are held up for |
|-|-|-|-|
| 32, an hour into the run | 1,000 | 258 MB | 0.6 to 1.8 seconds |
| 32, an hour into the run | 1 | 490 MB | 4.5 to 10.7 seconds |
| 128, 21,000 hours into the run | 1,000 | 280 MB | 0.7 seconds, measured once |
| 128, 21,000 hours into the run | 1 | 544 MB | 5.0 to 9.4 seconds |

A report covers at most an hour, 3,600,000,000,000 ns, even if it's a board's first or is only a
busy period. A longer one gets `ERR far`, so a board that was away for longer catches up by several
reports. A smaller jump in a board's clock is still believed, and can't be taken back. The server's
own clock plays no part, so a recorded run can be replayed at full speed.

## Running it for an experiment
`TOKENS` names the operator and each board. A token is 1 to 8,187 bytes of UTF-8, with no space or
ASCII control character, and no two are the same. Given any other, the server exits with 2, before
it listens or touches its data. If AUTH couldn't carry the token, it says whose it is and what's
wrong. Make each from at least 16 random bytes. For one with `,` or `"` in it, write `TOKENS` as
JSON, as in `{"a,token":"tpc"}`.

Anyone who can connect can read, and nothing is encrypted, so keep the server on the experiment's
own network.

**Stalled readers can take much memory.** A thousand of them, each waiting on an event of 240,000
pulses, took the server to 1.4 GB. `STET_MEMORY` bounds that, as in `STET_MEMORY=512M`, and the
server then resets some connections when it's short. Leave room for the cost of settling, above.

## What's proved, and what's only tested
### What a physicist can rely on
These are proved of the saved results, whatever the boards and the operator send, in any order:
- **The time adds up.** Live time plus dead time is exactly the run's length.
- **Nothing is decided early.** No time is settled, and no event is final, until every active board
  has reported past its span, and a shield board past its margin too.
- **Every event is a coincidence.** At least `threshold` different channels fired within its window,
  so one channel never makes an event alone. It has no masked pulse and none from outside its span,
  and no pulse is in two events.
- **No event is vetoed or blind.** None begins in time that the table of causes calls `veto` or
  `blind`, whatever is reported later, though a masked shield pulse doesn't count. So enough
  unmasked channels watched all of its span, and the shield wasn't wholly masked within its margins.
- **STOP doesn't vouch for what it cut off.** Every board that it cut off had reported all of each
  event's span, and the live time is no more than the time whose spans that board had reported.
- **What you've read stays true.** An event is never changed or removed, a run's length and totals
  never go back, and a run that has ended never changes. A run has as many events as it says that it
  accepted, numbered from 1.

The server settles a run a piece at a time, from the unmasked records that it holds. For each piece,
it's proved that every nanosecond counts just as the table of causes says, so overlapping vetoes
count once. It's also proved that the piece's events are exactly the coincidences that begin in live
time, each with every pulse that's held for its span, and that every other candidate is counted as
rejected.

**That the pieces add up to the right result for a whole run is only tested.** So it's tested, and
not proved, that a run's live time is exact, that it misses no event or pulse, and that neither
depends on which board lagged or when a mask was sent. The tests compare random runs with a plain
model, through leads and tails, DROP and STOP, masks and crashes.

### What a board and the operator can rely on
These are proved too:
- A connection only reports or leaves for the board that it signed in as, and only the operator's
  can make any other change. Only one run is open, and it begins with nothing left of the last.
- A report is only confirmed once the store has taken it, with every record since the last `UPTO`.
  It has to begin where the board's last one ended, and moves only that board on, by at most an
  hour. A refused report changes nothing, and its connection takes no more.
- A run takes an active board's next report if it's valid and fits in what's left of the board's
  share. Whatever came before, it takes one that's busy throughout, for a span up to an hour.
- A board's reported time never goes back, and a board that has left stays out. A run is never
  removed, and keeps its settings and its boards.
- A mask covers just its own channel's pulses from its time on, and is never moved or lifted. It
  can't change settled time, and a refused one changes nothing.
- A run takes a repeated mask. Until it ends, it also takes a new one from the board's reported time
  or later, and for a detector board, from any time that's past every settled span.
- Stopping a run cuts off just the active boards, and makes blind just the time that they hadn't
  fully reported. Nothing that's settled changes.

### Where the proofs stop
They begin at a parsed line and end at the store. They take the store's word that a write is all or
nothing and that rows read back unchanged, and they don't rule out a panic. They assume data that
began empty and that only this release wrote. On any data, though, the server checks each write
against "What you've read stays true" and the rules on reported times, departures, settings and
moving a mask, and refuses one that breaks them.

Besides the result of a whole run, these are only tested:
- That each command sets off the right change in the run that's meant, and that a report or a mask
  which the run takes gets `OK`. Any write can still get `ERR down`.
- That a report over the limits is refused, and just when a shield's mask is late.
- Reading requests, checking tokens, writing STATUS and EVENTS, paging, and the order of an event's
  pulses.
- That a long wait for a slow board is caught up in the background.
- That data which an earlier release saved keeps its meaning.
- Crashes, disk faults and races, in simulations, and the largest sizes and a crowd of readers, in
  test/run.stet. slow/longest_run.sh, which is run by hand, takes a run to 10^18 ns.

## How it's built
The modules are in src/. `stet prove` checks the proofs, and `stet test --scripts` runs the tests.
- **main**, **talk**, **protocol**, **replies** and **access** serve connections.
- **reports** turns a board's records into *entries*, which are pulses and **stretches** of dead
  time, within the quota in **density**.
- **placing** says where each entry waits until it's settled. Most wait on disk in the **backlog**,
  which also keeps the settled pulses that a lead could reach. Vetoes that begin before the run wait
  in **early_vetoes**.
- **runs** and **boards** decide how far time can be settled. **ledger** settles it, a *batch* at a
  time, with **coincidence**. None of those waits or touches the disk.
- **state** has the stored tables, and **settling** works through a long or crowded backlog in the
  background. **progress** has the rules that the store checks on each write.
- **upgrades** has what's needed only for an earlier release's data.
- **admission**, **accounting** and **invariants** define what the claims say about a report, a
  batch and the stored data, and src/proofs/ has the lemmas.

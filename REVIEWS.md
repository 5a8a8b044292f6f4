# Reviews

## 2027-01-09, at 5ee006a (with CAST)

I found two bugs. Both need a very large girder and a memory limit, and neither loses confirmed data. I found no wrong total, forecast or completion.

T is the present minute, and T-60 is sixty minutes before it. The mix is `MIX m 0 30 0:0 3000:20 9000:40`.

### Bugs

**1. A `CAST` on a large girder runs out of memory, and the plant's connection is reset with no reply.**

- Input: a girder with 16 required sensors, each with 100,000 readings of 40 °C a minute apart (the largest allowed). Start the server on that folder with `STET_MEMORY=256M`. A supervisor opens a call that's already met, reads its first `SENSOR` line, and pauses. The plant sends `CAST g` with a time a minute or two after the defined one.
- Right answer: `OK`, after a wait if need be. README.md gives each request a reply, has `BYE` for a connection that the server closes, and puts this `CAST` under 150 MB and a completion at about 50 MB. A supervisor, who can't write, shouldn't be able to make the plant's correction fail.
- What it did: it reset the connection within half a second, with no `ERR` or `BYE`, and logged `task stopped: Memory` with a stack trace. The correction wasn't made, so calls go on by the wrong cast time until a retry works.
- With no other client, it failed 3 times out of 3 at `STET_MEMORY=128M`, and 2 out of 3 at `150M`. At `64M`, it failed once a girder had 700,000 readings. I saw no failure at `512M`, or with no limit set.

**2. A call that's met by three readings gets `BYE full`, if sensors that have no part in it have long histories.**

- Input: `STET_MEMORY=64M`, and no other request under way. `GIRDER g m T-100000 core s0? s1? s2? s3? s4? s5?`, with 100,000 readings for each of s0 to s5, no strikes, and `READINGS g core T-60 60 T-30 60 T 60`. Then `WAIT w g strength>=20`.
- Right answer: `OK`, one `SENSOR` line, three `READING` lines and `READY`. By rule 6 in NOTES.md, a call whose conditions are met completes. This completion is five lines, and has no other to take turns with.
- What it did: `OK`, nothing for 30 s, and then `BYE full`. With five such sensors, the same call completed at once.
- Likewise, a lone call on the girder of bug 1 got `BYE full` on every try at `128M`, `150M` and `160M`, though README.md has it completing with the server under 100 MB. It completed at `192M`.

### For the owner to decide

README.md or NOTES.md names each of these gaps, so none is counted as a bug. I saw each one happen.

1. **A mistyped `CAST` throws readings away, and putting it right can then uncover a hot girder.** This bears on the open question in NOTES.md, which speaks only of lost credit. `GIRDER b m T-90 core` has `T-90 60 T-60 60 T-30 60 T-20 30`. The plant sends `CAST b T+1440` (the wrong day), and the logger's `T-10 70 T 80` gets `OK maturity=0 before_cast=2`. `WAIT u b strength>=20 temperature<=35` is open. `CAST b T-90` completes it at once, at 80 °C, before anything could be sent again, and nothing in the completion shows that there was a `CAST`. If the same readings arrive before the slip, the call waits. Should such readings be saved, at least from the defined cast time on?
2. **Moving a cast time earlier gives no credit until the plant sends those hours again** (the same question). `GIRDER a m T-30 core` with `T-90 60 T-60 60 T-30 60 T 60`, and then `CAST a T-90`, gives 12 MPa where the readings come to 28. So `CAST` alone doesn't mend the ticket's pour whose time was three hours too late.
3. **A hot reading that isn't saved doesn't hold up a call to uncover.** The call completed on an earlier 30 °C after a reading of 121 °C was left out, and also after one of 80 °C got `ERR too_many_readings`. A logger that reports every second reaches that limit in 28 hours, and a later cast time frees no room.
4. **A slip by the plant releases a weak girder, with no warning.** The curve `1:25 9000:40` completed a call for 25 MPa a minute after the cast. A cast time that's a day too early turned 12 MPa into 28. A warm `air?` sensor as the spare turned 8 MPa into 24, and `STATUS` had no trace of that after a `RESTORE`. A sensor stuck at 120 °C gave 22 MPa in half an hour. An old folder's mix with strength at a maturity of zero still releases new, wet girders.
5. **Nobody is told when a completion turns out to be wrong.** After `READY` at 20 MPa, two late, cold readings brought the girder down to 12, and the caller got no line.

Striking a hot reading also completes a call to uncover, which the ticket has settled.

### What I tried

- About 1,750 random girders of 120 requests each, against a model of my own that has forecasts too. They mixed readings, strikes, spares, restores, casts, calls and kills. Every reply, forecast and completion agreed.
- Odd times (offsets, leap seconds, 1970 and 9999), odd numbers (huge exponents, 60,000 digits), lines at the size limit, lines that were split or cut short, a stranger, and a supervisor's `CAST`.
- Four writers at once through 30 kills and shutdowns. Nothing that was confirmed was lost.
- A second server on the same folder, directly and through a link. Each file of a small folder cut short, changed or removed, and the folder replaced while in use. The server refused to start, refused to write, or had all of its data.
- The largest girder, with up to 64 spans on ten of its sensors, slow readers and memory limits.
- Not tried: setting the clock back, a full disk or a power failure.

## 2027-01-09, at 4f73f7a (the same code, where the review above didn't look)

I found two small bugs. Each ends a connection in the wrong way, and neither loses confirmed data. I found no wrong total or completion. T and the mix `m` are as above.

### Bugs

**1. A call that's met gets `BYE store_failed` after waiting its turn for memory, though nothing is wrong with the store.**

- Input: start with `STET_MEMORY=64M`, on a folder that has 1.6 million readings of other girders. Send `GIRDER L m T-40320 a b c e`, and 40,320 readings of 40 °C for each sensor (28 days at one a minute), 2,000 to a line. Straight after the last `OK`, eight supervisors each send `WAIT w L strength>=20`. Each reads its first `SENSOR` line, pauses for 10 s, and reads the rest.
- Right answer: `READY` for each, or `BYE full` for one whose turn doesn't come. README.md says that completions take turns when memory is short, and rule 6 in NOTES.md says that a call whose conditions are met completes.
- What it did: in 4 runs of 6, one or two supervisors got `OK` and then `BYE store_failed`, after 2 to 10 s. The log said `the store failed: saved rows weren't read in time`, which sends an operator looking for a bad disk. The other calls on such a connection end with it.
- It depends on timing. I didn't see it when the calls came 20 s after the last reading, on a folder with no other girder, at `128M` or more, or with no limit.

**2. A write that meets a damaged or unreadable row panics, and the plant's connection is reset with no `ERR` or `BYE`.**

- Input: `GIRDER g m T-100000 a b c e`, with 99,000 readings of 40 °C a minute apart for each sensor, which is enough to make a file `store/*.table`. Stop the server, and flip one bit a tenth of the way into that file. Start it again, and send `CAST g T-98000` or `STRIKE g a T T`.
- Right answer: `BYE store_failed`. README.md has `BYE` for a connection that the server closes. That's what `WAIT w g strength>=1` gets on the same folder, and what a write gets on a full disk.
- What it did: it reset the connection on every try, and logged `task stopped: Panic` with `damaged_row` and a stack trace. The plant can't tell this from a network fault, for which sending it again is the cure. The server had started with no warning, and `STATUS g` answered as usual.
- With a sound folder of 1.6 million readings whose reads failed for a while with EIO, `CAST`, `STRIKE` and a single `READINGS` were all reset too. They worked once reads did.

### For the owner to decide

These follow from rules in README.md or NOTES.md, so none is counted as a bug. They aren't among the five above, and I saw each one happen.

1. **Using a girder's name again releases wet concrete.** `GIRDER bed1 m T-1500 core` has `T-1500 60 T-1470 60 T-1440 60`, from yesterday's pour. Today's `GIRDER bed1 m T-5 core` gets `ERR name_taken`, which is the only warning. The logger's `READINGS bed1 core T-5 20 T 20` gets `OK`, and `WAIT lift bed1 strength>=20` completes at once, at 22.33 MPa, on concrete that's five minutes old. A logger and a supervisor who are both still on the old name get no error. Should the plant be able to close a girder?
2. **A girder that was defined with the wrong mix still completes calls.** NOTES.md says to use a new name, but the old one goes on working. With `MIX slow 0 30 0:0 9000:20 20000:40`, and `T-60 60 T-30 60 T 60` sent to both names, a call that was open on the old name completed at 22 MPa, while the new name had 8. `CAST g 9999-01-01T00:00:00Z` does stop a girder's calls from completing, but README.md doesn't suggest it.
3. **Setting the server's clock back makes a silent sensor fresh, and can uncover a hot girder.** `GIRDER g m T-180 core` has `T-180 60 T-150 60 T-120 60 T-90 30`. `WAIT u g strength>=20 temperature<=35` gets `why=silent`. I set the clock back 65 minutes. A reading of `T 80` got `ERR in_the_future`, and within 11 s the call completed on the 30 °C from 90 minutes before. Rule 5 in NOTES.md holds only by the server's clock, and README.md warns only of readings that were saved under a fast one.
4. **A long longest gap lets a call to uncover go by a very old temperature.** With `MIX day 0 1440 0:0 3000:20 9000:40`, a girder with `T-1300 20 T-1140 20` completed `strength>=20 temperature<=35` on a reading that was 19 hours old. A plant that allows long gaps for credit can't ask for a recent temperature.

### What I tried

- The clock set back and forward with calls open: by 30 and 65 minutes, by a day, to 1970, and by a year before a restart.
- Writes and syncs that failed with ENOSPC and EIO, injected into the built server's system calls. Each write got `BYE store_failed`, reads and calls went on, no call completed on an unsaved reading, and writes worked again without a restart. In a trace, `OK` came after the sync.
- A large folder's table file cut short, removed, changed, or cut while in use. The server refused to start or ended the connection, and gave no wrong answer.
- Folders of 40 random girders, written by builds of 228dd6f, c4f9c6a, d581f29 and f905438, and then killed or shut down. Every status, forecast and completion matched those of a new folder, before and after more casts, strikes and readings. The old builds refused to open them afterward.
- 94 completions of 9,000 readings a sensor, racing 10,500 readings, strikes, restores and casts. Each one's totals agreed with its own readings, spans and cast time.
- A supervisor who read one completion for 200 s while the plant saved nearly 4 million readings, and up to 40 large completions at once, with and without memory limits. None of the plant's writes failed.
- 50,000 girders, 2,000 supervisors on one girder, and 50 connections with 256 calls each. With 256 calls open on girders of 16 sensors, each request on that connection takes about 3 ms, so 8,000 `STATUS` took 23 s and not 0.06 s. Other clients weren't held up.
- Requests split across long pauses with calls open, a closed sending side, CRLF at the line limit, and odd `TOKENS`.
- Not tried: a real power failure, or backups.

# Reviews

## 2027-01-09, at 5ee006a (with CAST)

I found two bugs. Both need a very large girder and a memory limit, and neither loses confirmed data. I found no wrong total, forecast or completion.

T is the present minute, and T-60 is sixty minutes before it. The mix is `MIX m 0 30 0:0 3000:20 9000:40`.

### Bugs

**1. A `CAST` on a large girder runs out of memory, and the plant's connection is reset with no reply.**

- Input: a girder with 16 required sensors, each with 100,000 readings of 40 °C a minute apart (the largest allowed). Start the server on that folder with `STET_MEMORY=256M`. A supervisor opens a call that's already met, reads its first `SENSOR` line, and pauses. The plant sends `CAST g` with a time a minute or two after the defined one.
- Right answer: `OK`, after a wait if need be. README.md gives each request a reply, has `BYE` for a connection that the server closes, and puts this `CAST` under 150 MB and a completion at about 50 MB. A supervisor, who can't write, shouldn't be able to make the plant's correction fail.
- What it did: it reset the connection within half a second, with no `ERR` or `BYE`, and logged `task stopped: Memory` with a stack trace. The correction wasn't made, so calls go on by the wrong cast time until a retry works.
- With no other client, it failed 3 times out of 3 at `STET_MEMORY=128M`, and 2 out of 3 at `150M`. At `64M`, it failed once a girder had 700,000 readings. I saw no failure at `512M`, or with no limit set.

**2. A call that's met by three readings gets `BYE full`, if sensors that have no part in it have long histories.**

- Input: `STET_MEMORY=64M`, and no other request under way. `GIRDER g m T-100000 core s0? s1? s2? s3? s4? s5?`, with 100,000 readings for each of s0 to s5, no strikes, and `READINGS g core T-60 60 T-30 60 T 60`. Then `WAIT w g strength>=20`.
- Right answer: `OK`, one `SENSOR` line, three `READING` lines and `READY`. By rule 6 in NOTES.md, a call whose conditions are met completes. This completion is five lines, and has no other to take turns with.
- What it did: `OK`, nothing for 30 s, and then `BYE full`. With five such sensors, the same call completed at once.
- Likewise, a lone call on the girder of bug 1 got `BYE full` on every try at `128M`, `150M` and `160M`, though README.md has it completing with the server under 100 MB. It completed at `192M`.

### For the owner to decide

README.md or NOTES.md names each of these gaps, so none is counted as a bug. I saw each one happen.

1. **A mistyped `CAST` throws readings away, and putting it right can then uncover a hot girder.** This bears on the open question in NOTES.md, which speaks only of lost credit. `GIRDER b m T-90 core` has `T-90 60 T-60 60 T-30 60 T-20 30`. The plant sends `CAST b T+1440` (the wrong day), and the logger's `T-10 70 T 80` gets `OK maturity=0 before_cast=2`. `WAIT u b strength>=20 temperature<=35` is open. `CAST b T-90` completes it at once, at 80 °C, before anything could be sent again, and nothing in the completion shows that there was a `CAST`. If the same readings arrive before the slip, the call waits. Should such readings be saved, at least from the defined cast time on?
2. **Moving a cast time earlier gives no credit until the plant sends those hours again** (the same question). `GIRDER a m T-30 core` with `T-90 60 T-60 60 T-30 60 T 60`, and then `CAST a T-90`, gives 12 MPa where the readings come to 28. So `CAST` alone doesn't mend the ticket's pour whose time was three hours too late.
3. **A hot reading that isn't saved doesn't hold up a call to uncover.** The call completed on an earlier 30 °C after a reading of 121 °C was left out, and also after one of 80 °C got `ERR too_many_readings`. A logger that reports every second reaches that limit in 28 hours, and a later cast time frees no room.
4. **A slip by the plant releases a weak girder, with no warning.** The curve `1:25 9000:40` completed a call for 25 MPa a minute after the cast. A cast time that's a day too early turned 12 MPa into 28. A warm `air?` sensor as the spare turned 8 MPa into 24, and `STATUS` had no trace of that after a `RESTORE`. A sensor stuck at 120 °C gave 22 MPa in half an hour. An old folder's mix with strength at a maturity of zero still releases new, wet girders.
5. **Nobody is told when a completion turns out to be wrong.** After `READY` at 20 MPa, two late, cold readings brought the girder down to 12, and the caller got no line.

Striking a hot reading also completes a call to uncover, which the ticket has settled.

### What I tried

- About 1,750 random girders of 120 requests each, against a model of my own that has forecasts too. They mixed readings, strikes, spares, restores, casts, calls and kills. Every reply, forecast and completion agreed.
- Odd times (offsets, leap seconds, 1970 and 9999), odd numbers (huge exponents, 60,000 digits), lines at the size limit, lines that were split or cut short, a stranger, and a supervisor's `CAST`.
- Four writers at once through 30 kills and shutdowns. Nothing that was confirmed was lost.
- A second server on the same folder, directly and through a link. Each file of a small folder cut short, changed or removed, and the folder replaced while in use. The server refused to start, refused to write, or had all of its data.
- The largest girder, with up to 64 spans on ten of its sensors, slow readers and memory limits.
- Not tried: setting the clock back, a full disk or a power failure.

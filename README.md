# When the Concrete Is Ready

This server tells a girder plant when its concrete is ready to lift or uncover. Concrete hardens faster when it's warm, so the server estimates a girder's strength from the temperatures that its sensors have reported.

The plant sends a strength curve for each mix, and then the readings, in any order. A supervisor opens a *call*, which waits until a girder is strong enough, or both strong and cool enough. The call gets a new forecast whenever its expected time changes, and completes with the readings that justify it.

## Running it

    stet build
    TOKENS=plant:change-this-plant-token,ann:change-this-token-too \
      tmp/main --listen 127.0.0.1:7400 --data data

The token named `plant` may do everything. Any other belongs to a supervisor, who can't write. There's no TLS, so keep the server on a trusted network.

In another bash, with GNU `date`, this defines a girder and waits for it to reach 20 MPa:

    ago() { date -u -d "$1 minutes ago" +%FT%H:%M:00Z; }
    exec 3<> /dev/tcp/127.0.0.1/7400
    cat >&3 <<END
    LOGIN change-this-plant-token
    MIX rapid 0 30 0:0 3000:20 9000:40
    GIRDER g7 rapid $(ago 60) core edge air?
    READINGS g7 core $(ago 60) 60 $(ago 30) 70 $(ago 0) 70
    READINGS g7 edge $(ago 0) 55 $(ago 60) 50
    WAIT lift g7 strength>=20
    READINGS g7 edge $(ago 30) 55
    END
    timeout 1 cat <&3

The edge has an hour's gap, so the call is forecast for 55 minutes from now. The late reading closes the gap, and completes it. If you run this at 08:00, it ends:

    OK
    FORECAST lift 2027-01-09T08:55:00Z sensor=edge
    OK maturity=3225 before_cast=0
    SENSOR lift core strength=23.50 maturity=4050
    READING lift core 2027-01-09T07:00:00Z 60.0
    READING lift core 2027-01-09T07:30:00Z 70.0
    READING lift core 2027-01-09T08:00:00Z 70.0
    SENSOR lift edge strength=20.75 maturity=3225
    READING lift edge 2027-01-09T07:00:00Z 50.0
    READING lift edge 2027-01-09T07:30:00Z 55.0
    READING lift edge 2027-01-09T08:00:00Z 55.0
    READY lift 2027-01-09T08:00:00Z strength=20.75 weakest=edge

## What's proved

A sensor's *counted* readings are the ones that make up its total. They leave out any from before the cast, and any that the plant has *struck* out as faulty, for which a *spare* sensor may stand in. The [reference](#reference) has these rules in full.

**Totals and strength**
- A sensor's total is always what its counted readings come to by its own girder's mix, and a long gap adds nothing to it. That's the total in every reply.
- Within a sensor's limit, the same good readings give the same total, as long as the struck spans and the cast time end up the same. It doesn't matter how the requests were ordered, repeated or split, or what bad readings came with them. Restoring all of a sensor's time undoes every strike on it.
- Readings that are struck or from before the cast make no difference to any total, or to whether a call completes.
- Strength follows the mix's curve as the reference describes, and more maturity never gives less. The sensor that's picked as weakest is required, and no required one is less mature.

**Calls**
- Every open call has a strength. Whenever a connection checks its calls, it judges all of them by the saved data and the clock as they've just been read, even after a wait for memory.
- A call then completes exactly when the counted readings of every required sensor meet its conditions, and none is over a minute ahead of the clock. A temperature has to come from a sensor that isn't silent. Nothing else completes a call, not even a forecast.
- A call closes when it completes, and can't complete again. Opening, canceling or judging one leaves the others open.
- A completion has the counted readings and exact totals of the required sensors, and every struck span of the girder with its readings. It holds no other reading, and none from before the cast.
- `STATUS` and a completion give the cast time exactly when it differs from the defined one.

**Saved data**
- A connection changes nothing unless it has logged in with the token named exactly `plant`. Readings, strikes, restores and `CAST`s get their `OK` only after a save has succeeded.
- A request's good readings are all saved, for that sensor alone, and no others are. The request is accepted if the sensor exists and has room for them all, and refused if there are none.
- No change drops a saved reading, except one that's between the coldest and the warmest for its second.
- A strike or a restore changes only the period that it names, for its own sensor. A `CAST` is accepted exactly when its girder exists, and changes only that girder's cast time. No other request changes a span or a cast time.
- A mix or a girder is accepted exactly when it ends up saved as it was given, and any new name is accepted if a girder's mix exists. Neither is ever changed or removed, and no new mix gives strength at a maturity of zero.

The proofs begin with a parsed request, and end before a reply is put into words. They trust the libraries for the store's tables and for which name a token has, and they suppose that only this server has written its data folder. They don't cover running out of memory or disk, so an accepted write or a due completion can still fail, which ends the connection.

The server also checks three things as it runs: that definitions never change, that a sensor's spans are in order and within their limit, and that a call which looks ready by the running totals is ready by its readings.

## What's only tested

- Tests cover how lines are parsed and worded, and that what's parsed is handed on unchanged, with the present time. That includes refusing a `WAIT` with no strength, keeping the good readings beside one that's out of range, reporting the weakest sensor's strength, and sending all of a completion before its `READY`.
- They cover which strikes, restores and calls are accepted, which error a request gets, the counts in a reply to readings, and that a repeated reading needs no room.
- They cover logins, that the plant's writes are let through, and the limits on lines and open calls.
- They cover forecasts, of which only the maturity that a strength needs is proved. They also show that a connection checks its calls after a write, and when a sensor goes silent.
- They show that confirmed writes survive a crash, a power failure or a full disk, that a damaged file is reported, and that earlier servers' data folders open with the same totals.
- They show that writes and completions wait their turn when memory is short, that a write needs little of it, and that a completion asks only for what it lists.

One test sends random requests to both the server and a plain model, and compares every reply and completion, but not the forecasts.

To run the proofs and the tests, use `stet prove --thorough` and `stet test --thorough --scripts`. Those leave out slow/largest.sh, which checks the answers for the largest girder.

## Reference

### Strength

Each interval between two of a sensor's counted readings earns its length multiplied by how far their average is above the mix's *datum* temperature (the Nurse-Saul method). An interval that's longer than the mix's *longest gap* earns nothing. The exact sum, rounded down to whole degree-minutes, is the sensor's total, or *maturity*. If a sensor reports two temperatures for the same second, the colder counts for strength, and the warmer for cooling.

The mix's curve turns maturity into strength along straight lines between its points, rounding down to a hundredth. Strength is zero before the first point, and level after the last. A girder is as strong as its weakest required sensor.

### Requests

A request is one line of words over TCP. Commands are in capitals, spaces or tabs separate the words, and a line may end in CRLF. Each request gets one line in reply, in order. That's `OK …`, or `ERR word` if nothing was changed, and src/rejection.stet lists the words. A write is on disk before its `OK`, and is safe to send again. The server closes the connection after a failed login, or a line that isn't a command.

| Request | What it does |
|-|-|
| `LOGIN token` | This has to come first, and only then. The token is the rest of the line. The reply is `OK role=plant` or `OK role=supervisor`. |
| `MIX mix datum longest-gap maturity:strength …` | This defines a mix, with its gap in minutes. Maturities have to rise, strengths can't fall, and there can be no strength at a maturity of zero. |
| `GIRDER girder mix cast-time sensor …` | This defines a girder. A sensor with `?` after its name isn't required, and at least one has to be. |
| `READINGS girder sensor time temperature …` | This records readings. The reply is like `OK maturity=4300 before_cast=0`. |
| `STRIKE girder sensor from to spare` | This strikes out a span of a sensor's time. The spare may be left out. The reply has the new total, as in `OK maturity=2700`. |
| `RESTORE girder sensor from to` | This makes a span the sensor's own again, whether it was struck or not, and has the same reply. |
| `CAST girder time` | This corrects a girder's cast time to any other, past or future. |
| `STATUS girder` | The reply is like `OK strength=20.75 weakest=edge maturity=core:4050,edge:3225,air:0`. |
| `WAIT call girder condition …` | This opens a call, under a name that none of the connection's open calls has. Give `strength>=N`, and `temperature<=N` too if the girder has to be cool. |
| `CANCEL call` | This closes a call. |

Times are in RFC 3339, from 1970 on. Temperatures are in °C, from -50 to 120, with one decimal place at most. Strengths are in MPa, up to 1,000, with two. A name has up to 64 letters, digits, `-`, `_` and `.`.

### Readings

A reading is left out if its temperature is a number that's out of range, whatever its decimal places, or else if it's over a minute ahead of the server's clock. The others are *good*, and are saved. If any was left out, the reply counts both kinds, as in `OK maturity=5250 before_cast=0 out_of_range=1 in_the_future=0`. If all were, it's `ERR bad_temperature` if any was out of range, and otherwise `ERR in_the_future`. A malformed word rejects the whole request, as does a temperature in range that has two decimal places.

A reading from before the cast is saved, and is reported in `before_cast`. It counts whenever the cast time is at or before it.

### Calls

A call completes when every required sensor meets all of its conditions at once. Strength can go by readings of any age. A temperature goes by the sensor's latest counted reading, and once that's older than an hour or the longest gap, the sensor is *silent* and the call waits. Fresh concrete is cool too, so a temperature alone gets `ERR needs_strength`. If you mean any strength, give `strength>=0`.

Open calls are judged again as soon as a write is saved. They end with their connection, even if the client closes only its sending side, so open them again after reconnecting.

These lines arrive between the replies:

| Line | What it means |
|-|-|
| `FORECAST call time sensor=S` | The call should complete at about that time, and S is expected to be last. |
| `FORECAST call unknown sensor=S why=W` | There's no telling. W is `no_readings`, `in_the_future`, `silent`, `too_cold`, `not_cooling` or `too_distant`. |
| `STRIKE call sensor from to`, `STRUCK call sensor time temperature` | A completion begins with each sensor's struck spans, required or not, whole and in time order. A span that has a spare ends with `spare=S`, and each is followed by its struck readings from the cast on. |
| `SENSOR call sensor …`, `READING call sensor time temperature` | It goes on with each required sensor's totals and counted readings. A borrowed one ends with `from=S`. |
| `READY call time strength=N weakest=S` | The call is complete, as of that time. Only this line means that the girder is ready. |
| `BYE why` | The server is closing the connection. It says `full` if there was no room or no memory in time, `store_failed` if the saved data couldn't be read or written, or else `idle`, `line_too_long` or `shutting_down`. A write that got no reply may or may not have been saved. |

### Strikes, spares and cast times

If a sensor sticks or dies, the plant can send `STRIKE g7 edge 2027-01-09T07:40:00Z onward backup`. The spare may be any other sensor that the girder was defined with.

A span includes both ends. Its times may be past or future, and `to` may be `onward`. Where spans overlap, the later request stands, for the overlap only. Struck spans with no second between them become one if they have the same spare, or both have none. A `to` before its `from` gets `ERR bad_span`, and a sensor as its own spare gets `ERR bad_spare`.

A sensor's own readings in its struck spans are struck, including any that arrive later. Within a span that has a spare, it counts the spare's own readings that aren't struck, so a spare never passes on what it borrowed. Lending changes neither the spare's total nor whether it's required. Totals, silence and forecasts all go by the counted readings, as if they were all that the sensor had sent. So a strike can leave a long gap, or raise a total by removing a false cold reading.

If a pour misses its planned time, the plant can send `CAST g7 2027-01-09T10:00:00Z`, and everything then goes by that time. A repeated `GIRDER` is compared with the first definition, and doesn't undo a `CAST`.

While any sensor has a struck span, `STATUS` and `READY` lines end with those sensors in the girder's order, as in `corrected=edge,backup`. While the cast time differs from the defined one, `cast=TIME` comes after that.

### What the plant has to watch for

- **The server takes the plant's word.** It accepts the curve `1:25 9000:40`, which gives 25 MPa within a minute. A sensor that sticks hot, a spare in a warmer spot or a cast time that's too early can release a girder early. Striking a hot reading can let an earlier, cool one complete a call to uncover. A completion shows the spans and the cast time as they stand, but not how they came to be.
- **A girder's name can't be used again.** Defining it for a new pour gets only `ERR name_taken`, and the old readings can then release wet concrete. Use a new name, or `CAST` to the new time.
- **A girder with the wrong mix or sensors needs a new name,** as does a mix with a mistake. The girder still completes calls under its old name, and a `CAST` to the year 9999 stops that.
- **A reading that wasn't saved has no effect on any call,** however hot it was, so a logger should check its replies.
- **A completion is final.** It's true as of the time on its `READY` line, even if a slow link delays it. A later write doesn't withdraw it, though it can lower the total that later calls go by.
- **A dead required sensor holds up its girder's calls until a spare stands in,** unless they ask only for strength that it has already shown. A strike with no spare doesn't waive it.
- **Silence goes by the server's clock,** so setting that back can make an old, cool reading fresh.
- **Readings that were saved under a fast clock hold up their girder's calls** with `why=in_the_future`, until the clock is within a minute of them. The way out is to strike them. That also strikes any true readings for the same span, so keep it narrow or give it a spare.
- **A cooling forecast can lag for an hour after the peak,** or for the longest gap if that's more, since it continues the fall over that much of the latest readings. The call itself completes as soon as the girder is ready.

### Sizes and memory

A line may have 64 KiB, or 1 KiB for `LOGIN`. A curve may have 256 points, the longest gap may be a day, a girder may have 16 sensors, and a connection may have 256 open calls.

A sensor may have 64 struck spans, and a request that would leave it with more gets `ERR too_many_strikes`. That can be a `RESTORE` that splits one.

A sensor has room for 100,000 readings, which lasts 69 days at one a minute, but only 28 hours at one a second. After that, a request with a good reading for any new second gets `ERR too_many_readings`. A sensor's own readings take room whether or not they count, and borrowed ones take none.

The largest girder has 1.6 million readings. A call on it takes about 3 s, and a `CAST` about half a second, during which other writes wait. A strike, a restore or many readings among many spans can hold them up as long. For such a girder, set `STET_MEMORY=256M` or more. Its writes were measured to work at `64M`, but a call on it gets `BYE full` on every try at `128M`.

If memory is short, a write or a completion waits for up to 30 s, and then gets `BYE full`. A completion asks for 64 bytes for each reading that it lists, and holds about half of that until its client has read it. So several large ones at once, or slow readers, need more.

### Earlier servers' data

Their folders open as they are, but an earlier server refuses a folder once this one has saved a reading, a strike or a `CAST` in it. So take a backup first if you may want to go back.

Such a folder may have a mix with strength at a maturity of zero, which still works, and calls wet concrete that strong. Define a corrected one under a new name. Early servers also didn't save the readings that they reported as `before_cast`, so send those again if you move a cast time back.

## The code

In src/, **maturity**, **mixes**, **girders**, **strikes**, **timelines**, **records**, **readiness** and **forecasts** have the rules, and never wait. A girder's `Timeline` has its present cast time and its spans, and decides which readings count.

**state** and **histories** have the saved tables, whose rows include **tallies** and **amendments**. Each job of **histories** has a part in src/histories/, and its lemmas are in src/proofs/.

**talk** handles a connection, with **access** for its role, **calls** for its open calls and **updates** to send their news. **protocol** parses requests, and **messages** words the replies.

The tests in src/scenes/ run the whole server on a simulated network, disk and clock, and the model is there too. The scripts in test/ run the built server.

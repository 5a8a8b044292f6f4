# When the Concrete Is Ready

A curing server for a girder plant. The plant sends it a strength curve for each mix, and readings from the sensors in each girder, in any order. Supervisors open calls that wait until a girder is strong enough, or both strong and cool enough. Each call gets a new forecast whenever its expected time changes, and completes with the readings that justify it. The plant can strike out a faulty sensor's readings, let a spare stand in, and correct a girder's cast time.

## Running it

    stet build
    TOKENS=plant:change-this-plant-token,ann:change-this-token-too \
      tmp/main --listen 127.0.0.1:7400 --data data

The token named `plant` may do everything, and any other is a supervisor's, which can't write. There's no TLS, so keep the server on a trusted network.

Then, in another bash with GNU `date`:

    ago() { date -u -d "$1 minutes ago" +%FT%H:%M:00Z; }
    exec 3<> /dev/tcp/127.0.0.1/7400
    cat >&3 <<END
    LOGIN change-this-plant-token
    MIX rapid 0 30 0:0 3000:20 9000:40
    GIRDER g7 rapid $(ago 60) core edge air?
    READINGS g7 core $(ago 60) 60 $(ago 30) 70 $(ago 0) 70
    READINGS g7 edge $(ago 0) 55 $(ago 60) 50
    WAIT lift g7 strength>=20
    READINGS g7 edge $(ago 30) 55
    END
    timeout 1 cat <&3

The edge has an hour's gap, so the call is forecast for 55 minutes from now. The late reading closes the gap, and completes it. If you run this at 08:00, it ends:

    OK
    FORECAST lift 2027-01-09T08:55:00Z sensor=edge
    OK maturity=3225 before_cast=0
    SENSOR lift core strength=23.50 maturity=4050
    READING lift core 2027-01-09T07:00:00Z 60.0
    READING lift core 2027-01-09T07:30:00Z 70.0
    READING lift core 2027-01-09T08:00:00Z 70.0
    SENSOR lift edge strength=20.75 maturity=3225
    READING lift edge 2027-01-09T07:00:00Z 50.0
    READING lift edge 2027-01-09T07:30:00Z 55.0
    READING lift edge 2027-01-09T08:00:00Z 55.0
    READY lift 2027-01-09T08:00:00Z strength=20.75 weakest=edge

## How strength is worked out

Each interval between two of a sensor's readings earns its length multiplied by how far their average is above the mix's *datum* temperature (the Nurse-Saul method). An interval that's longer than the mix's *longest gap* earns nothing, and each mix has its own. The exact sum, rounded down to whole degree-minutes, is the sensor's *maturity*. If a sensor reports two temperatures for the same second, the colder counts for strength, and the warmer for cooling.

The mix's curve turns maturity into strength, along straight lines between its points, rounding down. Strength is zero before the first point, and level after the last. A girder is as strong as its weakest required sensor.

A curve that gives any strength at a maturity of zero gets `ERR bad_curve`. If a data folder already has such a mix, it still works, and calls wet concrete that strong. So define a corrected one under a new name, and use that for new girders.

**The plant has to check its curves.** The server can't tell a slip from a fast mix, so it accepts `1:25 9000:40`, which gives 25 MPa within a minute.

## The protocol

A request is one line of words, over TCP. Each gets one line in reply, in order: `OK …`, or `ERR word` if nothing was changed (src/rejection.stet lists the words). A write is on disk before its `OK`, and is safe to send again. If memory is short, it waits for up to 30 s. One that can't be carried out gets `ERR` or `BYE`.

| Request | What it does |
|-|-|
| `LOGIN token` | Has to come first, and only then. The token is the rest of the line. The reply is `OK role=plant` or `OK role=supervisor`. |
| `MIX mix datum longest-gap maturity:strength …` | Defines a mix. The gap is in minutes. Maturities have to rise, strengths can't fall, and there can be no strength at a maturity of zero. |
| `GIRDER girder mix cast-time sensor …` | Defines a girder. A sensor with `?` after its name isn't required, and at least one has to be. |
| `READINGS girder sensor time temperature …` | Records one or more readings. The reply has the sensor's `maturity`, and how many were from before the cast or left out, as below. |
| `STRIKE girder sensor from to spare` | Strikes out a span of a sensor's time, as below. The spare may be left out. The reply has the sensor's new total, as in `OK maturity=2700`. |
| `RESTORE girder sensor from to` | Makes a span the sensor's own again, whether it was struck or not, with the same reply. |
| `CAST girder time` | Corrects a girder's cast time, as below. |
| `STATUS girder` | The reply is like `OK strength=20.75 weakest=edge maturity=core:4050,edge:3225,air:0`. |
| `WAIT call girder condition …` | Opens a call, under a name that you choose. Give `strength>=N`, and `temperature<=N` too if it has to be cool. |
| `CANCEL call` | Closes a call. |

A reading is left out if its temperature is a number outside -50 to 120, whatever its decimal places (`out_of_range`), or else if it's over a minute ahead of the server's clock (`in_the_future`). The request's other readings are saved, and `before_cast` says how many of those are from before the present cast time. The reply is like `OK maturity=4300 before_cast=0`. If any was out of range or in the future, it has both of those counts too: `OK maturity=5250 before_cast=0 out_of_range=1 in_the_future=0`.

The whole request is rejected if it's malformed, as with a bad time, a missing word, or a temperature that's no number, or is in range and has two decimal places. So is one that would pass the sensor's limit, though readings that are left out take no room. If every reading is out of range or in the future, the reply is `ERR bad_temperature` if any is out of range, and otherwise `ERR in_the_future`.

**A reading that wasn't saved has no effect on any call,** however hot it was. Calls go by saved readings alone, so a logger should check its replies.

A call completes when every required sensor meets all of its conditions at once. A temperature goes by the sensor's latest counted reading, which can't be over an hour old, or older than the longest gap if that's less. After that the sensor is *silent*, and the call waits. Fresh concrete is cool too, so a call to uncover has a strength as well: `WAIT uncover g7 strength>=20 temperature<=35`. A temperature alone gets `ERR needs_strength`. If you mean any strength, give `strength>=0`.

These lines arrive between the replies:

| Line | What it means |
|-|-|
| `FORECAST call time sensor=S` | The call should complete at about that time, and S is expected to be last. |
| `FORECAST call unknown sensor=S why=W` | There's no telling. W is `no_readings`, `in_the_future`, `silent`, `too_cold`, `not_cooling` or `too_distant`. |
| `STRIKE call sensor from to`, `STRUCK call sensor time temperature` | The call is completing. These come first, and are each sensor's struck spans, required or not, in time order. A span that has a spare ends with `spare=S`, and each is followed by its struck readings from the cast on. |
| `SENSOR call sensor …`, `READING call sensor time temperature` | The call is completing, and these are each required sensor's totals and counted readings. A borrowed one ends with `from=S`. |
| `READY call time strength=N weakest=S` | The call is complete, as of that time. Only this line means that the girder is ready. |
| `BYE why` | The server is closing the connection. It's `full` if there was no room or no memory in time, and `store_failed` if the saved data couldn't be read or written. A write that got no reply may or may not have been saved. |

Calls end with their connection, even if the client closes only its sending side, so open them again after reconnecting. The server closes the connection after a failed login, and after a line that isn't a command.

Times are in RFC 3339, from 1970 on. Temperatures are in °C, from -50 to 120, with one decimal place at most. Strengths are in MPa, up to 1,000, with two. A name has up to 64 letters, digits, `-`, `_` and `.`. The limits are 64 KiB in a line (1 KiB for `LOGIN`), 256 points in a curve, a day for the longest gap, 16 sensors in a girder, 100,000 readings from a sensor, 64 struck spans for a sensor and 256 open calls on a connection.

## Strikes and spares

If a sensor sticks or dies, the plant can send `STRIKE g7 edge 2027-01-09T07:40:00Z onward backup`. The spare may be any other sensor of the girder.

A span includes both ends. Its times may be past or future, and `to` may be `onward`. Where spans overlap, the later request stands, for the overlap only. Struck spans with no second between them become one if they have the same spare, or both have none. A `to` before its `from` gets `ERR bad_span`, a sensor as its own spare gets `ERR bad_spare`, and a request that would leave a sensor with over 64 spans gets `ERR too_many_strikes`.

A sensor's own readings in its struck spans are *struck*, including any that arrive later. Its *counted* readings are its own that aren't struck, and, within each span that has a spare, the spare's own that aren't struck. None from before the cast is counted. So a spare never passes on what it borrowed. Lending changes neither its total nor whether it's required.

Totals, gaps, silence, cooling, readings ahead of the clock and forecasts all go by the counted readings, as if they were all that the sensor had sent. So a strike can leave a long gap, or raise a total by removing a false cold reading. Open calls are judged again at once after a strike, a restore or a spare's new reading.

While any of a girder's sensors has a struck span, its `STATUS` and `READY` lines end with those sensors in the girder's order, as in `corrected=edge,backup`. Only a `cast=` comes after that.

## Correcting a cast time

If a pour misses its planned time, the plant can send `CAST g7 2027-01-09T10:00:00Z`. The time may be earlier or later than the present one, and past or future.

From then on, the girder's totals, forecasts and calls go by the new time, and so does `before_cast`. A reading at exactly that time counts. An earlier one doesn't, whether it's a sensor's own or a spare's, and no completion lists it, even as `STRUCK`. Struck spans stay as they are, and are shown whole. Open calls are judged again at once.

While the cast time differs from the one that the girder was defined with, its `STATUS` and `READY` lines end with `cast=TIME`, after any `corrected=`. A repeated `GIRDER` is compared with the first definition, and doesn't undo a correction.

A reading from before the cast is saved like any other, and counts whenever the cast time is at or before it, with no need to send it again. Earlier versions of the server left such readings out, so any that one of those reported as `before_cast` do have to be sent again.

## Limits to plan for

- **A completion is final.** It's true as of the time on its `READY` line, even if a slow link delays it. A call that has to wait for memory is judged again when its turn comes. A reading, a strike, a restore or a `CAST` that arrives after that time doesn't withdraw it, though it can lower the total that later calls go by.
- **A faulty sensor is believed until the plant strikes it.** One that sticks hot can release a girder early, if its readings are in range.
- **A dead required sensor holds up its girder's calls until a spare stands in.** It earns nothing more, so a call for more strength than it has shown waits, and so does a call for a temperature once the sensor is silent. A strike with no spare doesn't waive it, and a spare has to be one of the sensors that the girder was defined with.
- **A strike is the plant's word.** A spare in a warmer spot overstates strength, and striking a hot reading can let an earlier, cool one complete a call to uncover. A completion shows the spans as they stand, but not when they were struck, or any that have been restored.
- **So is a cast time.** One that's too early credits the warmth of the empty form, and can release a girder early. A completion shows a corrected time as it stands, but not when it was corrected, or any before it.
- **For the largest girder, set `STET_MEMORY=256M` or more.** Its calls and writes were measured to work at that, even if every sensor borrows all of the others' readings. Its writes also worked at `64M`, but a call on it gets `BYE full` at `128M`. A completion waits for 64 bytes for each reading that it lists, for up to 30 s, and holds about half of that until its client has read it. So with several large ones at once, or slow readers, some can get `BYE full` unless there's more.
- **A sensor has room for 64 struck spans.** A `RESTORE` in the middle of a span makes two, so it can be refused as well.
- **A sensor has room for 100,000 readings.** That suits one a minute, which lasts 69 days, but it lasts only 28 hours at one a second. After that, a request with a reading for any new second gets `ERR too_many_readings`. Struck readings are still saved, and take room, as do those from before the cast. Borrowed ones take only their spare's.
- **Readings that were saved under a fast clock hold up their girder's calls until the clock reaches them.** While a required sensor counts one that's over a minute ahead, the calls wait, with `why=in_the_future`. After that, it counts like any other. The way out is to strike them. That also strikes any true readings that arrive for the same span, so keep it narrow or give it a spare.
- **A cooling forecast can lag for an hour after the peak,** or for the longest gap if that's more. It continues the fall over that much of the latest readings, so it can run late or say `not_cooling` until the peak is that far back. The call itself completes as soon as the girder is ready.

## What's proved

**Totals**
- A sensor's running total is always what its counted readings come to by its own girder's mix, going by the spans and the cast time as they now stand. That's so in a new store, and after every change that the server can make. `STATUS` reports that total for each of the girder's sensors, and recording readings, striking and restoring return it.
- If the spans and the cast time end up the same, the same good readings from a sensor and its spares give exactly the same total, however they're ordered, repeated or split into requests, whatever bad ones come with them, and whatever strikes, restores, `CAST`s and other sensors' readings come in between. A good reading is one that's in range, and at most a minute ahead of the clock when it arrives. This holds within the sensor's limit.
- A long gap adds nothing to a total.

**Strikes**
- A strike or a restore that's accepted stands for its own sensor and span, and strikes or restores nothing else. It changes no saved reading, and recording readings changes no span.
- Struck readings make no difference to any total, or to whether a call completes, whenever they arrived. Nor does it matter how the spans came to be as they are.
- Once all of a sensor's time is restored, its total is what all of its own saved readings from the cast on come to.

**Cast times**
- No reading from before a girder's present cast time is counted, whether it's a sensor's own or a spare's. Such readings make no difference to any total, or to whether a call completes, and a completion lists none, even as struck.
- The rules accept a `CAST` exactly when its girder exists, and its time then stands. It changes no span, no saved reading and no other girder's cast time.
- Defining a mix or a girder, recording readings, striking and restoring all leave the cast time as it is.
- A `CAST` gets its `OK` only after a save has succeeded.
- `STATUS` and a completion give the present cast time exactly when it differs from the defined one.

**Strength**
- Strength is zero before a curve's first point and level after its last. Between two points, it's on the straight line that joins them, rounded down to a hundredth. More maturity never gives less strength.
- Of a girder's sensors, the one that's picked as weakest is required, and no required one is less mature.

**Calls**
- Every open call has a strength. That a `WAIT` without one is refused, and not taken to mean zero, is only tested.
- Whenever a connection checks its open calls, it judges all of them, by the saved data and the clock as they've just been read. A completion's readings are never fetched from data that was read before a wait for memory.
- A call then completes exactly when its own girder's counted readings, by that girder's mix, show enough strength at every required sensor, and none of those sensors counts a reading that's over a minute ahead of the clock. If the call has a temperature, each one's latest counted reading also has to be cool enough, and no older than either an hour or the longest gap. A call for strength alone can complete on readings of any age.
- Nothing else can complete a call, not even a forecast.
- A completion has all the counted readings of each required sensor, and their exact totals.
- It also has every struck span of each of the girder's sensors, required or not, and the readings in them from the cast on. It holds no other reading.
- Judging a call closes it exactly when it completes, and a call that isn't open can't complete. Opening, canceling or judging one call leaves the others open.

**Saved data**
- Recording readings saves all the good ones, whatever the cast time, and no others, for that sensor alone. Of two temperatures for one second, it keeps the coldest and the warmest.
- The rules refuse a request that has no good reading. They accept any other if the sensor exists and has room for its good readings, whatever comes with them. That a repeated reading needs no room is left out of this proof.
- No change drops a saved reading, apart from one that's between the coldest and the warmest for its second. None changes or removes the definition of a mix or a girder.
- The rules accept a mix or a girder exactly when it ends up saved as it was given. They accept any new name, as long as a girder's mix exists.
- No change adds a mix that gives any strength at a maturity of zero.
- A connection never starts a change to the saved data unless it has logged in with the token that's named exactly `plant`.

**Where the proofs stop.** They begin with a parsed request, and end before a reply is put into words. They take the libraries' word for the store's tables and for which name a token has. What they say of running totals and of readings from before the cast, and that a justified call completes, supposes that only this server has written its data folder.

They don't cover running out of memory or disk. A write that the rules accept can still fail, and so can sending a completion, and either ends the connection. A completion that's too large for the server's memory gets `BYE full` on every try.

Three things are also checked as the server runs: that the definition of a mix or a girder never changes, that a sensor has at most 64 spans, in order and joined where they can be, and that a call which looks ready by the running totals is ready by its readings.

## What's only tested

- The parsing and wording of lines, and that the values in a write, a `WAIT` or a `CANCEL` are handed on as they were parsed, with the present time.
- That the parser keeps a request's other readings when a temperature is out of range, and rejects the request when one is malformed.
- The counts of readings that were left out or from before the cast, and which error a request with no good reading gets.
- That the plant's writes are let through, which strikes, restores and calls are accepted, and which error the others get.
- That the strength in a `STATUS` or `READY` line is the weakest sensor's, and that all of a completion's spans and readings, and no others, are sent before its `READY`.
- That a connection checks its open calls when readings arrive, when spans or a cast time change, or when a sensor goes silent.
- Forecasts, apart from the maturity that a strength needs, which is proved. That includes leaving struck readings, and those from before the cast, out of a cooling trend.
- That a bad login closes the connection, and the limits on lines and open calls.
- That a data folder which has a mix with strength at a maturity of zero still opens, and the mix works, and that those from before there were strikes or corrected cast times do too.
- That confirmed readings, strikes and cast times survive a crash, a power failure or a full disk.
- That writes wait and completions take turns when memory is short, and that a client whose turn doesn't come gets `BYE full`.
- That a completion asks for memory only for the readings that it lists, and that a write needs little, however large its girder.
- That a write which meets a damaged file gets `BYE store_failed`.

One test runs the whole server beside a plain model (src/scenes/model.tests), with two girders whose datums, gaps, curves, readings and calls are drawn at random, with bad readings among the good, and with strikes, restores and corrected cast times on one of them. It compares every reply and completion, but not the forecasts.

The largest girder has 1.6 million readings. A call on it completed within 3 s. test/memory.py runs that size under memory limits, and slow/largest.sh with shuffled readings and spares.

A strike or a restore counts the sensor, and those that borrow from it, again from all of their readings, and other writes wait meanwhile. So does a request with many readings among many spans, and a `CAST` counts all of its girder's sensors again. On the largest girder that takes about half a second, even if every sensor borrows all of the others' readings. A call on such a girder has 25.6 million lines, and also completed in 3 s.

## The code

In src/, **maturity**, **mixes**, **girders**, **strikes**, **records**, **readiness** and **forecasts** have the rules, and never wait. **state** and **histories** have the saved tables, and src/proofs/ has lemmas about them. **talk** handles a connection, with **access** for its role, **calls** for its open calls and **updates** to send their news. **protocol** parses requests, and **messages** words the replies.

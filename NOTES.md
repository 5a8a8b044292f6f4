# Notes

## Open questions about the spec

None.

## Rules that must always hold

1. A girder is never called stronger than its weakest required sensor.
2. A call completes only on readings that have arrived, never on a forecast or on a reading that's over a minute ahead of the clock, and it comes with those readings.
3. A long gap in a sensor's readings earns no credit.
4. Within a sensor's limit, the same readings, struck spans and present cast time give exactly the same total, in whole degree-minutes, in whatever order the readings, strikes and `CAST`s came. It makes no difference how the readings are repeated or split into requests, or whether bad ones are among them.
5. A girder is never called cool while a required sensor's latest counted reading is too warm, or is over an hour old, or the sensor has gone silent.
6. A call whose conditions are met completes, and only once.
7. A reading that the server has confirmed is never lost, even one from before the cast.
8. A reading that's out of range or in the future is never saved, and never keeps a good one from being saved.
9. No call is opened without a strength.
10. A struck reading never counts toward a total, a forecast or a call, whether it arrived before the strike or after, and whether it's a sensor's own or a spare's.
11. A total depends only on the saved readings, and on the spans and the cast time as they now stand, so restoring everything gives the total that no strike would have.
12. No call completes without showing every struck span of its girder.
13. Only the plant may strike or restore, and once that's confirmed it's never lost.
14. No reading from before a girder's present cast time counts toward a total, a forecast or a call, whether it's a sensor's own or a spare's.
15. Only the plant may correct a cast time, and once that's confirmed it's never lost.
16. A write that can't be carried out gets `ERR` or `BYE`, and not a bare reset.

## Other rules that a user would notice

- A fraction of a second in a time is dropped.
- A supervisor's well-formed `READINGS` gets `ERR forbidden`, unless all of its temperatures are out of range.
- A second with two temperatures gets a `READING` or `STRUCK` line for the coldest and one for the warmest.
- Zeros at the end of a number don't count as decimal places, so `20.50` is saved.
- A reading that was left out for being in the future is saved like any other if it's sent again once the clock has reached it.
- Time before a sensor's first counted reading, or after its latest, earns nothing.
- No call completes while a required sensor has no counted readings, even a call for a strength of zero. Its forecast says `why=no_readings`, even if it has some that are struck or from before the cast.
- `ERR needs_strength` comes after the errors for malformed words, and before any other. A `WAIT` with no condition at all is missing a word, and gets `ERR bad_arguments`.
- A call for more strength than its mix's curve ever gives is rejected.
- A strength forecast supposes that each sensor stays at its latest temperature, so it runs early while a girder cools.
- A cooling forecast trusts any two readings, even a second apart.
- Forecasts are rounded up to a minute. One whose time has passed stands until a reading arrives or the sensor goes silent.
- A sensor is silent once its latest counted reading is older than the longest gap, or, for a call that has a temperature, over an hour old. A forecast that needs it is withdrawn within ten seconds.
- A client that falls behind, or whose completion has to wait for memory, gets only the latest forecast, and its calls are judged by the latest readings.
- A `MIX` with strength at a maturity of zero is rejected even if that same mix is already saved. New girders can still use the saved one.
- `onward` is the last second of the year 9999, so a span that's given that time as its `to` is shown as `onward`.
- A span may begin or end before the cast, and a sensor with no readings may be struck or be a spare.
- `ERR bad_span` and then `ERR bad_spare` come after the errors for malformed words, and before any other, even `ERR forbidden`.
- A `RESTORE` that would split one of a sensor's 64 spans in two gets `ERR too_many_strikes`.
- Borrowed readings take none of the borrower's room.
- A struck reading is as if it had never been sent, so an earlier, cool one that's recent enough can complete a call to uncover.
- Only the spans and the cast time as they now stand are kept, so a completion shows no trace of a strike that has been restored, or of a `CAST` that has been undone.
- Mixes, girders and readings are never changed or removed, so a mix or a girder with a mistake in anything but its cast time needs a new name.

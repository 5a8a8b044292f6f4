# Notes

## Open questions about the spec

None.

## Rules that must always hold

1. A girder is never called stronger than its weakest required sensor.
2. A girder is never called cool while a required sensor's latest counted reading is too warm, or the sensor is silent, as it always is after an hour.
3. No call is opened without a strength.
4. A call completes only on readings that have arrived, never on a forecast or on a reading that's over a minute ahead of the clock. It comes with those readings, and with every struck span of its girder.
5. A call whose conditions are met completes, and only once.
6. A long gap in a sensor's readings earns no credit.
7. A reading that's struck, or from before its girder's present cast time, never counts toward a total, a forecast or a call, whenever it arrived, and whether it's a sensor's own or a spare's.
8. Within a sensor's limit, its total in whole degree-minutes depends only on the good readings, and on the spans and the cast time as they now stand. It makes no difference how the readings, strikes, restores and `CAST`s were ordered, repeated or split into requests.
9. A reading that's out of range or in the future is never saved, and never keeps a good one from being saved.
10. Only the plant may write.
11. A write that the server has confirmed is never lost, even a reading that doesn't count. One that can't be carried out gets `ERR` or `BYE`, and not a bare reset.

## Other rules that a user would notice

- A fraction of a second in a time is dropped.
- Zeros at the end of a number don't count as decimal places, so `20.50` is saved.
- `onward` is the last second of the year 9999, so a span that's given that time as its `to` is shown as `onward`.
- Errors for malformed words come first. Then come `needs_strength`, `bad_span` and `bad_spare`, in that order, and `bad_temperature` if every reading is out of range. All of these come before any other, even `forbidden`.
- A `WAIT` with no condition at all is missing a word, and gets `ERR bad_arguments`.
- A call for more strength than its mix's curve ever gives is rejected.
- A `MIX` with strength at a maturity of zero is rejected even if that same mix is already saved. New girders can still use the saved one.
- A reading that was left out for being in the future is saved like any other if it's sent again once the clock has reached it.
- A span may begin or end before the cast, and a sensor with no readings may be struck or be a spare.
- Time before a sensor's first counted reading, or after its latest, earns nothing.
- No call completes while a required sensor has no counted readings, even a call for a strength of zero. Its forecast says `why=no_readings`, even if it has some that are struck or from before the cast.
- A second with two temperatures gets a `READING` or `STRUCK` line for the coldest and one for the warmest.
- A strength forecast supposes that each sensor stays at its latest temperature, so it runs early while a girder cools.
- A cooling forecast trusts any two readings, even a second apart.
- Forecasts are rounded up to a minute. One whose time has passed stands until a reading arrives or the sensor goes silent.
- A forecast that needs a sensor is withdrawn within ten seconds of its going silent. For a call that has no temperature, that's once its latest counted reading is older than the longest gap.
- A client that falls behind, or whose completion has to wait for memory, gets only the latest forecast, and its calls are judged by the latest readings.

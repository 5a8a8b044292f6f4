# Notes

## Open questions about the spec

1. **Is `999.25` out of range, or malformed?** It's both outside -50 to 120 and a number with two decimal places. It's taken as malformed, so its whole request is rejected, good readings and all. The alternative is to leave it out, which matters if a logger's code for a fault has two places.
2. **How soon may a curve give strength?** Only a maturity of zero is ruled out, so a slip such as `1:25 9000:40` is accepted, and gives 25 MPa within a minute. The alternative is a least maturity, which the plant would have to choose.

## Rules that must always hold

1. A girder is never called stronger than its weakest required sensor.
2. A call completes only on readings that have arrived, never on a forecast or on a reading that's over a minute ahead of the clock, and it comes with those readings.
3. A long gap in a sensor's readings earns no credit.
4. Within a sensor's limit, the same readings give exactly the same total, in whole degree-minutes, however they're repeated, reordered or split into requests, with bad ones among them or not.
5. A girder is never called cool while a required sensor's latest saved reading is too warm, or the sensor has gone silent.
6. A call whose conditions are met completes, and only once.
7. A reading that the server has confirmed is never lost.
8. A reading that's out of range or in the future is never saved, and never keeps a good one from being saved.
9. No call is opened without a strength.

## Other rules that a user would notice

- A fraction of a second in a time is dropped.
- A supervisor's well-formed `READINGS` gets `ERR forbidden`, unless all of its temperatures are out of range.
- A second with two temperatures gets a `READING` line for the coldest and one for the warmest.
- Zeros at the end of a number don't count as decimal places, so `20.50` is saved and `-127.00` is out of range.
- A reading that was left out for being in the future is saved like any other if it's sent again once the clock has reached it.
- Time before a sensor's first reading, or after its latest, earns nothing.
- No call completes while a required sensor has no readings, even a call for a strength of zero.
- `ERR needs_strength` comes after the errors for malformed words, and before any other. A `WAIT` with no condition at all is missing a word, and gets `ERR bad_arguments`.
- A call for more strength than its mix's curve ever gives is rejected.
- A strength forecast supposes that each sensor stays at its latest temperature, so it runs early while a girder cools.
- A cooling forecast trusts any two readings, even a second apart.
- Forecasts are rounded up to a minute. One whose time has passed stands until a reading arrives or the sensor goes silent.
- A sensor is silent once its latest reading is older than the longest gap. A forecast that needs it is withdrawn within ten seconds.
- A client that falls behind gets only the latest forecast, and its calls are judged by the latest readings.
- A `MIX` with strength at a maturity of zero is rejected even if that same mix is already saved. New girders can still use the saved one.
- Mixes, girders and readings are never changed or removed, so a mix or a girder with a mistake needs a new name.

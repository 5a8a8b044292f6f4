# Notes

## Open questions about the spec

1. **What if a late reading takes strength away after a call has completed?** A cold reading between two warm ones lowers the total. A completed call is final, and was right for the readings that it lists. Later calls use the lower total, and nobody is sent a retraction.
2. **What if a required sensor dies?** It earns nothing more, so calls for more strength, or for a temperature, wait until they're canceled. Nobody can waive a sensor, since that would get around the weakest one.
3. **What if a sensor reports two temperatures for the same second?** Keeping the first or the last would make the total depend on their order. So the colder counts for strength, and the warmer for cooling.
4. **How long is a long gap?** The plant says so for each mix, along with its curve.
5. **What if a reading undoes a call while its completion is on the way?** `READY` is still sent, dated when the call was judged. A slow link or a lack of memory can delay it, so it may arrive well after the server has confirmed a hot or a cold reading. The alternative is to judge again just before `READY`, and withdraw the lines that were sent.
6. **Are 100,000 readings enough for a sensor?** That's 69 days at one a minute, but 28 hours at one a second. After that, new and late readings are rejected, so its total depends on which came first, and a call for more never completes. The alternative is a higher limit, which makes completions larger.
7. **What if the server's clock was fast when readings were saved?** That girder's calls wait until the clock reaches them, and then they count as real. The way out is to send the right readings under a new girder name. The alternative is to let the plant remove readings.
8. **Should a cooling forecast start from the peak?** It starts an hour back, or the longest gap if that's more. So after 40, 50, 60, 70, 65, 58 and 50 °C at ten-minute steps it's still `not_cooling`, and a longer gap prolongs that. It also trusts any two readings, even a second apart.

## Rules that must always hold

1. A girder is never called stronger than its weakest required sensor.
2. A call completes only on readings that have arrived, never on a forecast or on a reading that's over a minute ahead of the clock, and it comes with those readings.
3. A long gap in a sensor's readings earns no credit.
4. Within a sensor's limit, the same readings give exactly the same total, in whole degree-minutes, however they're repeated, reordered or split into requests, with bad ones among them or not.
5. A girder is never called cool while a required sensor's latest saved reading is too warm, or the sensor has gone silent.
6. A call whose conditions are met completes, and only once.
7. A reading that the server has confirmed is never lost.
8. A reading that's out of range or in the future is never saved, and never keeps a good one from being saved.
9. No call is opened without a strength.

## Other rules that a user would notice

- A fraction of a second in a time is dropped.
- A second with two temperatures gets a `READING` line for the coldest and one for the warmest.
- Zeros at the end of a number don't count as decimal places, so `20.50` is saved and `-127.00` is out of range.
- A reading that was left out for being in the future is saved like any other if it's sent again once the clock has reached it.
- Time before a sensor's first reading, or after its latest, earns nothing.
- No call completes while a required sensor has no readings, even a call for a strength of zero.
- `ERR needs_strength` comes after the errors for malformed words, and before any other. A `WAIT` with no condition at all is missing a word, and gets `ERR bad_arguments`.
- A call for more strength than its mix's curve ever gives is rejected.
- A strength forecast supposes that each sensor stays at its latest temperature, so it runs early while a girder cools.
- A cooling forecast continues the fall over the last hour of readings, or over the longest gap if that's more.
- Forecasts are rounded up to a minute. One whose time has passed stands until a reading arrives or the sensor goes silent.
- A sensor is silent once its latest reading is older than the longest gap. A forecast that needs it is withdrawn within ten seconds.
- A client that falls behind gets only the latest forecast, and its calls are judged by the latest readings.
- A `MIX` with strength at a maturity of zero is rejected even if that same mix is already saved. New girders can still use the saved one.
- Mixes, girders and readings are never changed or removed, so a mix or a girder with a mistake needs a new name.

# Notes

## Open questions about the spec

1. **What if a late reading takes strength away after a call has completed?** A cold reading between two warm ones lowers the total. A completed call is final, and was right for the readings that it lists. Later calls use the lower total, and nobody is sent a retraction.
2. **What if a required sensor dies?** It earns nothing more, so calls for more strength, or for a temperature, wait until they're canceled. Nobody can waive a sensor, since that would get around the weakest one.
3. **What if a sensor reports two temperatures for the same second?** Keeping the first or the last would make the total depend on their order. So the colder counts for strength, and the warmer for cooling.
4. **How long is a long gap?** The plant says so for each mix, along with its curve.

## Rules that must always hold

1. A girder is never called stronger than its weakest required sensor.
2. A call completes only on readings that have arrived, never on a forecast, and it comes with those readings.
3. A long gap in a sensor's readings earns no credit.
4. Repeated or reordered readings give exactly the same total, in whole degree-minutes.
5. A girder is never called cool while a required sensor is too warm, or has gone silent.
6. A call whose conditions are met completes, and only once.
7. A reading that the server has confirmed is never lost.

# Notes

## Open questions about the spec
- **Where do waves come from?** The spec strips them out, but the log has no wave column. They are
  estimated from the true wind, as a fully developed sea. Swell from far away isn't seen.
- **What is maneuvering?** The log has no heading or rudder, so it is a change of speed or power.
  A gentle turn that changes neither isn't seen.
- **How few readings are too few?** Fewer than 30 usable days since the last cleaning, where a
  usable day has at least 240 used readings.
- **What is the tolerance?** 0.01% of the plain version's corrected power.
- **For how long does a cleaning save fuel?** Until a date that the operator gives, such as the next
  dry dock. Each port is judged as the only cleaning before that date, so a distant date favors
  waiting, even where two cleanings would do better.

## Rules that must always hold
1. Every reading is either used or rejected for one named reason, and the counts add up exactly.
2. No cleaning is recommended when too few usable readings remain.
3. Corrected power agrees with a plain version within tolerance.
4. I'm never told to pay for a cleaning that costs as much as the fuel it saves, or to clean at a
   port that the ship has already left.
5. Weather and cargo don't pass for fouling: a clean hull in a stormy, laden season is left alone.
6. Fouling that has already been cleaned off never counts toward the next cleaning.

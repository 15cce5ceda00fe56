# Notes

## Open questions
- **Which marker?** SPEC.md names no standard. This is RFC 2698's, so both buckets start full, a green
  packet draws on both, and the peak rate can't be below the committed rate. RFC 4115's marker, which
  some routers use, gives other colors.
- **What happens to a fraction of a byte?** SPEC.md says that refill is in whole bytes. Dropping the
  fraction at each packet would starve a bucket when packets are close together, so it's carried to
  the next refill. A full bucket carries nothing.
- **What color is a packet that came with none, in color-aware mode?** Green.
- **Who may use it?** SPEC.md has no accounts, so everyone who can reach the server shares one bench.

## What must always hold
1. A bucket never holds less than zero tokens, or more than its burst size.
2. In color-aware mode, a packet that arrived yellow is never marked green, and one that arrived red
   stays red.
3. The green, yellow and red counts add up to the number of packets in the trace.
4. The same trace with the same settings always gives the same colors.
5. Refill is in whole bytes from integer nanoseconds, and rounding neither gives a customer more than
   the rates and bursts allow, nor marks down a packet that they do allow.
6. A saved trace or run never changes, and a run is never kept without its trace.

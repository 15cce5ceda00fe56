# Notes

## Open questions
- **Which marker?** SPEC.md names no standard. This is RFC 2698's, so both buckets start full, a green
  packet draws on both, and the peak rate can't be below the committed rate. RFC 4115's marker, which
  some routers use, gives other colors.
- **What happens to a fraction of a byte?** SPEC.md says that refill is in whole bytes. Dropping the
  fraction at each packet would starve a bucket when packets are close together, so it's carried to
  the next refill. A full bucket carries nothing.
- **What color is a packet that came with none, in color-aware mode?** Green.
- **Who may use it?** SPEC.md has no accounts, so everyone who can reach the server shares one bench.
- **Should the 1 GiB cover more than the uploaded files?** Today it doesn't. A trace's stored packets
  take about as much disk again. Runs are kept in memory and limited only per trace, so one caller can
  fill the server's memory with them, and then anyone's next run may get 507.
- **Should a marked trace upload again,** to feed one policer's colors to the next? Today its CSV is
  refused, until it's cut down to the time, size and color, with no heading.
- **Should an upload that's sent twice be saved once?** Today it makes two traces, even with the same
  `idempotency-key` header. A run that's sent twice with one key is saved once.

## What must always hold
1. A bucket never holds less than zero tokens, or more than its burst size.
2. In color-aware mode, a packet that arrived yellow is never marked green, and one that arrived red
   stays red.
3. The green, yellow and red counts add up to the number of packets in the trace.
4. The same trace with the same settings always gives the same colors.
5. Refill is in whole bytes from integer nanoseconds, and rounding neither gives a customer more than
   the rates and bursts allow, nor marks down a packet that they do allow.
6. A saved trace or run never changes, and a run is never kept without its trace.
7. A trace's stored packets are those of its file, and a run's saved totals are those of its trace under
   its settings.

## Other rules
- A rate may be 0, and that bucket then never refills. A burst is at least 1 byte.
- A packet that's larger than the committed burst is never green, and one that's larger than the peak
  burst is always red.
- A packet has 1 to 4,294,967,295 bytes, and a time from 0 to 2^63 - 1 ns. Packets with the same time
  are marked in the file's order.
- A trace with a bad line, a time that goes back or no packets is refused whole, and the first bad line
  is named. Nothing is skipped or sorted. Blank lines, and anything after a #, are ignored.
- A trace is named after its file, in at most 255 characters. Each upload is a new trace, even of the
  same file.
- A trace's runs are numbered from 1, and it can have 1,000. One more gets 409.
- All uploaded files together can take 1 GiB, and an upload that doesn't fit gets 403. Deleting a trace
  frees its share at once. There can be 100,000 traces, and one more gets 507, which says just
  "too_many_files".
- Deleting a trace deletes its runs. A run can't be deleted alone.
- A comparison takes 2 to 8 runs, all of one trace.
- Tables of packets have 200 rows to a page. The CSV has every packet, with the tokens in each bucket
  before and after it.
- Only four requests work on traces at once. Others wait up to 30 s, and then get 503. Deleting a
  trace doesn't count as one of them.
- Pages and downloads mark the saved packets again, so a release has to mark them just as the last one
  did.

# Notes

## What must always hold
1. A bucket never holds less than zero tokens, or more than its burst size.
2. In color-aware mode, a packet that arrived yellow is never marked green, and one that arrived red
   stays red.
3. The green, yellow and red counts add up to the number of packets in the trace.
4. The same trace with the same settings always gives the same colors and tokens. That holds from one
   release to the next, since pages and downloads mark the saved packets again.
5. Refill is in whole bytes from integer nanoseconds, and rounding neither gives a customer more than
   the rates and bursts allow, nor marks down a packet that they do allow. So a fraction of a byte is carried
   to the next refill, except by a full bucket.
6. A saved trace or run never changes. A run is deleted with its trace, and only then.
7. A trace's stored packets are those of its file, and a run's saved totals are those of its trace under
   its settings.
8. A run with the settings that a search offers marks no packet down. All are green in color-blind mode,
   and each keeps its color in color-aware mode.
9. Each burst or rate that a search finds is the smallest whole one at which its bucket is never short of
   tokens, when just the packets that need the bucket draw on it.
10. The first packet finds in each bucket the start that the run shows, with no fraction carried. A run with
    no starts, however old, starts full.
11. A run is saved with every setting that was sent, or it isn't saved.
12. A download that looks complete is the whole CSV. Deleting a trace breaks off any of its CSVs that are
    still being sent, short of their stated length.

## Other rules

### Uploads and runs
- A trace is named after its file, in at most 255 characters. Each upload is a new trace, even of the
  same file with the same `idempotency-key` header. A run that's sent twice with one key is saved once.

### Mistakes in the settings
A run or a search of an unknown trace gets 404, whatever its settings are. A setting that's sent as a file
gets 415. Any other mistake gets 400, with a message that names it and the form as it was filled in. Only
the first of these is reported:
1. A name that isn't one of a run's seven settings, even if its value is blank.
2. For a run, any field in its address. For a search, a start that isn't blank.
3. A setting that's sent twice.
4. A value that's missing or out of range. A search has the same messages as a run.

A search ignores all that it's sent for the rates or bursts that it finds. A run's form that has both a file
and a value that isn't UTF-8 gets 400 ahead of the 415 and this list, and doesn't come back.

### Pages
- The list of runs and a comparison show each start, or "full" if none was given. A start that equals its
  burst is shown as a number. The form on a run's page holds its starts. On a trace's page, and in the run
  that a search offers, they're blank.
- A comparison takes 2 to 8 runs, all of one trace.
- Tables of packets have 200 rows to a page.

### Searches
- In color-blind mode, every packet *needs* both buckets. In color-aware mode, one that arrived yellow
  needs only the peak bucket, and a red one needs neither.
- A bucket's deciding packets are found with one byte or one bit/s off its answer. Of the packets that
  need it, they end at the first to find it short, and start at the last, up to and including that one, to
  find it full. They're numbered as on a run's page, and are "none" if the answer is the least allowed.
- A bucket's average load is the bytes of the packets that need it, over the time from the trace's first
  packet to its last, in bit/s and rounded up. Packets that arrive at that last time are left out. It's
  "none" if no time passes.
- A bucket whose rate in the table is below its average load gets a warning that a longer capture would
  need more.
- If a burst is too small even at 2^63 - 1 bit/s, that bucket's rate reads "no rate is enough". Its
  deciding packets are those at that rate, it gets no warning, and no run is offered. The page is still a
  200, and answers for the other bucket.
- If the committed rate found is above the peak rate found, the offered run's peak rate is raised to match,
  and the page says so. The table and the warning keep the rate found.
- A search saves nothing, and works on a trace that has 1,000 runs. On the largest trace it takes at most 5 s.

### Limits
- A trace's runs are numbered from 1, and it can have 1,000. One more gets 409.
- All uploaded files together can take 1 GiB, and an upload that doesn't fit gets 403. Deleting a trace
  frees its share at once. There can be 100,000 traces, and one more gets 507. Either refusal gives its
  limit and says to delete a trace, above the upload form.
- The 1 GiB covers only the uploaded files. A trace's stored packets take about as much disk again. Runs
  are kept in memory and limited only per trace, so one caller can fill the server's memory with them, and
  then anyone's next run may get 507.
- Only four requests work on traces at once, searches among them. Others wait up to 30 s, and then get 503.
  Deleting a trace doesn't count as one of them, and a download counts only until it begins to send. It then
  takes under 1 MB, so downloads have no limit of their own, and slow ones don't hold up other requests.

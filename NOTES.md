# Notes

## What must always hold
1. A bucket never holds less than zero tokens, or more than its burst size.
2. In color-aware mode, a packet that arrived yellow is never marked green, and one that arrived red
   stays red.
3. The green, yellow and red counts add up to the number of packets in the trace.
4. The same trace with the same settings always gives the same colors.
5. Refill is in whole bytes from integer nanoseconds, and rounding neither gives a customer more than
   the rates and bursts allow, nor marks down a packet that they do allow.
6. A saved trace or run never changes, and a run is never kept without its trace.
7. A trace's stored packets are those of its file, and a run's saved totals are those of its trace under
   its settings.
8. A run with the settings that a search offers marks no packet down. All are green in color-blind mode,
   and each keeps its color in color-aware mode.
9. No burst or rate that a search finds is larger than it has to be. With one byte or one bit/s less,
   where that's allowed, some packet finds that bucket short.
10. The first packet finds in each bucket the start that the run shows.
11. A run with no starts, which includes every run that was saved before there were any, keeps the colors,
    tokens and totals that full buckets give it.
12. A run is saved with every setting that was sent, or it isn't saved.
13. A download that looks complete is the whole CSV, even if its trace is deleted meanwhile.

## Other rules
- The marker is RFC 2698's, and not RFC 4115's. So a green packet draws on both buckets, and the peak rate
  can't be below the committed rate.
- A bucket's *start* is the whole bytes that it holds when the trace's first packet arrives, with no
  fraction carried. It's from 0 to that bucket's burst, whatever the other bucket's start is. One that's
  left out, empty or just spaces means full.
- Any other start, including one above its burst, gets 400, with a message that names it and the form as it
  was filled in. No run is saved.
- A run or a search that's sent any name but a run's seven settings gets 400, even if its value is blank.
  So does a run with any field in its address. The message names one such field, ahead of any other mistake
  in the settings, and the form comes back as it was filled in. An unknown trace gets 404 first.
- A setting that's sent twice gets 400, except that a search ignores all that it's sent for the rates or
  bursts that it finds. A setting that's sent as a file gets 415.
- The list of runs and a comparison show each start, or "full" if none was given. A start that equals its
  burst is shown as a number. The form on a run's page holds its starts, and on a trace's page they're blank.
- A fraction of a byte is carried to the next refill, since dropping it would starve a bucket when packets
  are close together. A full bucket carries nothing.
- In color-aware mode, a packet that came with no color is green.
- There are no accounts, so everyone who can reach the server shares one bench.
- A rate may be 0, and that bucket then never refills. A burst is at least 1 byte.
- A packet that's larger than the committed burst is never green, and one that's larger than the peak
  burst is always red.
- A packet has 1 to 4,294,967,295 bytes, and a time from 0 to 2^63 - 1 ns. Packets with the same time
  are marked in the file's order.
- A trace with a bad line, a time that goes back or no packets is refused whole, and the first bad line
  is named. Nothing is skipped or sorted. Blank lines, and anything after a #, are ignored.
- If a file would be refused with a line's number, for any reason, and has a zero byte anywhere, the message
  says instead that it isn't plain text, and to save it as UTF-8 or ASCII. A zero byte in a comment doesn't
  get a file refused.
- A trace is named after its file, in at most 255 characters. Each upload is a new trace, even of the
  same file with the same `idempotency-key` header. A run that's sent twice with one key is saved once.
- A marked trace's CSV is refused as an upload, until it's cut down to the time, size and color, with no
  heading.
- A trace's runs are numbered from 1, and it can have 1,000. One more gets 409.
- All uploaded files together can take 1 GiB, and an upload that doesn't fit gets 403. Deleting a trace
  frees its share at once. There can be 100,000 traces, and one more gets 507. Either refusal gives its
  limit and says to delete a trace, above the upload form.
- The 1 GiB covers only the uploaded files. A trace's stored packets take about as much disk again. Runs
  are kept in memory and limited only per trace, so one caller can fill the server's memory with them, and
  then anyone's next run may get 507.
- Deleting a trace deletes its runs. A run can't be deleted alone.
- A comparison takes 2 to 8 runs, all of one trace.
- Tables of packets have 200 rows to a page. The CSV has every packet, with the tokens in each bucket
  before and after it.
- Only four requests work on traces at once. Others wait up to 30 s, and then get 503. Deleting a
  trace doesn't count as one of them, and a download counts only until it begins to send.
- Deleting a trace breaks off any of its CSVs that are still being sent, short of their stated length.
- Pages and downloads mark the saved packets again, so a release has to mark them just as the last one
  did.

### Searches for the smallest bursts or rates
- A search starts with full buckets, and the run that it offers has both starts blank. Every page with an
  answer says that it holds for buckets that start full.
- A search that's sent a start that isn't blank gets 400, with a message that says so. Only a name that isn't
  a setting is reported ahead of that.
- In color-blind mode, every packet *needs* both buckets. In color-aware mode, one that arrived yellow
  needs only the peak bucket, and a red one needs neither.
- Each bucket gets its own answer: the smallest whole burst or rate at which it's never short of tokens,
  when just the packets that need it draw on it.
- A bucket's deciding packets are found with one byte or one bit/s off its answer. Of the packets that
  need it, they end at the first to find it short, and start at the last, up to and including that one, to
  find it full. They're numbered as on a run's page, and are "none" if the answer is the least allowed.
- A bucket's average load is the bytes of the packets that need it, over the time from the trace's first
  packet to its last, in bit/s and rounded up. Packets that arrive at that last time are left out. It's
  "none" if no time passes.
- A bucket whose rate in the table is below its average load gets a warning that a longer capture would
  need more.
- If a burst is too small even at 2^63 - 1 bit/s, that bucket's rate reads "no rate is enough". Its
  deciding packets are those at that rate, it gets no warning, and no run is offered. The page is still a
  200, and answers for the other bucket.
- If the committed rate found is above the peak rate found, the offered run's peak rate is raised to match,
  and the page says so. The table and the warning keep the rate found.
- Bad or missing settings get 400, with a run's messages and the form as it was filled in. An unknown trace
  gets 404, whatever the settings.
- A search saves nothing, works on a trace that has 1,000 runs, and counts among the four requests. On the
  largest trace it takes at most 5 s.

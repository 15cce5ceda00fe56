# Reviews

## 2027-01-07, of 5effff3
One minor bug, in downloads. I saw no wrong color, token count or total, and no lost data.

### Bug: with the 1 GB that README.md asks for, large downloads get 507
**Input.** Start the built server with `STET_MEMORY=1G` and no data. Upload this trace, which is within
the limits:

    awk 'BEGIN { for (i = 0; i < 1000000; i++) printf "9223372036%09d 42949 yellow\n", i }'

Run it color-blind, with 9223372036854775807 for both rates and both bursts. Then fetch the run's
marked.csv (127 MB) with four curls at once, and repeat that 20 times.

**The right answer** is the CSV, each time. README.md says to give the server 1 GB, and that "with less" it
may refuse the largest downloads when several come at once. NOTES.md says that four requests work at once.

**What it did.** In two tries, 20 and 15 of the 80 downloads got 507, "this needs more than a request's
memory limit of 805306368 bytes: ask for less at a time", though a CSV can't be asked for in parts. A few
more got 503, which I don't count, since that's the server library holding off callers. The same download
works alone, and all 80 worked with `STET_MEMORY=1500M`.

It's rarer with ordinary settings (10 and 100 Gbit/s, and bursts of 125,000,000 and 1,250,000,000). With
1,000,000 random packets and a CSV of 86 MB, 1 of 20 got that 507. With one of 80 MB, none of 160 did.

### For the owner to decide
These are gaps that README.md or NOTES.md names. I tried each, and it does what they say.
- **A start above its burst gets 400,** though the ticket allows any start of 0 or more. So lowering a burst
  below a run's start means changing the start too. The message says so. This is NOTES.md's open question.
- **A search's answers hold only for full buckets, and its page doesn't say so.** The offered run has
  fields for starts. On the ticket's trace A, the bursts offered for 4,000,000 and 8,000,000 bit/s give
  2 yellow packets once the committed start is 0.
- **One caller can stop everyone's runs.** With `STET_MEMORY=40M`, 619,319 runs of tiny traces took 200 s,
  and then a run of another trace got 507. Saved runs could still be read, and runs worked again after a
  restart. With 128M, 1,533,000 runs didn't reach the limit.
- **Anyone who can reach the server can delete any trace,** with its runs, and it can't be undone.
- **The last release can't open the data once a run has a start.** It refuses to start and harms nothing,
  but there's no going back to it with that data.

### What I tried
All of it was on the built server. There's no browser here, so I read the pages as HTML.
- 1,961 random runs and 800 searches of 400 traces, against a separate exact model, with ties, rates of 0,
  the largest numbers, and starts of 0, the burst and one less. I checked the CSV, tables, totals, forms,
  lists, comparisons, the ends of each chart, the warnings and the offered runs.
- About 50 odd files, 26 odd file names and 29 odd starts, cut and doubled uploads, bad page numbers,
  repeated idempotency keys, and forms sent from another site.
- A trace of 1,000,000 packets: every row of its CSV, 8 to 16 requests at once, and uploads and downloads as
  slow as 2 Mbit/s. One request took at most 1.2 s. I filled the 1 GiB with long lines, and with short ones.
- 1,100 runs of one trace at once, a delete during runs and downloads, and 12 kills during uploads, runs and
  deletes. All that had been acknowledged was kept.
- Data from the last release, a second server on the same data, and each stored file cut short, altered or
  removed. It gave the right answer, or refused.

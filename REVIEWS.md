# Reviews

## 2027-01-07, of 5effff3
One minor bug, in downloads. I saw no wrong color, token count or total, and no lost data.

### Bug: with the 1 GB that README.md asks for, large downloads get 507
**Input.** Start the built server with `STET_MEMORY=1G` and no data. Upload this trace, which is within
the limits:

    awk 'BEGIN { for (i = 0; i < 1000000; i++) printf "9223372036%09d 42949 yellow\n", i }'

Run it color-blind, with 9223372036854775807 for both rates and both bursts. Then fetch the run's
marked.csv (127 MB) with four curls at once, and repeat that 20 times.

**The right answer** is the CSV, each time. README.md says to give the server 1 GB, and that "with less" it
may refuse the largest downloads when several come at once. NOTES.md says that four requests work at once.

**What it did.** In two tries, 20 and 15 of the 80 downloads got 507, "this needs more than a request's
memory limit of 805306368 bytes: ask for less at a time", though a CSV can't be asked for in parts. A few
more got 503, which I don't count, since that's the server library holding off callers. The same download
works alone, and all 80 worked with `STET_MEMORY=1500M`.

It's rarer with ordinary settings (10 and 100 Gbit/s, and bursts of 125,000,000 and 1,250,000,000). With
1,000,000 random packets and a CSV of 86 MB, 1 of 20 got that 507. With one of 80 MB, none of 160 did.

### For the owner to decide
These are gaps that README.md or NOTES.md names. I tried each, and it does what they say.
- **A start above its burst gets 400,** though the ticket allows any start of 0 or more. So lowering a burst
  below a run's start means changing the start too. The message says so. This is NOTES.md's open question.
- **A search's answers hold only for full buckets, and its page doesn't say so.** The offered run has
  fields for starts. On the ticket's trace A, the bursts offered for 4,000,000 and 8,000,000 bit/s give
  2 yellow packets once the committed start is 0.
- **One caller can stop everyone's runs.** With `STET_MEMORY=40M`, 619,319 runs of tiny traces took 200 s,
  and then a run of another trace got 507. Saved runs could still be read, and runs worked again after a
  restart. With 128M, 1,533,000 runs didn't reach the limit.
- **Anyone who can reach the server can delete any trace,** with its runs, and it can't be undone.
- **The last release can't open the data once a run has a start.** It refuses to start and harms nothing,
  but there's no going back to it with that data.

### What I tried
All of it was on the built server. There's no browser here, so I read the pages as HTML.
- 1,961 random runs and 800 searches of 400 traces, against a separate exact model, with ties, rates of 0,
  the largest numbers, and starts of 0, the burst and one less. I checked the CSV, tables, totals, forms,
  lists, comparisons, the ends of each chart, the warnings and the offered runs.
- About 50 odd files, 26 odd file names and 29 odd starts, cut and doubled uploads, bad page numbers,
  repeated idempotency keys, and forms sent from another site.
- A trace of 1,000,000 packets: every row of its CSV, 8 to 16 requests at once, and uploads and downloads as
  slow as 2 Mbit/s. One request took at most 1.2 s. I filled the 1 GiB with long lines, and with short ones.
- 1,100 runs of one trace at once, a delete during runs and downloads, and 12 kills during uploads, runs and
  deletes. All that had been acknowledged was kept.
- Data from the last release, a second server on the same data, and each stored file cut short, altered or
  removed. It gave the right answer, or refused.

## 2027-01-07, of 26cc658
A second review of the same code, looking where the one above didn't. One minor bug, in an error message. I
saw no wrong color, token count or total, and no lost data. The bug above is still there, and it doesn't take
four downloads: with three at once, and someone uploading, 10 of 134 downloads of that CSV got 507.

### Bug: a UTF-16 trace with CR LF line endings is told to use CR LF line endings
**Input.** Upload a good trace that was saved as UTF-16, which is what `>` writes in Windows PowerShell 5:

    printf '0 1500\r\n120000 64 yellow\r\n' | iconv -t UTF-16 > trace.txt

**The right answer** is to accept it, or to refuse it for its encoding. Each line ends with CR LF, which
README.md allows, and neither it nor the upload page says which encoding a trace needs.

**What it did.** It gave 400, "Line 1: it ends with just a CR, so save the file with LF or CR LF line
endings." That's false, and following it doesn't help. Saved with LF, the file gets "Line 1: the time must be
a whole number of nanoseconds, from 0 to 9223372036854775807", for a time of 0. Nothing is saved either way.

### For the owner to decide
Neither breaks a written rule.
- **A misspelled start is ignored, so the run has a full bucket.** This only affects the shell, which
  README.md invites. With `commited_start=0`, a run of sample-trace.txt is saved with no warning, and its
  first packet is green instead of yellow. The run's page does show a blank start. A search also ignores a
  `committed_start` in its address, and gives the answer for full buckets.
- **With 1 GB, a few slow downloads hold up large uploads.** While three clients fetched an 86 MB CSV at
  2 MB/s each, a fourth got 503, and a 30 MB upload waited 30 s and got 503. Pages still worked, and the three
  downloads arrived whole. That's the server library holding off callers, but README.md only warns of it
  for less than 1 GB.

### What I tried
All of it was on the built server. There's no browser here, so I read the pages as HTML and SVG.
- 376 charts against a separate exact model, along their whole width, with the close-ups, lanes and time
  axes. The levels were within a pixel if the burst was 64 bytes or more and the chart covered at least 1 µs.
  Smaller ones are coarser, since a chart is drawn in whole bytes and nanoseconds.
- 919 pages of packets, reached by submitting Next, Previous, Go and "Show only those" as a browser would, in
  runs and in comparisons of 2 to 8 runs. No row was missing, repeated or wrong.
- 100,000 traces, and then a kill. The list showed each once and in order, one more got 507, and a delete made
  room for it. I also deleted a trace and restarted between two pages of the list.
- Eight uploads at once racing for the last of the 1 GiB, which admitted just what fits. 150 uploads and
  deletes of a 30 MB trace gave the disk back, and deleting one of two equal files kept the other.
- 15 SIGTERMs during uploads, runs and deletes, 10 of them after a spell of failing writes or no free file
  descriptors. All that had been acknowledged was kept, the server recovered by itself, and no quota was lost.
- With 1 GB and 1,000,000 packets: 12 uploads, 20 comparisons, 40 searches or 50 pages at once, 24 deletes at
  once among other writes, and 200 abandoned requests. All that waited for an answer got one.
- HEAD, ranges, odd ids and queries, a key reused for another request or after a kill, 32 MiB of blanks, zeros
  or commas, data reached through a link, `HOSTS`, and a proxy's headers.

# Two-Rate Policer Bench

A web service for choosing rate-limit settings before they go on a router. Upload a packet trace, and
run it through a two-rate three-color marker (RFC 2698), color-blind or color-aware. A run's page has
its totals, its bucket levels over time and each packet's color. You can compare a trace's runs side by
side, and download a marked trace as CSV. A trace's page also finds the smallest bursts for rates that you
give, or the smallest rates for given bursts, and offers a run with them.

## Running it

    stet build
    tmp/main

Then open http://127.0.0.1:8080. `HOST` and `PORT` change the address, `HOSTS` lists the names that it
answers to, and `DATA` is the folder for its data (data/ by default). Give it at least 1 GB of memory.
With less, or if more than six of the largest uploads come at once, it may refuse some of them. A download
takes under 1 MB once it has begun, so downloads have no limit of their own, and slow ones don't hold up other
requests. Deleting a trace breaks off any of its CSVs that are still being sent.

**There are no accounts.** Anyone who can reach the server can see and delete any trace.

The pages' forms work from a shell too:

    trace=$(curl -s -o /dev/null -w '%{redirect_url}' -F trace=@sample-trace.txt 127.0.0.1:8080/traces)
    curl "$trace/runs" -d committed_rate=4000000 -d committed_burst=3000 \
      -d peak_rate=8000000 -d peak_burst=6000 -d committed_start=1500 -d mode=aware
    curl "$trace/runs/1/marked.csv"
    curl "$trace/smallest-bursts?committed_rate=4000000&peak_rate=8000000&mode=blind"
    curl "$trace/smallest-rates?committed_burst=3000&peak_burst=6000&mode=aware"

Rates are in bits per second, and bursts and tokens are in bytes. The mode is `blind` or `aware`. A name that
isn't a setting gets 400, and so does any field in a run's address.

A capture often begins on a link that's already busy, and full buckets flatter it. So a run can have a
`committed_start` and a `peak_start`, which are the tokens that each bucket holds when the first packet
arrives, from 0 to its burst. One that's blank or left out means full. The searches always start full, and
one that's sent a start that isn't blank gets 400. Once a run has been saved with a start, a release from
before there were starts refuses to open the data.

## Traces

    # time in nanoseconds, size in bytes, optional color
    0       1500
    120000  64    yellow

Each line is a packet, and its fields are separated by spaces and tabs, or by commas. Times are whole
numbers that never go down. A color is `green`, `yellow` or `red`. Lines end with LF or CR LF, and a file
that separates them with just a CR is refused. Save it as UTF-8 or ASCII, and not as UTF-16, which is what
`>` writes in Windows PowerShell. A trace can have 1,000,000 packets and 32 MiB.

## What's proved

Marking, for any trace and any settings that a run can have:
- Each bucket's tokens stay between zero and its burst size, and the marker's arithmetic can't overflow.
- The first packet finds each bucket at the run's start for it, or full if the run gives none.
- In color-aware mode, a packet that arrived yellow is never marked green, and a red one stays red.
- Each color's count and bytes are those of the packets that were marked that color, and they add up to
  the trace's packets and bytes.
- Refilling in whole bytes changes no color. Each is the one that RFC 2698's rules give with buckets that
  fill continuously (src/ideal.stet). So the same packets and settings always get the same colors.
- In any stretch of a trace, the green bytes are at most the committed burst plus what the committed rate
  earns in that time. The same holds for the green and yellow bytes together, with the peak settings.

Searching, where a packet is *marked down* if it gets a worse color than it came with. In color-blind
mode, every packet counts as having come green.
- A run with the settings that a search offers marks no packet down. It starts with full buckets, and the
  promise doesn't hold for lower starts.
- Each burst or rate that's found is the smallest that will do. Give that bucket any less, keeping the mode
  and its other setting, and some packet is marked down, whatever the starts and the other bucket are.
- "No rate is enough" means that even the highest rate marks some packet down. That's the only time that no
  settings are offered.
- If the peak bucket starts full, with the rate and burst in the search's answer, no packet is marked down
  to red, whatever the committed settings are.
- If a search is accepted, it has the mode and the given rates or bursts that were sent, and it was sent
  no start that isn't blank, and no name that isn't a setting.
- The deciding packets and the average loads in the answer are the ones that NOTES.md defines.

It's only tested that a search finishes, that the offered settings are no higher than they have to be,
and which buckets get a warning.

Saving:
- If a file is accepted, each line that has more than blanks and a comment becomes one packet, in the
  file's order. Reading a line's fields, and refusing lines that end with just a CR, are only tested.
- A refusal never blames a line of a file that has a zero byte, and only such a file is called not plain text.
- If a run's settings are accepted, every field of its form is a setting, and has the value that was sent.
  Its address has no fields.
- A trace's packets are read back just as they were saved, in the same order.
- A run is saved with its settings, under the trace that it was worked out from. Its saved totals are the
  ones that RFC 2698's rules give, and so are those worked out again for its own page.
- No request changes a saved trace or run, or leaves a run without its trace.

These proofs assume that Stet's store works, and that it never gives a deleted trace's id to a new one.
They don't follow a request from start to finish. So it's only tested that a good file or run is accepted,
that a request uses the file, trace and settings that were sent, that the pages and downloads show what
was saved or worked out, and that a delete takes only the trace that was named.

## What's tested, or checked as it runs

These are only tested:
- Splitting a request into its fields, the messages for mistakes, and all that the pages, charts and CSV
  show. The pages are tested as text, and not in a browser.
- That a CSV is whole, or else falls short of its stated length. Its rows come from the same marker as a
  run's, but feeding it the stored packets a batch at a time is only tested.
- That the original file downloads just as it was uploaded.
- The limits: a trace's size, 1,000 runs, four requests at once, and 1 GiB of files, which test/quota.sh
  fills on the built server. That script is skipped if the disk has less than 3 GB free. The limit of
  100,000 traces is tested at 3, and in full by slow/full-bench.sh, which is run by hand.
- Recovery from crashes and a full disk.

test/largest.sh runs the largest trace through the built server, and checks its totals and every row of
its CSV against a separate marker. It checks the CSV of a run with starts too. test/largest-searches.sh
searches a trace of 1,000,000 packets, four requests at once, and allows each 5 s. Run it with
`stet test --thorough --scripts`, since a plain `stet test` makes a slower build. test/slow-machine.sh gives
each route its largest job on a server that valgrind slows down, and is skipped if there's no valgrind.

With 1 GB, test/downloads.sh fetches the largest CSV four at once, and test/crowd.sh makes each kind of
largest request while slow clients download. slow/slow-downloads.sh reads four CSVs at 2 MB/s. It takes over
a minute, so run it by hand after `stet build`.

Each time that a stored trace is read, it's checked that its packets are in order and that none is
missing. A run's counts are checked against the trace's number of packets when the run is saved. A request
that fails one of these checks gets 500, and saves nothing.

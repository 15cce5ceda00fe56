# Two-Rate Policer Bench

This is a web service for network engineers who have to choose rate limits for a customer's link. You upload
a trace of the link's packets and try some settings on it, and the bench shows which packets a router would
let through, before you configure a real one. It can also work out the smallest settings that a trace needs.

## Rates, bursts and colors

The bench models the two-rate three-color marker of RFC 2698. The marker has two buckets of tokens, and one
token pays for one byte. The *committed* bucket stands for the traffic that the customer is promised, and the
*peak* bucket for the most that they may send.

Each bucket has two settings. Its *rate* is how fast it refills, in bits per second. Its *burst* is the most
tokens that it can hold, in bytes, and so how much can arrive at once. A rate may be 0, and a burst is at
least 1. The peak rate can't be below the committed rate.

Each packet gets one of three colors:
- It's **red** if the peak bucket has too few tokens for it. It takes no tokens, and a router usually drops it.
- Otherwise it's **yellow** if the committed bucket has too few. It takes tokens from just the peak bucket, and
  a router usually forwards it if there's room.
- Otherwise it's **green**. It's within the promise, and takes tokens from both buckets.

So a packet that's larger than the committed burst is never green, and one that's larger than the peak burst
is always red.

A packet may already have a color from an earlier router. The *mode* says what to do with that. Color-blind
mode (`blind`) treats every packet as if it came green. In color-aware mode (`aware`), a packet never gets a
better color than it came with, and one that came with none counts as green. A packet is *marked down* if it
gets a worse color than it came with.

A capture often begins on a link that's already busy, and full buckets would flatter it. So each bucket can
have a *start*, which is the tokens that it holds when the first packet arrives, from 0 to its own burst. A
start that's left out, empty or just spaces means full.

## Trying it

Build the server and start it:

    stet build
    tmp/main

You can now do everything in a browser, at http://127.0.0.1:8080. The same forms work from a shell, so to
follow this example, open a second one in this folder. First upload the sample trace, which has eleven packets,
and keep its address:

    trace=$(curl -s -o /dev/null -w '%{redirect_url}' -F trace=@sample-trace.txt 127.0.0.1:8080/traces)

A *run* marks a trace with one choice of settings, and is saved. Make one, and download its marked trace:

    curl -s "$trace/runs" -d committed_rate=4000000 -d committed_burst=3000 \
      -d peak_rate=8000000 -d peak_burst=6000 -d committed_start=1500 -d mode=aware
    curl -s "$trace/runs/1/marked.csv"

The CSV gives each packet's color, and the tokens in each bucket before and after it:

    packet,time_ns,size_bytes,incoming_color,color,committed_before,committed_after,peak_before,peak_after
    1,0,1500,,green,1500,0,6000,4500
    2,12000,1500,,yellow,6,6,4512,3012
    3,24000,1500,,yellow,12,12,3024,1524
    4,36000,1500,,yellow,18,18,1536,36
    5,48000,1500,,red,24,24,48,48
    6,60000,1500,,red,30,30,60,60
    7,3000000,1500,green,green,1500,0,3000,1500
    8,4500000,576,yellow,yellow,750,750,3000,2424
    9,6000000,1500,,green,1500,0,3924,2424
    10,7500000,64,red,red,750,750,3924,3924
    11,9000000,1500,green,green,1500,0,5424,3924

The trace opens with six packets in quick succession. The first uses up the committed bucket's start, the
next three nearly empty the peak bucket, and the last two are red. The run's page, at `$trace/runs/1`, charts
both buckets over time, and has the totals: 6,000 green bytes, 5,076 yellow and 3,064 red. The trace's page
lists its runs, and lets you compare them side by side.

A *search* finds the smallest settings that mark no packet down. Give it both rates, and it finds the bursts.
It answers with a page, so this prints just the page's table:

    table() { grep -o '<t[hd]>[^<]*' | cut -c5- | paste -d'|' - - - - -; }
    curl -s "$trace/smallest-bursts?committed_rate=4000000&peak_rate=8000000&mode=blind" | table

At these rates, the buckets need bursts of 9,640 and 8,940 bytes. The deciding packets are the stretch of the
trace that calls for so much, and the average load is the rate of the traffic that draws on the bucket:

    Bucket|Rate (bit/s)|Burst (bytes)|Deciding packets|Average load (bit/s)
    Committed|4,000,000|9,640|1 to 11|11,235,556
    Peak|8,000,000|8,940|1 to 6|11,235,556

Or give it both bursts, and it finds the rates:

    curl -s "$trace/smallest-rates?committed_burst=3000&peak_burst=6000&mode=aware" | table

With bursts this small, the opening six packets call for very high rates:

    Bucket|Rate (bit/s)|Burst (bytes)|Deciding packets|Average load (bit/s)
    Committed|800,000,000|3,000|1 to 6|10,666,667
    Peak|400,000,000|6,000|1 to 6|11,178,667

In a browser, the page also offers a run with the settings that it found. A search always starts with full
buckets, and its page says that the answer holds for those. It reads only its address, so it ignores any
fields in the body of its GET.

## Writing a trace

    # time in nanoseconds, size in bytes, optional color
    0       1500
    120000  64    yellow

Each line is a packet, and its fields are separated by spaces and tabs, or by commas. A time is a whole number
from 0 to 2^63 - 1, and times never go down. Packets with the same time are marked in the file's order. A size
is from 1 to 4,294,967,295, and a color is `green`, `yellow` or `red`. Blank lines, and anything after a #,
are ignored. A trace can have 1,000,000 packets and 32 MiB.

Lines end with LF or CR LF, and a file that separates them with just a CR is refused. Save it as UTF-8 or
ASCII, and not as UTF-16, which is what `>` writes in Windows PowerShell.

A file with a bad line, a time that goes back or no packets is refused whole, and nothing is skipped or
sorted. The message names the first bad line. But if the file also has a zero byte anywhere, any message
that would name a line says instead that it isn't plain text. A zero byte in a comment doesn't get a file
refused. To upload a run's CSV as a trace, first cut it down to the time, size and color, with no heading.

## Running it for others

**There are no accounts.** Everyone who can reach the server shares one bench, and can see and delete any trace.

`HOST` and `PORT` change the server's address, `HOSTS` lists the names that it answers to, and `DATA` is the
folder for its data (data/ by default). Once a run has been saved with a start, a release from before there
were starts refuses to open that data.

Give the server at least 1 GB of memory. With less, or if more than six of the largest uploads come at once,
it may refuse some of them. NOTES.md has its other limits, and the finer rules.

## What's proved

`stet prove` shows that these hold for every input. It assumes that Stet's store works, and that the store
never gives a deleted trace's id to a new one.

Marking, for any trace and any settings that a run can have:
- Each bucket's tokens stay between zero and its burst size, and the marker's arithmetic can't overflow.
- The first packet finds each bucket at the run's start for it, or full if the run gives none.
- In color-aware mode, a packet that arrived yellow is never marked green, and a red one stays red.
- Each color's count and bytes are those of the packets that were marked that color, and they add up to
  the trace's packets and bytes.
- Refilling in whole bytes changes no color. Each is the one that RFC 2698's rules give with buckets that
  fill continuously (src/ideal.stet). So the same packets and settings always get the same colors.
- In any stretch of a trace, the green bytes are at most the committed burst plus what the committed rate
  earns in that time. The same holds for the green and yellow bytes together, with the peak settings.

Searching:
- A run with the settings that a search offers marks no packet down. The promise doesn't hold if you lower
  its starts.
- Each burst or rate that's found is the smallest that will do. Give that bucket any less, keeping the mode
  and its other setting, and some packet is marked down, whatever the starts and the other bucket are.
- If a search says that no rate is enough, even the highest rate marks some packet down. That's the only time
  that no settings are offered.
- If the peak bucket starts full, with the rate and burst in the search's answer, no packet is marked down
  to red, whatever the committed settings are.
- If a search is accepted, it has the mode and the given rates or bursts that are in its address. Every other
  field there is a blank start, or a setting that the search finds.
- The deciding packets and the average loads in the answer are the ones that NOTES.md defines.

Saving:
- If a file is accepted, each line that has more than blanks and a comment becomes one packet, in the
  file's order.
- A refusal never blames a line of a file that has a zero byte, and only such a file is called not plain text.
- If a run's settings are accepted, every field of its form is a setting, and has the value that was sent.
  Its form has no files, and its address has no fields.
- A trace's packets are read back just as they were saved, in the same order.
- A run is saved with its settings, under the trace that it was worked out from. Its saved totals are the
  ones that RFC 2698's rules give, and so are those worked out again for its own page.
- No request changes a saved trace or run, or leaves a run without its trace.

Two more things are checked as the server runs. Each time that a stored trace is read, its packets have to be
in order, with none missing. When a run is saved, its counts have to add up to the trace's number of packets.
A request that fails either check gets 500, and saves nothing.

## What's only tested

The proofs don't follow a request from start to finish, so these are only tested:
- A good file, run or search is accepted, and a mistake gets the right message.
- A line of a trace is split into the right fields, and lines that end with just a CR are refused.
- A request is split into the right fields, and uses the file, trace and settings that were sent. A delete
  takes only the trace that was named.
- A search finishes, offers settings that are no higher than they have to be, and warns about the right buckets.
- The pages, charts and CSV show what was saved or worked out. The pages are tested as text, and not in a browser.
- A CSV is whole, or else falls short of its stated length. Its rows come from the same marker as a run's, but
  no proof covers feeding it the stored packets a batch at a time.
- The original file downloads just as it was uploaded.
- The server keeps to its limits on a trace's size, runs, requests at once, disk space and the number of traces.
- The server recovers from crashes and a full disk.

`stet test` runs the tests in src/, which are filed by subject, and share the helpers in src/helpers.tests.
`stet test --thorough --scripts` also runs the scripts in test/, on an optimized build. Those in slow/ take
longer, so run them by hand after `stet build`. All of the scripts share test/helpers.sh.

| Script | What it does |
|-|-|
| test/largest.sh | It runs the largest trace, and checks its totals and every row of its CSV against a separate marker. It checks the CSV of a run with starts too. |
| test/largest-searches.sh | It searches a trace of 1,000,000 packets, four requests at once, and allows each 5 s. |
| test/downloads.sh | It fetches the largest CSV four at once, with 1 GB of memory. |
| test/crowd.sh | It makes each kind of largest request while slow clients download, with 1 GB of memory. |
| test/quota.sh | It fills the space for uploaded files. It's skipped if the disk has less than 3 GB free. |
| test/slow-machine.sh | It gives each route its largest job, on a server that valgrind slows down. It's skipped if there's no valgrind. |
| slow/full-bench.sh | It fills the bench with 100,000 traces. The tests in src/ try that limit at 3. |
| slow/slow-downloads.sh | It reads four of the largest CSVs at 2 MB/s, while another client works. |

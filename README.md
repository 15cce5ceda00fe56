# Two-Rate Policer Bench

A web service for choosing rate-limit settings before they go on a router. Upload a packet trace, and
run it through a two-rate three-color marker (RFC 2698), color-blind or color-aware. A run's page has
its totals, its bucket levels over time and each packet's color. You can compare a trace's runs side by
side, and download a marked trace as CSV.

## Running it

    stet build
    tmp/main

Then open http://127.0.0.1:8080. `HOST` and `PORT` change the address, `HOSTS` lists the names that it
answers to, and `DATA` is the folder for its data (data/ by default).

**There are no accounts.** Anyone who can reach the server can see and delete any trace.

The pages' forms work from a shell too:

    trace=$(curl -s -o /dev/null -w '%{redirect_url}' -F trace=@sample-trace.txt 127.0.0.1:8080/traces)
    curl "$trace/runs" -d committed_rate=4000000 -d committed_burst=3000 \
      -d peak_rate=8000000 -d peak_burst=6000 -d mode=aware
    curl "$trace/runs/1/marked.csv"

Rates are in bits per second, and bursts and tokens are in bytes. The mode is `blind` or `aware`.

## Traces

    # time in nanoseconds, size in bytes, optional color
    0       1500
    120000  64    yellow

Each line is a packet, and its fields are separated by spaces and tabs, or by commas. Times are whole
numbers that never go down. A color is `green`, `yellow` or `red`. A trace can have 1,000,000 packets
and 32 MiB.

## What's proved

For any packets and any settings:
- Each bucket's tokens stay between zero and its burst size, and the marker's arithmetic can't overflow.
- In color-aware mode, a packet that arrived yellow is never marked green, and a red one stays red.
- The green, yellow and red counts are those of the marked packets, and add up to the number of packets.
- Refilling in whole bytes changes no color. Each is the one that RFC 2698's rules give with buckets that
  fill continuously (src/ideal.stet). So the same packets and settings always get the same colors.
- In any stretch of a trace, the green bytes are at most the committed burst plus what the committed rate
  earns in that time. The same holds for the green and yellow bytes together, with the peak settings.

It's also proved that no route edits a saved trace or run, or keeps a run without its trace.

## What's tested, or checked as it runs

Reading a trace file and a form, storing the packets, and all that the pages, charts and CSV show, are only tested. So are
the split of bytes among the colors, and recovery from crashes and a full disk. The pages are tested
as text, and not in a browser. A script runs the largest trace through the built server, and checks
every row of its CSV against a separate marker.

A stored trace's order and number of packets are checked each time that it's read, and a run's counts
are checked against that number when the run is saved.

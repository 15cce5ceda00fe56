#!/bin/sh
set -e
# Searches the largest trace on the built server, four requests at once, and each may take 5 s.

. "$(dirname "$0")/helpers.sh"
start_server

# The slowest trace to search. Its colors have no pattern, and only its last three packets can find a
# bucket short, so every rate that's tried takes a pass over all of it.
awk 'BEGIN {
  srand(1)
  split("green yellow red", colors)
  for (i = 0; i < 999997; i++) {
    printf "180000%013.0f %d %s\n", i * 1000000, 40 + rand() * 1461, colors[1 + int(rand() * 3)]
  }
  print "1800002000000000000 3000000000"
  print "1800002000000000007 3000000000"
  print "1800002000000000018 3000000000 yellow"
}' >largest.txt
upload 303 largest.txt
trace=$location

search() { curl -fsS --max-time 5 -w "$1: %{time_total} s\n" -o "$1" "$trace/$2"; }
rates="smallest-rates?committed_burst=4000000000&peak_burst=4000000000"
bursts="smallest-bursts?committed_rate=8000000000&peak_rate=16000000000"
search aware-rates "$rates&mode=aware" & first=$!
search blind-rates "$rates&mode=blind" & second=$!
search aware-bursts "$bursts&mode=aware" & third=$!
search blind-bursts "$bursts&mode=blind" & fourth=$!
all_succeed $first $second $third $fourth || fail "a search failed, or took over 5 s"

# The bytes before the last time, over 2,000 s. The arguments are the colors that don't need the bucket.
load() {
  awk -v skipped=" $* " 'NR < 1000000 && !($3 && index(skipped, " " $3 " ")) { bytes += $2 }
    END { exact = bytes * 8e9 / 2000000000018; printf "%.0f", int(exact) + (exact > int(exact)) }' largest.txt
}

has_row() {
  sed 's/<[^>]*>/ /g; s/,//g' "$1" | tr -s ' \n' ' ' | grep -q " $2 " || fail "$1 has no row \"$2\""
}

# Two packets lack 2 GB over 7 ns, and three lack 5 GB over 18 ns. The given rates earn 1 and 2 bytes a ns.
has_row aware-rates "Committed 2285714285714285715 4000000000 999998 to 999999 $(load yellow red)"
has_row aware-rates "Peak 2285714285714285715 4000000000 999998 to 999999 $(load red)"
has_row blind-rates "Committed 2285714285714285715 4000000000 999998 to 999999 $(load)"
has_row aware-bursts "Committed 8000000000 5999999993 999998 to 999999 $(load yellow red)"
has_row aware-bursts "Peak 16000000000 8999999964 999998 to 1000000 $(load red)"
has_row blind-bursts "Committed 8000000000 8999999982 999998 to 1000000 $(load)"

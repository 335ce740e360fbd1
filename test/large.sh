#!/bin/sh
# Clips a made-up dictionary of 100,000 entries, and checks that it expands back byte for byte.
set -eu
table=$(dirname "$0")/../tables/ipa.txt

awk 'BEGIN {
  count = split("pə bə tɪ tʃɪ deɪ kɒn siː zəʊ mæn lɑː raɪ", syllables, " ")
  srand(1)
  for (entry = 0; entry < 100000; entry++) {
    size = 1 + int(rand() * (entry % 1000 == 0 ? 20 : 6))
    stressed = int(rand() * size)
    changed = int(rand() * size)
    full = variant = ""
    for (at = 0; at < size; at++) {
      mark = at == stressed ? "ˈ" : at > 0 ? "." : ""
      pick = int(rand() * count)
      full = full mark syllables[pick + 1]
      variant = variant mark syllables[(pick + (at == changed)) % count + 1]
    }
    print "word" entry "\t" full ", " variant
  }
}' > complete

"$PROGRAM" clip -s "$table" complete > clipped
"$PROGRAM" expand -s "$table" clipped > expanded
cmp complete expanded

# Writing every form in full would pass that check too.
[ "$(grep -c -- - clipped)" -gt 75000 ]

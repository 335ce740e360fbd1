#!/bin/sh
# Clips a made-up dictionary of 100,000 entries in each table, and checks that it expands back byte
# for byte. Then does the same with --lead, and with --show-stress on variants that move the stress.
set -eu
tables=$(cd "$(dirname "$0")/../tables" && pwd)

# Takes a table, its syllable break and some syllables.
check() {
  mkdir "$1"
  cd "$1"
  awk -v break_mark="$2" -v list="$3" '
    # A stress mark takes the place of a dot, but follows a hyphen.
    function start(at, mark) {
      return (at > 0 && (mark == "" || break_mark == "-") ? break_mark : "") mark
    }

    # Returns a form with `choice` for its optional stress, and with `shift` added to one syllable.
    function form(choice, shift,    at, mark, text) {
      for (at = 0; at < size; at++) {
        mark = at == stressed ? "ˈ" : at == optional ? choice : ""
        text = text start(at, mark) syllables[(picks[at] + (at == changed) * shift) % count + 1]
      }
      return text
    }

    # The longer reading comes first, and a dot sorts before a stress mark.
    function readings(shift) {
      if (form("", shift) == form("ˌ", shift)) return form("", shift)
      if (break_mark == "-") return form("ˌ", shift) ", " form("", shift)
      return form("", shift) ", " form("ˌ", shift)
    }

    BEGIN {
      count = split(list, syllables, " ")
      srand(1)
      for (entry = 0; entry < 100000; entry++) {
        size = 1 + int(rand() * (entry % 1000 == 0 ? 20 : 6))
        stressed = int(rand() * size)
        changed = int(rand() * size)
        optional = entry % 3 == 0 ? 1 + int(rand() * size) : -1
        for (at = 0; at < size; at++) picks[at] = int(rand() * count)
        print "word" entry "\t" form("(ˌ)", 0) ", " form("(ˌ)", 1) > "complete"
        print "word" entry "\t" readings(0) ", " readings(1) > "intended"
        print "word" entry "\t" readings(1) ", " readings(0) > "intended_led"
        if (size == 1) continue

        # This variant moves the stress on, and every other one changes a syllable too.
        printf "%s, ", form("(ˌ)", 0) > "moved"
        printf "%s, ", readings(0) > "intended_moved"
        stressed = (stressed + 1) % size
        print form("(ˌ)", entry % 2) > "moved"
        print readings(entry % 2) > "intended_moved"
      }
    }'

  "$PROGRAM" clip -s "$tables/$1" complete > clipped
  "$PROGRAM" expand -s "$tables/$1" clipped > expanded
  cmp intended expanded

  # Writing every form in full would pass that check too.
  [ "$(grep -c -e ', -' -e '-$' clipped)" -gt 75000 ]

  "$PROGRAM" clip --lead 2 -s "$tables/$1" complete > led
  "$PROGRAM" expand -s "$tables/$1" led > expanded
  cmp intended_led expanded

  # Without parentheses, each of those fragments can lead in turn, which undoes the change.
  grep -v '(' led | "$PROGRAM" clip --lead 2 -s "$tables/$1" > restored
  grep -v '(' clipped | cmp - restored

  "$PROGRAM" clip --show-stress -s "$tables/$1" moved > clipped
  "$PROGRAM" expand -s "$tables/$1" clipped > expanded
  cmp intended_moved expanded

  # It has to use both patterns and final marks.
  [ "$(grep -c -E ', ((ˈ|ˌ)?-)+$' clipped)" -gt 10000 ]
  [ "$(grep -v -E ', ((ˈ|ˌ)?-)+$' clipped | grep -c -E '(ˈ|ˌ)-?$')" -gt 1000 ]
}

# These run side by side, each in its own folder, to stay well under a minute.
check ipa.txt . "pə bə tɪ tʃɪ deɪ kɒn siː zəʊ mæn lɑː raɪ" &
ipa=$!
check respelling.txt - "pə bə ti chi dā kän sē zhō man t͟hä rau̇" &
respelling=$!
status=0
wait "$ipa" || status=1
wait "$respelling" || status=1
exit "$status"

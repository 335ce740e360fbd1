#!/bin/sh
# An entry that would hold up the run for many minutes has to be flagged, and the run has to go on.
# This takes over a minute. Run it after `stet build`, as PROGRAM=tmp/main slow/endless.sh.
set -eu
table=$(dirname "$0")/../tables/ipa.txt

repeat() { awk -v text="$1" -v count="$2" 'BEGIN { while (count--) printf "%s", text }'; }

# Takes a name for the case, a command, a full form and an alternative.
check() {
  code=0
  output=$(printf '%s, %s\nwen\n' "$3" "$4" | timeout 200 "$PROGRAM" "$2" -s "$table" 2> /dev/null) ||
    code=$?
  if [ "$code" != 1 ] || [ "$output" != "$(printf '[? %s], [? %s]\nwen' "$3" "$4")" ]; then
    echo "$2 didn't flag $1, and exited with $code"
  fi
}

failures=$(
  check "many places" expand "$(repeat tə. 8000)ki.li" -ku- &
  check "many cuts" clip "$(repeat tə. 150)li" "$(repeat ku. 150)ma" &
  check "many readings" clip "$(repeat 't(r)ə.' 16)li" "$(repeat 'k(r)u.' 16)ma" &
  wait
)
[ -z "$failures" ] || { echo "$failures"; exit 1; }

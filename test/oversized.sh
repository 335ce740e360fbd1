#!/bin/sh
# An entry that needs gigabytes has to be flagged, and the run has to go on.
set -eu
table=$(dirname "$0")/../tables/ipa.txt
status=0

repeat() { awk -v text="$1" -v count="$2" 'BEGIN { while (count--) printf "%s", text }'; }

# Takes a name for the case, a command and an entry's forms.
check() {
  printf 'wen\nword\t%s\nˈaɪ.ðə\n' "$3" > in
  printf 'wen\nword\t[? %s]\nˈaɪ.ðə\n' "$3" | sed 's/, /], [? /g' > intended
  code=0
  timeout 100 "$PROGRAM" "$2" -s "$table" in > out 2> err || code=$?
  if [ "$code" != 1 ] || ! cmp -s intended out || ! grep -q '^variants: line 2: .* memory$' err; then
    echo "$2 didn't flag $1, and exited with $code"
    status=1
  fi
}

sixteen='(p)(b)(t)(d)(k)(f)(v)(s)(z)(h)(r)(j)(w)(θ)(ð)(x)'
tail=$(repeat .tə 400)
for command in expand clip; do
  check "a long first form" "$command" "ə$sixteen$tail"
  check "a long alternative" "$command" "wen, ə$sixteen$tail"
  check "a fragment in a long form" "$command" "ə$(echo "$sixteen" | tr -d '()')$tail, i$sixteen-"
done

# Each of these forms would fit by itself.
forms=wen
for count in $(seq 60 160); do forms="$forms, $(repeat θ "$count")ə$sixteen"; done
check "many forms" expand "$forms"

exit "$status"

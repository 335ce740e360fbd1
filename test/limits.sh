#!/bin/sh
# Tries the built program, $PROGRAM, at its limits of size, after four ordinary entries. It runs in
# an empty folder.
set -eu
project=$(dirname "$0")/..

# Takes a command, a line of input, and the output and exit code that it has to give.
check() {
  code=0
  output=$(printf '%s\n' "$2" | "$PROGRAM" "$1" -s "$project/tables/ipa.txt" 2> err) || code=$?
  if [ "$output" != "$3" ] || [ "$code" != "$4" ]; then
    echo "$1 of '$2': expected '$3' and $4, but got '$output' and $code: $(cat err)"
    exit 1
  fi
}

check expand 'təˈmɑː.təʊ, -ˈmeɪ-' 'təˈmɑː.təʊ, təˈmeɪ.təʊ' 0
check expand 'ˈruːt, -ˈraʊt' 'ˈruːt, [? -ˈraʊt]' 1
check clip 'təˈmɑː.təʊ, təˈmeɪ.təʊ' 'təˈmɑː.təʊ, -ˈmeɪ-' 0
check clip 'ˈruːt, ˈruːt' 'ˈruːt, [? ˈruːt]' 1

# A form may have 65,536 readings, and a fragment's are multiplied by those of its places.
eight='(t)(t)(t)(t)(t)(t)(t)(t)'
accepts() { printf '%s\n' "$1" | "$PROGRAM" expand -s "$project/tables/ipa.txt" > out 2> err; }
accepts "ə$eight$eight"
accepts "ə$eight.li, -lə$eight"
accepts "ə$eight.li.ti, -lə$eight.ˌ"
check clip "ə$eight.li.ti, -lə$eight(ˌ)" "ə$eight.li.ti, [? -lə$eight(ˌ)]" 1
check expand "ə$eight$eight(t)" "[? ə$eight$eight(t)]" 1
check clip "ə$eight.li, -lə$eight(t)" "ə$eight.li, [? -lə$eight(t)]" 1

# The limits on an entry leave room for 16 pairs in 17 syllables, and for the longest place name,
# even when it differs at both ends, so that every cut has to be tried.
accepts "$(echo "$eight$eight" | sed 's/(t)/t(r)ə./g')li, -lu"
accepts "$(echo "$eight$eight" | sed 's/(t)/t(r)ə./g')li, ˈ-----------------"
hill=ma.ta.fa.ka.ta.ŋi.ha.ŋa.kɔ.aʊ.aʊ.ɔ.ta.ma.te.a.tu.ri.pu.ka.ka.pi.ki.maʊ.ŋa.hɔ.rɔ.nu.ku
hill=$hill.pɔ.kaɪ.fe.nu.a.ki.ta.naˈta
check clip "taʊ.$hill.hu, təʊ.$hill.huː" "taʊ.$hill.hu, təʊ.$hill.huː" 0

# Trying every cut of a form this long would take minutes, and get it flagged.
check clip "$hill.$hill.t(ə.)ri, $hill.$hill.tri" "$hill.$hill.t(ə.)ri, $hill.$hill.tri" 0

# --lead holds both first forms at once, and there's room for each to have 16 pairs.
long=$(echo "$eight$eight" | sed 's/(t)/t(r)ə./g')
led=$(echo "${long}li, ${long}lu, -la" | "$PROGRAM" clip --lead 2 -s "$project/tables/ipa.txt")
[ "$led" = "${long}lu, -li, -la" ]

# There's still room if half of their readings leave out the first vowel, and a repeat is left out.
long="p(ə.)${long#t(r)ə.}"
led=$(echo "${long}li, ${long}lu, -la, ${long}la" |
  "$PROGRAM" clip --lead 2 -s "$project/tables/ipa.txt")
[ "$led" = "${long}lu, -li, -la" ]

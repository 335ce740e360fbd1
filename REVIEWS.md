# Reviews

## 2027-01-08, at 7a8cf9f
**No bug found.**

### What was tried
- About 80 entries written by hand in the style of printed dictionaries, many of them with `--lead` and `--show-stress` too, and the 29 given cases.
- 120,000 random entries in three tables, one of them X-SAMPA, with parentheses anywhere, decomposed letters, both kinds of shorthand and garbage. Each was clipped with `--lead` 1 to 4, with and without `--show-stress`, and expanded back. Nothing panicked, no pronunciation was gained or lost without a flag, and a second `expand` or `clip` changed no unflagged form.
- CR LF, byte-order marks, control characters, empty columns, bad UTF-8, links, pipes, a full or closed output, output appended to the input, and odd values of N.
- A million entries, a 50 MB headword, 100,000 forms in one entry, 16 and 17 pairs of parentheses, and eight entries over the memory limit in one run.

### Gaps for the owner to decide
Each follows a rule in README.md or NOTES.md, but could hurt a user. The worst come first. The examples use tables/respelling.txt, apart from those in 6, and those in 1, 2, 4, 5 and 6 get no flag.

1. **Some dropped syllables still give a non-word.** The two limits that the owner has accepted, `ˈkəmf-tər-` and `-shə-lē`, aren't the only ones.
   - The rule doesn't cover a fragment that starts the word. `ˈyü-zhə-wəl-nəs, ˈyü-zhəl-` gives `ˈyü-zhəl-wəl-nəs`, though `-zhəl-` gives `ˈyü-zhəl-nəs`.
   - Nor does it cover sounds that are dropped in two places. `pər-ˈti-kyə-lər-lē, -kə-lē` gives `pər-ˈti-kyə-kə-lē`, where a reader would take `pər-ˈti-kə-lē`.
2. **A fragment skips the readings where it fits less well,** even if it says nothing about their optional part. `ˈhis-t(ə-)rē, -ri` adds `ˈhis-tə-ri`, but not `ˈhis-tri`. `(ˈ)an-ˌtī, ən-` adds only `ən-ˌtī`, which has no primary stress.
3. **After `--lead`, mending a flagged fragment can give the wrong word.** With `--lead 2`, `ˈdā-tə, ˈda-, -dQ` becomes `ˈda-tə, ˈdā-, [? -dQ]`. An editor who corrects the typo to `-də` then gets `ˈda-də`, where `ˈdā-də` was meant. The message doesn't say that the first form has changed. This is the second open question in NOTES.md.
4. **A comment at the end of a table's line becomes symbols.** With `# as in it` after the vowels, `as`, `in` and `it` are vowels too. `ˈdis-ə-plin-ər-ē, -plən-` then gives `ˈdis-ə-plən-ē` for `ˈdis-ə-plən-ər-ē`.
5. **A fragment that has lost its hyphen is a complete form,** however unlike the first one it is. `ˈdā-tə, ˈda`, from a typo or a file cut short, lists `ˈda` as a pronunciation.
6. **Pronunciations outside the last column pass unread.** The owner has settled that rule, and these are two ways to meet it unawares. A last column of `n` or `adj` reads as a pronunciation in tables/ipa.txt. A file with headwords whose lines end in CR alone is one line, so only its last entry is converted.
7. **`--lead` is slow on a very long word, where a fragment becomes many alternatives.** The 19 syllables of "pneumonoultramicroscopicsilicovolcanoconiosis", with four pairs of parentheses and the fragment `-sis`, took 19 s, or 28 s with `--show-stress`. The limit for an entry is a minute.

## 2027-01-08, second review, at 1f6c941
**Two small bugs.** Neither gives a wrong pronunciation, or loses one.

### Bugs
1. **`--lead` can print the same alternative twice.**
   - Input: `ˈgrō-sə-rē, -s(ə-)rē, ˈgrōsh-rē`, to `clip --lead 3 -s tables/respelling.txt`. Without `--lead`, `clip` leaves it as it is.
   - Right answer: `ˈgrōsh-rē, ˈgrō-sə-, ˈgrō-srē`, which has all three pronunciations. The line is for print, and the editor wrote no form twice. README.md's "an alternative for each" allows the copy if it's taken literally, but no owner would want it.
   - The program prints `ˈgrōsh-rē, ˈgrō-sə-, ˈgrō-sə-, ˈgrō-srē`, with no flag and exit code 0. It does the same with `--show-stress`.
   - Two alternatives that overlap do it too. With `--lead 4`, `ˈfe-byə-ˌwer-ē, ˈfe-bə-, ˈfe-b(r)ə-, -ˌre-rē` becomes `ˈfe-byə-ˌre-rē, -ˌwer-ē, -bə-ˌwer-ē, -brə-ˌwer-ē, -bə-ˌwer-ē`.
2. **A message can say that a listed symbol isn't in the table.** This takes a table of the user's own.
   - Input: `ats̪`, to `expand`, with a table of the two lines `vowels a` and `consonants t ts s̪ ṣ`.
   - Right answer: `ats̪`, read as `a`, `t` and `s̪`, which is the only way to read it. `atṣ` is read that way. If the rule of the longest symbol is meant to refuse it, the flag has to give a true reason.
   - The program flags it with `has "s̪" (U+0073 U+032A), which isn't in the table`. An editor who then adds `s̪` to the table gets `"s̪" is listed twice`, and exit code 2.

### What was tried
- About 80 more entries by hand: fragments that add, merge or split syllables, or move a consonant across a break, and overlapping alternatives under `--lead`.
- 126,000 random entries in 420 random tables, with overlapping symbols, other stress marks, stacked diacritics, tone letters, Devanagari, Hangul, Arabic, punctuation and invisible characters. Each was clipped four ways and expanded back. Nothing panicked, and no unflagged entry gained or lost a pronunciation.
- 60,000 random entries with one thing changed at a time: the order of the table, of the lines or of the alternatives, the kind of break, and 10,000 more symbols. No pronunciation changed, and the large table added under a second.
- Signals during a run, input that comes a byte at a time or pauses for over a minute, non-blocking pipes, a stalled or full standard error, and a closed standard input.
- A table that's empty, cut short or a pipe, the table and the input replaced during a run, options repeated or in other orders, and odd file names.

### More gaps for the owner to decide
Each follows a rule in README.md or NOTES.md, and gives a wrong word with no flag. The worst come first. Examples with dots use tables/ipa.txt, and the others tables/respelling.txt.

1. **Part of a syllable is taken for a whole one, if it has a vowel or a syllabic consonant.** `-z-` is flagged, but `ˌɪn.kəmˈpliːt, -ŋ-` gives `ˌɪn.ŋˈpliːt` for `ˌɪŋ.kəmˈpliːt`. `ˈbɑːθ.ruːm, -ʊm` gives `ˈbɑːθ.ʊm` for `ˈbɑːθ.rʊm`.
2. **A fragment that moves a consonant across a break loses a sound.** `ˈprɪv.ə.si, ˈpraɪ-` gives `ˈpraɪ.ə.si`, and `ˈpraɪ.və.si, ˈprɪv-` gives `ˈprɪv.si`. The editor has to write both syllables, as in `ˈpraɪ.və-`.
3. **Consonants that lose their vowel join the next syllable, even where they belong to the one before.** `ˈfī-(ə)r-ˌwərk` gives `ˈfī-ˌrwərk`, and `ˈme-d(ə-)sən` gives `ˈme-dsən`. With a syllabic consonant among them they join neither, so `ˈɔː.dɪ.n(ə)r.i` gives `ˈɔː.dɪ.nr.i` for `ˈɔː.dɪ.nri`.
4. **Two more kinds of dropped syllable give a non-word,** beside those in the first review's gap 1. A fragment may drop two syllables in a row: `ˈtem.pə.rə.ri, -pri` gives `ˈtem.pə.rə.pri`. Or it may drop a vowel just before the stressed one, which then comes out twice: `ˌmed.iˈiː.vəl, medˈiː-` gives `medˈiːˌiː.vəl`.

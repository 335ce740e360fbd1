# Reviews

## 2027-01-08, at 7a8cf9f
**No bug found.**

### What was tried
- About 80 entries written by hand in the style of printed dictionaries, many of them with `--lead` and `--show-stress` too, and the 29 given cases.
- 120,000 random entries in three tables, one of them X-SAMPA, with parentheses anywhere, decomposed letters, both kinds of shorthand and garbage. Each was clipped with `--lead` 1 to 4, with and without `--show-stress`, and expanded back. Nothing panicked, no pronunciation was gained or lost without a flag, and a second `expand` or `clip` changed no unflagged form.
- CR LF, byte-order marks, control characters, empty columns, bad UTF-8, links, pipes, a full or closed output, output appended to the input, and odd values of N.
- A million entries, a 50 MB headword, 100,000 forms in one entry, 16 and 17 pairs of parentheses, and eight entries over the memory limit in one run.

### Gaps for the owner to decide
Each follows a rule in README.md or NOTES.md, but could hurt a user. The worst come first. The examples use tables/respelling.txt, apart from those in 6, and those in 1, 2, 4, 5 and 6 get no flag.

1. **Some dropped syllables still give a non-word.** The two limits that the owner has accepted, `ˈkəmf-tər-` and `-shə-lē`, aren't the only ones.
   - The rule doesn't cover a fragment that starts the word. `ˈyü-zhə-wəl-nəs, ˈyü-zhəl-` gives `ˈyü-zhəl-wəl-nəs`, though `-zhəl-` gives `ˈyü-zhəl-nəs`.
   - Nor does it cover sounds that are dropped in two places. `pər-ˈti-kyə-lər-lē, -kə-lē` gives `pər-ˈti-kyə-kə-lē`, where a reader would take `pər-ˈti-kə-lē`.
2. **A fragment skips the readings where it fits less well,** even if it says nothing about their optional part. `ˈhis-t(ə-)rē, -ri` adds `ˈhis-tə-ri`, but not `ˈhis-tri`. `(ˈ)an-ˌtī, ən-` adds only `ən-ˌtī`, which has no primary stress.
3. **After `--lead`, mending a flagged fragment can give the wrong word.** With `--lead 2`, `ˈdā-tə, ˈda-, -dQ` becomes `ˈda-tə, ˈdā-, [? -dQ]`. An editor who corrects the typo to `-də` then gets `ˈda-də`, where `ˈdā-də` was meant. The message doesn't say that the first form has changed. This is the second open question in NOTES.md.
4. **A comment at the end of a table's line becomes symbols.** With `# as in it` after the vowels, `as`, `in` and `it` are vowels too. `ˈdis-ə-plin-ər-ē, -plən-` then gives `ˈdis-ə-plən-ē` for `ˈdis-ə-plən-ər-ē`.
5. **A fragment that has lost its hyphen is a complete form,** however unlike the first one it is. `ˈdā-tə, ˈda`, from a typo or a file cut short, lists `ˈda` as a pronunciation.
6. **Pronunciations outside the last column pass unread.** The owner has settled that rule, and these are two ways to meet it unawares. A last column of `n` or `adj` reads as a pronunciation in tables/ipa.txt. A file with headwords whose lines end in CR alone is one line, so only its last entry is converted.
7. **`--lead` is slow on a very long word, where a fragment becomes many alternatives.** The 19 syllables of "pneumonoultramicroscopicsilicovolcanoconiosis", with four pairs of parentheses and the fragment `-sis`, took 19 s, or 28 s with `--show-stress`. The limit for an entry is a minute.

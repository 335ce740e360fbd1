# Notes

## Open questions about the spec
None.

## Rules that must always hold
- Clipping neither loses a pronunciation nor gains one: every form that `clip` writes expands back to exactly the pronunciations that were clipped. A fragment in the input means what it gives against the input's first form, even if another form then leads. A reordered entry begins with a complete form, and prints no unflagged alternative twice.
- Clipping never splits a sound symbol or a syllable, in any reading. That includes a syllable that consonants have joined.
- In what `clip --show-stress` shortens, every syllable that's printed with neither its sounds nor its stress keeps the stress that it has in the first form. A pattern prints every stress.
- Nothing shorter that `clip` is allowed to write would have expanded back correctly. That's a run of whole syllables, and with `--show-stress` also a run with its next mark, or a pattern, so long as it keeps the rule above.
- A fragment goes where it fits best. It takes in the syllable before that just when it was shortened from both, as "Dropped syllables" in README.md says. If it fits two places equally well, it's flagged, and never guessed.
- A fragment that isn't flagged gives at least one pronunciation that the first form lacks.
- Expanding adds, loses, changes and reorders no sound, in a fragment or in what its hyphens stand for. So a pattern leaves every reading its sounds and syllables, and a form is flagged if consonants of different syllables would run together as another symbol. The same holds when consonants that lose their vowel join the next syllable, and each stress then stays with its vowel.
- A word with one primary stress still has exactly one after expanding, unless the fragment itself has several. Its final mark counts, and so do a pattern's marks.
- Nothing is lost silently: each line of input gives one line of output, and what can't be done is flagged. A fragment that can't be expanded is printed after the first form that it was written for.
- A table's comments change no answer.

## Other rules
- A blank line is copied unchanged.
- A stretch with two vowels is flagged, and so is a form with a space in it.
- A fragment always refers to an entry's first form, even if the entry has other complete ones.
- A fragment with no vowel has its consonants counted with its optional parts in.
- A fragment's other faults, such as a tie or a repeat, are reported before its being too little for its place, and a stray hyphen comes last.
- A tie is flagged even if both places would give the same pronunciation. The message names two of the places.
- A fragment is placed with its optional parts in, and all of its readings go to that place.
- When a fragment takes over the primary stress, a syllable that it drops counts as one that it replaces.
- A final mark in parentheses is placed as if it had none. Where `(ˈ)` is left out, the fragment may take over the primary stress, so `ˈfī-ˌnans, fə-(ˈ)` gives `fə-ˈnans` and `ˈfə-nans`.
- Hyphens alone, as in `--`, are a pattern with no primary stress. A wrong count is reported before any other fault of a pattern.
- For a pattern or a stray hyphen, a vowel is still there if any of its letters is part of a vowel, as in `i(ː)` and `ˈfaɪ(.)ə`.
- Consonants are of different syllables if they are with every optional part in, and syllabic ones count. Where a break is left out, a vowel may still run together with any sound.
- `expand` lists each pronunciation once in an entry, in the order of the forms, and each form's longest first.
- `expand` writes Unicode's composed form (NFC). Before a stress mark it writes no dot, but does write a hyphen if that's the break. `clip` keeps the spelling that it was given.
- Shortest means the fewest printed characters, counting hyphens but not diacritics. The complete form wins a tie. Of two pieces of one kind, the earlier does.
- In a piece, `clip` keeps parentheses and stress marks, and never adds any. It never moves a break out of parentheses. Against `ˈfæm.ɪ.li`, `ˈfæm.(ə).li` clips to `-(ə)-`, but `ˈfæm.(ə.)li` only to `-(ə.)li`.
- `clip` leaves a complete alternative as it is if it has only some of the first form's pronunciations.
- A flagged form counts as a fragment, and so stops `--lead`, if it has a hyphen at either end or ends in a stress mark, parentheses aside. So `ˈda-)` does.
- In a reordered entry, a fragment that gives one pronunciation is clipped afresh, even if it would still do. With `--show-stress`, one that gives several stays only if it also prints every change of stress.
- In a reordered entry, a flagged form is printed as it was written. Where a fragment becomes several alternatives, one that's the same as the new first form is left out.
- In a reordered entry, repeats are found among the alternatives as they're printed, after any fragment has become several. One that only overlaps earlier ones stays.
- A table's symbols and marks are taken in NFC. So an entry is flagged if it has a stress mark that NFC changes, such as U+1FFD, or two symbols that NFC joins into an unlisted one, such as Hangul jamo.
- A diacritic is a nonspacing mark, so `ʰ` and `ː` are letters. If a symbol can't help parting one from a letter that's listed with it, the message names that symbol with the diacritic: `ts̪`, in a table with `ts` and `s̪` but no `t`.
- A line that isn't UTF-8 stops the run.

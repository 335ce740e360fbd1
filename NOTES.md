# Notes

## Open questions about the spec
- **Are syllables marked in the input?** The spec gives no rule for finding them, so we take it that they are. A stretch with two vowels and no break is flagged, since a guessed break would give a wrong expansion with no warning.
- **What does "carries the stress marks along" mean when the stress moves?** If a fragment brings a primary stress to syllables that had none, the old primary stress becomes secondary. Some dictionaries would drop that mark.
- **Which form does a fragment refer to, if an entry has several complete ones?** Always the first.

## Rules that must always hold
1. Every clipped form that's written expands back to exactly the pronunciations that were clipped.
2. A fragment goes where it fits best. If it fits two places equally well, it's flagged, and never guessed.
3. Clipping never splits a sound symbol or a syllable.
4. No shorter run of whole syllables would have expanded back correctly.
5. Expanding changes no sound that a hyphen stands for, and no sound of the fragment.
6. A word with one primary stress still has exactly one after expanding, unless the fragment itself has several.
7. Nothing is lost silently: each line of input gives one line of output, and what can't be done is flagged.

# variants

Expands a dictionary's hyphen-clipped pronunciations into complete ones, and clips complete ones to the shortest piece that a reader can place.

Build it with `stet build`, which writes tmp/main.

    tmp/main expand --symbols TABLE [FILE]
    tmp/main clip --symbols TABLE [FILE]

Both read standard input if there's no FILE, and print one line for each line that they read.

    $ echo 'təˈmɑː.təʊ, -ˈmeɪ-' | tmp/main expand -s tables/ipa.txt
    təˈmɑː.təʊ, təˈmeɪ.təʊ
    $ echo 'ˈin-t(ə-)rəst, -ˌtrest' | tmp/main expand -s tables/respelling.txt
    ˈin-tə-rəst, ˈin-trəst, ˈin-ˌtrest
    $ echo 'ˈhɪs.tə.ri, ˈhɪs.tri' | tmp/main clip -s tables/ipa.txt
    ˈhɪs.tə.ri, -tri
    $ echo 'ˌdef.ɪ.nɪ.tɪˈzeɪ.ʃən, -sə-' | tmp/main expand -s tables/ipa.txt
    ˌdef.ɪ.nɪ.tɪˈzeɪ.ʃən, [? -sə-]
    variants: line 1: "-sə-" fits two places equally well: ˌdef.ɪ[nɪ]tɪˈzeɪ.ʃən and ˌdef.ɪ.nɪ[tɪ]ˈzeɪ.ʃən

A form that needs an editor is *flagged*: it's printed as `[? form]`, and the reason goes to standard error. The exit code is 0 if nothing was flagged, 1 if something was, and 2 if the options, the table or the input couldn't be read. It's 101 if the output couldn't be written.

## Entries
An entry is one line of UTF-8: the full pronunciation and then its alternatives, with commas between them. It may start with a headword and a tab.

- Syllables are separated by a break or a stress mark.
- A hyphen at either end of an alternative stands for one or more syllables of the full form.
- Parentheses hold something optional, as in `ˈlʌn(t)ʃ`, `ˈfæm.(ə.)li` or `(ˌ)təʊ`. They don't nest.

## The table of symbols
Start from one in tables/. Each line is a keyword and its values, and keywords can repeat. A line that starts with `#` is a comment.

| Line | Meaning |
|-|-|
| `vowels iː ɪ aɪ` | A syllable has at most one of these. |
| `consonants t d tʃ` | Where several symbols match, the longest is taken. |
| `syllabic l n` | Consonants that can also make a syllable with no vowel. |
| `similar t d` | Sounds that often alternate. They have to be listed above this line. |
| `break -` | The syllable break, which is `.` unless you choose `-`. |
| `stress " %` | The primary and secondary stress marks, if they aren't `ˈ` and `ˌ`. |

## How a fragment is placed
It's compared with every run of syllables that its hyphens allow, and replaces the one that's cheapest to turn into it.

| | Change | Drop | Add |
|-|-|-|-|
| A stress mark | 1 | 1 | 1 |
| A vowel | 3, or 2 if similar | 4 | 5 |
| A consonant | 4, or 2 if similar | 5 | 6 |

The most similar place isn't always the one that a person meant, above all where sounds change their order. `ˈkəm-fər-tə-bəl, ˈkəmf-tər-` expands to `ˈkəmf-tər-tə-bəl`. `clip` never writes such a fragment.

### Dropped syllables
A fragment with a hyphen in front also replaces the syllable just before its cheapest place, if both of these are true:

1. Its sounds are those of that syllable and that place together, with one unbroken stretch left out of the middle, so the first and last sounds stay. It starts with the same stress as that syllable, or both are unstressed. Other stress marks and breaks don't count.
2. The cheapest place begins with neither the fragment's first sound nor a similar one.

So `ˈyü-zhə-wəl, -zhəl` gives `ˈyü-zhəl`, but `ˈkan-də-ˌdāt, -dət` gives `ˈkan-də-dət`. The fragment is judged with its optional parts in, in each reading of the full form that it goes into. A tie for the cheapest place is still flagged. The cheapest place also stands if the longer one would leave the hyphen no syllable to stand for, not even an optional one.

A fragment that both drops and changes sounds isn't covered, and isn't flagged: `ˈak-chə-wə-lē, -shə-lē` gives `ˈak-chə-shə-lē`. Write such a variant in full, and let `clip` shorten it.

### Stress
Stress marks stay with their syllables. A fragment that replaces the only primary stress takes it over, even if it has no mark. If a fragment moves the primary stress, the old one becomes secondary.

## What's proved
- Of all the places that a fragment's hyphens allow in a pronunciation, the cheapest is found, and a tie is found exactly when there is one. Turning it into a flag is only tested.
- If a fragment drops a syllable by the rule above, and that isn't the word's first, its place includes that syllable. No other fragment moves from its cheapest place, unless it drops the first. Handing that place on to be filled is only tested.
- Putting a fragment in its place changes none of its sounds, and none of those around it.
- That leaves a word that had one primary stress with exactly one, unless the fragment has several.
- The cut that `clip` chooses is beside a syllable break or before a stress mark. Printing the piece is only tested.
- None of the cuts that it considers is shorter than the one that it chooses and also expands back.

## What's checked on every call
Every clipped form expands back to exactly the pronunciations that were clipped. `clip` expands each piece from its printed text before it chooses it, and it's proved never to return one that fails this check.

## What's only tested
- Reading tables, entries and forms, expanding parentheses, and printing lines and flags.
- That no symbol contains a break or a stress mark, which is why a cut can't split one.
- Working out the costs, and choosing among the readings of a full form that has optional parts.
- When a dropped syllable is the first in the word, whether the hyphen can do without it.
- That `clip` considers every run of whole syllables, and that a cut beside parentheses is a break whether or not they're said.

## Speed
200,000 ordinary entries take about 1 second to expand and 6 to clip. Each pair of parentheses in a form doubles the time and memory for its entry. Clipping two unrelated forms takes a second if they have 30 syllables, and over a minute at 60.

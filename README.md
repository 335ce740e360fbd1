# variants

To save space, a dictionary prints a word's first pronunciation in full, and then only the syllables that change in each alternative. Hyphens stand for the rest. So "tomato" is `təˈmɑː.təʊ, -ˈmeɪ-`, where `-ˈmeɪ-` is a *clipped* pronunciation, or *fragment*, that means `təˈmeɪ.təʊ`.

`variants` is a command for the people who edit such a dictionary. It expands fragments into complete pronunciations, and it clips complete ones to the shortest piece that a reader can place.

## Getting started
Run `stet build` in this folder, which writes the program to tmp/main.

The program needs a table of your sound symbols. tables/ipa.txt is for English in the IPA, and tables/respelling.txt is for an American respelling. Write each entry on a line of its own, as a headword, a tab, and then its pronunciations with commas between them. The headword may be left out.

`expand` writes every pronunciation in full. Where sounds are optional, it lists the word both with and without them.

    $ printf 'tomato\ttəˈmɑː.təʊ, -ˈmeɪ-\nhistory\tˈhɪs.t(ə.)ri\n' > tmp/words.tsv
    $ tmp/main expand --symbols tables/ipa.txt tmp/words.tsv > tmp/complete.tsv
    $ cat tmp/complete.tsv
    tomato	təˈmɑː.təʊ, təˈmeɪ.təʊ
    history	ˈhɪs.tə.ri, ˈhɪs.tri

`clip` shortens the alternatives for print.

    $ tmp/main clip --symbols tables/ipa.txt tmp/complete.tsv
    tomato	təˈmɑː.təʊ, -ˈmeɪ-
    history	ˈhɪs.tə.ri, -tri

A form that needs an editor, such as a fragment that fits two places equally well, is *flagged*. It's printed as `[? form]`, the reason goes to standard error, and the run goes on.

    $ echo 'ˌdef.ɪ.nɪ.tɪˈzeɪ.ʃən, -sə-' | tmp/main expand --symbols tables/ipa.txt
    ˌdef.ɪ.nɪ.tɪˈzeɪ.ʃən, [? -sə-]
    variants: line 1: "-sə-" fits two places equally well: ˌdef.ɪ[nɪ]tɪˈzeɪ.ʃən and ˌdef.ɪ.nɪ[tɪ]ˈzeɪ.ʃən

## What you can rely on
It's proved that a fragment goes where the rules below say, that a tie is flagged, and that putting the fragment there changes no sound. Unless `--lead` reorders the entry, it's also proved that `clip` splits no syllable, and that nothing shorter that it may write would do. That a clipped form expands back to exactly what was clipped is checked on every call.

Reading the table and the entries, printing the results, the options, the messages and the exit codes are only tested. [What's proved](#whats-proved) and the sections after it have the details.

The rules can still give a word that nobody meant, so look through the [limits that get no flag](#limits-that-get-no-flag).

## The exact rules
### The commands

    tmp/main expand --symbols TABLE [FILE]
    tmp/main clip --symbols TABLE [--show-stress] [--lead N] [FILE]

Both read standard input if there's no FILE, and print one line for each line that they read. `-s` is short for `--symbols`. `--show-stress` prints every change of stress, and `--lead` moves an alternative to the front of each entry.

The exit code is 0 if nothing was flagged, 1 if something was, and 2 if the options, the table or the input couldn't be read. It's 101 if the output couldn't be written.

### Entries
An entry is one line of UTF-8, with commas between its *forms*. The first is the *full form*, and the others are its alternatives.

A line may have several columns, with tabs between them. **The pronunciations are its last column.** All earlier columns, such as a headword, are copied unread.

- Syllables are separated by a break or a stress mark.
- A hyphen at either end of an alternative stands for one or more syllables of the full form.
- Such a fragment is flagged if the full form already has every pronunciation that it gives, as in `ˈprä-bə-blē, -blē`. It may repeat another alternative.
- Parentheses hold something optional, as in `ˈlʌn(t)ʃ`, `ˈfæm.(ə.)li` or `(ˌ)təʊ`. They don't nest. A *reading* is one choice of a form's optional parts. A form with more than 16 pairs is flagged, and so is a fragment that would have over 65,536 readings in its full form.
- If the first form is flagged, or the entry takes too much time or memory, all of its forms are printed as `[? form]`, with one message.

#### Consonants that lose their vowel
Leaving out optional parts can leave a *stretch* between two breaks or stress marks with no vowel and no syllabic consonant. Its sounds then open the next syllable of the same form, after any stress mark. So `ˈse-p(ə-)ˌrāt` also gives `ˈse-ˌprāt`, and `ˈhɪs.t(ə).ri` gives `ˈhɪs.tri`, but `ˈje-n(ə-)ˌrāt` gives `ˈje-n-ˌrāt`. Several such stretches in a row all join it, in order, and the joined syllable is then like any other.

The form is flagged if:

- it has a stretch that's no syllable even with every optional part in, as `ˈse-p-ˌrāt` has;
- the stretch has its own stress mark, as in `ˈp(ə-)ˌlēs`;
- no syllable follows the stretch in that reading, as in `ˈsō-f(ə)` or `-b(ə)-`;
- the joined letters would read as other symbols, as `t` and `h` would in `t(ə-)ˈhē-tē`.

It's also flagged if consonants of different syllables would run together as another symbol where a break is left out, as in `ˈa-t(ə-)hē`. Those of one syllable may, as in `ˈlʌn(t)ʃ`, and so may vowels, as in `ˈfaɪ(.)ə`.

### The table of symbols
Start from one in tables/. Each line is a keyword and its values, and keywords can repeat. On any line, a word that begins with `#` starts a comment, which runs to the line's end. `a#` is a symbol.

| Line | Meaning |
|-|-|
| `vowels iː ɪ aɪ` | A syllable has at most one of these. |
| `consonants t d tʃ` | Where several symbols match, the longest that parts no letter from its diacritic is taken, if there is one. |
| `syllabic l n` | Consonants that can also make a syllable with no vowel. |
| `similar t d` | Sounds that often alternate. They have to be listed above this line. |
| `break -` | The syllable break, which is `.` unless you choose `-`. |
| `stress " %` | The primary and secondary stress marks, if they aren't `ˈ` and `ˌ`. |

### How a fragment is placed
A fragment is compared with every run of syllables that its hyphens allow, and replaces the one that's cheapest to turn into it.

| | Change | Drop | Add |
|-|-|-|-|
| A stress mark | 1 | 1 | 1 |
| A vowel | 3, or 2 if similar | 4 | 5 |
| A consonant | 4, or 2 if similar | 5 | 6 |

If the full form has optional parts, the fragment goes into just those readings where it fits best. If it would replace a letter in one of them and keep it in another, that's a tie, as in `(pə.)(kə.)li, sə-`.

#### A fragment with no vowel
A fragment that has no vowel, even with its optional parts in, is flagged unless its cheapest place has a syllabic consonant, and no more consonants than the fragment. That has to be so in every reading that it goes into, and syllabic consonants count. So `ˈsev.ən, -n` gives `ˈsev.n`, but `ˌɪn.kəmˈpliːt, -ŋ-` is flagged. This doesn't apply to a stress pattern.

#### A stray hyphen
A fragment is flagged if, in a reading that leaves out the full form's first vowel, it would cost less with no hyphen in front than it does at its cheapest place. So `p(ə-)ˈlēs, -ˈplēz` is flagged, and doesn't give `pə-ˈplēz`. An equal cost isn't flagged, so `(ə)ˈbaʊt, -ˈbuːt` gives `əˈbuːt` and `ˈbuːt`.

#### Dropped syllables
A fragment with a hyphen in front also replaces the syllable just before its cheapest place, if both of these are true:

1. Its sounds are those of that syllable and that place together, with some consecutive sounds left out of the middle, so the first and last sounds stay. It starts with the same stress as that syllable, or both are unstressed. Other stress marks and breaks don't count.
2. The cheapest place begins with neither the fragment's first sound nor a similar one.

So `ˈyü-zhə-wəl, -zhəl` gives `ˈyü-zhəl`, but `ˈkan-də-ˌdāt, -dət` gives `ˈkan-də-dət`. The fragment is judged with its optional parts in, in each reading of the full form that it goes into. A tie for the cheapest place is still flagged. The cheapest place also stands if the longer one would leave the hyphen no syllable to stand for, not even an optional one.

#### Stress
Stress marks stay with their syllables. A fragment that replaces the only primary stress takes it over, even if it has no mark. If a fragment brings a primary stress to syllables that had none, the old one becomes secondary.

### Shorthand for stress
#### A final mark
A fragment may end in a stress mark. That stands for the rest of the full form, as a hyphen would, and gives the next syllable its stress, so `ə-ˈdəlt, ˈa-ˌ` gives `ˈa-ˌdəlt`. A break before the mark, or a hyphen after it, changes nothing. A mark alone in parentheses, as in `ˈek-(ˌ)`, gives that syllable both with the stress and unstressed.

- The fragment only goes where a syllable follows, and a place costs 5 more unless that syllable already has the mark's stress. So `ˌpɒs.əˈbɪl.ɪ.ti, -ɪˈ-` replaces `ə`.
- A primary mark counts as the fragment's own: its syllables take over no stress, and a displaced primary stress elsewhere becomes secondary.
- It's flagged if the mark takes away the word's only primary stress, as in `ə-ˈdəlt, a-ˌ`.
- Consonants don't join across the mark, so `ˈse-p(ə-)ˌ` is flagged.

#### A stress pattern
A pattern is a fragment with one hyphen for each syllable of the first form, counted with every optional part in. Each hyphen may have one stress mark before it, and nothing else is allowed. Any other alternative of just hyphens, stress marks and parentheses, such as `ˈ--(ˌ)-`, is flagged as a garbled pattern if it has two hyphens or more.

It replaces all of the word's stresses, so `ˈɪm.pɔːt, -ˈ-` gives `ɪmˈpɔːt`. It applies to every reading, and each stress stays with its vowel, so `ˈse-p(ə-)ˌrāt, ˌ--ˈ-` gives `ˌse-pə-ˈrāt` and `ˌse-ˈprāt`. It's flagged if:

- its count is wrong, or it has no primary stress;
- in some reading, a syllable that it stresses is gone or has no vowel, or two that it stresses are one.

#### clip --show-stress
By itself, `clip` writes neither kind of shorthand. It shortens `ə-ˈdəlt, ˈa-ˌdəlt` to `ˈa-`, which doesn't say what becomes of the old stress.

    $ echo 'ə-ˈdəlt, ˈa-ˌdəlt, ˈə-dəlt' | tmp/main clip --show-stress -s tables/respelling.txt
    ə-ˈdəlt, ˈa-ˌ, ˈ--

With this option, it chooses the shortest of these that expands back exactly:

1. the complete form;
2. a run of whole syllables;
3. such a run with the stress mark that follows it, along with any break before the mark and any parentheses around it alone. It ends in a hyphen if the table's break is a dot (`-ɪˈ-`), and not if it's a hyphen (`ˈa-ˌ`);
4. the form's stress pattern.

A tie goes to the earlier kind, and then to the earlier piece. It never chooses one that relies, in any reading, on a displaced primary stress becoming secondary with no mark printed for it. Fragments in the input are left as they are, except by `--lead`. `expand` refuses the option.

### Letting an alternative lead
`clip --lead N` moves form N of each entry, counted from 1 as written, to the front. The others follow in their old order, clipped against the new first form.

    $ echo 'ˈʃed.juːl, ˈsked.juːl' | tmp/main clip --lead 2 -s tables/ipa.txt
    ˈsked.juːl, ˈʃed-
    $ echo 'ˈen-və-ˌlōp, ˈän-, -vi-' | tmp/main clip --lead 2 -s tables/respelling.txt
    ˈän-və-ˌlōp, ˈen-, ˈen-vi-

- A complete form that leads keeps its spelling and parentheses. A fragment that gives one pronunciation is written out as `expand` writes it.
- If form N is a fragment that gives several, it's flagged. If `clip` would flag it anyway, it's flagged for that reason. Either way the entry keeps its order, and the rest is clipped as usual.
- An entry with fewer than N forms, or whose first form is flagged, comes out as it does without the option. So does every entry with `--lead 1`.
- The other fragments keep their meaning, as `-vi-` does above: each is expanded against the old first form, and clipped against the new one. One that gives several pronunciations stays if it still gives just those, and otherwise becomes an alternative for each.
- An unflagged alternative that gives exactly the same pronunciations as an earlier one is then left out, with no message.
- If `expand` flags another fragment, the entry comes out as it does without the option, so that an editor mends the fragment against the right form. Standard error also says that the entry kept its order. A complete form that's flagged doesn't stop the move.

The option works together with `--show-stress`. The exit code is 2 if N isn't a whole number of at least 1, or the command is `expand`.

## Limits that get no flag
An editor has to watch for these. If a fragment gives the wrong word, write the variant in full, and let `clip` shorten it, as it never writes such a fragment.

- The most similar place isn't always the one that was meant, above all where sounds change their order. `ˈkəm-fər-tə-bəl, ˈkəmf-tər-` gives `ˈkəmf-tər-tə-bəl`.
- A fragment that both drops and changes sounds isn't taken to drop a syllable. `ˈak-chə-wə-lē, -shə-lē` gives `ˈak-chə-shə-lē`.
- Some other dropped syllables aren't covered either. `ˈtem.pə.rə.ri, -pri` gives `ˈtem.pə.rə.pri`.
- A fragment with a vowel is taken as whole syllables. `ˈbɑːθ.ruːm, -ʊm` gives `ˈbɑːθ.ʊm`, so write `-rʊm`.
- A fragment moves no consonant across a break. `ˈprɪv.ə.si, ˈpraɪ-` gives `ˈpraɪ.ə.si`, so write `ˈpraɪ.və-`.
- A fragment skips readings where it fits less well. `ˈhis-t(ə-)rē, -ri` gives `ˈhis-tə-ri`, but not `ˈhis-tri`.
- Consonants only join forward. `ˈfī-(ə)r-ˌwərk` gives `ˈfī-ˌrwərk`, and not `ˈfīr-ˌwərk`.
- A stray hyphen goes unnoticed if the word has no optional first vowel. `pə-ˈlēs, -ˈplēz` gives `pə-ˈplēz`.
- A lost hyphen goes unnoticed. `ˈdā-tə, ˈda` lists `ˈda` as a pronunciation.
- A fragment in any column but the last is copied as it is.

## What's proved
The proofs start from a form whose stretches have been read, and end before its text is printed. They don't cover an entry that's flagged for taking too much time or memory.

**Joining a reading's stretches**
- No sound is added, lost, changed or reordered. Each syllable keeps its stress and its sounds, and gains only consonants, in front of them.
- A stretch that's no syllable is flagged if it has a stress mark or comes last. The other flags under "Consonants that lose their vowel" are only tested.

**Placing a fragment**
- A place's cost is that of the cheapest edit, by the table above, and 5 more if a final mark would change the next syllable's stress.
- It goes into just the cheapest of the places that its hyphens allow, across all readings of the full form. So it skips a reading where it fits less well, and never goes into two places in one.
- If a reading leaves out all that a hyphen stands for, the fragment goes into the same place there too, so long as that costs the same. A final mark always has a syllable after it.
- It's flagged as a tie exactly when two of those places are in one reading, or in different parts of the printed form. Parts differ if they have different numbers of letters outside parentheses before or after them, or if one reaches a letter that the other leaves to a hyphen.
- It's flagged as having no place exactly when its hyphens allow none.
- Its place takes in the syllable before it exactly when the rule for dropped syllables says so, even if that's the word's first. A hyphen in front always stands for a syllable in at least one reading.

**Expanding it**
- Every reading of the fragment, with every reading of its final mark, is put in every place that was found, and nothing else is listed. A complete form gives all of its readings.
- No sound changes, in the fragment or around it.
- A fragment that can't be placed is flagged for that reason. One that can is only flagged for its stress, for giving over 65,536 pronunciations, for giving one with no sounds, for giving only the full form's, or by the next rule.
- One with none of those faults is flagged exactly when "A fragment with no vowel" or "A stray hyphen" says so. Finding the readings that leave out the first vowel is only tested.
- A fragment that isn't flagged gives at least one pronunciation that the full form lacks.
- Every stress mark stays with its syllable, except as Stress above says, or where a final mark changes it.
- A primary stress that's taken over goes to the fragment's only syllable, or to the one in the same position if it has as many as it replaces. The fragment is flagged exactly when there's no such syllable, or that one has a mark. This flag isn't proved for a fragment with a final mark.
- A final mark gives the next syllable its stress.
  - If it's primary, the fragment's syllables keep their own stresses. A primary stress elsewhere becomes secondary exactly when neither the marked syllable nor those replaced had one.
  - Otherwise the rest is as if the fragment ended in a hyphen, and it's flagged if the mark takes away the only primary stress.
- A reading that had one primary stress is left with exactly one, unless the fragment has several, counting its final mark.

**Stress patterns**
- Every reading keeps its sounds and syllables, and has a primary stress. Each of the pattern's stresses is on the syllable where its vowel was found, and there are no others. Finding the vowels is only tested.
- A pattern is flagged exactly when its count is wrong, it has no primary stress, a vowel that it stresses wasn't found in some reading, two were found in one syllable, or it gives only the full form's pronunciations.

**Clipping**, in an entry that `--lead` doesn't reorder
- `clip` either leaves a form as it is, or cuts out a run of whole syllables. The cut splits no syllable in any reading, joined ones included, and is beside a syllable break or before a stress mark. Only with `--show-stress` may it add the next mark to such a run, or write the form's pattern.
- It flags just the forms that `expand` does, for the same reason, and complete ones that have exactly the full form's pronunciations.
- No shorter run of a complete form would also expand back. A run never starts or ends inside parentheses, so a fragment written by hand can be shorter.
- With `--show-stress`, no shorter run, run with its next mark, or pattern would both expand back and print every change of stress.
- No symbol in a table contains a break, a stress mark, a hyphen, a comma or a parenthesis, so a cut can't split one.
- Where several symbols match, the longest that parts no letter from its diacritic is taken, or else the longest. Recognizing a diacritic is only tested.

**Entries**
- Each form of an entry is either converted and kept for printing, or kept as `[? form]` and reported. A form that's expanded gives at least one pronunciation, and nothing is kept that no form gave. If the first form is flagged, all of them are kept as `[? form]`, and the first is reported.

**Letting an alternative lead**
- An entry is clipped as usual if N is 1, it has fewer than N forms, or its first form is flagged.
- Form N is flagged just when `clip` would flag it, for the same reason, or else when it's a fragment that gives several pronunciations. The other forms then keep their places, and are clipped as usual.
- If form N could lead, but `expand` flags another fragment, the entry is clipped as usual and noted as having kept its order. Telling that such a form is a fragment is only tested.
- Otherwise form N comes first: as it was written if it's complete, and as its one pronunciation if it's a fragment.
- Each of the others is then flagged just when `expand` would have flagged it, for the same reason, or it has exactly the new first form's pronunciations. The rest keep their pronunciations, by the checks below, but how they're clipped is only tested.
- No two unflagged alternatives of a reordered entry give the same pronunciations.

## What's checked on every call
Every clipped form expands back to exactly the pronunciations that were clipped. `clip` expands each piece from its printed text before it chooses it, and it's proved never to return one that fails this check.

In what `--show-stress` shortens, every syllable that's printed with neither its sounds nor its stress keeps the stress that it has in the first form. `clip` compares them in every reading of each piece. Unless the entry is reordered, it's proved never to return one that fails this check. A fragment that's just copied from the input isn't checked for this, so `ə-ˈdəlt, ˈa-` stays as it is.

A reordered entry begins with a complete form, and its unflagged forms neither lose a pronunciation nor gain one. `clip --lead` reads back the new first form and each pronunciation that it writes out, and would stop the run if one didn't read as intended. The rest follows from those checks, by a proof.

## What's only tested
- Reading a table, which includes its comments, which of its sounds are similar, and that no symbol contains a space.
- Reading a form: expanding its parentheses, flagging consonants that run together, finding its stretches and handing them over to be joined, and noting where their letters were printed, which the proofs about placing and about cutting joined syllables rely on.
- Telling what kind of form a text is, recognizing a final mark or a garbled pattern, and finding each vowel of the first form in its other readings.
- Spelling a pronunciation, printing a cut or a pattern and measuring its width, and the order in which pronunciations are listed.
- Which of two equally short pieces `clip` chooses.
- Reading the options and passing them on, which includes counting `--lead`'s N from 1.
- In a reordered entry, the order of the other forms, that it's the later of two repeats that's left out, which fragments stay as they are, and how the rest are clipped, complete ones included: that they split no syllable, are as short as they can be, and follow `--show-stress`.
- That a form that's converted isn't also reported, and that `expand` lists a pronunciation only once.
- That an entry which takes too much memory or time is flagged. The test for time is slow/endless.sh, which has to be run by hand.
- Splitting a line into forms and joining them again, that each line gives one line of output, the messages and the exit codes.

src/reference.tests is a slow, plain version of both commands that shares no code with the program. The tests compare the two on generated forms, with either kind of break, with optional sounds, syllables and stress marks, consonants that lose their vowel, both kinds of shorthand, and each form as the lead. test/large.sh clips and expands 100,000 entries in each of the tables, with and without `--lead`, and most of them again with `--show-stress`.

## Speed
200,000 ordinary entries take about 1 second to expand and 6 to clip, 7 with `--lead`, or 9 with `--show-stress`. Each pair of parentheses in a form doubles the time and memory for its entry, and 16 pairs in 17 syllables take about 400 MB. Letting one such form lead another takes about 800 MB. Clipping two unrelated forms takes a second if they have 30 syllables, and seven at 45.

An entry that takes more than about 1 GB, or a minute of processor time, is flagged, and the run goes on. Stet's runtime also says on standard error where it was stopped.

// An entry is one line: an optional headword and a tab, and then forms with commas between them.
import unicode
import ./clipping
import ./expansion { FullForm }
import ./flag { Flag }
import ./symbols { Symbols }

pub data Flagged { form: Text, flag: Flag }

pub data Outcome { line: Text, flagged: List<Flagged> }

pub fn expand(line: Str, symbols: Symbols) -> Outcome {
  (headword, forms) = split(line)
  var draft = Draft { headword }
  first = forms.first() else return draft.finish()
  full = FullForm.read(first, symbols) catch flag { return draft.query_all(forms, flag) }

  draft.add_new(full.spellings(symbols))
  for form in forms[1..] {
    draft.add_new(expansion.expand(full, form, symbols)) catch flag {
      draft.add_flagged(form, flag)
    }
  }

  draft.finish()
}

pub fn clip(line: Str, symbols: Symbols) -> Outcome {
  (headword, forms) = split(line)
  var draft = Draft { headword }
  first = forms.first() else return draft.finish()
  full = FullForm.read(first, symbols) catch flag { return draft.query_all(forms, flag) }

  draft.forms.push(first)
  for form in forms[1..] {
    draft.forms.push(clipping.clip(full, form, symbols)) catch flag {
      draft.add_flagged(form, flag)
    }
  }

  draft.finish()
}

// The headword is everything up to the last tab, and includes that tab.
fn split(line: Str) -> (Str, List<Str>) {
  if unicode.trim(line).is_empty() { return (line, []) }
  start = if line.find_last('\t') is some(tab) { tab + 1 } else { 0 }
  (line[..start], line[start..].split(',').map(form => unicode.trim(form)))
}

type Draft {
  headword: Text,
  forms: List<Text> = [],
  listed: Set<Text> = Set(),
  flagged: List<Flagged> = [],
}

// Adds the pronunciations that an earlier form hasn't already given.
fn Draft.add_new(edit self, spellings: [Text]) {
  for spelling in spellings {
    if @listed.has(spelling) { continue }
    @listed.add(spelling)
    @forms.push(spelling)
  }
}

fn Draft.add_flagged(edit self, form: Str, take flag: Flag) {
  @forms.push(queried(form))
  @flagged.push(Flagged { form, flag })
}

// Without its first form, none of an entry's other forms can be checked.
fn Draft.query_all(take self, forms: [Str], take flag: Flag) -> Outcome {
  @add_flagged(forms[0], flag)
  for form in forms[1..] { @forms.push(queried(form)) }
  @finish()
}

fn Draft.finish(take self) -> Outcome {
  Outcome { line: @headword + @forms.join(", "), flagged: @flagged }
}

// No symbol contains a space, so this can't be taken for a pronunciation, whatever the table is.
fn queried(form: Str) -> Text { "[? {form}]" }

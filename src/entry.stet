// An entry is one line: an optional headword and a tab, and then forms with commas between them.
import unicode
import ./expansion { FullForm }
import ./flag { Flag }
import ./symbols { Symbols }

pub data Flagged { form: Text, flag: Flag }

pub data Outcome { line: Text, flagged: List<Flagged> }

pub fn expand(line: Str, symbols: Symbols) -> Outcome {
  (headword, forms) = split(line)
  var draft = Draft { headword }
  first = forms.first() else return draft.finish()
  full = FullForm.read(first, symbols) catch flag {
    draft.add_flagged(first, flag)
    for form in forms[1..] { draft.forms.push(queried(form)) }
    return draft.finish()
  }

  draft.forms.append(full.spellings(symbols))
  for form in forms[1..] {
    draft.forms.append(expansion.expand(full, form, symbols)) catch flag {
      draft.add_flagged(form, flag)
    }
  }

  draft.forms = Set.of(draft.forms).keys()
  draft.finish()
}

// The headword is everything up to the last tab, and includes that tab.
fn split(line: Str) -> (Str, List<Str>) {
  if unicode.trim(line).is_empty() { return (line, []) }
  start = if line.find_last('\t') is some(tab) { tab + 1 } else { 0 }
  (line[..start], line[start..].split(',').map(form => unicode.trim(form)))
}

type Draft { headword: Text, forms: List<Text> = [], flagged: List<Flagged> = [] }

fn Draft.add_flagged(edit self, form: Str, take flag: Flag) {
  @forms.push(queried(form))
  @flagged.push(Flagged { form, flag })
}

fn Draft.finish(take self) -> Outcome {
  Outcome { line: @headword + @forms.join(", "), flagged: @flagged }
}

// No symbol contains a space, so this can't be taken for a pronunciation, whatever the table is.
fn queried(form: Str) -> Text { "[? {form}]" }

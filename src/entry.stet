// An entry is one line: an optional headword and a tab, and then forms with commas between them.
import unicode
import ./clipping
import ./draft { Draft, Flagged, queried }
import ./expansion { FullForm }
import ./flag { Flag }
import ./symbols { Symbols }

pub data Outcome {
  line: Text,
  flagged: List<Flagged>,
  remark: Text? = none,  // This is reported after the flags, and is about the whole entry.
}

pub fn expand(line: Str, symbols: Symbols) -> Outcome {
  (headword, forms) = split(line)
  finish(headword, expand_forms(forms, symbols))
}

pub fn clip(line: Str, symbols: Symbols, show_stress: Bool = false) -> Outcome {
  (headword, forms) = split(line)
  finish(headword, clip_forms(forms, symbols, show_stress))
}

// Hands the whole entry to an editor.
pub fn give_up(line: Str, take flag: Flag) -> Outcome {
  (headword, forms) = split(line)
  draft = if forms.is_empty() { Draft {} } else { Draft.all_queried(forms, flag) }
  finish(headword, draft)
}

fn expand_forms(forms: [Str], symbols: Symbols) -> Draft {
  claim if forms.size > 0 and FullForm.read(forms[0], symbols) fails flag {
    result.queries_all(forms, flag)
  }

  // Each form has all of its pronunciations printed, or else it's queried and reported.
  claim if forms.size > 0 and FullForm.read(forms[0], symbols) returns full {
    result.prints_all(full.spellings(symbols)) and every form in forms[1..] {
      (if expansion.expand(full, form, symbols) returns spellings { result.prints_all(spellings) })
        and if expansion.expand(full, form, symbols) fails flag {
          result.forms.has(queried(form)) and result.reports(form, flag)
        }
    }
  }

  // Nothing is printed that none of the forms gave.
  claim if forms.size > 0 and FullForm.read(forms[0], symbols) returns full {
    every printed in result.forms {
      full.spellings(symbols).has(printed) or any form in forms[1..] {
        (expansion.expand(full, form, symbols) returns spellings and spellings.has(printed))
          or (expansion.expand(full, form, symbols) fails _ and printed == queried(form))
      }
    }
  }

  var draft = Draft {}
  first = forms.first() else return draft
  full = FullForm.read(first, symbols) catch flag { return Draft.all_queried(forms, flag) }

  var listed = Set<Text>()
  add_spellings(edit draft, full.spellings(symbols), edit listed)
  for at, form in forms[1..] {
    invariant every done in forms[1..at + 1] {
      (if expansion.expand(full, done, symbols) returns spellings { draft.prints_all(spellings) })
        and if expansion.expand(full, done, symbols) fails flag {
          draft.forms.has(queried(done)) and draft.reports(done, flag)
        }
    }

    add_spellings(edit draft, expansion.expand(full, form, symbols), edit listed) catch flag {
      draft.add_flagged(form, flag)
    }
  }

  draft
}

// Adds the pronunciations that aren't yet `listed`.
fn add_spellings(edit draft: Draft, spellings: [Text], edit listed: Set<Text>) {
  proved require every spelling in listed { draft.forms.has(spelling) }
  claim every spelling in listed { draft.forms.has(spelling) }
  claim draft.prints_all(spellings) and draft.prints_all(old draft.forms)
  claim draft.flagged == old draft.flagged
  claim every form in draft.forms { spellings.has(form) or (old draft.forms).has(form) }

  for spelling in spellings { draft.add_once(spelling, spelling, edit listed) }
}

pub fn clip_forms(forms: [Str], symbols: Symbols, show_stress: Bool) -> Draft {
  claim result.forms.size == forms.size
  claim if forms.size > 0 and FullForm.read(forms[0], symbols) fails flag {
    result.queries_all(forms, flag)
  }

  // Each form keeps its position, and is either clipped, or queried and reported.
  claim if forms.size > 0 and FullForm.read(forms[0], symbols) returns full {
    result.forms[0] == forms[0] and every at in 1..forms.size {
      has_clipped(result, at, full, forms[at], symbols, show_stress)
    }
  }

  first = forms.first() else return Draft {}
  full = FullForm.read(first, symbols) catch flag { return Draft.all_queried(forms, flag) }

  var draft = Draft { forms: [first] }
  for form in forms[1..] { add_clipped(edit draft, full, form, symbols, show_stress) }
  draft
}

pub fn add_clipped(
  edit draft: Draft,
  full: FullForm,
  form: Str,
  symbols: Symbols,
  show_stress: Bool,
) {
  draft.forms.push(clipping.clip(full, form, symbols, show_stress)) catch flag {
    draft.add_flagged(form, flag)
  }
}

// At this position, the draft has `form` either clipped, or queried and reported.
pub spec fn has_clipped(
  draft: Draft,
  at: Int,
  full: FullForm,
  form: Str,
  symbols: Symbols,
  show_stress: Bool,
) -> Bool {
  0 <= at < draft.forms.size
    and (if clipping.clip(full, form, symbols, show_stress) returns clipped {
      draft.forms[at] == clipped
    })
    and if clipping.clip(full, form, symbols, show_stress) fails flag {
      draft.forms[at] == queried(form) and draft.reports(form, flag)
    }
}

// The headword is everything up to the last tab, and includes that tab.
pub fn split(line: Str) -> (Str, List<Str>) {
  if unicode.trim(line).is_empty() { return (line, []) }
  start = if line.find_last('\t') is some(tab) { tab + 1 } else { 0 }
  (line[..start], line[start..].split(',').map(form => unicode.trim(form)))
}

pub fn finish(headword: Str, take draft: Draft) -> Outcome {
  Outcome { line: headword + draft.forms.join(", "), flagged: draft.flagged }
}

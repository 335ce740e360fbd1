// An entry is one line: an optional headword and a tab, and then forms with commas between them.
import unicode
import ./clipping
import ./draft { Draft, Flagged, queried }
import ./expansion { FullForm }
import ./flag { Flag }
import ./kind { is_meant_as_fragment }
import ./leading { Alternative, expands_to }
import ./symbols { Symbols }

pub data Outcome {
  line: Text,
  flagged: List<Flagged>,
  kept_order: Bool = false,  // Another form would have led, but for a flagged fragment.
}

// A form's place in its entry, counted from 1 as written.
pub type FormNumber = Int where it >= 1

pub fn expand(line: Str, symbols: Symbols) -> Outcome {
  (headword, forms) = split(line)
  finish(headword, expand_forms(forms, symbols))
}

pub fn clip(
  line: Str,
  symbols: Symbols,
  show_stress: Bool = false,
  lead: FormNumber = 1,
) -> Outcome {
  (headword, forms) = split(line)
  (draft, kept_order) = clip_with_lead(forms, lead - 1, symbols, show_stress)
  Outcome { ..finish(headword, draft), kept_order }
}

// Hands the whole entry to an editor.
pub fn give_up(line: Str, take flag: Flag) -> Outcome {
  (headword, forms) = split(line)
  draft = if forms.is_empty() { Draft {} } else { Draft.all_queried(forms, flag) }
  finish(headword, draft)
}

fn expand_forms(forms: [Str], symbols: Symbols) -> Draft {
  claim if forms.size > 0 and FullForm.read(forms[0], symbols) fails flag {
    result.queries_all(forms, flag)
  }

  // Each form has all of its pronunciations printed, or else it's queried and reported.
  claim if forms.size > 0 and FullForm.read(forms[0], symbols) returns full {
    result.prints_all(full.spellings(symbols)) and every form in forms[1..] {
      (if expansion.expand(full, form, symbols) returns spellings { result.prints_all(spellings) })
        and if expansion.expand(full, form, symbols) fails flag {
          result.forms.has(queried(form)) and result.reports(form, flag)
        }
    }
  }

  // Nothing is printed that none of the forms gave.
  claim if forms.size > 0 and FullForm.read(forms[0], symbols) returns full {
    every printed in result.forms {
      full.spellings(symbols).has(printed) or any form in forms[1..] {
        (expansion.expand(full, form, symbols) returns spellings and spellings.has(printed))
          or (expansion.expand(full, form, symbols) fails _ and printed == queried(form))
      }
    }
  }

  var draft = Draft {}
  first = forms.first() else return draft
  full = FullForm.read(first, symbols) catch flag { return Draft.all_queried(forms, flag) }

  var listed = Set<Text>()
  add_spellings(edit draft, full.spellings(symbols), edit listed)
  for at, form in forms[1..] {
    invariant every done in forms[1..at + 1] {
      (if expansion.expand(full, done, symbols) returns spellings { draft.prints_all(spellings) })
        and if expansion.expand(full, done, symbols) fails flag {
          draft.forms.has(queried(done)) and draft.reports(done, flag)
        }
    }

    add_spellings(edit draft, expansion.expand(full, form, symbols), edit listed) catch flag {
      draft.add_flagged(form, flag)
    }
  }

  draft
}

// Moves `forms[lead_at]` to the front, if there is such a form and it can lead. Also returns
// whether a flagged fragment made the entry keep its order.
fn clip_with_lead(
  forms: [Str],
  lead_at: Int,
  symbols: Symbols,
  show_stress: Bool,
) -> (Draft, Bool) {
  // With no other form to lead, or a first form that's flagged, the entry is clipped as usual.
  claim if lead_at <= 0 or lead_at >= forms.size or FullForm.read(forms[0], symbols) fails _ {
    result == (clip_forms(forms, symbols, show_stress), false)
  }

  // Otherwise it keeps its order if the lead is refused or another fragment can't be expanded, or
  // else begins with a complete form.
  claim if 0 < lead_at < forms.size and FullForm.read(forms[0], symbols) returns former {
    (if leading.as_first(former, forms[lead_at], symbols) fails flag {
      result == (refuse_lead(former, forms, lead_at, flag, symbols, show_stress), false)
    })
      and if leading.as_first(former, forms[lead_at], symbols) returns first {
        others = forms[..lead_at] + forms[lead_at + 1..]
        if any form in others {
          is_meant_as_fragment(form, symbols.marks)
            and expansion.expand(former, form, symbols) fails _
        } {
          result == (clip_forms(forms, symbols, show_stress), true)
        } else {
          result == (reclip_forms(former, first, others, symbols, show_stress), false)
            and FullForm.read(result.0.forms[0], symbols) returns _
        }
      }
  }

  if not (0 < lead_at < forms.size) { return (clip_forms(forms, symbols, show_stress), false) }
  former = FullForm.read(forms[0], symbols) catch _ {
    return (clip_forms(forms, symbols, show_stress), false)
  }

  first = leading.as_first(former, forms[lead_at], symbols) catch flag {
    return (refuse_lead(former, forms, lead_at, flag, symbols, show_stress), false)
  }

  others = forms[..lead_at] + forms[lead_at + 1..]
  if others.any(form => leading.is_flagged_fragment(former, form, symbols)) {
    return (clip_forms(forms, symbols, show_stress), true)
  }

  (reclip_forms(former, first, others, symbols, show_stress), false)
}

// Puts `first` in the place of `former`, which any fragments among `others` refer to.
fn reclip_forms(
  former: FullForm,
  first: Str,
  others: [Str],
  symbols: Symbols,
  show_stress: Bool,
) -> Draft {
  claim result.forms.size > 0 and result.forms[0] == first

  // Each of the others either has its pronunciations printed, or is queried and reported.
  claim FullForm.read(first, symbols) returns full and every form in others {
    (if leading.reclip(former, full, form, symbols, show_stress) returns pieces {
      every piece in pieces { any_expands_to(full, result.forms, piece.spellings, symbols) }
    })
      and if leading.reclip(former, full, form, symbols, show_stress) fails flag {
        result.forms.has(queried(form)) and result.reports(form, flag)
      }
  }

  // Nothing is printed that none of the forms gave.
  claim FullForm.read(first, symbols) returns full and every printed in result.forms {
    printed == first or any form in others {
      (leading.reclip(former, full, form, symbols, show_stress) returns pieces
          and any piece in pieces { piece.text == printed })
        or (leading.reclip(former, full, form, symbols, show_stress) fails _
          and printed == queried(form))
    }
  }

  claim FullForm.read(first, symbols) returns full and has_no_repeat(full, result.forms, symbols)

  full = FullForm.read(first, symbols) catch _ { panic("only a complete form leads") }
  var draft = Draft {}, given = Set<List<Text>>()
  draft.forms.push(first)
  for at, form in others {
    invariant has_no_repeat(full, draft.forms, symbols)
    invariant is_up_to_date(given, full, draft.forms, symbols)
    invariant every done in others[..at] {
      (if leading.reclip(former, full, done, symbols, show_stress) returns pieces {
        every piece in pieces { given.has(piece.spellings) }
      })
        and if leading.reclip(former, full, done, symbols, show_stress) fails flag {
          draft.forms.has(queried(done)) and draft.reports(done, flag)
        }
    }

    pieces = leading.reclip(former, full, form, symbols, show_stress) catch flag {
      draft.add_flagged(form, flag)
      continue
    }

    add_alternatives(edit draft, pieces, edit given)
  }

  draft
}

fn clip_forms(forms: [Str], symbols: Symbols, show_stress: Bool) -> Draft {
  claim result.forms.size == forms.size
  claim if forms.size > 0 and FullForm.read(forms[0], symbols) fails flag {
    result.queries_all(forms, flag)
  }

  // Each form keeps its position, and is either clipped, or queried and reported.
  claim if forms.size > 0 and FullForm.read(forms[0], symbols) returns full {
    result.forms[0] == forms[0] and every at in 1..forms.size {
      has_clipped(result, at, full, forms[at], symbols, show_stress)
    }
  }

  first = forms.first() else return Draft {}
  full = FullForm.read(first, symbols) catch flag { return Draft.all_queried(forms, flag) }

  var draft = Draft { forms: [first] }
  for form in forms[1..] { add_clipped(edit draft, full, form, symbols, show_stress) }
  draft
}

// Flags the form that was asked to lead, and clips the others in their places.
fn refuse_lead(
  full: FullForm,
  forms: [Str],
  lead_at: Int,
  flag: Flag,
  symbols: Symbols,
  show_stress: Bool,
) -> Draft {
  require 0 < lead_at < forms.size
  claim result.forms.size == forms.size and result.forms[0] == forms[0]
  claim result.forms[lead_at] == queried(forms[lead_at]) and result.reports(forms[lead_at], flag)
  claim every at in 1..forms.size {
    at == lead_at or has_clipped(result, at, full, forms[at], symbols, show_stress)
  }

  var draft = Draft { forms: [forms[0]] }
  for form in forms[1..lead_at] { add_clipped(edit draft, full, form, symbols, show_stress) }
  draft.add_flagged(forms[lead_at], flag)
  for form in forms[lead_at + 1..] { add_clipped(edit draft, full, form, symbols, show_stress) }
  draft
}

fn add_clipped(edit draft: Draft, full: FullForm, form: Str, symbols: Symbols, show_stress: Bool) {
  draft.forms.push(clipping.clip(full, form, symbols, show_stress)) catch flag {
    draft.add_flagged(form, flag)
  }
}

// At this position, the draft has `form` either clipped, or queried and reported.
spec fn has_clipped(
  draft: Draft,
  at: Int,
  full: FullForm,
  form: Str,
  symbols: Symbols,
  show_stress: Bool,
) -> Bool {
  0 <= at < draft.forms.size
    and (if clipping.clip(full, form, symbols, show_stress) returns clipped {
      draft.forms[at] == clipped
    })
    and if clipping.clip(full, form, symbols, show_stress) fails flag {
      draft.forms[at] == queried(form) and draft.reports(form, flag)
    }
}

// The headword is everything up to the last tab, and includes that tab.
fn split(line: Str) -> (Str, List<Str>) {
  if unicode.trim(line).is_empty() { return (line, []) }
  start = if line.find_last('\t') is some(tab) { tab + 1 } else { 0 }
  (line[..start], line[start..].split(',').map(form => unicode.trim(form)))
}

spec fn any_expands_to(full: FullForm, forms: [Text], spellings: [Text], symbols: Symbols) -> Bool {
  any form in forms { expands_to(full, form, spellings, symbols) }
}

// What the form at this position gives, if it's an alternative that isn't queried.
spec fn meaning_at(full: FullForm, forms: [Text], at: Int, symbols: Symbols) -> List<Text>? {
  if not (0 < at < forms.size) or forms[at].starts_with("[? ") { return none }
  if expansion.expand(full, forms[at], symbols) returns spellings { spellings } else { none }
}

// No two unflagged alternatives give the same pronunciations.
spec fn has_no_repeat(full: FullForm, forms: [Text], symbols: Symbols) -> Bool {
  every at in 1..forms.size {
    if meaning_at(full, forms, at, symbols) is some(spellings) {
      every earlier in 1..at { meaning_at(full, forms, earlier, symbols) != spellings }
    }
  }
}

// `given` has what each unflagged alternative gives, and nothing that no form does.
spec fn is_up_to_date(
  given: Set<List<Text>>,
  full: FullForm,
  forms: [Text],
  symbols: Symbols,
) -> Bool {
  (every spellings in given { any_expands_to(full, forms, spellings, symbols) })
    and every at in 1..forms.size {
      if meaning_at(full, forms, at, symbols) is some(spellings) { given.has(spellings) }
    }
}

// Adds the pronunciations that aren't yet `listed`.
fn add_spellings(edit draft: Draft, spellings: [Text], edit listed: Set<Text>) {
  proved require every spelling in listed { draft.forms.has(spelling) }
  claim every spelling in listed { draft.forms.has(spelling) }
  claim draft.prints_all(spellings) and draft.prints_all(old draft.forms)
  claim draft.flagged == old draft.flagged
  claim every form in draft.forms { spellings.has(form) or (old draft.forms).has(form) }

  for spelling in spellings { draft.add_once(spelling, spelling, edit listed) }
}

// Adds each piece unless its pronunciations are among those `given`, which then has them.
fn add_alternatives(edit draft: Draft, pieces: [Alternative], edit given: Set<List<Text>>) {
  claim draft.forms.starts_with(old draft.forms) and draft.flagged == old draft.flagged
  claim given.has_all(old given) and every piece in pieces { given.has(piece.spellings) }
  claim every form in draft.forms {
    (old draft.forms).has(form) or any piece in pieces { piece.text == form }
  }

  claim every full: FullForm {
    every symbols: Symbols {
      if has_no_repeat(full, old draft.forms, symbols)
          and is_up_to_date(old given, full, old draft.forms, symbols)
          and every piece in pieces { expands_to(full, piece.text, piece.spellings, symbols) } {
        has_no_repeat(full, draft.forms, symbols)
          and is_up_to_date(given, full, draft.forms, symbols)
      }
    }
  }

  for piece in pieces { draft.add_once(piece.text, piece.spellings, edit given) }
}

fn finish(headword: Str, take draft: Draft) -> Outcome {
  Outcome { line: headword + draft.forms.join(", "), flagged: draft.flagged }
}

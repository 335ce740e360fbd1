// An entry is one line: an optional headword and a tab, and then forms with commas between them.
import unicode
import ./clipping
import ./expansion { FullForm }
import ./flag { Flag }
import ./kind { is_meant_as_fragment }
import ./leading { Alternative, gives }
import ./symbols { Symbols }

pub data Flagged { form: Text, flag: Flag }

pub data Outcome {
  line: Text,
  flagged: List<Flagged>,
  kept_order: Bool = false,  // Another form would have led, but for a flagged fragment.
}

// A form's place in its entry, counted from 1 as written.
pub type FormNumber = Int where it >= 1

pub fn expand(line: Str, symbols: Symbols) -> Outcome {
  (headword, forms) = split(line)
  expand_forms(forms, symbols).finish(headword)
}

pub fn clip(
  line: Str,
  symbols: Symbols,
  show_stress: Bool = false,
  lead: FormNumber = 1,
) -> Outcome {
  (headword, forms) = split(line)
  clip_with_lead(forms, lead - 1, symbols, show_stress).finish(headword)
}

// Hands the whole entry to an editor.
pub fn give_up(line: Str, take flag: Flag) -> Outcome {
  (headword, forms) = split(line)
  draft = if forms.is_empty() { Draft {} } else { query_all(forms, flag) }
  draft.finish(headword)
}

fn expand_forms(forms: [Str], symbols: Symbols) -> Draft {
  claim if forms.size > 0 and FullForm.read(forms[0], symbols) fails flag {
    result.queries_all(forms, flag)
  }

  // Each form has all of its pronunciations printed, or else it's queried and reported.
  claim if forms.size > 0 and FullForm.read(forms[0], symbols) returns full {
    result.prints_all(full.spellings(symbols)) and every form in forms[1..] {
      (if expansion.expand(full, form, symbols) returns spellings { result.prints_all(spellings) })
        and if expansion.expand(full, form, symbols) fails flag {
          result.forms.has(queried(form)) and result.reports(form, flag)
        }
    }
  }

  // Nothing is printed that none of the forms gave.
  claim if forms.size > 0 and FullForm.read(forms[0], symbols) returns full {
    every printed in result.forms {
      full.spellings(symbols).has(printed) or any form in forms[1..] {
        (expansion.expand(full, form, symbols) returns spellings and spellings.has(printed))
          or (expansion.expand(full, form, symbols) fails _ and printed == queried(form))
      }
    }
  }

  var draft = Draft {}
  first = forms.first() else return draft
  full = FullForm.read(first, symbols) catch flag { return query_all(forms, flag) }

  draft.add_new(full.spellings(symbols))
  for at, form in forms[1..] {
    invariant every done in forms[1..at + 1] {
      (if expansion.expand(full, done, symbols) returns spellings { draft.prints_all(spellings) })
        and if expansion.expand(full, done, symbols) fails flag {
          draft.forms.has(queried(done)) and draft.reports(done, flag)
        }
    }

    draft.add_new(expansion.expand(full, form, symbols)) catch flag {
      draft.add_flagged(form, flag)
    }
  }

  draft
}

// Moves `forms[lead_at]` to the front, if there is such a form and it can lead.
fn clip_with_lead(forms: [Str], lead_at: Int, symbols: Symbols, show_stress: Bool) -> Draft {
  // With no other form to lead, or a first form that's flagged, the entry is clipped as usual.
  claim if lead_at <= 0 or lead_at >= forms.size or FullForm.read(forms[0], symbols) fails _ {
    result == clip_forms(forms, symbols, show_stress)
  }

  // Otherwise it keeps its order if the lead is refused or another fragment can't be expanded, or
  // else begins with a complete form.
  claim if 0 < lead_at < forms.size and FullForm.read(forms[0], symbols) returns former {
    (if leading.as_first(former, forms[lead_at], symbols) fails flag {
      result == clip_forms(forms, symbols, show_stress, RefusedLead { at: lead_at, flag })
    })
      and if leading.as_first(former, forms[lead_at], symbols) returns first {
        others = forms[..lead_at] + forms[lead_at + 1..]
        if any form in others {
          is_meant_as_fragment(form, symbols.marks)
            and expansion.expand(former, form, symbols) fails _
        } {
          result == Draft { ..clip_forms(forms, symbols, show_stress), kept_order: true }
        } else {
          result == reclip_forms(former, first, others, symbols, show_stress)
            and FullForm.read(result.forms[0], symbols) returns _
        }
      }
  }

  if not (0 < lead_at < forms.size) { return clip_forms(forms, symbols, show_stress) }
  former = FullForm.read(forms[0], symbols) catch _ {
    return clip_forms(forms, symbols, show_stress)
  }

  first = leading.as_first(former, forms[lead_at], symbols) catch flag {
    return clip_forms(forms, symbols, show_stress, RefusedLead { at: lead_at, flag })
  }

  others = forms[..lead_at] + forms[lead_at + 1..]
  if others.any(form => leading.is_flagged_fragment(former, form, symbols)) {
    return Draft { ..clip_forms(forms, symbols, show_stress), kept_order: true }
  }

  reclip_forms(former, first, others, symbols, show_stress)
}

// Puts `first` in the place of `former`, which any fragments among `others` refer to.
fn reclip_forms(
  former: FullForm,
  first: Str,
  others: [Str],
  symbols: Symbols,
  show_stress: Bool,
) -> Draft {
  claim result.forms.size > 0 and result.forms[0] == first

  // Each of the others either has its pronunciations printed, or is queried and reported.
  claim FullForm.read(first, symbols) returns full and every form in others {
    (if leading.reclip(former, full, form, symbols, show_stress) returns pieces {
      every piece in pieces { result.gives(piece.spellings, full, symbols) }
    })
      and if leading.reclip(former, full, form, symbols, show_stress) fails flag {
        result.forms.has(queried(form)) and result.reports(form, flag)
      }
  }

  // Nothing is printed that none of the forms gave.
  claim FullForm.read(first, symbols) returns full and every printed in result.forms {
    printed == first or any form in others {
      (leading.reclip(former, full, form, symbols, show_stress) returns pieces
          and any piece in pieces { piece.text == printed })
        or (leading.reclip(former, full, form, symbols, show_stress) fails _
          and printed == queried(form))
    }
  }

  claim FullForm.read(first, symbols) returns full and result.has_no_repeat(full, symbols)

  full = FullForm.read(first, symbols) catch _ { panic("only a complete form leads") }
  var draft = Draft {}, given = Set<List<Text>>()
  draft.forms.push(first)
  for at, form in others {
    invariant draft.has_no_repeat(full, symbols) and draft.gives_just(given, full, symbols)
    invariant every done in others[..at] {
      (if leading.reclip(former, full, done, symbols, show_stress) returns pieces {
        every piece in pieces { given.has(piece.spellings) }
      })
        and if leading.reclip(former, full, done, symbols, show_stress) fails flag {
          draft.forms.has(queried(done)) and draft.reports(done, flag)
        }
    }

    pieces = leading.reclip(former, full, form, symbols, show_stress) catch flag {
      draft.add_flagged(form, flag)
      continue
    }

    draft.add_distinct(pieces, edit given)
  }

  draft
}

// The form at this index was asked to lead, and can't.
data RefusedLead { at: Size, flag: Flag }

fn clip_forms(
  forms: [Str],
  symbols: Symbols,
  show_stress: Bool,
  refused: RefusedLead? = none,
) -> Draft {
  claim result.forms.size == forms.size
  claim if forms.size > 0 and FullForm.read(forms[0], symbols) fails flag {
    result.queries_all(forms, flag)
  }

  // Each form keeps its position, and is either clipped, or queried and reported.
  claim if forms.size > 0 and FullForm.read(forms[0], symbols) returns full {
    result.forms[0] == forms[0] and every at in 1..forms.size {
      if refused is some(lead) and lead.at == at {
        result.forms[at] == queried(forms[at]) and result.reports(forms[at], lead.flag)
      } else {
        (if clipping.clip(full, forms[at], symbols, show_stress) returns clipped {
          result.forms[at] == clipped
        })
          and if clipping.clip(full, forms[at], symbols, show_stress) fails flag {
            result.forms[at] == queried(forms[at]) and result.reports(forms[at], flag)
          }
      }
    }
  }

  var draft = Draft {}
  first = forms.first() else return draft
  full = FullForm.read(first, symbols) catch flag { return query_all(forms, flag) }

  draft.forms.push(first)
  for at in 1..forms.size {
    form = forms[at]
    if refused is some(lead) and lead.at == at {
      draft.add_flagged(form, lead.flag)
      continue
    }

    draft.forms.push(clipping.clip(full, form, symbols, show_stress)) catch flag {
      draft.add_flagged(form, flag)
    }
  }

  draft
}

// The headword is everything up to the last tab, and includes that tab.
fn split(line: Str) -> (Str, List<Str>) {
  if unicode.trim(line).is_empty() { return (line, []) }
  start = if line.find_last('\t') is some(tab) { tab + 1 } else { 0 }
  (line[..start], line[start..].split(',').map(form => unicode.trim(form)))
}

type Draft {
  forms: List<Text> = [],
  listed: Set<Text> = Set(),
  flagged: List<Flagged> = [],
  kept_order: Bool = false,
}
  claim every spelling in @listed { @forms.has(spelling) }

spec fn Draft.prints_all(self, spellings: [Text]) -> Bool {
  every spelling in spellings { @forms.has(spelling) }
}

spec fn Draft.gives(self, spellings: [Text], full: FullForm, symbols: Symbols) -> Bool {
  any form in @forms { gives(full, form, spellings, symbols) }
}

// What the form at this position gives, if it's an alternative that isn't queried.
spec fn Draft.meaning(self, at: Int, full: FullForm, symbols: Symbols) -> List<Text>? {
  if not (0 < at < @forms.size) or @forms[at].starts_with("[? ") { return none }
  if expansion.expand(full, @forms[at], symbols) returns spellings { spellings } else { none }
}

// No two unflagged alternatives give the same pronunciations.
spec fn Draft.has_no_repeat(self, full: FullForm, symbols: Symbols) -> Bool {
  every at in 1..@forms.size {
    if @meaning(at, full, symbols) is some(spellings) {
      every earlier in 1..at { @meaning(earlier, full, symbols) != spellings }
    }
  }
}

spec fn Draft.gives_just(self, given: Set<List<Text>>, full: FullForm, symbols: Symbols) -> Bool {
  (every spellings in given { @gives(spellings, full, symbols) }) and every at in 1..@forms.size {
    if @meaning(at, full, symbols) is some(spellings) { given.has(spellings) }
  }
}

spec fn Draft.reports(self, form: Str, flag: Flag) -> Bool {
  any flagged in @flagged { flagged.form == form and flagged.flag == flag }
}

spec fn Draft.queries_all(self, forms: [Str], flag: Flag) -> Bool {
  forms.size > 0
    and @reports(forms[0], flag)
    and @forms.size == forms.size
    and every at, form in forms { @forms[at] == "[? {form}]" }
}

// Adds the pronunciations that an earlier form hasn't already given.
fn Draft.add_new(edit self, spellings: [Text]) {
  claim @prints_all(spellings) and @prints_all(old @forms) and @flagged == old @flagged
  claim every form in @forms { spellings.has(form) or (old @forms).has(form) }

  for spelling in spellings {
    if @listed.has(spelling) { continue }
    @listed.add(spelling)
    @forms.push(spelling)
  }
}

// Adds each piece unless its pronunciations are among those `given`, which then has them.
fn Draft.add_distinct(edit self, pieces: [Alternative], edit given: Set<List<Text>>) {
  claim @forms.starts_with(old @forms) and @flagged == old @flagged
  claim given.has_all(old given) and every piece in pieces { given.has(piece.spellings) }
  claim every form in @forms {
    (old @forms).has(form) or any piece in pieces { piece.text == form }
  }

  claim every full: FullForm {
    every symbols: Symbols {
      if (old self).has_no_repeat(full, symbols)
          and (old self).gives_just(old given, full, symbols)
          and every piece in pieces { gives(full, piece.text, piece.spellings, symbols) } {
        @has_no_repeat(full, symbols) and @gives_just(given, full, symbols)
      }
    }
  }

  for piece in pieces {
    if given.has(piece.spellings) { continue }
    given.add(piece.spellings)
    @forms.push(piece.text)
  }
}

fn Draft.add_flagged(edit self, form: Str, take flag: Flag) {
  @forms.push(queried(form))
  @flagged.push(Flagged { form, flag })
}

// Without its first form, none of an entry's other forms can be checked.
fn query_all(forms: [Str], take flag: Flag) -> Draft {
  Draft { forms: forms.map(form => queried(form)), flagged: [Flagged { form: forms[0], flag }] }
}

fn Draft.finish(take self, headword: Str) -> Outcome {
  Outcome { line: headword + @forms.join(", "), flagged: @flagged, kept_order: @kept_order }
}

// No symbol contains a space, so this can't be taken for a pronunciation, whatever the table is.
fn queried(form: Str) -> Text { "[? {form}]" }

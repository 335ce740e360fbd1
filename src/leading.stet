// All of clip --lead, which lets an alternative take the place of an entry's first form.
import ./clipping { clip, will_do }
import ./draft { Draft, queried }
import ./entry { Outcome, add_clipped, clip_forms, finish, has_clipped }
import ./expansion { FullForm, expand, expand_kind }
import ./flag { Flag }
import ./kind { Kind, is_meant_as_fragment }
import ./symbols { Symbols }

// A form's place in its entry, counted from 1 as written.
pub type FormNumber = Int where it >= 1

const kept_order = "the entry kept its order, as a flagged fragment refers to its first form"

pub fn clip_entry(
  line: Str,
  lead: FormNumber,
  symbols: Symbols,
  show_stress: Bool = false,
) -> Outcome {
  (headword, forms) = entry.split(line)
  clip_with_lead(headword, forms, lead - 1, symbols, show_stress)
}

// Moves `forms[lead_at]` to the front, if there is such a form and it can lead.
fn clip_with_lead(
  headword: Str,
  forms: [Str],
  lead_at: Int,
  symbols: Symbols,
  show_stress: Bool,
) -> Outcome {
  // With no other form to lead, or a first form that's flagged, the entry is clipped as usual.
  spec usual = finish(headword, clip_forms(forms, symbols, show_stress))
  claim if lead_at <= 0 or lead_at >= forms.size or FullForm.read(forms[0], symbols) fails _ {
    result == usual
  }

  // Otherwise a lead that's refused is flagged where it stands.
  claim if 0 < lead_at < forms.size
      and FullForm.read(forms[0], symbols) returns former
      and as_first(former, forms[lead_at], symbols) fails flag {
    result == finish(headword, refuse_lead(former, forms, lead_at, flag, symbols, show_stress))
  }

  // One that isn't comes first, as a complete form, unless another fragment can't be expanded.
  claim if 0 < lead_at < forms.size
      and FullForm.read(forms[0], symbols) returns former
      and as_first(former, forms[lead_at], symbols) returns first {
    others = all_but(forms, lead_at)
    if any form in others {
      is_meant_as_fragment(form, symbols.marks) and expand(former, form, symbols) fails _
    } {
      result == Outcome { ..usual, remark: kept_order }
    } else {
      FullForm.read(first, symbols) returns full
        and result
          == finish(headword, reclip_forms(former, full, first, others, symbols, show_stress))
    }
  }

  if not (0 < lead_at < forms.size) {
    return finish(headword, clip_forms(forms, symbols, show_stress))
  }

  former = FullForm.read(forms[0], symbols) catch _ {
    return finish(headword, clip_forms(forms, symbols, show_stress))
  }

  first = as_first(former, forms[lead_at], symbols) catch flag {
    return finish(headword, refuse_lead(former, forms, lead_at, flag, symbols, show_stress))
  }

  others = all_but(forms, lead_at)
  if others.any(form => is_flagged_fragment(former, form, symbols)) {
    unmoved = finish(headword, clip_forms(forms, symbols, show_stress))
    return Outcome { ..unmoved, remark: kept_order }
  }

  full = FullForm.read(first, symbols) catch _ { panic("only a complete form leads") }
  finish(headword, reclip_forms(former, full, first, others, symbols, show_stress))
}

fn all_but(forms: [Str], at: Int) -> List<Str> {
  claim result == forms[..at] + forms[at + 1..]

  forms[..at] + forms[at + 1..]
}

// Returns `text` as it has to be written to take the place of `former`.
fn as_first(former: FullForm, text: Str, symbols: Symbols) -> Text {
  // It's refused for `clip`'s own reasons first, and then only as a fragment that gives several.
  claim if expand(former, text, symbols) fails reason { fails flag and flag == reason }
  claim if expand(former, text, symbols) returns spellings {
    if spellings == former.spellings(symbols) {
      fails :repeats_full_form
    } else if Kind.of_alternative(text, symbols.marks) is :complete(_) {
      succeeds and result == text
    } else if spellings.size == 1 {
      succeeds and result == spellings[0]
    } else {
      fails :cannot_lead
    }
  }

  claim if succeeds {
    expand(former, result, symbols) == expand(former, text, symbols)
  }

  kind = Kind.of_alternative(text, symbols.marks)
  intended = expand_kind(former, kind, symbols)
  if intended == former.spellings(symbols) { fail Flag.repeats_full_form }
  if kind is :complete(_) { return text }
  if intended.size > 1 { fail Flag.cannot_lead }
  check_reads_back(former, intended[0], symbols)
  intended[0]
}

// Flags the form that was asked to lead, and clips the others in their places.
fn refuse_lead(
  full: FullForm,
  forms: [Str],
  lead_at: Int,
  flag: Flag,
  symbols: Symbols,
  show_stress: Bool,
) -> Draft {
  require 0 < lead_at < forms.size
  claim result.forms.size == forms.size and result.forms[0] == forms[0]
  claim result.forms[lead_at] == queried(forms[lead_at]) and result.reports(forms[lead_at], flag)
  claim every at in 1..forms.size {
    at == lead_at or has_clipped(result, at, full, forms[at], symbols, show_stress)
  }

  var draft = Draft { forms: [forms[0]] }
  for form in forms[1..lead_at] { add_clipped(edit draft, full, form, symbols, show_stress) }
  draft.add_flagged(forms[lead_at], flag)
  for form in forms[lead_at + 1..] { add_clipped(edit draft, full, form, symbols, show_stress) }
  draft
}

// An editor mends such a fragment against the form that it follows, so `former` has to stay first.
fn is_flagged_fragment(former: FullForm, text: Str, symbols: Symbols) -> Bool {
  claim result
    == (is_meant_as_fragment(text, symbols.marks) and expand(former, text, symbols) fails _)

  if not is_meant_as_fragment(text, symbols.marks) { return false }
  _ = expand(former, text, symbols) catch _ { return true }
  false
}

// Puts `first`, which reads as `full`, in the place of `former`, which `others` were written for.
fn reclip_forms(
  former: FullForm,
  full: FullForm,
  first: Str,
  others: [Str],
  symbols: Symbols,
  show_stress: Bool,
) -> Draft {
  claim result.forms.size > 0 and result.forms[0] == first

  // Each of the others either has its pronunciations printed, or is queried and reported.
  claim every form in others {
    (if reclip(former, full, form, symbols, show_stress) returns pieces {
      every piece in pieces { any_expands_to(full, result.forms, piece.spellings, symbols) }
    })
      and if reclip(former, full, form, symbols, show_stress) fails flag {
        result.forms.has(queried(form)) and result.reports(form, flag)
      }
  }

  // Nothing is printed that none of the forms gave.
  claim every printed in result.forms {
    printed == first or any form in others {
      (reclip(former, full, form, symbols, show_stress) returns pieces
          and any piece in pieces { piece.text == printed })
        or (reclip(former, full, form, symbols, show_stress) fails _ and printed == queried(form))
    }
  }

  claim has_no_repeat(full, result.forms, symbols)

  var draft = Draft {}, given = Set<List<Text>>()
  draft.forms.push(first)
  for at, form in others {
    invariant has_no_repeat(full, draft.forms, symbols)
    invariant is_up_to_date(given, full, draft.forms, symbols)
    invariant every done in others[..at] {
      (if reclip(former, full, done, symbols, show_stress) returns pieces {
        every piece in pieces { given.has(piece.spellings) }
      })
        and if reclip(former, full, done, symbols, show_stress) fails flag {
          draft.forms.has(queried(done)) and draft.reports(done, flag)
        }
    }

    pieces = reclip(former, full, form, symbols, show_stress) catch flag {
      draft.add_flagged(form, flag)
      continue
    }

    add_alternatives(edit draft, pieces, edit given)
  }

  draft
}

// A form as it's printed, and the pronunciations that it gives after the new first form.
data Alternative { text: Text, spellings: List<Text> }

// Adds each piece unless its pronunciations are among those `given`, which then has them.
fn add_alternatives(edit draft: Draft, pieces: [Alternative], edit given: Set<List<Text>>) {
  claim draft.forms.starts_with(old draft.forms) and draft.flagged == old draft.flagged
  claim given.has_all(old given) and every piece in pieces { given.has(piece.spellings) }
  claim every form in draft.forms {
    (old draft.forms).has(form) or any piece in pieces { piece.text == form }
  }

  claim every full: FullForm {
    every symbols: Symbols {
      if has_no_repeat(full, old draft.forms, symbols)
          and is_up_to_date(old given, full, old draft.forms, symbols)
          and every piece in pieces { expands_to(full, piece.text, piece.spellings, symbols) } {
        has_no_repeat(full, draft.forms, symbols)
          and is_up_to_date(given, full, draft.forms, symbols)
      }
    }
  }

  for piece in pieces { draft.add_once(piece.text, piece.spellings, edit given) }
}

// Returns the alternatives that say after `full` what `text` said after `former`.
fn reclip(
  former: FullForm,
  full: FullForm,
  text: Str,
  symbols: Symbols,
  show_stress: Bool,
) -> List<Alternative> {
  // No pronunciation is made up, and none is lost.
  claim if succeeds {
    keep_pronunciations(full, result, expand(former, text, symbols), symbols)
  }

  // It refuses just what `expand` did, for the same reason, and a copy of the new first form.
  claim if expand(former, text, symbols) fails reason { fails flag and flag == reason }
  claim if expand(former, text, symbols) returns spellings {
    if spellings == full.spellings(symbols) { fails :repeats_full_form } else { succeeds }
  }

  kind = Kind.of_alternative(text, symbols.marks)
  intended = expand_kind(former, kind, symbols)
  if kind is :complete(_) {
    clipped = clip(full, text, symbols, show_stress)
    return [Alternative { text: clipped, spellings: intended }]
  }

  if intended == full.spellings(symbols) { fail Flag.repeats_full_form }

  // Parentheses are never added, so this is the only way for several to stay one alternative.
  if intended.size > 1 and will_do(full, text, intended, symbols, show_stress) {
    return [Alternative { text, spellings: intended }]
  }

  clip_each(full, intended, symbols, show_stress)
}

// Makes an alternative of each pronunciation, unless it's the same as `full`.
fn clip_each(
  full: FullForm,
  spellings: [Text],
  symbols: Symbols,
  show_stress: Bool,
) -> List<Alternative> {
  claim succeeds and keep_pronunciations(full, result, spellings, symbols)

  own = full.spellings(symbols)
  var pieces = List<Alternative>()
  for spelling in spellings {
    if own == [spelling] { continue }
    check_reads_back(full, spelling, symbols)
    text = clip(full, spelling, symbols, show_stress)
    pieces.push(Alternative { text, spellings: [spelling] })
  }

  pieces
}

// Spelling and reading aren't proved, and a slip in either would change a pronunciation unseen.
fn check_reads_back(full: FullForm, spelling: Str, symbols: Symbols) {
  claim expand(full, spelling, symbols) == [spelling]

  reread = expand(full, spelling, symbols) catch _ { panic("what expand writes can be read") }
  if reread != [spelling] { panic("what expand writes reads as itself") }
}

// Together the pieces give the intended pronunciations, apart from one that's the same as `full`.
spec fn keep_pronunciations(
  full: FullForm,
  pieces: [Alternative],
  intended: [Text],
  symbols: Symbols,
) -> Bool {
  (every piece in pieces {
    expands_to(full, piece.text, piece.spellings, symbols)
      and every spelling in piece.spellings { intended.has(spelling) }
  })
    and every spelling in intended {
      full.spellings(symbols) == [spelling] or any piece in pieces { piece.spellings.has(spelling) }
    }
}

spec fn expands_to(full: FullForm, text: Str, spellings: [Text], symbols: Symbols) -> Bool {
  expand(full, text, symbols) returns given and given == spellings
}

spec fn any_expands_to(full: FullForm, forms: [Text], spellings: [Text], symbols: Symbols) -> Bool {
  any form in forms { expands_to(full, form, spellings, symbols) }
}

// What the form at this position gives, if it's an alternative that isn't queried.
spec fn meaning_at(full: FullForm, forms: [Text], at: Int, symbols: Symbols) -> List<Text>? {
  if not (0 < at < forms.size) or forms[at].starts_with("[? ") { return none }
  if expand(full, forms[at], symbols) returns spellings { spellings } else { none }
}

// No two unflagged alternatives give the same pronunciations.
spec fn has_no_repeat(full: FullForm, forms: [Text], symbols: Symbols) -> Bool {
  every at in 1..forms.size {
    if meaning_at(full, forms, at, symbols) is some(spellings) {
      every earlier in 1..at { meaning_at(full, forms, earlier, symbols) != spellings }
    }
  }
}

// `given` has what each unflagged alternative gives, and nothing that no form does.
spec fn is_up_to_date(
  given: Set<List<Text>>,
  full: FullForm,
  forms: [Text],
  symbols: Symbols,
) -> Bool {
  (every spellings in given { any_expands_to(full, forms, spellings, symbols) })
    and every at in 1..forms.size {
      if meaning_at(full, forms, at, symbols) is some(spellings) { given.has(spellings) }
    }
}

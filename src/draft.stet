// Gathers what's printed for an entry, and what's reported about it.
import ./flag { Flag }

pub data Flagged { form: Text, flag: Flag }

pub data Draft { forms: List<Text> = [], flagged: List<Flagged> = [] }

// Without its first form, none of an entry's other forms can be checked.
pub fn Draft.all_queried(forms: [Str], take flag: Flag) -> Draft {
  Draft { forms: forms.map(form => queried(form)), flagged: [Flagged { form: forms[0], flag }] }
}

pub fn Draft.add_flagged(edit self, form: Str, take flag: Flag) {
  @forms.push(queried(form))
  @flagged.push(Flagged { form, flag })
}

// Adds `form` unless its meaning is among those that earlier forms have `given`.
pub fn Draft.add_once<M: Key + Copy + Owned>(edit self, form: Str, meaning: M, edit given: Set<M>) {
  if given.has(meaning) { return }
  given.add(meaning)
  @forms.push(form)
}

// No symbol contains a space, so this can't be taken for a pronunciation, whatever the table is.
pub fn queried(form: Str) -> Text { "[? {form}]" }

pub spec fn Draft.prints_all(self, spellings: [Text]) -> Bool {
  every spelling in spellings { @forms.has(spelling) }
}

pub spec fn Draft.reports(self, form: Str, flag: Flag) -> Bool {
  any flagged in @flagged { flagged.form == form and flagged.flag == flag }
}

pub spec fn Draft.queries_all(self, forms: [Str], flag: Flag) -> Bool {
  forms.size > 0
    and @reports(forms[0], flag)
    and @forms.size == forms.size
    and every at, form in forms { @forms[at] == "[? {form}]" }
}

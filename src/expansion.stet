// Turns a printed form into the complete pronunciations that it stands for.
import ./flag { Flag }
import ./form { Edges, FinalMark, Form }
import ./kind { Kind, read_first_form }
import ./pattern { Pattern }
import ./pronunciation { Pronunciation, Stress, Syllable, max_readings, spell }
import ./search { has_site }
import ./sites { Found, Query, Site }
import ./splice { Filling }
import ./symbols { Symbols }
import ./vowels

// An entry's first form, which its fragments refer to.
pub type FullForm {
  form: Form,
  readings: List<Pronunciation>,
  without_first_vowel: List<Size>,  // These are positions in `readings`.
}

pub fn FullForm.read(text: Str, symbols: Symbols) -> FullForm {
  form = read_first_form(text, symbols.marks)
  readings = pronunciation.of_form(form, symbols)
  without_first_vowel = vowels.readings_without_first(form, readings, symbols)
  FullForm { form, readings, without_first_vowel }
}

pub fn FullForm.spellings(self, symbols: Symbols) -> List<Text> { spell_all(@readings, symbols) }

pub fn FullForm.has_all(self, spellings: [Text], symbols: Symbols) -> Bool {
  claim result == every spelling in spellings { @spellings(symbols).has(spelling) }

  own = Set.of(@spellings(symbols))
  spellings.all(spelling => own.has(spelling))
}

// Returns the pronunciations that an alternative gives after `full`.
pub fn expand(full: FullForm, text: Str, symbols: Symbols) -> List<Text> {
  claim if succeeds { result.size > 0 }
  claim if Kind.of_alternative(text, symbols.marks) fails reason { fails flag and flag == reason }
  claim if Kind.of_alternative(text, symbols.marks) returns kind {
    (if expand_kind(full, kind, symbols) returns spellings { succeeds and result == spellings })
      and if expand_kind(full, kind, symbols) fails reason { fails flag and flag == reason }
  }

  expand_kind(full, Kind.of_alternative(text, symbols.marks), symbols)
}

pub fn expand_kind(full: FullForm, kind: Kind, symbols: Symbols) -> List<Text> {
  claim if succeeds { result.size > 0 }

  // No variant vanishes: a fragment that isn't flagged gives something that the first form lacks.
  claim if succeeds and kind is not :complete(_) {
    any spelling in result {
      every reading in full.readings { spelling != spell(reading, symbols) }
    }
  }

  // A complete form that can be read gives all of its readings. These are what `clip` has to keep.
  claim if kind is :complete(form) and pronunciation.of_form(form, symbols) returns all {
    succeeds and result == spell_all(all, symbols)
  }

  // A fragment gets just the pronunciations or the flag that the function for its kind gives.
  claim if kind is :run(form) {
    (if expand_run(full, form, symbols) returns spellings { succeeds and result == spellings })
      and if expand_run(full, form, symbols) fails reason { fails flag and flag == reason }
  }

  claim if kind is :pattern(given) {
    (if expand_pattern(full, given, symbols) returns spellings { succeeds and result == spellings })
      and if expand_pattern(full, given, symbols) fails reason { fails flag and flag == reason }
  }

  match kind {
    :complete(form) => spell_all(pronunciation.of_form(form, symbols), symbols)
    :run(form) => expand_run(full, form, symbols)
    :pattern(pattern) => expand_pattern(full, pattern, symbols)
  }
}

fn expand_pattern(full: FullForm, pattern: Pattern, symbols: Symbols) -> List<Text> {
  // It gives every reading with its new stresses, unless they're all the full form's own.
  spec applied = pattern.apply(full.readings, vowels.follow(full.form, full.readings, symbols))
  claim if applied fails reason { fails flag and flag == reason }
  claim if applied returns restressed {
    if full.has_all(spell_all(restressed, symbols), symbols) {
      fails :repeats_full_form
    } else {
      succeeds and result == spell_all(restressed, symbols)
    }
  }

  homes = vowels.follow(full.form, full.readings, symbols)
  full.spell_variant(pattern.apply(full.readings, homes), symbols)
}

fn expand_run(full: FullForm, form: Form, symbols: Symbols) -> List<Text> {
  // A run that can't be placed is flagged for that reason.
  spec placing = full.place(form, symbols)
  claim if placing fails reason { fails flag and flag == reason }

  // What's listed is what its places give when they're filled.
  claim if succeeds {
    result == spell_all(fill(full.readings, placing.found.replaced, placing.fillings), symbols)
  }

  // One whose places can be filled is only refused for too many pronunciations, an empty one, no
  // new one, or else for being only part of a syllable, or for a stray hyphen.
  claim if placing returns placed
      and fill(full.readings, placed.found.replaced, placed.fillings) returns filled {
    search = full.query(placed.fullest, form.edges, symbols).search()
    if filled.size > 65_536 or any syllables in filled { syllables.is_empty() } {
      fails
    } else if full.has_all(spell_all(filled, symbols), symbols) {
      fails :repeats_full_form
    } else if search.is_part_of_syllable() {
      fails :part_of_syllable
    } else if search.has_stray_hyphen(full.without_first_vowel) {
      fails :stray_hyphen
    } else {
      succeeds
    }
  }

  run = full.place(form, symbols)
  if run.found.replaced.size * run.fillings.size > max_readings { fail Flag.too_many_readings }
  expanded = fill(full.readings, run.found.replaced, run.fillings)
  if expanded.any(syllables => syllables.is_empty()) { fail Flag.no_sounds }
  spellings = full.spell_variant(expanded, symbols)

  // A form gets one flag. Those above are sure faults, while these two only suspect that the word
  // isn't the one that was meant, so they come last.
  query = full.query(run.fullest, form.edges, symbols)
  if query.is_part_of_syllable(run.found.cheapest) { fail Flag.part_of_syllable }
  if query.has_stray_hyphen(run.found.cost, full.without_first_vowel) { fail Flag.stray_hyphen }
  spellings
}

// Whether `text` is a fragment that prints every stress that it changes, in every reading.
pub fn shows_stress(full: FullForm, text: Str, symbols: Symbols) -> Bool {
  spec kind = Kind.of_alternative(text, symbols.marks)
  claim if succeeds and result and expand(full, text, symbols) returns spellings {
    not full.has_all(spellings, symbols)
  }

  claim if kind returns :pattern(_) { succeeds and result }
  claim if succeeds and kind returns :run(form) {
    result == full.place(form, symbols).keeps_unprinted(full.readings)
  }

  match Kind.of_alternative(text, symbols.marks) {
    :complete(_) => false
    :run(form) => full.place(form, symbols).keeps_unprinted(full.readings)
    :pattern(_) => true
  }
}

// A run, with its places in the full form and all that goes into each.
data PlacedRun { fullest: Pronunciation, found: Found, fillings: List<Filling> }

// A run is placed as it's printed, with its optional parts in, so its readings share one place.
fn FullForm.place(self, run: Form, symbols: Symbols) -> PlacedRun {
  claim if pronunciation.of_form(run, symbols) fails reason { fails flag and flag == reason }
  claim if pronunciation.of_form(run, symbols) returns all {
    (if @query(all[0], run.edges, symbols).find() fails reason { fails flag and flag == reason })
      and if @query(all[0], run.edges, symbols).find() returns places {
        succeeds
          and result.fullest == all[0]
          and result.found == places
          and result.fillings == fillings(all, run.edges.final_mark)
      }
  }

  var readings = pronunciation.of_form(run, symbols)
  found = @query(readings[0], run.edges, symbols).find()
  ways = fillings(readings, run.edges.final_mark)
  PlacedRun { fullest: readings.swap_remove(0), found, fillings: ways }
}

fn FullForm.query(self, fragment: [Syllable], edges: Edges, symbols: Symbols) -> Query {
  claim result.readings == @readings and result.fragment == fragment and result.edges == edges
  claim identical(result.symbols, symbols)

  Query { readings: @readings, fragment, edges, symbols }
}

fn PlacedRun.keeps_unprinted(self, full: [Pronunciation]) -> Bool {
  proved require every site in @found.replaced { has_site(full, site) }
  claim if succeeds {
    result == every site in @found.replaced {
      every filling in @fillings {
        filling.keeps_unprinted(full[site.reading], site.place) returns true
      }
    }
  }

  @found.replaced.all(
    site => @fillings.all(filling => filling.keeps_unprinted(full[site.reading], site.place))
  )
}

// Spells what a fragment gave, which has to include something new.
fn FullForm.spell_variant(self, expanded: [Pronunciation], symbols: Symbols) -> List<Text> {
  spellings = spell_all(expanded, symbols)
  if @has_all(spellings, symbols) { fail Flag.repeats_full_form }
  spellings
}

// Pairs each reading of a fragment's syllables with each reading of its final mark.
fn fillings(readings: [Pronunciation], final_mark: FinalMark?) -> List<Filling> {
  claim every filling: Filling {
    result.has(filling)
      == (readings.has(filling.syllables) and can_give(final_mark, filling.next_stress))
  }

  mark = final_mark else return readings.map(syllables => Filling { syllables })
  mark.readings()
    .flat_map(stress => readings.map(syllables => Filling { syllables, next_stress: stress }))
}

spec fn can_give(mark: FinalMark?, stress: Stress?) -> Bool {
  match stress {
    none => mark is none
    some(:primary) => mark?.stress == :primary
    some(:secondary) => mark?.stress == :secondary
    some(:unstressed) => mark?.is_optional == true
  }
}

// Puts each of a fragment's readings in each place.
fn fill(full: [Pronunciation], places: [Site], readings: [Filling]) -> List<Pronunciation> {
  proved require every site in places { has_site(full, site) }
  claim if succeeds {
    result.size == places.size * readings.size and every at, site in places {
      every which, fragment in readings {
        result[at * readings.size + which] == fragment.put_in(full[site.reading], site.place)
      }
    }
  }

  claim if every site in places {
    every fragment in readings { fragment.put_in(full[site.reading], site.place) returns _ }
  } {
    succeeds
  }

  var expanded = List<Pronunciation>()
  for site in places {
    expanded.append(readings.map(fragment => fragment.put_in(full[site.reading], site.place)))
  }

  expanded
}

// The order is fixed, longest first, so the same pronunciations always make the same list.
fn spell_all(pronunciations: [Pronunciation], symbols: Symbols) -> List<Text> {
  claim every syllables in pronunciations { result.has(spell(syllables, symbols)) }
  claim every spelling in result {
    any syllables in pronunciations { spelling == spell(syllables, symbols) }
  }

  var spellings = pronunciations.map(syllables => spell(syllables, symbols))
  spellings.sort_by(spelling => (-spelling.char_count(), spelling[..]))
  spellings.dedup()
  spellings
}

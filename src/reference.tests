// A slow, plain version of `expand` and `clip`, from README.md and NOTES.md. It shares no code with
// the program, so keep it that way. It's only given forms whose marks and symbols can be read.
import ./symbols { Symbols }

pub data Alphabet {
  vowels: List<Text>,
  consonants: List<Text>,
  syllabic: List<Text> = [],
  similar: List<(Text, Text)>,
  syllable_break: Text = ".",
}

// Returns the same table, for the program.
pub fn Alphabet.symbols(self) -> Symbols {
  lines: List<Text> = [
    "break {@syllable_break}",
    "vowels {@vowels.join(" ")}",
    "consonants {@consonants.join(" ")}",
    "syllabic {@syllabic.join(" ")}",
  ]
  Symbols.read((lines + @similar.map(((a, b)) => "similar {a} {b}")).join("\n"))
}

pub type Refusal =
  | no_room
  | tie
  | unclear_stress
  | no_primary
  | no_sounds
  | repeats
  | cannot_join
  | wrong_count
  | misfit
  | part_of_syllable
  | stray_hyphen

// A character, and where it was printed.
data Letter { text: Text, at: Int, is_optional: Bool }

data Syllable { mark: Text, sounds: List<Text>, letters: List<Letter> }

// A reading of the full form, split around the syllables that a fragment would replace.
pub data Split { before: List<Syllable>, inside: List<Syllable>, after: List<Syllable> }

fn is_mark(text: Str) -> Bool { text is "ˈ" | "ˌ" }

fn ways_to_say(letters: [Letter]) -> List<List<Letter>> {
  open = letters.find_where(letter => letter.text == "(") else return [copy letters]
  close = letters.find_where(letter => letter.text == ")") else panic("parentheses are matched")
  said = letters[open + 1..close].map(letter => Letter { ..letter, is_optional: true })
  unsaid: List<Letter> = if said.size == 1 and is_mark(said[0].text) {
    [Letter { ..said[0], text: "." }]
  } else {
    []
  }

  [said, unsaid].flat_map(part => ways_to_say(letters[..open] + part + letters[close + 1..]))
}

fn Alphabet.sounds(self, text: Str) -> List<Text> {
  if text.is_empty() { return [] }
  matches = (@vowels + @consonants + @syllabic).filter(symbol => text.starts_with(symbol))
  whole = matches.filter(
    symbol => text[symbol.size..].char_list().first() is not some('\u{300}'..='\u{36f}')
  )
  choices = if whole.is_empty() { matches } else { whole }
  longest = choices.max_by(symbol => symbol.size) else panic("every sound is in the table")
  [copy longest] + @sounds(text[longest.size..])
}

fn Alphabet.syllables(self, letters: [Letter]) -> List<Syllable> {
  if letters.is_empty() { return [] }
  mark = if is_mark(letters[0].text) { letters[0].text } else { "" }
  rest = if letters[0].text is "." | "-" | "ˈ" | "ˌ" { letters[1..] } else { letters }
  size = rest.find_where(letter => letter.text is "." | "-" | "ˈ" | "ˌ") else rest.size
  if size == 0 { return @syllables(rest) }
  sounds = @sounds(rest[..size].map(letter => letter.text).join(""))
  [Syllable { mark, sounds, letters: rest[..size] }] + @syllables(rest[size..])
}

// Works back from the end, and puts each stretch of plain consonants into the syllable after it.
fn Alphabet.joined(self, stretches: [Syllable]) -> List<Syllable> {
  first = stretches.first() else return []
  var rest = @joined(stretches[1..])
  if not first.sounds.all(sound => @consonants.has(sound)) { return [copy first] + rest }
  if first.mark != "" or rest.is_empty() { fail Refusal.cannot_join }
  rest[0].sounds = first.sounds + rest[0].sounds
  rest[0].letters = first.letters + rest[0].letters
  if @sounds(rest[0].sounds.join("")) != rest[0].sounds { fail Refusal.cannot_join }
  rest
}

// Returns the letters of each sound in `syllables` that's one of `wanted`.
fn letters_by_sound(syllables: [Syllable], wanted: [Text]) -> List<List<Letter>> {
  var rest = letters_of(syllables), found = List<List<Letter>>()
  for sound in sounds_of(syllables) {
    if wanted.has(sound) { found.push(rest[..sound.char_count()]) }
    rest.remove_range(0, sound.char_count())
  }

  found
}

// Some sound of `reading` has letters from the consonants of several syllables of `fullest`.
fn Alphabet.runs_together(self, reading: [Syllable], fullest: [Syllable]) -> Bool {
  consonants = @consonants + @syllabic
  owned = fullest.map(part => letters_by_sound([copy part], consonants).flat_map(all => copy all))
  letters_by_sound(reading, @vowels + consonants)
    .any(sound => owned.count(letters => letters.any(letter => sound.has(letter))) > 1)
}

// The first reading has every optional part.
fn Alphabet.readings(self, form: Str) -> List<List<Syllable>> {
  var letters = List<Letter>()
  for at, c in form.char_list() { letters.push(Letter { text: "{c}", at, is_optional: false }) }
  ways = ways_to_say(letters).map(way => @syllables(way))
  if @joined(ways[0]) != ways[0] { fail Refusal.cannot_join }
  if ways[1..].any(way => @runs_together(way, ways[0])) { fail Refusal.cannot_join }
  ways.map(way => @joined(way))
}

fn Alphabet.are_similar(self, a: Str, b: Str) -> Bool {
  @similar.any(pair => (pair.0 == a and pair.1 == b) or (pair.0 == b and pair.1 == a))
}

table Kind  | change: Int | drop: Int | add: Int {
  stress    | 1           | 1         | 1
  vowel     | 3           | 4         | 5
  consonant | 4           | 5         | 6
}

fn Alphabet.kind(self, item: Text) -> Kind {
  if is_mark(item) { :stress } else if @vowels.has(item) { :vowel } else { :consonant }
}

fn Alphabet.change_cost(self, a: Text, b: Text) -> Int? {
  if a == b { return 0 }
  if @are_similar(a, b) { return 2 }
  if @kind(a) == @kind(b) { @kind(a).change } else { none }
}

fn marks_and_sounds(syllables: [Syllable]) -> List<Text> {
  syllables.flat_map(syllable => [syllable.mark] + syllable.sounds).filter(item => item != "")
}

fn Alphabet.cost(self, replaced: [Syllable], fragment: [Syllable]) -> Int {
  (from, to) = (marks_and_sounds(replaced), marks_and_sounds(fragment))
  var costs = List.filled(from.size + 1, List.filled(to.size + 1, 0))
  for i in 0..=from.size {
    for j in 0..=to.size {
      var ways = List<Int>()
      if i > 0 { ways.push(costs[i - 1][j] + @kind(from[i - 1]).drop) }
      if j > 0 { ways.push(costs[i][j - 1] + @kind(to[j - 1]).add) }
      if i > 0 and j > 0 and @change_cost(from[i - 1], to[j - 1]) is some(change) {
        ways.push(costs[i - 1][j - 1] + change)
      }

      costs[i][j] = ways.min() else 0
    }
  }

  costs[from.size][to.size]
}

fn splits_of(reading: [Syllable]) -> List<Split> {
  var splits = List<Split>()
  for start in 0..reading.size {
    for end in start + 1..=reading.size {
      splits.push(Split {
        before: reading[..start],
        inside: reading[start..end],
        after: reading[end..],
      })
    }
  }

  splits
}

fn letters_of(syllables: [Syllable]) -> List<Letter> {
  syllables.flat_map(syllable => syllable.letters)
}

fn Split.reading(self) -> List<Syllable> { @before + @inside + @after }

// The letters that are always said are in the same parts of both.
fn Split.is_same_place(self, other: Split) -> Bool {
  [(@before, other.before), (@after, other.after)].all(((ours, theirs)) => {
    letters_of(ours).filter(letter => not letter.is_optional)
      == letters_of(theirs).filter(letter => not letter.is_optional)
  })
}

fn Split.leaves_out(self, syllables: [Syllable]) -> Bool {
  not letters_of(syllables).any(letter => letters_of(@reading()).has(letter))
}

fn Split.replaces_what_is_kept_by(self, other: Split) -> Bool {
  kept = letters_of(other.before + other.after)
  letters_of(@inside).any(letter => kept.has(letter))
}

// A hyphen may stand for nothing in a reading that leaves out all that it stands for in `longer`.
fn Split.follows(self, longer: Split) -> Bool {
  @is_same_place(longer)
    and (if @before.is_empty() { @leaves_out(longer.before) } else { longer.before.size > 0 })
    and (if @after.is_empty() { @leaves_out(longer.after) } else { longer.after.size > 0 })
}

// Returns the marks that a form's last one may give the next syllable, the printed one first.
fn final_marks(form: Str) -> List<Text> {
  for mark in ["ˈ", "ˌ"] {
    if form.trim_suffix("-").ends_with(mark) { return [mark] }
    if form.trim_suffix("-").ends_with("({mark})") { return [mark, ""] }
  }

  []
}

fn Alphabet.price(self, split: Split, fragment: [Syllable], marks: [Text]) -> Int {
  extra = if marks.size > 0 and marks[0] != split.after[0].mark { 5 } else { 0 }
  @cost(split.inside, fragment) + extra
}

// Returns the fragment's cheapest place in each reading that it goes into.
pub fn Alphabet.cheapest(self, full: Str, fragment: Str) -> List<Split> {
  fullest = @readings(fragment)[0]
  marks = final_marks(fragment)
  splits = @readings(full)
    .flat_map(reading => splits_of(reading))
    .filter(split => marks.is_empty() or split.after.size > 0)
  allowed = splits.filter(
    split => fragment.starts_with("-") == (split.before.size > 0)
      and (fragment.ends_with("-") or marks.size > 0) == (split.after.size > 0)
  )
  least = allowed.map(split => @price(split, fullest, marks)).min() else fail Refusal.no_room
  best = allowed.filter(split => @price(split, fullest, marks) == least)
  if best.any(split => not split.is_same_place(best[0])) { fail Refusal.tie }

  chosen = splits.filter(
    split => best.all(longer => split.follows(longer)) and @price(split, fullest, marks) == least
  )
  if chosen.any(a => chosen.any(b => a.replaces_what_is_kept_by(b))) { fail Refusal.tie }
  chosen
}

fn sounds_of(syllables: [Syllable]) -> List<Text> {
  syllables.flat_map(syllable => syllable.sounds)
}

// Returns the place with the syllable before it, if the fragment was shortened from both.
fn Alphabet.with_dropped(self, split: Split, fragment: [Syllable]) -> Split? {
  earlier = try split.before.last()
  (short, long) = (sounds_of(fragment), earlier.sounds + sounds_of(split.inside))
  first = split.inside[0].sounds[0]
  if earlier.mark != fragment[0].mark or first == short[0] or @are_similar(first, short[0]) {
    return none
  }

  for start in 1..long.size {
    for end in start + 1..long.size {
      if long[..start] + long[end..] != short { continue }
      before = split.before[..split.before.size - 1]
      return Split { before, inside: [copy earlier] + split.inside, after: split.after }
    }
  }

  none
}

fn Alphabet.replaced(self, full: Str, fragment: Str) -> List<Split> {
  fullest = @readings(fragment)[0]
  cheapest = @cheapest(full, fragment)
  with_room = cheapest
    .filter_map(split => @with_dropped(split, fullest))
    .filter(split => split.before.size > 0)
  cheapest.map(split => {
    longer = @with_dropped(split, fullest) else return copy split
    has_room = longer.before.size > 0 or with_room.any(other => longer.leaves_out(other.before))
    if has_room { longer } else { copy split }
  })
}

// The fragment has no vowel, and some place has no syllabic consonant, or has more consonants.
fn Alphabet.is_part_of_syllable(self, full: Str, fragment: Str) -> Bool {
  own = sounds_of(@readings(fragment)[0])
  not own.any(sound => @vowels.has(sound)) and not @cheapest(full, fragment).all(split => {
    consonants = sounds_of(split.inside).filter(sound => not @vowels.has(sound))
    consonants.any(sound => @syllabic.has(sound)) and consonants.size <= own.size
  })
}

// In a reading without the word's first vowel, the fragment would be cheaper at the very start.
fn Alphabet.has_stray_hyphen(self, full: Str, fragment: Str) -> Bool {
  readings = @readings(full)
  vowels = letters_by_sound(readings[0], @vowels)
  first_vowel = vowels.first() else return false
  short = readings.filter(reading => {
    said = reading.flat_map(syllable => @vowel_letters(syllable))
    not first_vowel.any(letter => said.has(letter))
  })

  if short.is_empty() { return false }
  (fullest, marks) = (@readings(fragment)[0], final_marks(fragment))
  least = @price(@cheapest(full, fragment)[0], fullest, marks)
  short
    .flat_map(reading => splits_of(reading))
    .any(
      split => split.before.is_empty()
        and (fragment.ends_with("-") or marks.size > 0) == (split.after.size > 0)
        and @price(split, fullest, marks) < least
    )
}

fn find_primary(syllables: [Syllable]) -> Size? {
  syllables.find_where(syllable => syllable.mark == "ˈ")
}

fn Split.filled(self, fragment: [Syllable]) -> List<Syllable> {
  var before = copy @before, inside = copy fragment, after = copy @after
  match (find_primary(@inside), find_primary(fragment)) {
    (none, some(_)) => {
      for edit syllable in before { syllable.mark = syllable.mark.replace("ˈ", "ˌ") }
      for edit syllable in after { syllable.mark = syllable.mark.replace("ˈ", "ˌ") }
    }
    (some(stressed), none) if find_primary(before + after) is none => {
      heir = if inside.size == 1 { 0 } else { stressed }
      if not [1, @inside.size].has(inside.size) or inside[heir].mark != "" {
        fail Refusal.unclear_stress
      }

      inside[heir].mark = "ˈ"
    }
    else => {}
  }

  before + inside + after
}

// Returns what the fragment gives for each way of reading its final mark, if it has one.
fn Split.filled_before(self, fragment: [Syllable], marks: [Text]) -> List<List<Syllable>> {
  if marks.is_empty() { return [@filled(fragment)] }
  next = @before.size + fragment.size
  marks.map(mark => {
    var word = if mark == "ˈ" { @before + fragment + @after } else { @filled(fragment) }
    if mark == "ˈ" and find_primary(@inside + @after[..1]) is none {
      for at in 0..word.size {
        if at < @before.size or at > next { word[at].mark = word[at].mark.replace("ˈ", "ˌ") }
      }
    }

    word[next].mark = mark
    if find_primary(word) is none and find_primary(@reading()) is not none {
      fail Refusal.no_primary
    }

    word
  })
}

// Joins syllables that are written with their stress marks.
pub fn Alphabet.join(self, syllables: [Text]) -> Text {
  syllables.join(@syllable_break).replace(".ˈ", "ˈ").replace(".ˌ", "ˌ")
}

// Returns the mark before each hyphen, if `form` is a stress pattern.
fn pattern_marks(form: Str) -> List<Text>? {
  marks = (try form.strip_suffix("-")).split('-').map(mark => copy mark)
  if marks.all(mark => mark == "" or is_mark(mark)) { marks } else { none }
}

fn Alphabet.vowel_letters(self, syllable: Syllable) -> List<Letter> {
  letters_by_sound([copy syllable], @vowels).flat_map(letters => copy letters)
}

// Each syllable takes the marks of the vowels that it has, and none may be left over.
fn Alphabet.restressed(self, full: Str, marks: [Text]) -> List<List<Syllable>> {
  var readings = @readings(full)
  vowels = readings[0].map(syllable => @vowel_letters(syllable))
  if marks.size != vowels.size { fail Refusal.wrong_count }
  if not marks.has("ˈ") { fail Refusal.no_primary }
  for edit reading in readings {
    for edit syllable in reading {
      own = @vowel_letters(syllable)
      syllable.mark = ""
      for at, vowel in vowels {
        if vowel.any(letter => own.has(letter)) { syllable.mark.add(marks[at]) }
      }
    }

    if reading.count(part => part.mark != "") != marks.count(mark => mark != "") {
      fail Refusal.misfit
    }
  }

  readings
}

fn is_fragment(form: Str) -> Bool {
  form.starts_with("-") or form.ends_with("-") or final_marks(form).size > 0
}

// `form` may be a fragment or a complete form.
pub fn Alphabet.expand(self, full: Str, form: Str) -> List<Text> {
  var words = @readings(form)
  if pattern_marks(form) is some(marks) {
    words = @restressed(full, marks)
  } else if is_fragment(form) {
    words = @replaced(full, form)
      .flat_map(split => words.flat_map(reading => split.filled_before(reading, final_marks(form))))
  }

  if words.any(word => word.is_empty()) { fail Refusal.no_sounds }
  spellings = words.map(word => @join(word.map(part => part.mark + part.sounds.join(""))))
  if is_fragment(form) and Set.of(@expand(full, full)).has_all(Set.of(spellings)) {
    fail Refusal.repeats
  }

  if is_fragment(form) and pattern_marks(form) is none {
    if @is_part_of_syllable(full, form) { fail Refusal.part_of_syllable }
    if @has_stray_hyphen(full, form) { fail Refusal.stray_hyphen }
  }

  Set.of(spellings).keys().sorted().sorted_by(spelling => -spelling.char_count())
}

fn without_parentheses(text: Str) -> Text { text.replace("(", "").replace(")", "") }

// Returns every part of `form` that holds whole syllables, with its hyphens, from left to right.
// With `show_stress`, those that end in the next stress mark come after them.
fn Alphabet.runs(self, form: Str, show_stress: Bool) -> List<Text> {
  chars = form.char_list().map(c => "{c}")
  syllables = @readings(form).flat_map(reading => copy reading)
  points = List.filled_by(chars.size + 1, at => at).filter(at => {
    before = chars[..at].join("")
    before.count("(") == before.count(")")
      and not ["ˈ", "ˌ"].any(mark => without_parentheses(before).ends_with(mark))
      and syllables.all(
        part => part.letters.all(l => l.at < at) or part.letters.all(l => l.at >= at)
      )
  })

  var runs = List<Text>(), marked = List<Text>()
  for start in points {
    for end in points.filter(point => point > start) {
      run = chars[start..end].join("")
      said = without_parentheses(run)
      if said.starts_with(@syllable_break) or run.ends_with(@syllable_break) { continue }
      before = if start > 0 { "-" } else { "" }
      after = if end < chars.size { "-" } else { "" }
      if not said.ends_with(@syllable_break) { runs.push("{before}{run}{after}") }
      for mark in ["ˈ", "ˌ", "(ˈ)", "(ˌ)"] {
        for kept in ["{mark}", "{@syllable_break}{mark}"] {
          if not chars[end..].join("").starts_with(kept) { continue }
          marked.push("{before}{run}{kept}" + if @syllable_break == "." { "-" } else { "" })
        }
      }
    }
  }

  if show_stress { runs + marked } else { runs }
}

// In some reading, the fragment moves a primary stress away from a syllable that it doesn't print.
fn Alphabet.hides_demotion(self, full: Str, fragment: Str) -> Bool {
  marks = final_marks(fragment)
  fragment.contains("ˈ")
    and pattern_marks(fragment) is none
    and @replaced(full, fragment).any(split => {
      marked = split.after.first_items(min(marks.size, 1))
      moves = (find_primary(@readings(fragment)[0]) is not none and marks != ["ˈ"])
        or find_primary(marked) is none
      moves
        and find_primary(split.inside) is none
        and find_primary(split.before + split.after[marked.size..]) is not none
    })
}

// `form` has to be complete. The sort is stable, so it wins a tie, and then the earlier run does.
pub fn Alphabet.clip(self, full: Str, form: Str, show_stress: Bool) -> Text {
  intended = @expand(full, form)
  var runs = [copy form] + @runs(form, show_stress)
  if show_stress {
    runs.push(@readings(form)[0].map(part => "{part.mark}-").join(""))
  }

  for run in runs.sorted_by(run => run.char_count()) {
    expanded = @expand(full, run) catch _ { continue }
    if expanded != intended { continue }
    if run == form or not show_stress or not @hides_demotion(full, run) { return run }
  }

  panic("the complete form expands to itself")
}

// Returns what's printed after `full` for a form that was written after `former`.
fn Alphabet.printed(self, former: Str, full: Str, form: Str, show_stress: Bool) -> Text {
  words = @expand(former, form) catch _ { return "[? {form}]" }
  if words == @expand(full, full) { return "[? {form}]" }
  if not is_fragment(form) { return @clip(full, form, show_stress) }
  if former == full { return form }

  words_now = @expand(full, form) catch _ { List<Text>() }
  if words.size > 1 and words_now == words and not (show_stress and @hides_demotion(full, form)) {
    return form
  }

  words
    .filter(word => @expand(full, full) != [word])
    .map(word => @clip(full, word, show_stress))
    .join(", ")
}

// Returns the line that `clip --lead` prints. The first form has to be one that isn't flagged.
pub fn Alphabet.lead(self, entry: [Text], number: Int, show_stress: Bool) -> Text {
  var usual = entry.map(form => @printed(entry[0], entry[0], form, show_stress))
  usual[0] = entry[0]
  at = number - 1
  if at == 0 or at >= entry.size or usual[at].starts_with("[?") { return usual.join(", ") }

  var others = copy entry
  var first = others.remove(at)
  if is_fragment(first) {
    words = @expand(entry[0], first)
    if words.size > 1 {
      usual[at] = "[? {first}]"
      return usual.join(", ")
    }

    first = words[0]
  }

  for form in others.filter(other => is_fragment(other)) {
    _ = @expand(entry[0], form) catch _ { return usual.join(", ") }
  }

  rest = others.map(form => @printed(entry[0], first, form, show_stress)).join(", ")
  var line = copy first, given = List<List<Text>>()
  for form in rest.split_text(", ") {
    if not form.starts_with("[?") {
      words = @expand(first, form)
      if given.has(words) { continue }
      given.push(words)
    }

    line.add(", {form}")
  }

  line
}

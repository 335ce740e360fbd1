// Compares the program with the plain version in reference.tests, in tables with either break.
import ./clipping { clip }
import ./entry
import ./expansion { FullForm }
import ./flag { Flag }
import ./leading
import ./reference { Alphabet, Refusal }
import ./symbols { Symbols }
import ./words { RichMark, RichPart, RichShape, Word, joined, variant_of, without_spare_dots }

// There are few sounds, so that places often cost the same. Some symbols start others.
const dotted = Alphabet {
  vowels: ["a", "ai", "i"],
  consonants: ["t", "ts", "s", "k", "j"],
  syllabic: ["n"],
  similar: [("t", "ts"), ("a", "ai"), ("i", "j")],
}

const hyphenated = Alphabet { ..dotted, syllable_break: "-" }
const dotted_symbols = dotted.symbols()
const hyphenated_symbols = hyphenated.symbols()

type Style = dots | hyphens

fn Style.alphabet(self) -> read Alphabet {
  if self is :dots { dotted } else { hyphenated }
}

fn Style.symbols(self) -> read Symbols {
  if self is :dots { dotted_symbols } else { hyphenated_symbols }
}

// Takes a form that has a dot between all of its syllables.
fn Style.written(self, form: Str) -> Text {
  if self is :hyphens { return form.replace(".", "-") }
  without_spare_dots(form)
}

table Edges | before: Str | after: Str {
  front     | "-"         | ""
  back      | ""          | "-"
  both      | "-"         | "-"
  primary   | "-"         | "ˈ-"
  secondary | ""          | ".ˌ"
  optional  | ""          | ".(ˈ)"
}

fn refusal_for(flag: Flag) -> Refusal {
  match flag {
    :no_room => :no_room
    :ambiguous(_, _) => :tie
    :unclear_stress => :unclear_stress
    :no_primary => :no_primary
    :wrong_count(_) => :wrong_count
    :stress_without_vowel | :stresses_merge => :misfit
    :no_sounds => :no_sounds
    :repeats_full_form => :repeats
    :part_of_syllable => :part_of_syllable
    :stray_hyphen => :stray_hyphen
    :no_vowel(_) | :misread_when_joined(_) => :cannot_join
    else => panic("every form can be read, but one {flag.message()}")
  }
}

type Answer = words(List<Text>) | refused(Refusal)

fn expected(style: Style, full: Str, form: Str) -> Answer {
  :words(style.alphabet().expand(full, form) catch refusal { return :refused(refusal) })
}

fn actual(style: Style, full: Str, form: Str) -> Answer {
  symbols = style.symbols()
  words = expansion.expand(FullForm.read(full, symbols), form, symbols) catch flag {
    return :refused(refusal_for(flag))
  }

  :words(words)
}

// The forms are compared too, so that a failure shows them.
fn check_expansion(style: Style, word: Str, fragment: Str) {
  (full, form) = (style.written(word), style.written(fragment))
  expect (full, form, actual(style, full, form)) == (full, form, expected(style, full, form))
}

test "a fragment expands as in the plain version" (
  style: Style,
  word: Word<RichPart, 1, 4>,
  fragment: Word<RichPart, 1, 2>,
) {
  for edges in Edges.all {
    check_expansion(style, joined(word), "{edges.before}{joined(fragment)}{edges.after}")
  }
}

test "expand matches the plain version for every choice of stress marks, optional or not" {
  marks = RichMark.all.map(mark => mark.spelling)
  word = "{each(marks)}ta.{each(marks)}ki.{each(marks)}ta"
  style = each(Style.all)
  for mark in marks {
    for fragment in ["{mark}tai-", "-{mark}ka-", "-{mark}ka.tai", "-{mark}ka", "{mark}tai.ˌki-"] {
      check_expansion(style, word, fragment)
    }
  }
}

test "expand matches the plain version for every final mark after every choice of stress marks" {
  marks = RichMark.all.map(mark => mark.spelling)
  word = "{each(marks)}ta.{each(marks)}i.{each(marks)}ta"
  for mark in marks {
    for last in marks[1..] {
      check_expansion(:hyphens, word, "{mark}tai.{last}")
      check_expansion(:dots, word, "-{mark}ka{last}-")
    }
  }
}

test "expand matches the plain version for a fragment cut from one of the word's own readings" (
  style: Style,
  word: Word<RichPart, 1, 4>,
  which: u8,
) {
  set_time_limit(120s)
  readings = hyphenated.expand("", Style.hyphens.written(joined(word)))
  syllables = readings[Int(which) % readings.size].split('-').list()
  for start in 0..syllables.size {
    for end in start + 1..=syllables.size {
      before = if start > 0 { "-" } else { "" }
      after = if end < syllables.size { "-" } else { "" }
      check_expansion(style, joined(word), "{before}{syllables[start..end].join(".")}{after}")
    }
  }
}

// Such syllables may be all that a hyphen stands for.
fn with_optional_edges(front: [Text], middle: Str, back: [Text]) -> Text {
  front.map(syllable => "({syllable}.)").join("")
    + middle
    + back.map(syllable => "(.{syllable})").join("")
}

fn without_parentheses(parts: [RichPart]) -> List<Text> {
  parts.map(part => joined([part]).replace("(", "").replace(")", ""))
}

test "expand matches the plain version in a word that starts or ends with optional syllables" (
  style: Style,
  front: Word<RichPart, 0, 2>,
  middle: Word<RichPart, 1, 2>,
  back: Word<RichPart, 0, 2>,
  fragment: RichPart,
) {
  set_time_limit(120s)
  word = with_optional_edges(without_parentheses(front), joined(middle), without_parentheses(back))
  for edges in Edges.all {
    check_expansion(style, word, "{edges.before}{joined([fragment])}{edges.after}")
  }
}

test "expand matches the plain version for every short word with up to three optional syllables" {
  (before, after) = each((1, 0), (0, 1), (1, 1), (2, 0), (0, 2), (2, 1), (1, 2), (3, 0), (0, 3))
  var optional = List<Text>()
  for _ in 0..before + after { optional.push(each("ta", "ka", "i")) }
  word = with_optional_edges(optional[..before], each("ja", "ˈjan"), optional[before..])
  for fragment in ["sa", "kan", "ka.i", "ta.ja", "sa.sa"] {
    for edges in Edges.all {
      check_expansion(:dots, word, "{edges.before}{fragment}{edges.after}")
    }
  }
}

// Returns every way to put `count` pairs of parentheses in `word`, which has to be ASCII.
fn with_parentheses(word: Str, count: Int) -> List<Text> {
  if count == 0 { return [word] }
  var forms = List<Text>()
  for start in 0..word.size {
    for end in start + 1..=word.size {
      for rest in with_parentheses(word[end..], count - 1) {
        forms.push("{word[..start]}({word[start..end]}){rest}")
      }
    }
  }

  forms
}

test "expand matches the plain version wherever two pairs of parentheses are put" {
  word = each("a.i.jan", "an.i.an", "ta.ka.i")
  fragment = each("sa", "i.an", "ki")
  for full in with_parentheses(word, 2) {
    // The plain version is only for forms that can be read.
    _ = FullForm.read(full, dotted_symbols) catch _ { continue }
    for edges in Edges.all {
      check_expansion(:dots, full, "{edges.before}{fragment}{edges.after}")
    }
  }
}

test "expand matches the plain version for short rows of stretches that may lose their vowels" {
  var stretches = List<Text>()
  for _ in 0..each(1..=4) {
    stretches.push(each("t(a)", "s(a)", "(ˈ)k(a)", "n(a)", "(a)", "k", "ˌsi", "ja"))
  }

  for form in [stretches.join("."), "-{stretches.join(".")}-"] {
    for style in Style.all { check_expansion(style, "ki.ˈta.sa.jan", form) }
  }
}

test "expand matches the plain version wherever parentheses let the sounds of two syllables meet" {
  word = each("at.i.sa", "ta.is.ta", "ta.i.tsn")
  for form in with_parentheses(word, 1) + with_parentheses(word, 2) {
    _ = FullForm.read(form, dotted_symbols) catch flag {
      if flag is not :misread_when_joined(_) { continue }
    }

    check_expansion(:dots, "ki", form)
  }
}

test "expand matches the plain version for fragments that have no vowel, or only an optional one" {
  syllables = ["an", "ta", "n", "kan", "(k)an", "ka(n)", "t(a)n", "(an)", "skin"]
  word = "ˈki.{each(syllables)}.{each(syllables)}"
  for fragment in ["n", "ˈn", "tn", "(t)n", "(a)n", "(n)", "kjn", "n.n"] {
    for edges in Edges.all {
      check_expansion(:dots, word, "{edges.before}{fragment}{edges.after}")
    }
  }
}

test "expand matches the plain version for every way to print a first vowel that may be left out" {
  start = each(
    "k(a.)",
    "k(a).",
    "(a.)",
    "(ka.)",
    "(k)a.",
    "k(a)i.",
    "k(a)(i).",
    "n(a).",
    "n.k(a.)",
    "k(a).t(a).",
    "ka.t(a).",
  )
  word = start + each("ˈji", "ˈji.ta", "ji(.ta)", "ji.ˈta")
  for fragment in ["ˈkja", "kjai", "ˈja", "ktja", "n.kja", "n.ˈja", "(k)ja", "ki.ˈja", "kjn"] {
    for edges in Edges.all {
      check_expansion(:dots, word, "{edges.before}{fragment}{edges.after}")
    }
  }
}

const dental = Alphabet { ..dotted, consonants: ["t", "s", "ts", "t̪", "s̪", "st̪", "t̪s", "j"] }
const dental_symbols = dental.symbols()

test "expand matches the plain version for every short row of symbols that may have diacritics" {
  row = each(dental.consonants) + each(dental.consonants) + each(dental.consonants)
  (full, form) = ("ˈa.{row}a.i", "-{row}i-")
  expect expansion.expand(FullForm.read(full, dental_symbols), form, dental_symbols)
    == dental.expand(full, form)
}

fn patterns(size: Int) -> List<Text> {
  if size == 0 { return [""] }
  patterns(size - 1).flat_map(rest => ["-{rest}", "ˈ-{rest}", "ˌ-{rest}"])
}

test "a stress pattern expands as in the plain version" (
  style: Style,
  word: Word<RichPart, 1, 4>,
  first: u8,
  second: u8,
) {
  size = joined(word).count(".") + 1
  var hyphens = List<Text>.filled(size, "-")
  hyphens[Int(second) % size] = "ˌ-"
  hyphens[Int(first) % size] = "ˈ-"
  check_expansion(style, joined(word), hyphens.join(""))
}

test "every pattern expands as in the plain version, wherever two pairs of parentheses are put" {
  for full in with_parentheses(each("a.i.jan", "ta.ka.i", "a.a.i"), 2) {
    _ = FullForm.read(full, dotted_symbols) catch _ { continue }
    for pattern in patterns(3) + ["ˈ--", "ˈ----"] { check_expansion(:dots, full, pattern) }
  }
}

fn check_clipping(style: Style, word: Str, variant: Str) {
  for show_stress in [false, true] { check_clipping_with(style, word, variant, show_stress) }
}

fn check_clipping_with(style: Style, word: Str, variant: Str, show_stress: Bool) {
  (full, form) = (style.written(word), style.written(variant))
  (alphabet, symbols) = (style.alphabet(), style.symbols())
  intended = alphabet.expand(full, form) catch refusal {
    expect clip(FullForm.read(full, symbols), form, symbols, show_stress) fails flag
      and refusal_for(flag) == refusal
    return
  }

  if intended == alphabet.expand(full, full) {
    expect clip(FullForm.read(full, symbols), form, symbols, show_stress) fails :repeats_full_form
    return
  }

  clipped = clip(FullForm.read(full, symbols), form, symbols, show_stress)
  expect (full, form, clipped) == (full, form, alphabet.clip(full, form, show_stress))
}

test "a variant is clipped as in the plain version" (
  style: Style,
  word: Word<RichPart, 1, 4>,
  at: u8,
  count: u8,
  change: Word<RichPart, 0, 2>,
) {
  set_time_limit(120s)
  variant = variant_of(word, at, count, change)
  if not variant.is_empty() { check_clipping(style, joined(word), joined(variant)) }
}

test "clip matches the plain version for every change to one stress mark, optional or not" {
  (style, first, second) =
    (each(Style.all), each(RichMark.all).spelling, each(RichMark.all).spelling)
  check_clipping(style, "{first}ta.ˈki.tsa", "{second}ta.ˈki.tsa")
  check_clipping(style, "ˈta.{first}ki.tsa", "ˈta.{second}ki.tsa")
  check_clipping(style, "ˈta.ki.{first}tsa", "ˈta.ki.{second}tsa")
  check_clipping(style, "ˈta.ki.{first}tsa", "ˈta.kai.{second}tsa")
}

test "clip matches the plain version for a variant with new stresses, and perhaps a new syllable" (
  style: Style,
  word: Word<RichPart, 1, 4>,
  marks: [RichMark; 4],
  at: u8,
  shape: RichShape?,
) {
  set_time_limit(120s)
  var variant: List<RichPart> = copy word
  for which in 0..word.size { variant[which].mark = marks[which] }
  if shape is some(changed) { variant[Int(at) % word.size].shape = changed }
  check_clipping(style, joined(word), joined(variant))
}

test "clip matches the plain version wherever the primary stress moves" {
  (style, from, to) = (each(Style.all), each(0..3), each(0..3))
  var word = [RichShape.long, RichShape.bare, RichShape.glide].map(shape => RichPart {
    mark: :unstressed,
    shape,
  })

  var variant = copy word
  word[from].mark = each(RichMark.primary, RichMark.optional_primary)
  variant[from].mark = each(RichMark.unstressed, RichMark.secondary, RichMark.optional_secondary)
  variant[to].mark = :primary
  variant[each(0..3)].shape = :long
  check_clipping(style, joined(word), joined(variant))
}

test "clip matches the plain version for every way to print an optional syllable" {
  style = each(Style.all)
  forms = [
    "ta.(ki.)jan", "ta(.ki).jan", "ta.(ki).jan", "(ta.)ki.jan", "ta.ki(.jan)", "(ta.)(ki.)jan",
  ]
  word = each(forms)
  for variant in forms {
    for (from, to) in [("ta", "tsa"), ("ki", "kai"), ("jan", "ja")] {
      check_clipping(style, "{word}.sa", "{variant.replace(from, to)}.sa")
      check_clipping(style, word, variant.replace(from, to))
    }
  }
}

test "clip matches the plain version for every way to print a vowel that a consonant can lose" {
  style = each(Style.all)
  forms = [
    "ta.k(a).ji", "ta.k(a.)ˌji", "ta.(k)(a).ji", "t(a).k(a).ˈji", "ta.k(a).(i).ji", "ta.ka.ji",
  ]
  word = each(forms)
  for variant in forms {
    for (from, to) in [("t", "ts"), ("k(a", "k(i"), ("k", "s"), ("ji", "jai")] {
      check_clipping(style, "{word}.sa", "{variant.replace(from, to)}.sa")
      check_clipping(style, word, variant.replace(from, to))
    }
  }
}

// An alternative that changes one part of a word, or just moves the stress to it.
data Variant { at: u8, part: RichPart, printing: Printing }

type Printing = complete | fragment | with_final_mark | pattern
type Variants = List<Variant> where 1 <= it.size <= 3

fn Variant.text(self, word: [RichPart]) -> Text {
  at = Int(@at) % word.size
  start = (if at > 0 { "-" } else { "" }) + joined([@part])
  match @printing {
    :complete => joined(word[..at] + [@part] + word[at + 1..])
    :fragment => if at + 1 < word.size { "{start}-" } else { start }
    :with_final_mark => "{start}.ˌ"
    :pattern => "-".repeat(at) + "ˈ-" + "-".repeat(joined(word).count(".") - at)
  }
}

// Tries each form as the lead, and one more than there are.
fn check_leading(style: Style, dotted_forms: [Text], show_stress: Bool) {
  forms = dotted_forms.map(form => style.written(form))
  line = forms.join(", ")
  for lead in 1..=forms.size + 1 {
    outcome = leading.clip_entry(line, lead, style.symbols(), show_stress)
    expect (line, lead, outcome.line)
      == (line, lead, style.alphabet().lead(forms, lead, show_stress))
    expect outcome.flagged.size == outcome.line.count("[?")
    if not outcome.flagged.any(one => one.flag is :cannot_lead) {
      expect pronunciations(style, outcome.line) == pronunciations(style, line)
    }

    printed = outcome.line.split_text(", ").filter(form => not form.starts_with("[?"))
    if printed[0] != forms[0] {
      given = printed.map(form => actual(style, printed[0], form))
      for at, words in given {
        expect (outcome.line, given.find(words)) == (outcome.line, some(at))
      }
    }
  }
}

fn pronunciations(style: Style, line: Str) -> Set<Text> {
  expanded = entry.expand(line, style.symbols()).line
  Set.of(
    expanded.split_text(", ").map(form => copy form).filter(form => not form.starts_with("[?"))
  )
}

test "an entry is reordered as in the plain version, and keeps its pronunciations" (
  style: Style,
  word: Word<RichPart, 1, 3>,
  variants: Variants,
  show_stress: Bool,
) {
  set_time_limit(120s)
  check_leading(style, [joined(word)] + variants.map(variant => variant.text(word)), show_stress)
}

test "--lead matches the plain version for every pair of some alternatives that overlap" {
  set_time_limit(120s)
  forms: List<Text> = [
    "ˈta.ki.jan", "ˈta.ki.(ˌ)jan", "ta.ki.ˈja(n)", "ˈtsa.ki.jan", "ˈtsa.ki.(ˌ)jan", "ˈtsa-",
    "ˈt(s)a-", "-kai-", "-ki.ˈ", "--ˈ-", "-ki-",
  ]
  check_leading(each(Style.all), [each(forms[..3]), each(forms), each(forms)], each(false, true))
}

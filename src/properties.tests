// Checks whole entries against the rules, on generated words. The words are built from lists of
// syllables, so these tests know where the syllables are without asking the program.
import ./draft { Flagged }
import ./entry
import ./expansion { FullForm }
import ./leading
import ./symbols { Symbols }
import ./words { SimplePart, SimpleShape, Word, variant_of, written }

// There are few sounds, so that syllables often resemble each other. Some symbols start others.
const sound_table = "vowels a ai i\nconsonants t ts s\nsyllabic n\nsimilar t ts"
const sounds = Symbols.read(sound_table)
const hyphenated_sounds = Symbols.read("break -\n{sound_table}")

// Returns every run of whole syllables, with its hyphens. The complete form comes first.
fn pieces_of(parts: [SimplePart]) -> List<Text> {
  var pieces: List<Text> = [written(parts)]
  for start in 0..parts.size {
    for end in start + 1..=parts.size {
      before = if start > 0 { "-" } else { "" }
      after = if end < parts.size { "-" } else { "" }
      pieces.push("{before}{written(parts[start..end])}{after}")
    }
  }

  pieces
}

fn check_clipping(word: [SimplePart], variant: [SimplePart]) {
  full = written(word)
  line = "{full}, {written(variant)}"
  clipped = entry.clip(line, sounds)
  if variant.is_empty() or variant == word {
    expect clipped.line == "{full}, [? {written(variant)}]" and clipped.flagged.size == 1
    return
  }

  intended = entry.expand(line, sounds)
  placeable =
    pieces_of(variant).filter(piece => entry.expand("{full}, {piece}", sounds) == intended)
  shortest = placeable.min_by(piece => piece.char_count()) else panic("the complete form is one")
  expect clipped == entry.Outcome { line: "{full}, {shortest}", flagged: [] }
}

test "clipping gives the shortest run of whole syllables that expands back" (
  word: Word<SimplePart, 1, 6>,
  at: u8,
  count: u8,
  change: Word<SimplePart, 0, 2>,
) {
  check_clipping(word, variant_of(word, at, count, change))
}

test "clipping gives the shortest run for every change to one syllable of a repetitive word" {
  shapes = [SimpleShape.short, SimpleShape.long, SimpleShape.affricate]
  var word = List<SimplePart>()
  for _ in 0..5 {
    word.push(SimplePart { mark: :unstressed, shape: each(shapes) })
  }

  var variant = copy word
  variant[each(0..5)].shape = each(shapes)
  check_clipping(word, variant)
}

test "clipping gives the shortest run for every way to make one syllable of two" {
  shapes = [SimpleShape.bare, each(SimpleShape.all), each(SimpleShape.all)]
  word = shapes.map(shape => SimplePart { mark: :unstressed, shape })
  check_clipping(word, [word[0], SimplePart { mark: :unstressed, shape: each(SimpleShape.all) }])
}

test "a fragment like a syllable that occurs twice is flagged" (
  first: SimplePart,
  twice: SimplePart,
  last: SimplePart,
) {
  outcome = entry.expand("{written([first, twice, twice, last])}, -{written([twice])}-", sounds)
  expect outcome.flagged is [Flagged { flag: :ambiguous(_, _), .. }]
}

// Returns each way of saying the word, as syllables with no stress marks.
fn plain_readings(parts: [SimplePart]) -> List<List<Text>> {
  var readings: List<List<Text>> = [List<Text>()]
  for part in parts {
    choices: List<List<Text>> = match part.shape {
      :optional_sound => [["tsi"], ["ti"]]
      :optional_syllable => [["ta", "ni"], ["tni"]]
      else => [[part.shape.text()]]
    }

    readings = readings.flat_map(reading => choices.map(choice => reading + choice))
  }

  readings
}

test "an ending keeps the start of the word, its own sounds and a primary stress" (
  word: Word<SimplePart, 1, 6>,
  ending: SimplePart,
) {
  full = FullForm.read(written(word), sounds)
  spellings = expansion.expand(full, "-{written([ending])}", sounds) catch flag {
    if flag is :repeats_full_form {
      for added in plain_readings([ending]) {
        expect plain_readings(word).any(reading => reading.last_items(added.size) == added)
      }
    } else if flag is :part_of_syllable {
      expect ending.shape is :syllabic
    } else if flag is :stray_hyphen {
      expect word.first_where(part => part.shape is not :syllabic)?.shape == :optional_syllable
    } else {
      expect flag is :ambiguous(_, _) | :no_room | :unclear_stress
    }

    return
  }

  var possible = Set<Text>()
  for reading in plain_readings(word) {
    for kept in 1..reading.size {
      for added in plain_readings([ending]) { possible.add((reading[..kept] + added).join(".")) }
    }
  }

  expect not spellings.is_empty()
  for spelling in spellings {
    expect possible.has(spelling.replace("ˈ", ".").replace("ˌ", ".").trim_prefix("."))
    if written(word).count("ˈ") == 1 { expect spelling.count("ˈ") == 1 }
  }
}

fn consonant_count(text: Str) -> Int {
  text.replace("ts", "t").bytes.count(letter => letter is 't' | 's' | 'n')
}

test "a fragment of one consonant never leaves a word with fewer consonants" (
  word: Word<SimplePart, 1, 6>,
) {
  full = FullForm.read(written(word).replace("(", "").replace(")", ""), sounds)
  spellings = expansion.expand(full, each("n-", "-n-", "-n", "-ˈn", "-nˌ"), sounds) catch _ {
    return
  }

  for spelling in spellings {
    expect consonant_count(spelling) >= consonant_count(full.spellings(sounds)[0])
  }
}

const scraps: List<Text> = [
  "ta",
  "ta",
  ".",
  ".",
  "ˈ",
  "ˌ",
  "-",
  ", ",
  "(",
  ")",
  "(a)",
  "(.i)",
  "(ˌ)",
  "n",
  "\u{303}",
  "é",
]

fn check_garbled(line: Str, symbols: Symbols, show_stress: Bool) {
  clipped = entry.clip(line, symbols, show_stress)
  expect clipped.line.count(",") == line.count(",")
  expect clipped.line.count("[? ") == clipped.flagged.size

  expanded = entry.expand(line, symbols)
  expect expanded.line.count("[? ") == expanded.flagged.size
  if clipped.flagged.is_empty() { expect entry.expand(clipped.line, symbols) == expanded }
}

test "however garbled an entry is, clipping accounts for every form in it" (picks: [u8; 8]) {
  line = "ta.tsi.na, " + picks.map(pick => scraps[Int(pick) % scraps.size]).join("")
  for show_stress in [false, true] {
    check_garbled(line, sounds, show_stress)
    check_garbled(line.replace(".", "-"), hyphenated_sounds, show_stress)
  }
}

test "however garbled a flagged fragment is, it stays after the first form that it was written for" (
  picks: [u8; 3],
  is_last: Bool,
) {
  middle = picks.map(pick => scraps[Int(pick) % scraps.size].replace(", ", "Q")).join("")
  fragment = each("-{middle}", "{middle}-", "{middle}ˈ", "{middle}(ˌ)")
  dotted = if is_last { "ta.tsi.na, sa-, {fragment}" } else { "ta.tsi.na, {fragment}, sa-" }
  for (line, symbols) in [(dotted, sounds), (dotted.replace(".", "-"), hyphenated_sounds)] {
    if entry.expand(line, symbols).flagged.is_empty() { continue }
    (usual, led) = (entry.clip(line, symbols), leading.clip_entry(line, each(2, 3), symbols))
    expect (led.line, led.flagged) == (usual.line, usual.flagged)
  }
}

// Checks where fragments go against a plain model, on words whose sounds are single letters.
import ./expansion { FullForm, expand }
import ./form { Edges }
import ./reference { Alphabet }
import ./words { LetterMark, LetterPart, LetterShape, Word, texts_of, written }

const alphabet = Alphabet {
  vowels: ["a", "i"],
  consonants: ["t", "d", "k", "w", "l"],
  similar: [("t", "d"), ("i", "w")],
}

const letters = alphabet.symbols()

fn plain(syllables: [Text]) -> Text { syllables.join("").replace("ˌ", "") }

// Returns every way to leave some consecutive sounds out of the middle.
fn shortenings(sounds: Str) -> List<Text> {
  var all = List<Text>()
  for start in 1..sounds.size {
    for end in start + 1..sounds.size { all.push(sounds[..start] + sounds[end..]) }
  }

  all
}

// Returns the first syllable that the fragment replaces, given its cheapest place.
fn first_replaced(word: [Text], cheapest: Place, fragment: [Text]) -> Size {
  if cheapest.start < 2 { return cheapest.start }
  earlier = cheapest.start - 1
  firsts = plain(word[cheapest.start..])[..1] + plain(fragment)[..1]
  is_dropped = shortenings(plain(word[earlier..cheapest.end])).has(plain(fragment))
    and word[earlier].starts_with("ˌ") == fragment[0].starts_with("ˌ")
    and firsts[0] != firsts[1]
    and firsts is not "td" | "dt" | "iw" | "wi"
  if is_dropped { earlier } else { cheapest.start }
}

fn check_expansion(word: [Text], fragment: [Text], edges: Edges) {
  full = FullForm.read(alphabet.join(word), letters)
  before = if edges.hyphen_before { "-" } else { "" }
  after = if edges.hyphen_after { "-" } else { "" }
  text = "{before}{alphabet.join(fragment)}{after}"
  splits = alphabet.cheapest(alphabet.join(word), text) catch refusal {
    if refusal is :no_room {
      expect expand(full, text, letters) fails :no_room
    } else {
      expect expand(full, text, letters) fails :ambiguous(_, _)
    }

    return
  }

  place = Place { start: splits[0].before.size, end: word.size - splits[0].after.size }
  expanded = word[..first_replaced(word, place, fragment)] + fragment + word[place.end..]
  if expanded == word {
    expect expand(full, text, letters) fails :repeats_full_form
  } else {
    expect expand(full, text, letters) == [alphabet.join(expanded)]
  }
}

// Ends a syllable after each vowel but the last.
fn syllabified(sounds: Str) -> List<Text> {
  var syllables = sounds.replace("a", "a.").replace("i", "i.").split('.').map(part => copy part)
  coda = syllables.pop() else panic("a split has at least one part")
  if edit syllables.last() is some(last) { last.add(coda) }
  syllables
}

// Leaves each range of sounds out of `word[start..end]`, even one that's empty or at an end.
fn check_shortenings(word: [Text], start: Size, end: Size, is_stressed: Bool) {
  sounds = plain(word[start..end])
  for from in 0..=sounds.size {
    for to in from..=sounds.size {
      var fragment = syllabified(sounds[..from] + sounds[to..])
      if fragment.is_empty() { continue }
      if is_stressed { fragment[0].insert(0, "ˌ") }
      check_expansion(word, fragment, Edges { hyphen_before: true, hyphen_after: end < word.size })
    }
  }
}

test "however a run of syllables is shortened, the fragment goes where the rule says" (
  word: Word<LetterPart, 2, 6>,
  at: u8,
  count: u8,
  is_stressed: Bool,
) {
  start = Int(at) % (word.size - 1)
  end = min(start + 2 + Int(count) % 2, word.size)
  check_shortenings(texts_of(word), start, end, is_stressed)
}

test "every shortened pair of syllables goes where the rule says, at a word's end or inside it" {
  first = LetterPart { mark: each(LetterMark.all), shape: each(LetterShape.all) }
  word: List<Text> = ["ki", written([first]), "{each(LetterShape.all)}"]
  is_stressed = first.mark is :secondary
  check_shortenings(if each(false, true) { word + ["li"] } else { word }, 1, 3, is_stressed)
}

test "a fragment that wasn't shortened from the word goes where the rule says" (
  word: Word<LetterPart, 2, 6>,
  fragment: Word<LetterPart, 2, 6>,
  count: u8,
) {
  syllables = texts_of(fragment.first_items(1 + Int(count) % 2))
  (before, after) = each((true, false), (true, true), (false, true))
  check_expansion(texts_of(word), syllables, Edges { hyphen_before: before, hyphen_after: after })
}

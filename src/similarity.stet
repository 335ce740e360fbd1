// How unlike some syllables a fragment is. It's an edit distance over their sounds and
// stress marks. Syllable breaks don't count, since variants often move a consonant across one.
import ./pronunciation { Stress, Syllable }
import ./symbols { Sound, Symbols }

type Segment = mark(Stress) | vowel(Sound) | consonant(Sound)

// The order of these costs matters. It makes each of these fragments replace two syllables:
// - ˈhɪs.tə.ri, -tri, as dropping a vowel is cheaper than adding a consonant.
// - ˈmem.ɔː.ri, -ə.ri, as changing a sound is cheaper than adding one.
// - ˈlaɪˌbrer.i, -bri, as dropping a sound is cheaper than adding one.
const stress_cost = 1
const similar_swap_cost = 2
const vowel_swap_cost = 3
const consonant_swap_cost = 4
const vowel_drop_cost = 4
const consonant_drop_cost = 5
const vowel_add_cost = 5
const consonant_add_cost = 6

pub fn distance(replaced: [Syllable], fragment: [Syllable], symbols: Symbols) -> Int {
  claim result == least_cost(replaced, fragment, symbols)

  segment_distance(segments(replaced), segments(fragment), symbols)
}

fn segments(syllables: [Syllable]) -> List<Segment> {
  claim result == segments_of(syllables)

  var all = List<Segment>()
  for syllable in syllables {
    if syllable.stress is not :unstressed { all.push(:mark(syllable.stress)) }
    for sound in syllable.sounds {
      all.push(if sound.role is :vowel { :vowel(sound) } else { :consonant(sound) })
    }
  }

  all
}

fn segment_distance(replaced: [Segment], fragment: [Segment], symbols: Symbols) -> Int {
  claim result == least_edits(replaced, fragment, symbols)

  // costs[n] is the distance from the part of `replaced` that's done to `fragment[..n]`.
  var costs: List<Int> = [0]
  for at, added in fragment { costs.push(costs[at] + add_cost(added)) }

  for done, dropped in replaced {
    invariant every n in 0..=fragment.size {
      costs[n] == least_edits(replaced[..done], fragment[..n], symbols)
    }

    var diagonal = costs[0]
    costs[0] += drop_cost(dropped)
    for at, added in fragment {
      invariant diagonal == least_edits(replaced[..done], fragment[..at], symbols)
      invariant every n in 0..=at {
        costs[n] == least_edits(replaced[..done + 1], fragment[..n], symbols)
      }

      // The rest of `costs` still holds the row before.
      invariant every n in at + 1..=fragment.size {
        costs[n] == least_edits(replaced[..done], fragment[..n], symbols)
      }

      by_swap = diagonal + swap_cost(dropped, added, symbols)
      by_gap = min(costs[at + 1] + drop_cost(dropped), costs[at] + add_cost(added))
      diagonal = costs[at + 1]
      costs[at + 1] = min(by_swap, by_gap)
    }
  }

  costs[fragment.size]
}

table add_cost(segment: Segment) -> Int {
  :mark(_)      => stress_cost
  :vowel(_)     => vowel_add_cost
  :consonant(_) => consonant_add_cost
}

table drop_cost(segment: Segment) -> Int {
  :mark(_)      => stress_cost
  :vowel(_)     => vowel_drop_cost
  :consonant(_) => consonant_drop_cost
}

fn swap_cost(dropped: Segment, added: Segment, symbols: Symbols) -> Int {
  if dropped == added { return 0 }
  match (dropped, added) {
    (:mark(_), :mark(_)) => stress_cost
    (:vowel(a) | :consonant(a), :vowel(b) | :consonant(b)) if symbols.are_similar(a, b) =>
      similar_swap_cost
    (:vowel(_), :vowel(_)) => vowel_swap_cost
    (:consonant(_), :consonant(_)) => consonant_swap_cost
    else => drop_cost(dropped) + add_cost(added)
  }
}

// What the cheapest way to turn `replaced` into `fragment` costs, by the table in README.md.
// It has its own copy of the numbers, so that a slip in one above can't be proved right.
pub spec fn least_cost(replaced: [Syllable], fragment: [Syllable], symbols: Symbols) -> Int {
  opaque
  least_edits(segments_of(replaced), segments_of(fragment), symbols)
}

spec fn segments_of(syllables: [Syllable]) -> [Segment] {
  syllables.flat_map(
    syllable => mark_of(syllable) + syllable.sounds.map(sound => segment_of(sound))
  )
}

spec fn mark_of(syllable: Syllable) -> [Segment] {
  if syllable.stress is :unstressed { [] } else { [:mark(syllable.stress)] }
}

spec fn segment_of(sound: Sound) -> Segment {
  if sound.role is :vowel { :vowel(sound) } else { :consonant(sound) }
}

// The last step drops a segment, adds one, or changes one into the other.
spec fn least_edits(from: [Segment], to: [Segment], symbols: Symbols) -> Int {
  decreases from.size + to.size

  if from.size == 0 and to.size == 0 { return 0 }
  if from.size == 0 {
    return least_edits(from, to[..to.size - 1], symbols) + to_add(to[to.size - 1])
  }

  by_drop = least_edits(from[..from.size - 1], to, symbols) + to_drop(from[from.size - 1])
  if to.size == 0 { return by_drop }
  by_add = least_edits(from, to[..to.size - 1], symbols) + to_add(to[to.size - 1])
  change = to_change(from[from.size - 1], to[to.size - 1], symbols) else return min(by_drop, by_add)
  min(min(by_drop, by_add), least_edits(from[..from.size - 1], to[..to.size - 1], symbols) + change)
}

spec fn to_drop(segment: Segment) -> Int {
  match segment {
    :mark(_) => 1
    :vowel(_) => 4
    :consonant(_) => 5
  }
}

spec fn to_add(segment: Segment) -> Int {
  match segment {
    :mark(_) => 1
    :vowel(_) => 5
    :consonant(_) => 6
  }
}

// This is none where the one can only be dropped, and the other added.
spec fn to_change(from: Segment, to: Segment, symbols: Symbols) -> Int? {
  if from == to { return 0 }
  match (from, to) {
    (:mark(_), :mark(_)) => 1
    (:vowel(a), :vowel(b)) => if symbols.are_similar(a, b) { 2 } else { 3 }
    (:consonant(a), :consonant(b)) => if symbols.are_similar(a, b) { 2 } else { 4 }
    (:vowel(a), :consonant(b)) | (:consonant(a), :vowel(b)) if symbols.are_similar(a, b) => 2
    else => none
  }
}

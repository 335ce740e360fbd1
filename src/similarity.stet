// How unlike some syllables a fragment is. It's an edit distance over their sounds and
// stress marks. Syllable breaks don't count, since variants often move a consonant across one.
import ./pronunciation { Stress, Syllable }
import ./symbols { Sound, Symbols }

type Segment = mark(Stress) | vowel(Sound) | consonant(Sound)

// The order of these costs matters. It makes each of these fragments replace two syllables:
// - ˈhɪs.tə.ri, -tri, as dropping a vowel is cheaper than adding a consonant.
// - ˈmem.ɔː.ri, -ə.ri, as changing a sound is cheaper than adding one.
// - ˈlaɪˌbrer.i, -bri, as dropping a sound is cheaper than adding one.
const stress_cost = 1
const similar_swap_cost = 2
const vowel_swap_cost = 3
const consonant_swap_cost = 4
const vowel_drop_cost = 4
const consonant_drop_cost = 5
const vowel_add_cost = 5
const consonant_add_cost = 6

pub fn distance(replaced: [Syllable], fragment: [Syllable], symbols: Symbols) -> Int {
  segment_distance(segments(replaced), segments(fragment), symbols)
}

fn segments(syllables: [Syllable]) -> List<Segment> {
  var all = List<Segment>()
  for syllable in syllables {
    if syllable.stress is not :unstressed { all.push(:mark(syllable.stress)) }
    for sound in syllable.sounds {
      all.push(if sound.role is :vowel { :vowel(sound) } else { :consonant(sound) })
    }
  }

  all
}

fn segment_distance(replaced: [Segment], fragment: [Segment], symbols: Symbols) -> Int {
  // costs[n] is the distance from the part of `replaced` that's done to `fragment[..n]`.
  var costs: List<Int> = [0]
  for at, added in fragment { costs.push(costs[at] + add_cost(added)) }

  for dropped in replaced {
    var diagonal = costs[0]
    costs[0] += drop_cost(dropped)
    for at, added in fragment {
      by_swap = diagonal + swap_cost(dropped, added, symbols)
      by_gap = min(costs[at + 1] + drop_cost(dropped), costs[at] + add_cost(added))
      diagonal = costs[at + 1]
      costs[at + 1] = min(by_swap, by_gap)
    }
  }

  costs[fragment.size]
}

table add_cost(segment: Segment) -> Int {
  :mark(_)      => stress_cost
  :vowel(_)     => vowel_add_cost
  :consonant(_) => consonant_add_cost
}

table drop_cost(segment: Segment) -> Int {
  :mark(_)      => stress_cost
  :vowel(_)     => vowel_drop_cost
  :consonant(_) => consonant_drop_cost
}

fn swap_cost(dropped: Segment, added: Segment, symbols: Symbols) -> Int {
  if dropped == added { return 0 }
  match (dropped, added) {
    (:mark(_), :mark(_)) => stress_cost
    (:vowel(a) | :consonant(a), :vowel(b) | :consonant(b)) if symbols.are_similar(a, b) =>
      similar_swap_cost
    (:vowel(_), :vowel(_)) => vowel_swap_cost
    (:consonant(_), :consonant(_)) => consonant_swap_cost
    else => drop_cost(dropped) + add_cost(added)
  }
}

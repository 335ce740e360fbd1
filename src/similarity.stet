// How unlike each other two runs of syllables are. It's an edit distance over their sounds and
// stress marks. Syllable breaks don't count, since variants often move a consonant across one.
import ./pronunciation { Stress, Syllable }
import ./symbols { Sound, Symbols }

type Segment = mark(Stress) | vowel(Sound) | consonant(Sound)

// The order of these costs matters. Dropping a vowel is cheaper than adding a consonant, so that
// -tri replaces two syllables of ˈhɪs.tə.ri. Changing a vowel is cheaper than adding one, so that
// -ə.ri does too in ˈmem.ɔː.ri.
const stress_cost = 1
const similar_swap_cost = 2
const vowel_swap_cost = 3
const vowel_gap_cost = 4
const consonant_swap_cost = 4
const consonant_gap_cost = 5

pub fn distance(first: [Syllable], second: [Syllable], symbols: Symbols) -> Int {
  segment_distance(segments(first), segments(second), symbols)
}

fn segments(syllables: [Syllable]) -> List<Segment> {
  var all = List<Segment>()
  for syllable in syllables {
    if syllable.stress is not :unstressed { all.push(:mark(syllable.stress)) }
    for sound in syllable.sounds {
      all.push(if sound.role is :vowel { :vowel(sound) } else { :consonant(sound) })
    }
  }

  all
}

fn segment_distance(first: [Segment], second: [Segment], symbols: Symbols) -> Int {
  // costs[n] is the distance from the part of `first` that's done to `second[..n]`.
  var costs: List<Int> = [0]
  for at, added in second { costs.push(costs[at] + gap_cost(added)) }

  for dropped in first {
    var diagonal = costs[0]
    costs[0] += gap_cost(dropped)
    for at, added in second {
      by_swap = diagonal + swap_cost(dropped, added, symbols)
      by_gap = min(costs[at + 1] + gap_cost(dropped), costs[at] + gap_cost(added))
      diagonal = costs[at + 1]
      costs[at + 1] = min(by_swap, by_gap)
    }
  }

  costs[second.size]
}

table gap_cost(segment: Segment) -> Int {
  :mark(_)      => stress_cost
  :vowel(_)     => vowel_gap_cost
  :consonant(_) => consonant_gap_cost
}

fn swap_cost(dropped: Segment, added: Segment, symbols: Symbols) -> Int {
  if dropped == added { return 0 }
  match (dropped, added) {
    (:mark(_), :mark(_)) => stress_cost
    (:vowel(a) | :consonant(a), :vowel(b) | :consonant(b)) if symbols.are_similar(a, b) =>
      similar_swap_cost
    (:vowel(_), :vowel(_)) => vowel_swap_cost
    (:consonant(_), :consonant(_)) => consonant_swap_cost
    else => gap_cost(dropped) + gap_cost(added)
  }
}

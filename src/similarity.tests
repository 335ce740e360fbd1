import ./fixtures { ipa, syllables_of }

test "each kind of difference has its cost" {
  symbols = ipa()
  cases = [
    ("pæt", "pæt", 0),
    ("pæt.ə", "pæ.tə", 0),
    ("pæt", "ˈpæt", 1),
    ("ˌpæt", "ˈpæt", 1),
    ("pæt", "bæt", 2),
    ("i.ə", "jə", 2),
    ("pæt", "piːt", 3),
    ("pæt.ə", "pæt", 4),
    ("pæt", "pæt.ə", 5),
    ("pæt", "tʃæt", 4),
    ("spæt", "pæt", 5),
    ("pæt", "spæt", 6),
  ]
  for (first, second, cost) in cases {
    expect distance(syllables_of(first, symbols), syllables_of(second, symbols), symbols) == cost
  }
}

// Tries every alignment.
fn slow_distance(first: [Segment], second: [Segment], symbols: Symbols) -> Int {
  if first.is_empty() or second.is_empty() { return first.sum(drop_cost) + second.sum(add_cost) }
  by_swap =
    swap_cost(first[0], second[0], symbols) + slow_distance(first[1..], second[1..], symbols)
  by_drop = drop_cost(first[0]) + slow_distance(first[1..], second, symbols)
  by_add = add_cost(second[0]) + slow_distance(first, second[1..], symbols)
  min(by_swap, min(by_drop, by_add))
}

type Picks = List<u8> where it.size <= 6

test "the distance is that of the cheapest alignment" (first: Picks, second: Picks) {
  symbols = ipa()
  pool = segments(syllables_of("ˌpɪbˈjəs.æ", symbols))
  a = first.map(pick => pool[Int(pick) % pool.size])
  b = second.map(pick => pool[Int(pick) % pool.size])
  expect segment_distance(a, b, symbols) == slow_distance(a, b, symbols)
}

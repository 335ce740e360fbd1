import ./fixtures { ipa, syllables_of }
import ./form { Form }
import ./pronunciation { spell }

// Returns the syllables at each of the best places.
fn replaced(full_text: Str, fragment: Str) -> List<Text> {
  symbols = ipa()
  full = syllables_of(full_text, symbols)
  edges = Form.read(fragment, symbols.marks).edges
  fit = best_fit(full, syllables_of(fragment, symbols), edges, symbols) else return []
  places: List<Place> = match fit.best {
    :only(place) => [place]
    :tied(first, second) => [first, second]
  }

  places.map(place => spell(full[place.start..place.end], symbols))
}

test "a fragment replaces the syllables that are most like it" {
  expect replaced("ˈaɪ.ðə", "ˈiː-") == ["ˈaɪ"]
  expect replaced("ˌek.əˈnɒm.ɪk", "ˌiː.kə-") == ["ˌek.ə"]
  expect replaced("ˌæp.əˈreɪ.təs", "-ˈrɑː-") == ["ˈreɪ"]
  expect replaced("ˈmem.ɔː.ri", "-ə.ri") == ["ɔː.ri"]
}

test "a fragment may have more or fewer syllables than it replaces" {
  expect replaced("ˈhɪs.tə.ri", "-tri") == ["tə.ri"]
  expect replaced("ˈmɪl.i.ən", "-jən") == ["i.ən"]
  expect replaced("ˈsek.rə.tri", "-te.ri") == ["tri"]
}

test "hyphens, stress and similar sounds each settle a choice" {
  expect replaced("mɑː.tə.mə", "-mɑː") == ["mə"]
  expect replaced("əˈbiː.buː.tə", "-ˈbæ-") == ["ˈbiː"]
  expect replaced("ˈæ.pə.kə.li", "-ɡə-") == ["kə"]
}

test "a tie counts only if nothing beats it" {
  expect replaced("ˈæ.pə.kə.li", "-sə-") == ["pə", "kə"]
  expect replaced("ˈæ.pə.kə.zə.li", "-sə-") == ["zə"]
}

test "each hyphen needs a syllable to stand for" {
  expect replaced("ˈruːt", "-ˈraʊt").is_empty()
  expect replaced("ˈaɪ.ðə", "-ðɪ-").is_empty()
}

import ./fixtures { ipa, syllables_of }
import ./pronunciation { spell }

fn spliced(full: Str, start: Size, end: Size, fragment: Str) -> Text {
  symbols = ipa()
  place = Place { start, end }
  spell(splice(syllables_of(full, symbols), place, syllables_of(fragment, symbols)), symbols)
}

test "stress marks stay with their syllables" {
  expect spliced("ˌæp.əˈreɪ.təs", 2, 3, "ˈrɑː") == "ˌæp.əˈrɑː.təs"
  expect spliced("ˈsek.rəˌte.ri", 2, 4, "tri") == "ˈsek.rə.tri"
  expect spliced("ˈfɪfˈtiːn", 0, 1, "fɪf") == "fɪfˈtiːn"
  expect spliced("ˈfɪfˈtiːn", 0, 1, "ˈfef") == "ˈfefˈtiːn"
  expect spliced("ɪn.tuː", 1, 2, "tə") == "ɪn.tə"
}

test "when the primary stress moves, the old one becomes secondary" {
  expect spliced("ˌsɪɡ.əˈret", 0, 1, "ˈsɪɡ") == "ˈsɪɡ.əˌret"
  expect spliced("ˈsɪɡ.ə.ret", 2, 3, "ˈret") == "ˌsɪɡ.əˈret"
}

test "an unmarked fragment takes the primary stress that it replaces" {
  expect spliced("təˈmɑː.təʊ", 1, 2, "meɪ") == "təˈmeɪ.təʊ"
  expect spliced("təˈmɑː.təʊ", 0, 2, "tʊ.meɪ") == "tʊˈmeɪ.təʊ"
  expect spliced("pəˈliːs.mən", 0, 2, "pliːs") == "ˈpliːs.mən"
}

test "a fragment is flagged if the stress has no clear syllable to go to" {
  expect spliced("ˈpliːs.mən", 0, 1, "pə.liːs") fails :unclear_stress
  expect spliced("ˌsɪɡ.əˈret", 2, 3, "ˌret") fails :unclear_stress
}

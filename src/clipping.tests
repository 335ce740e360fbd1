import ./fixtures { ipa, respelling }

fn clipped(full: Str, text: Str, symbols: Symbols) -> Text {
  clip(FullForm.read(full, symbols), text, symbols)
}

test "only the changed syllables are printed" {
  cases = [
    ("ˈaɪ.ðə", "ˈiː.ðə", "ˈiː-"),
    ("təˈmɑː.təʊ", "təˈmeɪ.təʊ", "-ˈmeɪ-"),
    ("ˈɡær.ɑːʒ", "ˈɡær.ɑːdʒ", "-ɑːdʒ"),
    ("ˈhɪs.tə.ri", "ˈhɪs.tri", "-tri"),
    ("ˌmæɡ.əˈziːn", "ˈmæɡ.əˌziːn", "ˈmæɡ-"),
  ]
  for (full, variant, result) in cases { expect clipped(full, variant, ipa()) == result }
}

test "an unchanged syllable is added if the piece would tie, or go to the wrong place" {
  expect clipped("ˈæl.pə.kə.liːn", "ˈæl.sə.kə.liːn", ipa()) == "ˈæl.sə-"
  expect clipped("ˈæl.pə.zə.liːn", "ˈæl.sə.zə.liːn", ipa()) == "ˈæl.sə-"
}

test "a piece isn't written if it could replace an optional syllable or just as well keep it" {
  expect clipped("ˈmɪl.(ɪ.)(j)ən", "ˈmɪl.(ɪ.)i.ən", ipa()) == "-(ɪ.)i.ən"
}

test "a dropped syllable is clipped differently from a doubled one" {
  expect clipped("ˈyü-zhə-wəl", "ˈyü-zhəl", respelling()) == "-zhəl"
  expect clipped("ˈyü-zhə-wəl", "ˈyü-zhə-zhəl", respelling()) == "-zhə-zhəl"
  expect clipped("ˈkan-də-ˌdāt", "ˈkan-də-dət", respelling()) == "-dət"
}

test "optional parts are kept exactly" {
  expect clipped("tə-ˈmā-(ˌ)tō", "tə-ˈmä-(ˌ)tō", respelling()) == "-ˈmä-"
  expect clipped("tə-ˈmā-(ˌ)tō", "tə-ˈmä-tō", respelling()) == "-ˈmä-tō"
  expect clipped("ˈsek.rə.te.ri", "ˈsek.rə.t(ə.)ri", ipa()) == "-t(ə.)ri"
  expect clipped("ˈdɪf.(ə.)rənt", "ˈdɪf.(ə.)rɪnt", ipa()) == "-rɪnt"
}

test "a form stays complete if no shorter piece of it can be placed" {
  cases = [("ˈruːt", "ˈraʊt"), ("ˈæd.ʌlt", "əˈdʌlt"), ("ˈfæm.ə.li", "ˈfæm.li"), ("əˈɡen", "əˈɡeɪn")]
  for (full, variant) in cases { expect clipped(full, variant, ipa()) == variant }
}

test "a hyphen is as wide as a letter with its diacritic" {
  expect clipped("ɑ̃ˈɡen", "ɑ̃ˈɡeɪn", ipa()) == "ɑ̃ˈɡeɪn"
  expect clipped("ɑːˈɡen", "ɑːˈɡeɪn", ipa()) == "-ˈɡeɪn"
}

test "a break inside parentheses can't become a hyphen" {
  expect clipped("ˈfæm.ɪ.li", "ˈfæm.(ə).li", ipa()) == "-(ə)-"
  expect clipped("ˈfæm.ɪ.li", "ˈfæm.(ə.)li", ipa()) == "-(ə.)li"
}

test "a fragment is kept only if it can be placed" {
  expect clipped("təˈmɑː.təʊ", "-ˈmeɪ.təʊ", ipa()) == "-ˈmeɪ.təʊ"
  expect clipped("ˈæ.pə.kə.li", "-sə-", ipa()) fails :ambiguous(_, _)
}

expect clipped("əˈɡen", "ə.ˈɡen", ipa()) fails :repeats_full_form

fn with_stress(full: Str, text: Str, symbols: Symbols) -> Text {
  clip(FullForm.read(full, symbols), text, symbols, show_stress: true)
}

test "to show stress, a run keeps the next mark, with its break and its parentheses" {
  cases = [
    ("ə-ˈdəlt", "ˈa-ˌdəlt", "ˈa-ˌ"),
    ("ˈfī-ˌnan(t)s", "fə-ˈnan(t)s", "fə-ˈ"),
    ("ek-ˈskwi-zət", "ˈek-(ˌ)skwi-zət", "ˈek-(ˌ)"),
    ("ˈse-p(ə-)ˌrāt", "ˌse-pə-ˈrāt", "ˌse-pə-ˈ"),
    ("ˈje-nə-rāt", "ˈje-n(ə-)ˌrāt", "-n(ə-)ˌ"),
  ]
  for (full, variant, result) in cases { expect with_stress(full, variant, respelling()) == result }
  expect with_stress("ˌpɒs.əˈbɪl.ə.ti", "ˌpɒs.ɪˈbɪl.ə.ti", ipa()) == "-ɪˈ-"
  expect with_stress("ˌpɒs.əˈbɪl.ə.ti", "ˌpɒs.ɪ.ˈbɪl.ə.ti", ipa()) == "-ɪ.ˈ-"
}

test "a pattern is written only if it's shorter than the rest" {
  expect with_stress("ˌmæɡ.əˈziːn", "ˈmæɡ.ə.ziːn", ipa()) == "ˈ---"
  cases = [
    ("ˌsi-gə-ˈret", "ˈsi-gə-ˌret", "ˈ--ˌ-"),
    ("ˈse-p(ə-)ˌrāt", "ˌse-p(ə-)ˈrāt", "ˌ--ˈ-"),
    ("ī-ˈdēl", "ˈī-ˌdēl", "ˈī-ˌ"),
  ]
  for (full, variant, result) in cases { expect with_stress(full, variant, respelling()) == result }
}

test "a plain run still does if it hides nothing, and wins a tie with a marked one" {
  expect with_stress("təˈmɑː.təʊ", "təˈmeɪ.təʊ", ipa()) == "-ˈmeɪ-"
  expect with_stress("ˌe-kə-ˈnä-mik", "ˌē-kə-ˈnä-mik", respelling()) == "ˌē-"
  expect with_stress("ə-ˈdəlt", "aˈdəlt", respelling()) == "a-"
}

test "no primary stress becomes secondary without a mark, in any reading" {
  expect with_stress("ˈæd.və.taɪz", "ˌæd.vɜːˈtaɪz", ipa()) == "ˌæd.vɜːˈ-"
  expect with_stress("rɪˈsɜːtʃ", "ˈriː.sɜːtʃ", ipa()) == "ˈriː.sɜːtʃ"
  expect with_stress("mæɡ.ə(ˈ)ziːnz", "ˈmeɡ.ə(ˌ)ziːnz", ipa()) == "ˈmeɡ.ə(ˌ)-"
  expect clipped("mæɡ.ə(ˈ)ziːnz", "ˈmeɡ.ə(ˌ)ziːnz", ipa()) == "ˈmeɡ-"
}

test "the shorthand is only written on request, but every fragment is left as it is" {
  expect clipped("ə-ˈdəlt", "ˈa-ˌdəlt", respelling()) == "ˈa-"
  expect clipped("ˈfī-ˌnan(t)s", "fə-ˈnan(t)s", respelling()) == "fə-ˈnan(t)s"

  fragment = each("ˈsi-", "ˈsi-gə-ˌ", "ˈsi-gəˌ-", "ˈ---", "-ˈ--")
  expect clipped("ˌsi-gə-ˈret", fragment, respelling()) == fragment
  expect with_stress("ˌsi-gə-ˈret", fragment, respelling()) == fragment
}

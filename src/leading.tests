import ./fixtures { respelling }

fn reclipped(former: Str, full: Str, text: Str, show_stress: Bool = false) -> Text {
  symbols = respelling()
  reclip(FullForm.read(former, symbols), FullForm.read(full, symbols), text, symbols, show_stress)
    .map(piece => piece.text)
    .join(", ")
}

test "a complete form is clipped against the new first form" {
  expect reclipped("ˈdā-tə", "ˈda-tə", "ˈdā-tə") == "ˈdā-"
  expect reclipped("ˈdā-tə", "ˈda-tə", "ˈda-də(r)") == "-də(r)"
}

test "a fragment still says what it said after the old first form" {
  expect reclipped("ˈdā-tə", "ˈda-tə", "ˈdä-") == "ˈdä-"
  expect reclipped("ˈdā-tə", "ˈda-tə", "-də") == "ˈdā-də"
  expect reclipped("ˈen-və-ˌlōp", "ˈän-və-ˌlōp", "-vi-") == "ˈen-vi-"
}

test "so does shorthand for stress" {
  expect reclipped("ˌma-gə-ˈzēn", "ˌma-gə-ˈsēn", "ˈ---") == "ˈma-gə-zēn"
  expect reclipped("ə-ˈdəlt", "ə-ˈdält", "ˈa-ˌ") == "ˈa-ˌdəlt"
}

test "a fragment that gives one pronunciation is clipped afresh" {
  expect reclipped("pi-ˈkän-tə", "pi-ˈkan-tə", "pē-ˈkan-") == "pē-"
  expect reclipped("ˌma-gə-ˈzēn", "ma-ˈgə-zēn", "ˈ---") == "ˈma-gə-"
  expect reclipped("ˌma-gə-ˈzēn", "ma-ˈgə-zēn", "ˈ---", show_stress: true) == "ˈ---"
}

test "one that gives several stays if it still gives them, and otherwise each is clipped" {
  expect reclipped("tə-ˈmā-(ˌ)tō", "tə-ˈma-(ˌ)tō", "-ˈmä-") == "-ˈmä-"
  expect reclipped("tə-ˈmā-(ˌ)tō", "tə-ˈma-tō", "-ˈmä-") == "-ˈmä-ˌtō, -ˈmä-"
}

test "with --show-stress, it doesn't stay if it would now hide a change of stress" {
  expect reclipped("ˈa-ˌdəlt(s)", "ə-ˈdəlt(s)", "ˈä-") == "ˈä-"
  expect reclipped("ˈa-ˌdəlt(s)", "ə-ˈdəlt(s)", "ˈä-", show_stress: true) == "ˈä-ˌdəlts, ˈä-ˌdəlt"
}

test "a fragment gains no reading from the new first form's parentheses" {
  expect reclipped("tə-ˈmā-tō", "tə-ˈma-(ˌ)tō", "-ˈmä-") == "-ˈmä-tō"
}

test "a form that only repeats the new first form is flagged" {
  expect reclipped("ˈdā-tə", "ˈda-tə", each("ˈda-tə", "ˈda-")) fails :repeats_full_form
  expect reclipped("tə-ˈmā-(ˌ)tō", "tə-ˈmä-(ˌ)tō", "-ˈmä-") fails :repeats_full_form
}

test "one that has more or fewer pronunciations isn't" {
  expect reclipped("tə-ˈmā-(ˌ)tō", "tə-ˈmä-tō", "-ˈmä-") == "-ˌtō"
  expect reclipped("ˈhis-tə-rē", "ˈhis-t(ə-)rē", each("-trē", "ˈhis-trē")) == "ˈhis-trē"
}

test "a fragment that was flagged still is, even if it would fit the new first form" {
  expect reclipped("ˈdāt", "ˈda-tə", "-də") fails :no_room
  expect reclipped("ˈdā-tə", "ˈda-də", "-tə") fails :repeats_full_form
  expect reclipped("ˈde-nə-lə-tē", "ˈde-nə-tē", "-kə-") fails :ambiguous(_, _)
}

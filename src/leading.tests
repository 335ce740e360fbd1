import ./draft { Flagged }
import ./fixtures { ipa, respelling, unflagged }

fn led(lead: FormNumber, line: Str) -> Outcome { clip_entry(line, lead, respelling()) }

test "a form goes to the front, and the others follow in their old order" {
  expect clip_entry("schedule\tˈʃed.juːl, ˈsked.juːl", 2, ipa())
    == unflagged("schedule\tˈsked.juːl, ˈʃed-")
  expect clip_entry("tomato\ttəˈmɑː.təʊ, təˈmeɪ.təʊ", 2, ipa())
    == unflagged("tomato\ttəˈmeɪ.təʊ, -ˈmɑː-")
  expect led(3, "ˈdā-tə, ˈda-tə, ˈdä-tə, ˈdä-də") == unflagged("ˈdä-tə, ˈdā-, ˈda-, -də")
  expect led(2, "ˈen-və-ˌlōp, ˈän-, -vi-") == unflagged("ˈän-və-ˌlōp, ˈen-, ˈen-vi-")
  expect led(3, "ˈdā-tə, -də, ˈdä-") == unflagged("ˈdä-tə, ˈdā-, ˈdā-də")
  expect led(3, "tə-ˈmā-(ˌ)tō, -ˈmä-, tə-ˈma-tō")
    == unflagged("tə-ˈma-tō, -ˈmā-(ˌ)tō, -ˈmä-ˌtō, -ˈmä-")
}

test "a reordered entry prints no alternative twice" {
  expect led(3, "ˈgrō-sə-rē, -s(ə-)rē, ˈgrōsh-rē") == unflagged("ˈgrōsh-rē, ˈgrō-sə-, ˈgrō-srē")
  expect led(3, "ˈfe-byə-ˌwer-ē, ˈfe-bə-, -ˌre-rē, ˈfe-b(r)ə-")
    == unflagged("ˈfe-byə-ˌre-rē, -ˌwer-ē, -bə-ˌwer-ē, -brə-ˌwer-ē")
  expect led(3, "ˈfe-byə-ˌwer-ē, ˈfe-b(r)ə-, -ˌre-rē, ˈfe-bə-")
    == unflagged("ˈfe-byə-ˌre-rē, -ˌwer-ē, -brə-ˌwer-ē, -bə-ˌwer-ē")
  expect led(2, "ˈdā-tə, ˈda-tə, ˈda\u{304}-tə") == unflagged("ˈda-tə, ˈdā-")
  expect led(2, "ˈdā-tə, ˈda-tə, Q, Q").line == "ˈda-tə, ˈdā-, [? Q], [? Q]"
}

test "a complete form that leads keeps its spelling and parentheses" {
  expect led(2, "tə-ˈmā-(ˌ)tō, tə-ˈmä-(ˌ)tō") == unflagged("tə-ˈmä-(ˌ)tō, -ˈmā-")
  expect led(2, "tə-ˈmā-tō, təˈma\u{308}-tō") == unflagged("təˈma\u{308}-tō, -ˈmā-")
}

test "a fragment that leads is written as expand writes it" {
  expect led(2, "ˈen-və-ˌlōp, {each("ˈän-", "ˈa\u{308}n-")}") == unflagged("ˈän-və-ˌlōp, ˈen-")
  expect led(2, "pi-ˈkän, -ˈkan, pē-ˈkan") == unflagged("pi-ˈkan, -ˈkän, pē-")
  expect led(2, "ˈin-t(ə-)rəst, -ˌtrest") == unflagged("ˈin-ˌtrest, -t(ə-)rəst")
}

test "a fragment that gives several pronunciations can't lead" {
  expect led(2, "tə-ˈmā-(ˌ)tō, -ˈmä-, tə-ˈma-(ˌ)tō") == Outcome {
    line: "tə-ˈmā-(ˌ)tō, [? -ˈmä-], -ˈma-",
    flagged: [Flagged { form: "-ˈmä-", flag: :cannot_lead }],
  }

  outcome = led(3, "ˈhis-tə-rē, , -t(ə-)rē, -t(ə-)rē, -rē")
  expect outcome.line == "ˈhis-tə-rē, [? ], [? -t(ə-)rē], -t(ə-)rē, [? -rē]"
  expect outcome.flagged.map(one => one.flag) == [:no_sounds, :cannot_lead, :repeats_full_form]
}

test "an entry is clipped as usual if it's too short, or its first form or its lead is flagged" {
  line = each(
    "",
    " \t",
    "cat\tˈkat",
    "ˈdā-tə, ˈdā-tə, ˈda-tə",
    "ˈdā-tə, ˈdQ-tə, ˈda-tə",
    "ˈdQ-tə, ˈda-tə",
    "ˈdā-, ˈda-tə",
    "ˈdā-tə, , ˈda-tə",
    "tə-ˈmā-(ˌ)tō, -ˈmā-",
  )
  expect led(2, line) == entry.clip(line, respelling())
  expect led(3, "ˈle-vər, ˈlē-vər") == unflagged("ˈle-vər, ˈlē-")
}

test "a fragment that expand flags stops the move" {
  line = "ˈdāt, {each("-də", "ˈ--", "ˈd(a-ˌ", "ˈda-)", "(-də")}, ˈda-tə, ˈdāt, ˈda-tə, Q"
  expect led(3, line) == Outcome { ..entry.clip(line, respelling()), remark: kept_order }
  expect led(2, "ˈdā-tə, ˈda-, ˈda-)") == Outcome {
    line: "ˈdā-tə, ˈda-, [? ˈda-)]",
    flagged: [Flagged { form: "ˈda-)", flag: :bad_parentheses }],
    remark: kept_order,
  }
}

test "an entry is only said to have kept its order if it would have been reordered" {
  expect led(each(1, 2, 3, 4), "tə-ˈmā-(ˌ)tō, -ˈmä-, -tQ").remark is none
}

test "a complete form or a repeat that's flagged follows the lead, as it was written" {
  outcome = led(2, "ˈdāt, ˈda-tə, ˈdāt, ˈda-tə, Q, ˈd(a-tə,")
  expect outcome.line == "ˈda-tə, ˈdāt, [? ˈda-tə], [? Q], [? ˈd(a-tə], [? ]"
  expect outcome.flagged.map(one => one.flag)
    == [:repeats_full_form, :unknown_symbol("Q"), :bad_parentheses, :no_sounds]
  expect led(2, "ˈdā-tə, ˈda-, ˈda-").line == "ˈda-tə, ˈdā-, [? ˈda-]"
}

test "stress is shown against the form that leads" {
  for (line, clipped) in [
    ("ˈa-ˌdəlt, ə-ˈdəlt", "ə-ˈdəlt, ˈa-ˌ"),
    ("ˌma-gə-ˈzēn, ˈ---", "ˈma-gə-zēn, ˌ--ˈ-"),
  ] {
    expect clip_entry(line, 2, respelling(), show_stress: true) == unflagged(clipped)
  }
}

fn reclipped(former: Str, full: Str, text: Str, show_stress: Bool = false) -> Text {
  symbols = respelling()
  reclip(FullForm.read(former, symbols), FullForm.read(full, symbols), text, symbols, show_stress)
    .map(piece => piece.text)
    .join(", ")
}

test "a complete form is clipped against the new first form" {
  expect reclipped("ˈdā-tə", "ˈda-tə", "ˈdā-tə") == "ˈdā-"
  expect reclipped("ˈdā-tə", "ˈda-tə", "ˈda-də(r)") == "-də(r)"
}

test "a fragment still says what it said after the old first form" {
  expect reclipped("ˈdā-tə", "ˈda-tə", "ˈdä-") == "ˈdä-"
  expect reclipped("ˈdā-tə", "ˈda-tə", "-də") == "ˈdā-də"
  expect reclipped("ˈen-və-ˌlōp", "ˈän-və-ˌlōp", "-vi-") == "ˈen-vi-"
}

test "shorthand for stress still says what it said after the old first form" {
  expect reclipped("ˌma-gə-ˈzēn", "ˌma-gə-ˈsēn", "ˈ---") == "ˈma-gə-zēn"
  expect reclipped("ə-ˈdəlt", "ə-ˈdält", "ˈa-ˌ") == "ˈa-ˌdəlt"
}

test "a fragment that gives one pronunciation is clipped afresh" {
  expect reclipped("pi-ˈkän-tə", "pi-ˈkan-tə", "pē-ˈkan-") == "pē-"
  expect reclipped("ˌma-gə-ˈzēn", "ma-ˈgə-zēn", "ˈ---") == "ˈma-gə-"
  expect reclipped("ˌma-gə-ˈzēn", "ma-ˈgə-zēn", "ˈ---", show_stress: true) == "ˈ---"
}

test "a fragment that gives several stays if it still gives them, and otherwise each is clipped" {
  expect reclipped("tə-ˈmā-(ˌ)tō", "tə-ˈma-(ˌ)tō", "-ˈmä-") == "-ˈmä-"
  expect reclipped("tə-ˈmā-(ˌ)tō", "tə-ˈma-tō", "-ˈmä-") == "-ˈmä-ˌtō, -ˈmä-"
}

test "with --show-stress, a fragment doesn't stay if it would now hide a change of stress" {
  expect reclipped("ˈa-ˌdəlt(s)", "ə-ˈdəlt(s)", "ˈä-") == "ˈä-"
  expect reclipped("ˈa-ˌdəlt(s)", "ə-ˈdəlt(s)", "ˈä-", show_stress: true) == "ˈä-ˌdəlts, ˈä-ˌdəlt"
}

test "a fragment gains no reading from the new first form's parentheses" {
  expect reclipped("tə-ˈmā-tō", "tə-ˈma-(ˌ)tō", "-ˈmä-") == "-ˈmä-tō"
}

test "a form that only repeats the new first form is flagged" {
  expect reclipped("ˈdā-tə", "ˈda-tə", each("ˈda-tə", "ˈda-")) fails :repeats_full_form
  expect reclipped("tə-ˈmā-(ˌ)tō", "tə-ˈmä-(ˌ)tō", "-ˈmä-") fails :repeats_full_form
}

test "a form with more or fewer pronunciations than the new first form isn't flagged" {
  expect reclipped("tə-ˈmā-(ˌ)tō", "tə-ˈmä-tō", "-ˈmä-") == "-ˌtō"
  expect reclipped("ˈhis-tə-rē", "ˈhis-t(ə-)rē", each("-trē", "ˈhis-trē")) == "ˈhis-trē"
}

test "a fragment that was flagged still is, even if it would fit the new first form" {
  expect reclipped("ˈdāt", "ˈda-tə", "-də") fails :no_room
  expect reclipped("ˈdā-tə", "ˈda-də", "-tə") fails :repeats_full_form
  expect reclipped("ˈde-nə-lə-tē", "ˈde-nə-tē", "-kə-") fails :ambiguous(_, _)
}

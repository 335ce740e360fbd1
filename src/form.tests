fn readings_of(text: Str) -> List<Text> {
  readings = Form.read(text, Marks {}).readings()
  readings.map(signs => signs.map(sign => "{sign.char(Marks {})}").join(""))
}

expect readings_of("ˈkæt") == ["ˈkæt"]
expect readings_of("ˈfæm.(ə.)li") == ["ˈfæm.ə.li", "ˈfæm.li"]
expect readings_of("(h)wi(ː)") == ["hwiː", "hwi", "wiː", "wi"]
expect readings_of("ˈmeɪ(ˌ)təʊ") == ["ˈmeɪˌtəʊ", "ˈmeɪ.təʊ"]

test "a hyphen makes a fragment only at either end" {
  marks = Marks { syllable_break: '-' }
  expect not Form.read("ˈfa-mə", marks).has_hyphen()
  expect Form.read("ˈfa-mə-", marks).edges == Edges { hyphen_before: false, hyphen_after: true }
  expect Form.read("-mə-lē", marks).edges == Edges { hyphen_before: true, hyphen_after: false }
  expect Form.read("-mə-", marks).edges == Edges { hyphen_before: true, hyphen_after: true }
  expect Form.read("--lē", marks) fails :stray_break
}

test "parentheses have to be simple pairs" {
  expect Form.read(each("a(b", "a)b", "a()", "a(b(c))"), Marks {}) fails :bad_parentheses
}

test "a break has a syllable on each side" {
  expect Form.read(each(".a", "a.", "a..b", "-.a", "a(.)"), Marks {}) fails :stray_break
}

test "a form prints as it was written" {
  var text = ""
  for _ in 0..4 { text.add(each("", "a", "-", ".", "ˈ", "(ˌə)")) }
  if text is "" | "-" | "--" {
    expect Form.read(text, Marks {}) fails :no_sounds
    return
  }

  form = Form.read(text, Marks {}) catch :stray_break { return }
  needs_hyphen = text.ends_with("ˈ") and text is not "ˈ" | "-ˈ"
  expect form.text(Marks {}) == if needs_hyphen { "{text}-" } else { text }
}

test "a final mark makes a fragment, and takes a hyphen only where the break is a dot" {
  (mark, hyphen) = (each("ˈ", "ˌ", "(ˈ)", "(ˌ)"), each("", "-"))
  expect Form.read("a{mark}{hyphen}", Marks {}).has_hyphen()
  expect Form.read("-a.{mark}{hyphen}", Marks {}).text(Marks {}) == "-a.{mark}-"

  marks = Marks { syllable_break: '-' }
  expect Form.read("a-{mark}{hyphen}", marks).text(marks) == "a-{mark}"
}

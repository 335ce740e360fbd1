fn readings_of(text: Str) -> List<Text> {
  readings = Form.read(text, Marks {}).readings()
  readings.map(signs => signs.map(sign => "{sign.char(Marks {})}").join(""))
}

expect readings_of("ˈkæt") == ["ˈkæt"]
expect readings_of("ˈfæm.(ə.)li") == ["ˈfæm.ə.li", "ˈfæm.li"]
expect readings_of("(h)wi(ː)") == ["hwiː", "hwi", "wiː", "wi"]
expect readings_of("ˈmeɪ(ˌ)təʊ") == ["ˈmeɪˌtəʊ", "ˈmeɪ.təʊ"]

test "only a hyphen at either end makes a fragment" {
  marks = Marks { syllable_break: '-' }
  expect not Form.read("ˈfa-mə", marks).is_fragment()
  expect Form.read("ˈfa-mə-", marks).hyphens == Hyphens { before: false, after: true }
  expect Form.read("-mə-lē", marks).hyphens == Hyphens { before: true, after: false }
  expect Form.read("-mə-", marks).hyphens == Hyphens { before: true, after: true }
  expect Form.read("--lē", marks) fails :stray_break
}

test "parentheses have to be simple pairs" {
  expect Form.read(each("a(b", "a)b", "a()", "a(b(c))"), Marks {}) fails :bad_parentheses
}

test "a break has a syllable on each side" {
  expect Form.read(each(".a", "a.", "a..b", "-.a", "a(.)"), Marks {}) fails :stray_break
}

test "a form prints as it was written" {
  var text = ""
  for _ in 0..4 { text.add(each("", "a", "-", ".", "ˈ", "(ˌə)")) }
  if text is "" | "-" | "--" {
    expect Form.read(text, Marks {}) fails :no_sounds
    return
  }

  form = Form.read(text, Marks {}) catch :stray_break { return }
  expect form.text(Marks {}) == text
}

const marks = Marks { syllable_break: '-' }

test "an alternative is a complete form, a run or a pattern" {
  expect Kind.of_alternative(each("ˈdā-tə", "ˈda", "(ə-)ˈbüt"), marks) is :complete(_)
  expect Kind.of_alternative(each("ˈda-", "-də", "ˈa-ˌ", "ˈek-(ˌ)"), marks) is :run(_)
  expect Kind.of_alternative(each("ˈ--", "-ˈ-", "-"), marks) is :pattern(_)
}

test "only a complete form can come first" {
  expect read_first_form("ˈdā-tə", marks).text(marks) == "ˈdā-tə"
  expect read_first_form(each("ˈda-", "ˈa-ˌ", "ˈ--", "-"), marks) fails :first_is_fragment
}

test "a garbled pattern is only flagged as one if it's an alternative" {
  expect Kind.of_alternative("ˈ--(ˌ)-", each(marks, Marks {})) fails :bad_pattern
  expect read_first_form("ˈ--(ˌ)-", Marks {}) fails :first_is_fragment
  expect read_first_form("ˈ--(ˌ)-", marks) fails :stray_break
}

test "a form that can't be read is taken for a fragment by its ends" {
  expect is_meant_as_fragment(each("ˈda-)", "(-də", "ˈd(a-ˌ"), marks)
  expect not is_meant_as_fragment(each("ˈd(a-tə", "()", ""), marks)
}

test "every short run or pattern is meant as a fragment" {
  var text = ""
  for _ in 0..4 { text.add(each("", "a", "-", "ˈ", "(ˌ)", "(a)")) }
  kind = Kind.of_alternative(text, marks) catch _ { return }
  expect kind is :complete(_) or is_meant_as_fragment(text, marks)
}

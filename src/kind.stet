// Says what kind of form a text is. No other module decides that.
import ./flag { Flag }
import ./form { Form }
import ./pattern { Pattern }
import ./symbols { Marks }

// Runs and patterns are both fragments: they only have a meaning after a first form.
pub type Kind =
  | complete(Form)    // a whole word, as in ˈdā-tə
  | run(Form)         // some of its syllables, as in ˈda- or ˈa-ˌ
  | pattern(Pattern)  // its stresses alone, as in ˈ--

pub fn Kind.of_alternative(text: Str, marks: Marks) -> Kind {
  // A pattern is never taken for anything else, and a garbled one is flagged as that.
  claim if Pattern.read(text, marks) is some(given) {
    succeeds and result is :pattern(pattern) and pattern == given
  } else if is_garbled_pattern(text, marks) {
    fails :bad_pattern
  } else if Form.read(text, marks) returns form {
    succeeds and result == if form.has_hyphen() { :run(form) } else { :complete(form) }
  } else {
    fails
  }

  if is_garbled_pattern(text, marks) { fail Flag.bad_pattern }
  Kind.read(text, marks)
}

// A first form has to be complete. Mending a garbled pattern wouldn't make it so, and so it's never
// flagged as one.
pub fn read_first_form(text: Str, marks: Marks) -> Form {
  :complete(form) = Kind.read(text, marks) else fail Flag.first_is_fragment
  form
}

// Guesses whether a flagged form was meant as a fragment. It may be too garbled to have a kind, as
// ˈda-) is, so this only looks at its ends. It's true of every run and pattern.
pub fn is_meant_as_fragment(text: Str, marks: Marks) -> Bool {
  bare = text.char_list().filter(c => c is not '(' | ')')
  last = bare.last() else return false
  bare[0] == '-' or ['-', marks.primary, marks.secondary].has(last)
}

fn Kind.read(text: Str, marks: Marks) -> Kind {
  // A pattern ends in a hyphen too, so it has to be tried first.
  if Pattern.read(text, marks) is some(pattern) { return :pattern(pattern) }
  form = Form.read(text, marks)
  if form.has_hyphen() { :run(form) } else { :complete(form) }
}

// Whether `text` can only be meant as a pattern, but isn't one.
fn is_garbled_pattern(text: Str, marks: Marks) -> Bool {
  for c in text.chars {
    if not ['-', marks.primary, marks.secondary, '(', ')'].has(c) { return false }
  }

  text.count("-") >= 2 and Pattern.read(text, marks) is none
}

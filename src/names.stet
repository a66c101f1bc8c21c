// How a name reads on a plate. Pasted text often differs from typed text in ways that nobody sees.
import unicode

// The extra ones are often typed for an apostrophe.
const quotation_marks: List<Char> = chars_with("Quotation_Mark") + "`ʻʼ′".char_list()

// Each space, dash and quotation mark, with the plain one that it stands for. A blank braille cell
// looks like a space.
const plain_forms: Map<Char, Char> = Map.of_pairs(
  (chars_with("White_Space") + ['\u{2800}']).map(c => (c, ' '))
    + chars_with("Dash").map(c => (c, '-'))
    + quotation_marks.map(c => (c, '"'))
)

const dot_above = '\u{307}'

// Two names have the same reading if they differ only in the ways that README.md lists: in case or
// the dot on an i, in the form of a character, in invisible characters, or in spaces, dashes and
// quotation marks.
pub fn reading(name: Str) -> Text {
  // Changing a character's form looks at its neighbours, so they're evened out first. Case is one
  // such difference, since the small iota under ᾳ is an accent but its capital is a letter.
  var text = without_case(name)
  text = without_invisible_characters(text)
  text = with_plain_spaces_and_punctuation(text)

  text = in_standard_form(text)

  // That can bring in new spaces, punctuation and capitals, as in ¨, a double prime and ™.
  text = with_plain_spaces_and_punctuation(text)
  text = without_case(text)

  without_dots_on_i(text)
}

fn without_case(text: Str) -> Text { unicode.name_key(text) }

fn without_invisible_characters(text: Str) -> Text {
  var visible = ""
  for c in text.chars {
    if not is_invisible(c) { visible.push_char(c) }
  }

  visible
}

// The extra ones are the marks around an annotation, the placeholder for an embedded object and the
// musical null notehead, which many fonts draw as nothing.
fn is_invisible(c: Char) -> Bool {
  unicode.is_default_ignorable(c) or c is '\u{fff9}'..='\u{fffc}' | '\u{1d159}'
}

// This leaves one space between words, and none at either end.
fn with_plain_spaces_and_punctuation(text: Str) -> Text {
  var plain = ""
  for c in text.chars { plain.push_char(plain_form(c)) }
  unicode.words(plain).join(" ")
}

fn plain_form(c: Char) -> Char {
  if c is 'a'..='z' | '0'..='9' { return c }  // This saves most of the lookups.
  plain_forms.get(c) else c
}

// NFKC makes a lone ´ into a space with an accent, though it's typed for an apostrophe.
fn in_standard_form(text: Str) -> Text { unicode.nfkc(text).replace(" \u{301}", "'") }

// Turkish pairs I with ı and İ with i, so to ignore case is to ignore the dot. Each letter is taken
// apart from its accents first, since í may be one character and an accented ı never is.
fn without_dots_on_i(lower_case: Str) -> Text {
  var plain = "", is_on_i = false
  for c in unicode.nfd(lower_case).replace("ı", "i").chars {
    is_on_i = c == 'i' or (is_on_i and is_mark(c))
    if not (is_on_i and c == dot_above) { plain.push_char(c) }
  }

  plain
}

fn is_mark(c: Char) -> Bool {
  unicode.category(c) is :nonspacing_mark | :spacing_mark | :enclosing_mark
}

fn chars_with(property: Str) -> List<Char> {
  ranges = unicode.property_ranges(property) else panic("Unicode has that property")
  var found = List<Char>()
  for range in ranges.chunks(2) {
    for code in range[0]..=range[1] { found.push(Char(u32(code))) }
  }

  found
}

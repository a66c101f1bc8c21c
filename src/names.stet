// How a name reads on a plate. Pasted text often differs from typed text in ways that nobody sees.
import unicode

const dashes: List<Char> = chars_with("Dash")

// The extra ones are often typed for an apostrophe.
const quotation_marks: List<Char> = chars_with("Quotation_Mark") + "`ʻʼ′".char_list()

const braille_blank = '\u{2800}'
const dot_above = '\u{307}'

// Two names have the same reading if they differ only in case, in invisible characters, in the form
// of a letter, or in the kind of space, dash or quotation mark.
pub fn reading(name: Str) -> Text {
  // NFKC makes a lone ´ into a space with an accent.
  letters = unicode.nfkc(visible_words(unicode.name_key(name))).replace(" \u{301}", "'")
  var plain = ""
  for c in letters.chars { plain.push_char(plain_form(c)) }
  with_plain_i(unicode.name_key(unicode.words(plain).join(" ")))
}

// This comes before any step that looks at a character's neighbours.
fn visible_words(name: Str) -> Text {
  var visible = ""
  for c in name.chars {
    if not is_invisible(c) {
      visible.push_char(if c == braille_blank { ' ' } else { c })
    }
  }

  unicode.words(visible).join(" ")
}

// The extra ones are the marks around an annotation, the placeholder for an embedded object and the
// musical null notehead, which many fonts draw as nothing.
fn is_invisible(c: Char) -> Bool {
  unicode.is_default_ignorable(c) or c is '\u{fff9}'..='\u{fffc}' | '\u{1d159}'
}

// Turkish pairs I with ı and İ with i, so to ignore case is to ignore the dot. Each letter is taken
// apart from its accents first, since í may be one character and an accented ı never is.
fn with_plain_i(lower_case: Str) -> Text {
  var plain = "", is_on_i = false
  for c in unicode.nfd(lower_case).replace("ı", "i").chars {
    if not is_mark(c) { is_on_i = c == 'i' }
    if not (is_on_i and c == dot_above) { plain.push_char(c) }
  }

  plain
}

fn is_mark(c: Char) -> Bool {
  unicode.category(c) is :nonspacing_mark | :spacing_mark | :enclosing_mark
}

fn plain_form(c: Char) -> Char {
  if dashes.has(c) { return '-' }
  if quotation_marks.has(c) { '"' } else { c }
}

fn chars_with(property: Str) -> List<Char> {
  ranges = unicode.property_ranges(property) else panic("Unicode has that property")
  var found = List<Char>()
  for range in ranges.chunks(2) {
    for code in range[0]..=range[1] { found.push(Char(u32(code))) }
  }

  found
}

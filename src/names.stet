// The rules for suppliers' names: which are allowed, which are the same, and which are near.
import unicode

// Why a name, or an entry's number, isn't allowed.
pub table Flaw | words: Str {
  blank        | "can't be blank"
  unprintable  | "can't have control characters"  // A line break could forge a line of a notice.
}

pub fn flaw_in(name: Str) -> Flaw? {
  chars = name.char_list()
  if chars.all(c => c.is_space() or unicode.is_default_ignorable(c)) { return :blank }
  if chars.any(c => c < ' ' or c.is_unsafe_to_print()) { return :unprintable }
  none
}

// Two spellings name the same supplier if they differ only in case, in the spaces between their
// words, or in characters that can't be seen.
pub fn supplier_key(name: Str) -> Text {
  visible = keep_chars(name, c => not unicode.is_default_ignorable(c))
  unicode.words(unicode.name_key(visible)).join(" ")
}

// The key that an earlier build gave a name. It keeps the characters that can't be seen, and the
// spaces that aren't ASCII.
pub fn literal_key(name: Str) -> Text { unicode.name_key(name).words().list().join(" ") }

// Two names are near spellings if they have the same bare name.
pub fn bare_name(name: Str) -> Text { with_one_i(without_punctuation(name)) }

// All that sets two near spellings apart.
pub table Difference | words: Str {
  punctuation        | "punctuation or spaces"
  dots               | "punctuation, spaces or the dot on an i"
}

// `other` is a near spelling of one of `names`.
pub fn difference(names: [Text], other: Str) -> Difference {
  letters = without_punctuation(other)
  if names.any(name => without_punctuation(name) == letters) { :punctuation } else { :dots }
}

// Symbols go too, since ` and ´ get typed for an apostrophe, and + for &. Accents and vowel signs
// stay, which `is_significant` would drop.
fn without_punctuation(name: Str) -> Text {
  supplier_key(keep_chars(name, c => not (c.is_space() or unicode.is_punctuation_or_symbol(c))))
}

// Nobody can tell whether I was i or the Turkish ı. In lower case, İ is i with a combining dot,
// which may follow another accent.
fn with_one_i(lower: Str) -> Text {
  var kept = "", is_on_i = false
  for c in unicode.nfd(lower).chars {
    if unicode.is_letter(c) { is_on_i = c is 'i' | 'ı' }
    if not (is_on_i and c == '\u{307}') {
      kept.push_char(if c == 'ı' { 'i' } else { c })
    }
  }

  kept
}

pub fn keep_chars(text: Str, keeps: fn(Char) -> Bool) -> Text {
  var kept = ""
  for c in text.chars {
    if keeps(c) { kept.push_char(c) }
  }

  kept
}

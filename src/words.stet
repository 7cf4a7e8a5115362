// Splits a text into words, and folds away their case and punctuation.
import text_search
import unicode
import ./characters { ends_word, is_skipped }
import ./name_rules {
  has_stop_between_letters, name_words, with_stops_as_spaces, word_of, words_in,
}

// The characters of a word or a letter, in lower case and without punctuation. "ß" has two, "ss".
pub type Spelling = List<Char>

// `T` is the unit that costs a typo: a character, or the Spelling of a written letter.
pub data Word<T> {
  units: List<T>,
  spelling: Spelling,  // the same as characters, which is how an ignored word is recognized
  is_dotted: Bool,     // it has a full stop between two of its letters, so it may be initials
}

// A full stop may be inside a word, as in "P.L.C.", or end one, as in "Mr.John".
pub fn readings(name: Str) -> List<Text> {
  claim 1 <= result.size <= 2,
    result[0] == name,
    result[result.size - 1] == with_stops_as_spaces(name)

  normal = unicode.nfkc(name)  // This turns other forms of full stop into the plain one.
  if normal.has('.') { [name, normal.replace(".", " ")] } else { [name] }
}

pub fn words_by_character(name: Str, ignores_accents: Bool) -> List<Word<Char>> {
  claim result == name_words(name, ignores_accents)

  if ignores_accents {
    plain_words(text_search.fold(unicode.nfkc(name)))
  } else {
    plain_words(name)
  }
}

fn plain_words(text: Str) -> List<Word<Char>> {
  claim result == words_in(text)

  parts = fold_case(text).split_where(ends_word)
  var words = parts.map(word_by_character)
  prove words == parts.map(part => word_of(part))
  words.retain(word => not word.units.is_empty())
  words
}

pub fn fold_case(text: Str) -> List<Char> {
  unicode.nfkc(unicode.fold_full(unicode.nfkc(text))).char_list()
}

fn word_by_character(written: [Char]) -> Word<Char> {
  claim result == word_of(written)

  spelling = written.filter(c => not is_skipped(c))
  Word { units: spelling, spelling, is_dotted: has_inner_stop(written) }
}

pub fn has_inner_stop(written: [Char]) -> Bool {
  claim result == has_stop_between_letters(written)

  first = written.find_where(is_word_letter) else return false
  last = written.find_last_where(is_word_letter) else return false
  written[first..last].has('.')
}

fn is_word_letter(c: Char) -> Bool { unicode.is_letter(c) and not is_skipped(c) }

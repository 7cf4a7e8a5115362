// Splits a text into words, and folds away their case and punctuation.
import text_search
import unicode
import ./characters { ends_word, is_skipped }
import ./name_rules {
  has_stop_between_letters, name_words, spellings, with_stops_as_spaces, word_of, words_in,
}

// The characters of a word or a letter, in lower case and without punctuation. "ß" has two, "ss".
pub type Spelling = List<Char>

pub data Word {
  spelling: Spelling,
  is_dotted: Bool,  // it has a full stop between two of its letters, so it may be initials
  letters: List<Spelling> = [],  // each written letter's, if the name was read letter by letter
}

// A full stop may be inside a word, as in "P.L.C.", or end one, as in "Mr.John".
pub fn readings(name: Str) -> List<Text> {
  claim 1 <= result.size <= 2,
    result[0] == name,
    result[result.size - 1] == with_stops_as_spaces(name)

  normal = unicode.nfkc(name)  // This turns other forms of full stop into the plain one.
  if normal.has('.') { [name, normal.replace(".", " ")] } else { [name] }
}

pub fn words_by_character(name: Str, ignores_accents: Bool) -> List<Word> {
  claim result == name_words(name, ignores_accents)

  if ignores_accents {
    plain_words(text_search.fold(unicode.nfkc(name)))
  } else {
    plain_words(name)
  }
}

pub fn spellings_of(words: [Word]) -> List<Spelling> {
  claim result == spellings(words)

  words.map(word => word.spelling)
}

pub fn plain_words(text: Str) -> List<Word> {
  claim result == words_in(text)

  parts = fold_case(text).split_where(ends_word)
  words = parts.map(read_word)
  prove words == parts.map(part => word_of(part))
  words.filter(word => not word.spelling.is_empty())
}

pub fn fold_case(text: Str) -> List<Char> {
  unicode.nfkc(unicode.fold_full(unicode.nfkc(text))).char_list()
}

fn read_word(written: [Char]) -> Word {
  claim result == word_of(written)

  Word { spelling: written.filter(c => not is_skipped(c)), is_dotted: has_inner_stop(written) }
}

pub fn has_inner_stop(written: [Char]) -> Bool {
  claim result == has_stop_between_letters(written)

  first = written.find_where(is_word_letter) else return false
  last = written.find_last_where(is_word_letter) else return false
  written[first..last].has('.')
}

fn is_word_letter(c: Char) -> Bool { unicode.is_letter(c) and not is_skipped(c) }

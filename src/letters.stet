// Reads a name one written letter at a time, so that a letter such as "ß" or "æ" is still one
// letter once it's folded to two characters.
import text_search
import unicode
import ./characters { ends_word, is_accent, word_characters }
import ./name_rules {
  folded_letter, letter_readings, lettered_word, lettered_words, letters_in, parts_words,
  within_words,
}
import ./words { Spelling, Word, fold_case, has_inner_stop }

// The name's words with its full stops left out, and if it has any, with them all ending words.
pub fn readings_by_letter(name: Str, ignores_accents: Bool) -> List<List<Word<Spelling>>> {
  claim result == letter_readings(name, ignores_accents)

  written = written_letters(name.char_list())
  letters = written.map(letter => fold_letter(letter, ignores_accents))
  prove letters == written.map(letter => folded_letter(letter, ignores_accents))

  var readings: List<List<Word<Spelling>>> = [split_into_words(letters, stops_end_words: false)]
  if letters.any(letter => letter.has('.')) {
    readings.push(split_into_words(letters, stops_end_words: true))
  }

  readings
}

fn fold_letter(letter: [Char], ignores_accents: Bool) -> List<Char> {
  claim folded_letter(letter, ignores_accents) returns _
  claim result == folded_letter(letter, ignores_accents)

  written = Text.from_chars(letter)
  fold_case(if ignores_accents { text_search.fold(unicode.nfkc(written)) } else { written })
}

fn split_into_words(letters: [List<Char>], stops_end_words: Bool) -> List<Word<Spelling>> {
  claim result == lettered_words(letters, stops_end_words)

  parts = letters.split_where(letter => is_gap(letter, stops_end_words))
  var words = parts.map(word_by_letter)
  prove words == parts.map(part => lettered_word(part))
  words.retain(word => not word.units.is_empty())
  words
}

// A letter such as "ŀ" folds to a sign as well, but doesn't end a word.
fn is_gap(letter: [Char], stops_end_words: Bool) -> Bool {
  claim result == parts_words(letter, stops_end_words)

  letter.any(c => ends_word(c) or (stops_end_words and c == '.'))
    and word_characters(letter).is_empty()
}

fn word_by_letter(written: [List<Char>]) -> Word<Spelling> {
  claim result == lettered_word(written)

  var letters = written.map(letter => word_characters(letter))
  prove letters == written.map(letter => within_words(letter))
  letters.retain(letter => not letter.is_empty())
  spelling = letters.flatten()
  Word { units: letters, spelling, is_dotted: has_inner_stop(written.flatten()) }
}

// Each character is one, along with any accents that follow it. Spaces and signs are listed too.
fn written_letters(chars: [Char]) -> List<List<Char>> {
  claim result == letters_in(chars)

  var letters = List<List<Char>>()
  for c in chars {
    if letters.is_empty() or not is_accent(c) { letters.push([]) }
    letters[letters.size - 1].push(c)
  }

  letters
}

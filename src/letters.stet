// Reads a name one written letter at a time, so that a letter such as "ß" or "æ" is still one
// letter once it's folded to two characters.
import text_search
import unicode
import ./characters { ends_word, is_accent, word_characters }
import ./words { Spelling, Word, fold_case, has_inner_stop }

// The name's words with its full stops left out, and if it has any, with them all ending words.
pub fn readings_by_letter(name: Str, ignores_accents: Bool) -> List<List<Word<Spelling>>> {
  letters = written_letters(name).map(letter => {
    fold_case(if ignores_accents { text_search.fold(unicode.nfkc(letter)) } else { letter })
  })

  var readings: List<List<Word<Spelling>>> = [split_into_words(letters, ends_word)]
  if letters.any(letter => letter.has('.')) {
    readings.push(split_into_words(letters, c => ends_word(c) or c == '.'))
  }

  readings
}

fn split_into_words(letters: [List<Char>], is_gap: fn(Char) -> Bool) -> List<Word<Spelling>> {
  // A letter such as "ŀ" folds to a sign as well, but doesn't end a word.
  parts = letters.split_where(letter => letter.any(is_gap) and word_characters(letter).is_empty())
  var words = parts.map(word_by_letter)
  words.retain(word => not word.units.is_empty())
  words
}

fn word_by_letter(written: [List<Char>]) -> Word<Spelling> {
  letters = written.map(letter => word_characters(letter)).filter(letter => not letter.is_empty())
  spelling = letters.flatten()
  Word { units: letters, spelling, is_dotted: has_inner_stop(written.flatten()) }
}

// Each character is one, along with any accents that follow it. Spaces and signs are listed too.
fn written_letters(text: Str) -> List<Text> {
  var letters = List<Text>()
  for c in text.chars {
    if letters.is_empty() or not is_accent(c) { letters.push("") }
    letters[letters.size - 1].push_char(c)
  }

  letters
}

// Reads a name one written letter at a time, so that a letter such as "ß" or "æ" is still one
// letter once it's folded to two characters.
import text_search
import unicode
import ./characters { ends_word, is_accent, is_skipped }
import ./words { Word, fold_case, has_inner_stop }

// The name's words with its full stops left out, and if it has any, with them all ending words.
pub fn readings_by_letter(name: Str, ignores_accents: Bool) -> List<List<Word>> {
  letters = written_letters(name).map(letter => {
    fold_case(if ignores_accents { text_search.fold(unicode.nfkc(letter)) } else { letter })
  })

  var readings: List<List<Word>> = [split_into_words(letters, ends_word)]
  if letters.any(letter => letter.has('.')) {
    readings.push(split_into_words(letters, c => ends_word(c) or c == '.'))
  }

  readings
}

fn split_into_words(letters: [List<Char>], is_gap: fn(Char) -> Bool) -> List<Word> {
  // A letter such as "ŀ" folds to a sign as well, but doesn't end a word.
  parts = letters.split_where(letter => letter.any(is_gap) and without_signs(letter).is_empty())
  parts.map(word_by_letter).filter(word => not word.letters.is_empty())
}

fn word_by_letter(written: [List<Char>]) -> Word {
  letters = written.map(letter => without_signs(letter)).filter(letter => not letter.is_empty())
  Word { spelling: letters.flatten(), is_dotted: has_inner_stop(written.flatten()), letters }
}

fn without_signs(letter: [Char]) -> List<Char> {
  letter.filter(c => not ends_word(c) and not is_skipped(c))
}

// Each character is one, along with any accents that follow it. Spaces and signs are listed too.
fn written_letters(text: Str) -> List<Text> {
  var letters = List<Text>()
  for c in text.chars {
    if letters.is_empty() or not is_accent(c) { letters.push("") }
    letters[letters.size - 1].push_char(c)
  }

  letters
}

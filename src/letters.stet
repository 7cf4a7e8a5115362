// Reads a name one written letter at a time, so that a letter such as "ß" or "æ" is still one
// letter once it's folded to two characters.
import text_search
import unicode
import ./names { Word, ends_word, fold_case, has_inner_stop, is_skipped }

// The name's words with its full stops left out, and if it has any, with them all ending words.
pub fn readings_by_letter(name: Str, ignores_accents: Bool) -> List<List<Word>> {
  letters = written_letters(name).map(letter => {
    fold_case(if ignores_accents { text_search.fold(unicode.nfkc(letter)) } else { letter })
  })

  var readings: List<List<Word>> = [words_of(letters, ends_word)]
  if letters.any(letter => letter.has('.')) {
    readings.push(words_of(letters, c => ends_word(c) or c == '.'))
  }

  readings
}

fn words_of(letters: [List<Char>], is_gap: fn(Char) -> Bool) -> List<Word> {
  // A letter such as "ŀ" folds to a sign as well, but doesn't end a word.
  parts = letters.split_where(letter => letter.any(is_gap) and without_signs(letter).is_empty())
  parts.map(read_word).filter(word => not word.letters.is_empty())
}

fn read_word(written: [List<Char>]) -> Word {
  letters = written.map(letter => without_signs(letter)).filter(letter => not letter.is_empty())
  Word { spelling: letters.flatten(), is_dotted: has_inner_stop(written.flatten()), letters }
}

fn without_signs(letter: [Char]) -> List<Char> {
  letter.filter(c => not ends_word(c) and not is_skipped(c))
}

// Each character is one, along with any accents that follow it. Spaces and signs are listed too.
fn written_letters(text: Str) -> List<Text> {
  var letters = List<Text>()
  for c in text.chars {
    if letters.is_empty() or not is_accent(c) { letters.push("") }
    letters[letters.size - 1].push_char(c)
  }

  letters
}

// The dot that makes another letter of one in Devanagari, Bengali, Gurmukhi or Odia.
const nuktas = ['\u{93c}', '\u{9bc}', '\u{a3c}', '\u{b3c}']

// The vowel signs and tone marks of a script such as Hindi's or Thai's are letters of their own.
fn is_accent(c: Char) -> Bool {
  unicode.category(c) == :nonspacing_mark
    and (unicode.script(c) is :inherited | :hebrew or nuktas.has(c))
}

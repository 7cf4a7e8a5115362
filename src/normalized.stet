// Compares texts in which only case, spacing and punctuation may differ, such as two postcodes, or
// a carrier's reason and a ground's name.
import unicode
import ./characters { is_skipped, is_spacing_or_punctuation }
import ./name_rules {
  are_written_alike, differ_only_in_case, is_right_postcode, letters_of, run_together, spellings,
  words_in,
}
import ./words { plain_words, spellings_of }

// Only case, spacing and punctuation may differ.
pub fn is_same_postcode(given: Str, recorded: Str) -> Bool {
  claim result == is_right_postcode(given, recorded)

  joined_words(given) == joined_words(recorded) or has_same_letters(given, recorded)
}

// A text that's compared with many others as a postcode is, without being normalized each time.
pub type Normalized { pub readonly text: Text, folded: List<Char>, letters: List<Char> }
  claim joined_words(@text) returns _ and @folded == joined_words(@text)
  claim letters(@text) returns _ and @letters == letters(@text)

pub fn Normalized.new(text: Str) -> Normalized {
  claim result.text == text

  Normalized { text, folded: joined_words(text), letters: letters(text) }
}

pub fn Normalized.matches(self, other: Normalized) -> Bool {
  claim result == is_right_postcode(@text, other.text)

  @folded == other.folded or are_same_letters(@letters, other.letters)
}

fn joined_words(text: Str) -> List<Char> {
  claim result == run_together(spellings(words_in(text)))

  spellings_of(plain_words(text)).flatten()
}

// Whether only case, spacing and punctuation differ. Comparing plain words can miss that, since
// folding knows nothing of Turkish capitals, and normalizing turns a sign such as "´" into an
// accent.
pub fn has_same_letters(given: Str, recorded: Str) -> Bool {
  claim result == are_written_alike(given, recorded)

  are_same_letters(letters(given), letters(recorded))
}

fn are_same_letters(first: [Char], second: [Char]) -> Bool {
  claim result == (first.size > 0 and differ_only_in_case(first, second, 0, 0))

  var i = 0, j = 0
  while i < first.size or j < second.size {
    invariant differ_only_in_case(first, second, i, j) == differ_only_in_case(first, second, 0, 0)

    if i < first.size and j < second.size and is_same_letter(first[i], second[j]) {
      (i, j) = (i + 1, j + 1)
    } else if is_dot_of_capital_i(first, i, second, j) {
      i += 1
    } else if is_dot_of_capital_i(second, j, first, i) {
      j += 1
    } else {
      return false
    }
  }

  not first.is_empty()
}

// All but the spacing and punctuation, with each accent after its letter. Case is kept, since the
// lower case of "I" depends on the language. Only the sharp s is still two letters in another case.
fn letters(text: Str) -> List<Char> {
  claim result == letters_of(text)

  kept = unicode.nfc(text).char_list().filter(c => not is_spacing_or_punctuation(c))
  spelled_out = unicode.nfkd(Text.from_chars(kept)).replace("ß", "ss").replace("ẞ", "SS")
  spelled_out.char_list().filter(c => not is_skipped(c))  // "ŉ" has an apostrophe inside it.
}

fn is_same_letter(a: Char, b: Char) -> Bool {
  unicode.fold_char(a) == unicode.fold_char(b) or (a, b) is ('I', 'ı') | ('ı', 'I')
}

// Whether `capitals[at]` is the dot of an "İ", whose "I" was just paired with an "i" in `other`.
fn is_dot_of_capital_i(capitals: [Char], at: Int, other: [Char], other_at: Int) -> Bool {
  capitals.get(at) == '\u{307}' and capitals.get(at - 1) == 'I' and other.get(other_at - 1) == 'i'
}

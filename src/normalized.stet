// Compares texts in which only case, spacing and punctuation may differ, such as two postcodes, or
// a carrier's reason and a ground's name.
import unicode
import ./characters { is_skipped, is_spacing_or_punctuation, word_characters }
import ./name_rules {
  are_written_alike, characters_of, differ_only_in_case, is_right_postcode, joins_words,
  run_together, units_of, words_in,
}
import ./words { fold_case }

// A text in the two forms that are compared. Most matches are settled by the folded one, so the
// bare one is worked out in advance only for a text that will be compared with many others.
pub type Normalized { pub readonly text: Text, folded: List<Char>, bare: List<Char>? }
  claim joined_words(@text) returns _ and @folded == joined_words(@text)
  claim if @bare is some(bare) {
    bare_characters(@text) returns _ and bare == bare_characters(@text)
  }

pub fn Normalized.new(text: Str) -> Normalized {
  claim result.text == text

  Normalized { text, folded: joined_words(text), bare: bare_characters(text) }
}

fn Normalized.for_one_use(text: Str) -> Normalized {
  Normalized { text, folded: joined_words(text), bare: none }
}

pub fn Normalized.matches(self, other: Normalized) -> Bool {
  claim result == is_right_postcode(@text, other.text)

  @folded == other.folded
    or @with_bare(first => other.with_bare(second => are_same_but_for_case(first, second)))
}

fn Normalized.with_bare(self, test: fn([Char]) -> Bool) -> Bool {
  if @bare is some(bare) { test(bare) } else { test(bare_characters(@text)) }
}

pub fn is_same_postcode(given: Str, recorded: Str) -> Bool {
  claim result == is_right_postcode(given, recorded)

  Normalized.for_one_use(given).matches(Normalized.for_one_use(recorded))
}

fn joined_words(text: Str) -> List<Char> {
  claim result == run_together(units_of(words_in(text)))

  folded = fold_case(text)
  proof joins_words(folded)
  word_characters(folded)
}

// Whether only case, spacing and punctuation differ. Comparing plain words can miss that, since
// folding knows nothing of Turkish capitals, and normalizing turns a sign such as "´" into an
// accent.
pub fn has_same_characters(given: Str, recorded: Str) -> Bool {
  claim result == are_written_alike(given, recorded)

  are_same_but_for_case(bare_characters(given), bare_characters(recorded))
}

fn are_same_but_for_case(first: [Char], second: [Char]) -> Bool {
  claim result == (first.size > 0 and differ_only_in_case(first, second, 0, 0))

  var i = 0, j = 0
  while i < first.size or j < second.size {
    invariant differ_only_in_case(first, second, i, j) == differ_only_in_case(first, second, 0, 0)

    if i < first.size and j < second.size and is_same_character(first[i], second[j]) {
      (i, j) = (i + 1, j + 1)
    } else if is_dot_of_capital_i(first, i, second, j) {
      i += 1
    } else if is_dot_of_capital_i(second, j, first, i) {
      j += 1
    } else {
      return false
    }
  }

  not first.is_empty()
}

// All but the spacing and punctuation, with each accent after its letter. Case is kept, since the
// lower case of "I" depends on the language. Only the sharp s is still two letters in another case.
fn bare_characters(text: Str) -> List<Char> {
  claim result == characters_of(text)

  kept = unicode.nfc(text).char_list().filter(c => not is_spacing_or_punctuation(c))
  spelled_out = unicode.nfkd(Text.from_chars(kept)).replace("ß", "ss").replace("ẞ", "SS")
  spelled_out.char_list().filter(c => not is_skipped(c))  // "ŉ" has an apostrophe inside it.
}

fn is_same_character(a: Char, b: Char) -> Bool {
  unicode.fold_char(a) == unicode.fold_char(b) or (a, b) is ('I', 'ı') | ('ı', 'I')
}

// Whether `capitals[at]` is the dot of an "İ", whose "I" was just paired with an "i" in `other`.
fn is_dot_of_capital_i(capitals: [Char], at: Int, other: [Char], other_at: Int) -> Bool {
  capitals.get(at) == '\u{307}' and capitals.get(at - 1) == 'I' and other.get(other_at - 1) == 'i'
}

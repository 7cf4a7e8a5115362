// Compares what a customer wrote with an account's name and postcode.
import text_search
import unicode
import ./letters { readings_by_letter }
import ./name_rules {
  alphabetical, are_one_letter, are_read_as_words, are_same_as_read, are_same_by_letter,
  are_unlisted_initials, are_within, are_within_by_letter, are_within_when_turned,
  are_written_alike, begins_with, counts_letters, differ_only_in_case, has_stop_between_letters,
  has_too_many_strange_letters, is_between_words, is_inside_words, is_part_of, is_right_postcode,
  is_same_name, is_sign, keeps_initials, keeps_match, keeps_match_by_letter, kept_before, lettering,
  letters_of, limits_strange_characters, limits_strange_letters, name_words, pairs_up, run_together,
  spellings, with_stops_as_spaces, without_ignored, word_of, words_in,
}
import ./typos { is_within_edits, no_typos_means_equal }

// How far a name may differ from the one on record. Case, spacing and punctuation never count.
pub data Tolerance {
  max_typos: Size = 0,             // letters added, dropped or replaced, in the whole name
  ignored_words: List<Text> = [],  // such as "Ltd" or "Mrs", or a phrase such as "A/S"
  ignores_accents: Bool = false,
  ignores_word_order: Bool = false,
}

// The characters of a word or a letter, in lower case and without punctuation. "ß" has two, "ss".
type Spelling = List<Char>

pub data Word {
  spelling: Spelling,
  is_dotted: Bool,  // it has a full stop between two of its letters, so it may be initials
  letters: List<Spelling> = [],  // each written letter's, if the name was read letter by letter
}

pub fn Tolerance.matches(self, given: Str, recorded: Str) -> Bool {
  claim result == is_same_name(given, recorded, self)

  recorded_readings = readings(recorded)
  readings(given).any(first => recorded_readings.any(second => @matches_as_read(first, second)))
    or has_same_letters(given, recorded)
    or @matches_by_letter(given, recorded)
}

pub proof fn ignoring_words_refuses_nobody(tolerance: Tolerance, given: Str, recorded: Str) {
  claim if Tolerance { ..tolerance, ignored_words: [] }.matches(given, recorded) {
    tolerance.matches(given, recorded)
  }

  // Whichever readings of the two names matched, they still do.
  keeps_match(given, recorded, tolerance)
  keeps_match(given, with_stops_as_spaces(recorded), tolerance)
  keeps_match(with_stops_as_spaces(given), recorded, tolerance)  // The given name has two as well.
  keeps_match(with_stops_as_spaces(given), with_stops_as_spaces(recorded), tolerance)  // Both.
  keeps_match_by_letter(given, recorded, tolerance)
}

pub proof fn case_and_signs_never_count(tolerance: Tolerance, given: Str, recorded: Str) {
  require letters_of(given).size == letters_of(recorded).size > 0
  require every at, letter in letters_of(given) { are_one_letter(letter, letters_of(recorded)[at]) }

  claim tolerance.matches(given, recorded), is_same_postcode(given, recorded)

  pairs_up(letters_of(given), letters_of(recorded), 0)
}

// Nobody passes for the holder with more strange characters than the typos that are allowed,
// whichever words are ignored and in whatever order they're put. Where typos are also counted in
// written letters, there have to be too many of those as well.
pub proof fn strangers_are_refused(tolerance: Tolerance, given: Str, recorded: Str) {
  require are_read_as_words(given, recorded, tolerance)

  spec holder = run_together(spellings(name_words(recorded, tolerance)))
  spec typed = run_together(spellings(without_ignored(name_words(given, tolerance), tolerance)))
  claim if typed.count(c => not holder.has(c)) > tolerance.max_typos
      and (not counts_letters(given, recorded, tolerance)
        or has_too_many_strange_letters(given, recorded, tolerance)) {
    not tolerance.matches(given, recorded)
  }

  limits_strange_letters(given, recorded, tolerance)
  limits_strange_characters(
    name_words(given, tolerance),
    name_words(recorded, tolerance),
    tolerance,
  )
}

pub proof fn no_tolerance_means_same_characters(given: Str, recorded: Str) {
  require are_read_as_words(given, recorded, Tolerance {})

  claim Tolerance {}.matches(given, recorded)
    == (run_together(spellings(words_in(given))) == run_together(spellings(words_in(recorded))))

  no_typos_means_equal(
    run_together(spellings(words_in(given))),
    run_together(spellings(words_in(recorded))),
  )
}

// Only case, spacing and punctuation may differ.
pub fn is_same_postcode(given: Str, recorded: Str) -> Bool {
  claim result == is_right_postcode(given, recorded)

  joined_words(given) == joined_words(recorded) or has_same_letters(given, recorded)
}

// A text that's compared with many others as a postcode is, without being normalized each time.
pub type Normalized { pub readonly text: Text, folded: List<Char>, letters: List<Char> }
  claim joined_words(@text) returns _ and @folded == joined_words(@text)
  claim letters(@text) returns _ and @letters == letters(@text)

pub fn Normalized.new(text: Str) -> Normalized {
  claim result.text == text

  Normalized { text, folded: joined_words(text), letters: letters(text) }
}

pub fn Normalized.matches(self, other: Normalized) -> Bool {
  claim result == is_right_postcode(@text, other.text)

  @folded == other.folded or are_same_letters(@letters, other.letters)
}

// A full stop may be inside a word, as in "P.L.C.", or end one, as in "Mr.John".
fn readings(name: Str) -> List<Text> {
  claim 1 <= result.size <= 2,
    result[0] == name,
    result[result.size - 1] == with_stops_as_spaces(name)

  normal = unicode.nfkc(name)  // This turns other forms of full stop into the plain one.
  if normal.has('.') { [name, normal.replace(".", " ")] } else { [name] }
}

fn Tolerance.matches_as_read(self, given: Str, recorded: Str) -> Bool {
  claim result == are_same_as_read(given, recorded, self)

  given_words = @words_of(given)
  recorded_words = @words_of(recorded)

  // Without this, a blank name would be within a few typos of any short one.
  if given_words.is_empty() or recorded_words.is_empty() {
    return not unicode.trim(given).is_empty() and unicode.trim(given) == unicode.trim(recorded)
  }

  // A typo or a missing space can hide an ignored word in one name, so they're also tried whole.
  @words_match(spellings_of(given_words), spellings_of(recorded_words))
    or @words_match(
      spellings_of(@significant(given_words)),
      spellings_of(@significant(recorded_words)),
    )
}

// Folding a whole name spells some letters as two characters, so one slip could cost two typos.
// Here each written letter is folded alone, and counts as one.
fn Tolerance.matches_by_letter(self, given: Str, recorded: Str) -> Bool {
  claim result == are_same_by_letter(given, recorded, self)

  if @max_typos == 0 or (given.is_ascii() and recorded.is_ascii()) { return false }

  recorded_readings = readings_by_letter(recorded, @ignores_accents)
  readings_by_letter(given, @ignores_accents)
    .any(first => recorded_readings.any(second => @letters_match(first, second)))
}

fn Tolerance.letters_match(self, given: List<Word>, recorded: List<Word>) -> Bool {
  claim result == are_within_by_letter(given, recorded, self)

  if given.is_empty() or recorded.is_empty() { return false }

  @words_match(letters_in(given), letters_in(recorded))
    or @words_match(letters_in(@significant(given)), letters_in(@significant(recorded)))
}

fn letters_in(words: [Word]) -> List<List<Spelling>> {
  claim result == lettering(words)

  words.map(word => word.letters)
}

// A name that has only ignored words, such as "The Company", keeps them all.
fn Tolerance.significant(self, words: List<Word>) -> List<Word> {
  claim result == without_ignored(words, self)
  claim if @ignored_words.is_empty() { result == words }

  // Nobody's initials are taken for a word that the policy lists only without stops.
  claim result.filter(word => are_unlisted_initials(word, self))
      == words.filter(word => are_unlisted_initials(word, self)) by {
    keeps_initials(words.size, words, self)
  }

  phrases = @ignored_words.map(entry => @words_of(entry))
  var significant = List<Word>()
  for at, word in words {
    invariant significant == kept_before(at, words, self)

    if not phrases.any(phrase => is_in_phrase(at, words, phrase)) { significant.push(word) }
  }

  if significant.is_empty() { words } else { significant }
}

fn is_in_phrase(at: Size, words: [Word], phrase: [Word]) -> Bool {
  claim result == is_part_of(phrase, at, words)

  for start in max(0, at + 1 - phrase.size)..min(at + 1, words.size) {
    if starts_with_phrase(words[start..], phrase) { return true }
  }

  false
}

// "P.L.C." in the policy stands for "PLC" too, but "Mr" doesn't stand for the initials "M.R.".
fn starts_with_phrase(words: [Word], phrase: [Word]) -> Bool {
  claim result == begins_with(words, phrase)

  if words.size < phrase.size { return false }

  for at, listed in phrase {
    if words[at].spelling != listed.spelling { return false }
    if words[at].is_dotted and not listed.is_dotted { return false }
  }

  true
}

fn Tolerance.words_of(self, name: Str) -> List<Word> {
  claim result == name_words(name, self)

  if @ignores_accents {
    plain_words(text_search.fold(unicode.nfkc(name)))
  } else {
    plain_words(name)
  }
}

fn Tolerance.words_match<T: Ordered + Copy>(self, first: [List<T>], second: [List<T>]) -> Bool {
  claim result == are_within(first, second, self)

  if @are_close(first, second) { return true }

  // Sorting undoes any order, but only while no space or typo changes where a word sorts.
  @ignores_word_order
    and (@are_close(in_order(first), in_order(second)) or @are_close_when_turned(first, second))
}

// Tries each name with its first words moved to its end, as "Smith, John" becomes "John Smith".
fn Tolerance.are_close_when_turned<T: Equal + Copy>(
  self,
  first: [List<T>],
  second: [List<T>],
) -> Bool {
  claim result == are_within_when_turned(first, second, self)

  // Turning keeps the length. Without this test, a very long name would be copied for each word.
  if (first.flatten().size - second.flatten().size).abs() > @max_typos { return false }

  for cut in 1..first.size {
    if @are_close(first[cut..] + first[..cut], second) { return true }
  }

  for cut in 1..second.size {
    if @are_close(first, second[cut..] + second[..cut]) { return true }
  }

  false
}

fn in_order<T: Ordered + Copy>(words: [List<T>]) -> List<List<T>> {
  claim result == alphabetical(words)

  sorted = words.sorted()
  proof permutation_sorted(sorted, alphabetical(words), (a, b) => a < b)
  sorted
}

fn Tolerance.are_close<T: Equal + Copy>(self, first: [List<T>], second: [List<T>]) -> Bool {
  is_within_edits(first.flatten(), second.flatten(), @max_typos)
}

fn joined_words(text: Str) -> List<Char> {
  claim result == run_together(spellings(words_in(text)))

  spellings_of(plain_words(text)).flatten()
}

fn spellings_of(words: [Word]) -> List<Spelling> {
  claim result == spellings(words)

  words.map(word => word.spelling)
}

fn plain_words(text: Str) -> List<Word> {
  claim result == words_in(text)

  parts = fold_case(text).split_where(ends_word)
  words = parts.map(read_word)
  prove words == parts.map(part => word_of(part))
  words.filter(word => not word.spelling.is_empty())
}

pub fn fold_case(text: Str) -> List<Char> {
  unicode.nfkc(unicode.fold_full(unicode.nfkc(text))).char_list()
}

pub fn ends_word(c: Char) -> Bool {
  claim result == is_between_words(c)

  (c.is_space() or unicode.is_punctuation_or_symbol(c)) and not is_skipped(c)
}

fn read_word(written: [Char]) -> Word {
  claim result == word_of(written)

  Word { spelling: written.filter(c => not is_skipped(c)), is_dotted: has_inner_stop(written) }
}

pub fn has_inner_stop(written: [Char]) -> Bool {
  claim result == has_stop_between_letters(written)

  first = written.find_where(is_word_letter) else return false
  last = written.find_last_where(is_word_letter) else return false
  written[first..last].has('.')
}

fn is_word_letter(c: Char) -> Bool { unicode.is_letter(c) and not is_skipped(c) }

// A full stop, an apostrophe or an invisible character doesn't end a word, so that "P.L.C." and
// "O'Neil" are each one. Unicode files two apostrophes as letters, though people type "'" for them.
pub fn is_skipped(c: Char) -> Bool {
  claim result == is_inside_words(c)

  c is '.' | '\'' | '’' | '\u{2bb}' | '\u{2bc}'
    or (unicode.is_default_ignorable(c) and not unicode.is_letter(c))
}

// Whether only case, spacing and punctuation differ. Comparing plain words can miss that, since
// folding knows nothing of Turkish capitals, and normalizing turns a sign such as "´" into an
// accent.
fn has_same_letters(given: Str, recorded: Str) -> Bool {
  claim result == are_written_alike(given, recorded)

  are_same_letters(letters(given), letters(recorded))
}

fn are_same_letters(first: [Char], second: [Char]) -> Bool {
  claim result == (first.size > 0 and differ_only_in_case(first, second, 0, 0))

  var i = 0, j = 0
  while i < first.size or j < second.size {
    invariant differ_only_in_case(first, second, i, j) == differ_only_in_case(first, second, 0, 0)

    if i < first.size and j < second.size and is_same_letter(first[i], second[j]) {
      (i, j) = (i + 1, j + 1)
    } else if is_dot_of_capital_i(first, i, second, j) {
      i += 1
    } else if is_dot_of_capital_i(second, j, first, i) {
      j += 1
    } else {
      return false
    }
  }

  not first.is_empty()
}

// All but the spacing and punctuation, with each accent after its letter. Case is kept, since the
// lower case of "I" depends on the language. Only the sharp s is still two letters in another case.
fn letters(text: Str) -> List<Char> {
  claim result == letters_of(text)

  kept = unicode.nfc(text).char_list().filter(c => not is_spacing_or_punctuation(c))
  spelled_out = unicode.nfkd(Text.from_chars(kept)).replace("ß", "ss").replace("ẞ", "SS")
  spelled_out.char_list().filter(c => not is_skipped(c))  // "ŉ" has an apostrophe inside it.
}

fn is_same_letter(a: Char, b: Char) -> Bool {
  unicode.fold_char(a) == unicode.fold_char(b) or (a, b) is ('I', 'ı') | ('ı', 'I')
}

// Whether `capitals[at]` is the dot of an "İ", whose "I" was just paired with an "i" in `other`.
fn is_dot_of_capital_i(capitals: [Char], at: Int, other: [Char], other_at: Int) -> Bool {
  capitals.get(at) == '\u{307}' and capitals.get(at - 1) == 'I' and other.get(other_at - 1) == 'i'
}

// Symbols count as punctuation, unless they stand for letters or digits, as "Ⓐ" does.
pub fn is_spacing_or_punctuation(c: Char) -> Bool {
  claim result == is_sign(c)

  if is_skipped(c) { return true }

  (c.is_space() or unicode.is_punctuation_or_symbol(c))
    and not unicode.nfkc("{c}")
      .char_list()
      .any(part => unicode.is_letter(part) or unicode.is_digit(part))
}

// Compares what a customer wrote with an account holder's name, within the registry's tolerance.
import unicode
import ./letters { readings_by_letter }
import ./name_rules {
  alphabetical, are_one_character, are_read_as_words, are_same_by_character, are_same_by_letter,
  are_same_words, are_unlisted_initials, are_within, are_within_when_turned, begins_with,
  characters_of, counts_letters, has_too_many_strange_letters, is_part_of, is_same_name,
  keeps_initials, keeps_match, keeps_match_by_letter, kept_before, limits_strange_letters,
  limits_strange_units, name_words, pairs_up, run_together, strange_units, units_of,
  with_stops_as_spaces, without_ignored, words_in,
}
import ./normalized { has_same_characters, is_same_postcode }
import ./typos { is_within_edits, no_typos_means_equal }
import ./words { Word, readings, words_by_character }

// How far a name may differ from the one on record. Case, spacing and punctuation never count.
pub data Tolerance {
  max_typos: Size = 0,             // letters added, dropped or replaced, in the whole name
  ignored_words: List<Text> = [],  // such as "Ltd" or "Mrs", or a phrase such as "A/S"
  ignores_accents: Bool = false,
  ignores_word_order: Bool = false,
}

pub fn Tolerance.matches(self, given: Str, recorded: Str) -> Bool {
  claim result == is_same_name(given, recorded, self)

  recorded_readings = readings(recorded)
  readings(given)
      .any(first => recorded_readings.any(second => @matches_by_character(first, second)))
    or has_same_characters(given, recorded)
    or @matches_by_letter(given, recorded)
}

pub proof fn ignoring_words_refuses_nobody(tolerance: Tolerance, given: Str, recorded: Str) {
  claim if Tolerance { ..tolerance, ignored_words: [] }.matches(given, recorded) {
    tolerance.matches(given, recorded)
  }

  // Whichever readings of the two names matched, they still do.
  keeps_match(given, recorded, tolerance)
  keeps_match(given, with_stops_as_spaces(recorded), tolerance)
  keeps_match(with_stops_as_spaces(given), recorded, tolerance)  // The given name has two as well.
  keeps_match(with_stops_as_spaces(given), with_stops_as_spaces(recorded), tolerance)  // Both.
  keeps_match_by_letter(given, recorded, tolerance)
}

pub proof fn case_and_signs_never_count(tolerance: Tolerance, given: Str, recorded: Str) {
  require characters_of(given).size == characters_of(recorded).size > 0
  require every at, c in characters_of(given) { are_one_character(c, characters_of(recorded)[at]) }

  claim tolerance.matches(given, recorded), is_same_postcode(given, recorded)

  pairs_up(characters_of(given), characters_of(recorded), 0)
}

// Nobody passes for the holder with more strange characters than the typos that are allowed,
// whichever words are ignored and in whatever order they're put. Where typos are also counted in
// written letters, there have to be too many of those as well.
pub proof fn strangers_are_refused(tolerance: Tolerance, given: Str, recorded: Str) {
  require are_read_as_words(given, recorded, tolerance)

  spec typed = name_words(given, tolerance.ignores_accents)
  spec holder = name_words(recorded, tolerance.ignores_accents)
  claim if strange_units(typed, holder, tolerance) > tolerance.max_typos
      and (not counts_letters(given, recorded, tolerance)
        or has_too_many_strange_letters(given, recorded, tolerance)) {
    not tolerance.matches(given, recorded)
  }

  limits_strange_letters(given, recorded, tolerance)
  limits_strange_units(typed, holder, tolerance)
}

pub proof fn no_tolerance_means_same_characters(given: Str, recorded: Str) {
  require are_read_as_words(given, recorded, Tolerance {})

  claim Tolerance {}.matches(given, recorded)
    == (run_together(units_of(words_in(given))) == run_together(units_of(words_in(recorded))))

  no_typos_means_equal(
    run_together(units_of(words_in(given))),
    run_together(units_of(words_in(recorded))),
  )
}

// Counts typos in characters, with each name's full stops read in one way.
fn Tolerance.matches_by_character(self, given: Str, recorded: Str) -> Bool {
  claim result == are_same_by_character(given, recorded, self)

  given_words = words_by_character(given, @ignores_accents)
  recorded_words = words_by_character(recorded, @ignores_accents)

  // Without this, a blank name would be within a few typos of any short one.
  if given_words.is_empty() or recorded_words.is_empty() {
    return not unicode.trim(given).is_empty() and unicode.trim(given) == unicode.trim(recorded)
  }

  @words_match(given_words, recorded_words)
}

// Folding a whole name spells some letters as two characters, so one slip could cost two typos.
// Here each written letter is folded alone, and counts as one.
fn Tolerance.matches_by_letter(self, given: Str, recorded: Str) -> Bool {
  claim result == are_same_by_letter(given, recorded, self)

  if @max_typos == 0 or (given.is_ascii() and recorded.is_ascii()) { return false }

  recorded_readings = readings_by_letter(recorded, @ignores_accents)
  readings_by_letter(given, @ignores_accents)
    .any(first => recorded_readings.any(second => @words_match(first, second)))
}

fn Tolerance.words_match<T: Ordered + Copy>(
  self,
  given: List<Word<T>>,
  recorded: List<Word<T>>,
) -> Bool {
  claim result == are_same_words(given, recorded, self)

  if given.is_empty() or recorded.is_empty() { return false }

  // A typo or a missing space can hide an ignored word in one name, so they're also tried whole.
  @units_match(units_in(given), units_in(recorded))
    or @units_match(units_in(@significant(given)), units_in(@significant(recorded)))
}

fn units_in<T: Copy>(words: [Word<T>]) -> List<List<T>> {
  claim result == units_of(words)

  words.map(word => word.units)
}

// A name that has only ignored words, such as "The Company", keeps them all.
fn Tolerance.significant<T: Equal + Copy>(self, words: List<Word<T>>) -> List<Word<T>> {
  claim result == without_ignored(words, self)
  claim if @ignored_words.is_empty() { result == words }

  // Nobody's initials are taken for a word that the policy lists only without stops.
  claim result.filter(word => are_unlisted_initials(word, self))
      == words.filter(word => are_unlisted_initials(word, self)) by {
    keeps_initials(words.size, words, self)
  }

  phrases = @ignored_words.map(entry => words_by_character(entry, @ignores_accents))
  var significant = List<Word<T>>()
  for at, word in words {
    invariant significant == kept_before(at, words, self)

    if not phrases.any(phrase => is_in_phrase(at, words, phrase)) { significant.push(word) }
  }

  if significant.is_empty() { words } else { significant }
}

fn is_in_phrase<T>(at: Size, words: [Word<T>], phrase: [Word<Char>]) -> Bool {
  claim result == is_part_of(phrase, at, words)

  for start in max(0, at + 1 - phrase.size)..min(at + 1, words.size) {
    if starts_with_phrase(words[start..], phrase) { return true }
  }

  false
}

// "P.L.C." in the policy stands for "PLC" too, but "Mr" doesn't stand for the initials "M.R.".
fn starts_with_phrase<T>(words: [Word<T>], phrase: [Word<Char>]) -> Bool {
  claim result == begins_with(words, phrase)

  if words.size < phrase.size { return false }

  for at, listed in phrase {
    if words[at].spelling != listed.spelling { return false }
    if words[at].is_dotted and not listed.is_dotted { return false }
  }

  true
}

fn Tolerance.units_match<T: Ordered + Copy>(self, first: [List<T>], second: [List<T>]) -> Bool {
  claim result == are_within(first, second, self)

  if @are_close(first, second) { return true }

  // Sorting undoes any order, but only while no space or typo changes where a word sorts.
  @ignores_word_order
    and (@are_close(in_order(first), in_order(second)) or @are_close_when_turned(first, second))
}

// Tries each name with its first words moved to its end, as "Smith, John" becomes "John Smith".
fn Tolerance.are_close_when_turned<T: Equal + Copy>(
  self,
  first: [List<T>],
  second: [List<T>],
) -> Bool {
  claim result == are_within_when_turned(first, second, self)

  // Turning keeps the length. Without this test, a very long name would be copied for each word.
  if (first.flatten().size - second.flatten().size).abs() > @max_typos { return false }

  for cut in 1..first.size {
    if @are_close(first[cut..] + first[..cut], second) { return true }
  }

  for cut in 1..second.size {
    if @are_close(first, second[cut..] + second[..cut]) { return true }
  }

  false
}

fn in_order<T: Ordered + Copy>(words: [List<T>]) -> List<List<T>> {
  claim result == alphabetical(words)

  sorted = words.sorted()
  proof permutation_sorted(sorted, alphabetical(words), (a, b) => a < b)
  sorted
}

fn Tolerance.are_close<T: Equal + Copy>(self, first: [List<T>], second: [List<T>]) -> Bool {
  is_within_edits(first.flatten(), second.flatten(), @max_typos)
}

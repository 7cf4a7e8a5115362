// Says when two names or postcodes count as the same. Only claims use this, and it calls none of
// the code that reads or matches them, so that a slip there can't change it too.
import text_search
import unicode
import ./names { Tolerance }
import ./typos { strange_characters_are_typos, typos_between }
import ./words { Word }

part proofs/name_rules

// README.md's rule for names.
pub spec fn is_same_name(given: Str, recorded: Str, tolerance: Tolerance) -> Bool {
  opaque

  are_written_alike(given, recorded)
    or are_same_by_character(given, recorded, tolerance)
    or are_same_by_character(given, with_stops_as_spaces(recorded), tolerance)
    or are_same_by_character(with_stops_as_spaces(given), recorded, tolerance)
    or are_same_by_character(with_stops_as_spaces(given), with_stops_as_spaces(recorded), tolerance)
    or are_same_by_letter(given, recorded, tolerance)
}

// No tolerance applies to a postcode.
pub spec fn is_right_postcode(given: Str, recorded: Str) -> Bool {
  opaque

  are_written_alike(given, recorded)
    or run_together(units_of(words_in(given))) == run_together(units_of(words_in(recorded)))
}

// Both names have words and neither has a full stop, and they aren't simply written alike.
pub spec fn are_read_as_words(given: Str, recorded: Str, tolerance: Tolerance) -> Bool {
  name_words(given, tolerance.ignores_accents).size > 0
    and name_words(recorded, tolerance.ignores_accents).size > 0
    and not unicode.nfkc(given).has('.')
    and not unicode.nfkc(recorded).has('.')
    and not are_written_alike(given, recorded)
}

pub spec fn with_stops_as_spaces(name: Str) -> Str {
  if unicode.nfkc(name).has('.') { unicode.nfkc(name).replace(".", " ") } else { name }
}

// A name that has no words matches only itself, and a blank one matches nothing.
pub spec fn are_same_by_character(given: Str, recorded: Str, tolerance: Tolerance) -> Bool {
  opaque

  first = name_words(given, tolerance.ignores_accents)
  second = name_words(recorded, tolerance.ignores_accents)
  if first.size == 0 or second.size == 0 {
    unicode.trim(given).size > 0 and unicode.trim(given) == unicode.trim(recorded)
  } else {
    are_same_words(first, second, tolerance)
  }
}

// Whether typos are also counted in written letters. In ASCII, those are just the characters.
pub spec fn counts_letters(given: Str, recorded: Str, tolerance: Tolerance) -> Bool {
  tolerance.max_typos > 0 and not (given.is_ascii() and recorded.is_ascii())
}

pub spec fn are_same_by_letter(given: Str, recorded: Str, tolerance: Tolerance) -> Bool {
  opaque

  counts_letters(given, recorded, tolerance)
    and any first in letter_readings(given, tolerance.ignores_accents) {
      any second in letter_readings(recorded, tolerance.ignores_accents) {
        are_same_words(first, second, tolerance)
      }
    }
}

// How many of the first name's units are nowhere in the second, and in no ignored word.
pub spec fn strange_units<T: Equal + Copy>(
  first: [Word<T>],
  second: [Word<T>],
  tolerance: Tolerance,
) -> Int {
  known = run_together(units_of(second))
  run_together(units_of(without_ignored(first, tolerance))).count(unit => not known.has(unit))
}

// However the names are read, more of the given one's letters are nowhere in the recorded one, and
// in no ignored word, than typos are allowed.
pub spec fn has_too_many_strange_letters(given: Str, recorded: Str, tolerance: Tolerance) -> Bool {
  every first in letter_readings(given, tolerance.ignores_accents) {
    every second in letter_readings(recorded, tolerance.ignores_accents) {
      strange_units(first, second, tolerance) > tolerance.max_typos
    }
  }
}

// Whether the names are within the tolerance either whole, or without their ignored words.
pub spec fn are_same_words<T: Ordered + Copy>(
  first: [Word<T>],
  second: [Word<T>],
  tolerance: Tolerance,
) -> Bool {
  opaque

  first.size > 0
    and second.size > 0
    and (are_within(units_of(first), units_of(second), tolerance)
      or are_within(
        units_of(without_ignored(first, tolerance)),
        units_of(without_ignored(second, tolerance)),
        tolerance,
      ))
}

pub spec fn are_within<T: Exact + Ordered>(
  first: [List<T>],
  second: [List<T>],
  tolerance: Tolerance,
) -> Bool {
  opaque

  typos_in(first, second) <= tolerance.max_typos
    or (tolerance.ignores_word_order
      and (typos_in(alphabetical(first), alphabetical(second)) <= tolerance.max_typos
        or are_within_when_turned(first, second, tolerance)))
}

pub spec fn are_within_when_turned<T: Exact + Equal>(
  first: [List<T>],
  second: [List<T>],
  tolerance: Tolerance,
) -> Bool {
  (any cut in 1..first.size { typos_in(turned(first, cut), second) <= tolerance.max_typos })
    or any cut in 1..second.size { typos_in(first, turned(second, cut)) <= tolerance.max_typos }
}

spec fn typos_in<T: Exact + Equal>(first: [List<T>], second: [List<T>]) -> Int {
  typos_between(run_together(first), run_together(second))
}

// The name with its first `cut` words moved to its end.
spec fn turned<T: Exact>(words: [List<T>], cut: Int) -> [List<T>] {
  require 0 <= cut <= words.size
  claim is_permutation(result, words), run_together(result).size == run_together(words).size

  words[cut..] + words[..cut]
}

pub spec fn alphabetical<T: Exact + Ordered>(words: [List<T>]) -> [List<T>] {
  claim is_permutation(result, words)
  claim every i in 1..result.size { result[i - 1] <= result[i] }

  last = words.last() else return []
  earlier = alphabetical(words[..words.size - 1])
  at = earlier.find_where(word => last < word) else earlier.size
  earlier[..at] + [last] + earlier[at..]
}

pub spec fn run_together<T: Exact>(words: [List<T>]) -> [T] { words.flat_map(word => word) }

pub spec fn units_of<T: Copy>(words: [Word<T>]) -> [List<T>] { words.map(word => word.units) }

pub spec fn without_ignored<T: Equal + Copy>(words: [Word<T>], tolerance: Tolerance) -> [Word<T>] {
  opaque

  rest = kept_before(words.size, words, tolerance)
  if rest.size == 0 { words } else { rest }
}

// Those of `words[..end]` that aren't ignored.
pub spec fn kept_before<T: Equal + Copy>(
  end: Int,
  words: [Word<T>],
  tolerance: Tolerance,
) -> [Word<T>] {
  require 0 <= end <= words.size
  claim every word in result { words.has(word) }
  claim if tolerance.ignored_words.size == 0 { result == words[..end] }
  decreases end

  if end == 0 { return [] }
  earlier = kept_before(end - 1, words, tolerance)
  if is_ignored(end - 1, words, tolerance) { earlier } else { earlier + [words[end - 1]] }
}

spec fn is_ignored<T>(at: Int, words: [Word<T>], tolerance: Tolerance) -> Bool {
  any entry in tolerance.ignored_words {
    is_part_of(name_words(entry, tolerance.ignores_accents), at, words)
  }
}

// Whether the name has all of the phrase in a row, with `words[at]` as one of its words.
pub spec fn is_part_of<T>(phrase: [Word<Char>], at: Int, words: [Word<T>]) -> Bool {
  any start in 0..words.size {
    start <= at < start + phrase.size and begins_with(words[start..], phrase)
  }
}

// A dotted word in a name needs a dotted one in the policy's phrase.
pub spec fn begins_with<T>(words: [Word<T>], phrase: [Word<Char>]) -> Bool {
  phrase.size <= words.size and every at, listed in phrase {
    listed.spelling == words[at].spelling and (listed.is_dotted or not words[at].is_dotted)
  }
}

// Whether the word is dotted, and no ignored entry has that word with stops.
pub spec fn are_unlisted_initials<T>(word: Word<T>, tolerance: Tolerance) -> Bool {
  word.is_dotted and every entry in tolerance.ignored_words {
    every listed in name_words(entry, tolerance.ignores_accents) {
      not (listed.is_dotted and listed.spelling == word.spelling)
    }
  }
}

pub spec fn name_words(name: Str, ignores_accents: Bool) -> [Word<Char>] {
  if ignores_accents { words_in(text_search.fold(unicode.nfkc(name))) } else { words_in(name) }
}

pub spec fn words_in(text: Str) -> [Word<Char>] {
  opaque

  unicode.nfkc(unicode.fold_full(unicode.nfkc(text)))
    .char_list()
    .split_where(c => is_between_words(c))
    .map(written => word_of(written))
    .filter(word => word.units.size > 0)
}

// Any space, punctuation or symbol ends a word, apart from those that may be inside one.
pub spec fn is_between_words(c: Char) -> Bool {
  opaque

  (c.is_space() or unicode.is_punctuation_or_symbol(c)) and not is_inside_words(c)
}

pub spec fn word_of(written: [Char]) -> Word<Char> {
  opaque

  spelling = written.filter(c => not is_inside_words(c))
  Word { units: spelling, spelling, is_dotted: has_stop_between_letters(written) }
}

// A name's words in written letters: with its full stops left out, and with any taken as spaces.
pub spec fn letter_readings(name: Str, ignores_accents: Bool) -> [List<Word<List<Char>>>] {
  opaque

  letters = letters_in(name.char_list()).map(letter => folded_letter(letter, ignores_accents))
  if any letter in letters { letter.has('.') } {
    [lettered_words(letters, false), lettered_words(letters, true)]
  } else {
    [lettered_words(letters, false)]
  }
}

// A written letter starts at the first character, and at each other that isn't part of a letter.
pub spec fn letters_in(chars: [Char]) -> [List<Char>] {
  claim result.size <= chars.size, every letter in result { letter.size <= chars.size }
  decreases chars.size

  if chars.size == 0 { return [] }
  start = chars.find_last_where(c => not is_part_of_letter(c)) else 0
  letters_in(chars[..start]) + [chars[start..]]
}

// An accent, a Hebrew or Arabic point, or a nukta belongs to the letter before it.
pub spec fn is_part_of_letter(c: Char) -> Bool {
  opaque

  unicode.category(c) == :nonspacing_mark
    and (unicode.script(c) == :inherited
      or unicode.script(c) == :hebrew
      or c is '\u{93c}' | '\u{9bc}' | '\u{a3c}' | '\u{b3c}')
}

// This isn't a `spec fn`, since the proof of a `map` over it needs to say that it returns.
pub fn folded_letter(letter: [Char], ignores_accents: Bool) -> List<Char> {
  written = Text.from_chars(letter)
  plain = if ignores_accents { text_search.fold(unicode.nfkc(written)) } else { written }
  unicode.nfkc(unicode.fold_full(unicode.nfkc(plain))).char_list()
}

pub spec fn lettered_words(letters: [List<Char>], stops_are_spaces: Bool) -> [Word<List<Char>>] {
  opaque

  letters
    .split_where(letter => parts_words(letter, stops_are_spaces))
    .map(written => lettered_word(written))
    .filter(word => word.units.size > 0)
}

// Whether the folded letter has nothing that counts in a word, and something that ends one.
pub spec fn parts_words(letter: [Char], stops_are_spaces: Bool) -> Bool {
  opaque

  within_words(letter).size == 0
    and any c in letter { is_between_words(c) or (stops_are_spaces and c == '.') }
}

pub spec fn lettered_word(written: [List<Char>]) -> Word<List<Char>> {
  opaque

  units = written.map(letter => within_words(letter)).filter(letter => letter.size > 0)
  spelling = run_together(units)
  Word {
    units,
    spelling: spelling[..min(spelling.size, Size.max_items())],  // No real list is longer.
    is_dotted: has_stop_between_letters(run_together(written)),
  }
}

// Whether a full stop has a letter somewhere before it, and another somewhere after it.
pub spec fn has_stop_between_letters(written: [Char]) -> Bool {
  any at, c in written {
    c == '.' and has_letter(written[..at]) and has_letter(written[at + 1..])
  }
}

spec fn has_letter(chars: [Char]) -> Bool {
  any c in chars { unicode.is_letter(c) and not is_inside_words(c) }
}

// What's left without the characters that end a word, or are skipped inside one.
pub spec fn within_words(chars: [Char]) -> [Char] {
  chars.filter(c => not is_between_words(c) and not is_inside_words(c))
}

// A full stop, an apostrophe, or a character that isn't seen, such as a soft hyphen.
pub spec fn is_inside_words(c: Char) -> Bool {
  opaque

  ['.', '\'', '’', '\u{2bb}', '\u{2bc}'].has(c)
    or (unicode.is_default_ignorable(c) and not unicode.is_letter(c))
}

// A symbol that stands for a letter or a digit isn't a sign.
pub spec fn is_sign(c: Char) -> Bool {
  opaque

  is_inside_words(c)
    or ((c.is_space() or unicode.is_punctuation_or_symbol(c))
      and every part in unicode.nfkc("{c}").char_list() {
        not unicode.is_letter(part) and not unicode.is_digit(part)
      })
}

// What's left of a text without its signs, with each accent apart and the sharp s spelled out.
pub spec fn characters_of(text: Str) -> [Char] {
  opaque

  kept = unicode.nfc(text).char_list().filter(c => not is_sign(c))
  unicode.nfkd(Text.from_chars(kept))
    .replace("ß", "ss")
    .replace("ẞ", "SS")
    .char_list()
    .filter(c => not is_inside_words(c))
}

// Whether both have more than signs, and only case, spacing and punctuation differ.
pub spec fn are_written_alike(first: Str, second: Str) -> Bool {
  opaque

  characters_of(first).size > 0
    and differ_only_in_case(characters_of(first), characters_of(second), 0, 0)
}

// Whether `first[i..]` and `second[j..]` pair up one for one. Only the dot of an "İ" that's
// paired with an "i" may be left over.
pub spec fn differ_only_in_case(first: [Char], second: [Char], i: Int, j: Int) -> Bool {
  require 0 <= i <= first.size, 0 <= j <= second.size
  decreases first.size + second.size - i - j

  if i < first.size and j < second.size and are_one_character(first[i], second[j]) {
    differ_only_in_case(first, second, i + 1, j + 1)
  } else if 0 < i < first.size
      and 0 < j
      and (first[i - 1], first[i], second[j - 1]) is ('I', '\u{307}', 'i') {
    differ_only_in_case(first, second, i + 1, j)
  } else if 0 < j < second.size
      and 0 < i
      and (second[j - 1], second[j], first[i - 1]) is ('I', '\u{307}', 'i') {
    differ_only_in_case(first, second, i, j + 1)
  } else {
    i == first.size and j == second.size
  }
}

pub spec fn are_one_character(a: Char, b: Char) -> Bool {
  unicode.fold_char(a) == unicode.fold_char(b) or (a == 'I' and b == 'ı') or (a == 'ı' and b == 'I')
}

// The characters with their case folded, and without the i's and dots that depend on the language.
pub spec fn outline(chars: [Char]) -> [Char] {
  doubtful = [unicode.fold_char('I'), unicode.fold_char('ı'), unicode.fold_char('\u{307}')]
  chars.map(c => unicode.fold_char(c)).filter(c => not doubtful.has(c))
}

// No other letter, digit or accent is ever overlooked as a matter of case or punctuation.
pub proof fn alike_means_same_outline(first: Str, second: Str) {
  claim if are_written_alike(first, second) {
    outline(characters_of(first)) == outline(characters_of(second))
  }

  keeps_outline(characters_of(first), characters_of(second), 0, 0)
}

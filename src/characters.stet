// Says what part a character plays in a name, a postcode or a carrier's reason.
import unicode
import ./name_rules { is_between_words, is_inside_words, is_part_of_letter, is_sign, within_words }

// A full stop, an apostrophe or an invisible character doesn't end a word, so that "P.L.C." and
// "O'Neil" are each one. Unicode files two apostrophes as letters, though people type "'" for them.
pub fn is_skipped(c: Char) -> Bool {
  claim result == is_inside_words(c)

  c is '.' | '\'' | '’' | '\u{2bb}' | '\u{2bc}'
    or (unicode.is_default_ignorable(c) and not unicode.is_letter(c))
}

pub fn ends_word(c: Char) -> Bool {
  claim result == is_between_words(c)

  (c.is_space() or unicode.is_punctuation_or_symbol(c)) and not is_skipped(c)
}

// All but the characters that end a word or are skipped inside one.
pub fn word_characters(chars: [Char]) -> List<Char> {
  claim result == within_words(chars)

  chars.filter(c => not ends_word(c) and not is_skipped(c))
}

// Symbols count as punctuation, unless they stand for letters or digits, as "Ⓐ" does.
pub fn is_spacing_or_punctuation(c: Char) -> Bool {
  claim result == is_sign(c)

  if is_skipped(c) { return true }

  (c.is_space() or unicode.is_punctuation_or_symbol(c))
    and not unicode.nfkc("{c}")
      .char_list()
      .any(part => unicode.is_letter(part) or unicode.is_digit(part))
}

// The dot that makes another letter of one in Devanagari, Bengali, Gurmukhi or Odia.
const nuktas = ['\u{93c}', '\u{9bc}', '\u{a3c}', '\u{b3c}']

// The vowel signs and tone marks of a script such as Hindi's or Thai's are letters of their own.
pub fn is_accent(c: Char) -> Bool {
  claim result == is_part_of_letter(c)

  unicode.category(c) == :nonspacing_mark
    and (unicode.script(c) is :inherited | :hebrew or nuktas.has(c))
}

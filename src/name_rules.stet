// Says when two names or postcodes count as the same. Only claims use this, and it calls none of
// the code in names.stet, so that a slip there can't change it too.
import unicode

// A symbol that stands for a letter or a digit isn't a sign.
pub spec fn is_sign(c: Char) -> Bool {
  opaque

  (c.is_space() or unicode.is_punctuation_or_symbol(c))
    and every part in unicode.nfkc("{c}").char_list() {
      not unicode.is_letter(part) and not unicode.is_digit(part)
    }
}

// What's left of a text without its signs, with each accent apart and the sharp s spelled out.
pub spec fn letters_of(text: Str) -> [Char] {
  opaque

  kept = unicode.nfc(text).char_list().filter(c => not is_sign(c))
  unicode.nfkd(Text.from_chars(kept)).replace("ß", "ss").replace("ẞ", "SS").char_list()
}

// Whether both have letters, and only case, spacing and punctuation differ.
pub spec fn are_written_alike(first: Str, second: Str) -> Bool {
  opaque

  letters_of(first).size > 0 and differ_only_in_case(letters_of(first), letters_of(second), 0, 0)
}

// Whether `first[i..]` and `second[j..]` pair up letter for letter. Only the dot of an "İ" that's
// paired with an "i" may be left over.
pub spec fn differ_only_in_case(first: [Char], second: [Char], i: Int, j: Int) -> Bool {
  require 0 <= i <= first.size, 0 <= j <= second.size
  decreases first.size + second.size - i - j

  if i < first.size and j < second.size and are_one_letter(first[i], second[j]) {
    differ_only_in_case(first, second, i + 1, j + 1)
  } else if 0 < i < first.size
      and 0 < j
      and (first[i - 1], first[i], second[j - 1]) is ('I', '\u{307}', 'i') {
    differ_only_in_case(first, second, i + 1, j)
  } else if 0 < j < second.size
      and 0 < i
      and (second[j - 1], second[j], first[i - 1]) is ('I', '\u{307}', 'i') {
    differ_only_in_case(first, second, i, j + 1)
  } else {
    i == first.size and j == second.size
  }
}

pub spec fn are_one_letter(a: Char, b: Char) -> Bool {
  unicode.fold_char(a) == unicode.fold_char(b) or (a == 'I' and b == 'ı') or (a == 'ı' and b == 'I')
}

pub proof fn pairs_up(first: [Char], second: [Char], from: Int) {
  require 0 <= from <= first.size == second.size
  require every at, letter in first { are_one_letter(letter, second[at]) }

  claim differ_only_in_case(first, second, from, from)
  decreases first.size - from

  if from < first.size { pairs_up(first, second, from + 1) }
}

// The letters with their case folded, and without the i's and dots that depend on the language.
pub spec fn outline(letters: [Char]) -> [Char] {
  doubtful = [unicode.fold_char('I'), unicode.fold_char('ı'), unicode.fold_char('\u{307}')]
  letters.map(c => unicode.fold_char(c)).filter(c => not doubtful.has(c))
}

// No other letter, digit or accent is ever overlooked as a matter of case or punctuation.
pub proof fn alike_means_same_outline(first: Str, second: Str) {
  claim if are_written_alike(first, second) {
    outline(letters_of(first)) == outline(letters_of(second))
  }

  keeps_outline(letters_of(first), letters_of(second), 0, 0)
}

proof fn keeps_outline(first: [Char], second: [Char], i: Int, j: Int) {
  require 0 <= i <= first.size, 0 <= j <= second.size
  decreases first.size + second.size - i - j

  claim if differ_only_in_case(first, second, i, j) { outline(first[i..]) == outline(second[j..]) }

  if i < first.size {
    prove outline(first[i..]) == outline([first[i]]) + outline(first[i + 1..])
    keeps_outline(first, second, i + 1, j)
  }

  if j < second.size {
    prove outline(second[j..]) == outline([second[j]]) + outline(second[j + 1..])
    keeps_outline(first, second, i, j + 1)
  }

  if i < first.size and j < second.size { keeps_outline(first, second, i + 1, j + 1) }
}

part of name_rules

pub proof fn pairs_up(first: [Char], second: [Char], from: Int) {
  require 0 <= from <= first.size == second.size
  require every at, c in first { are_one_character(c, second[at]) }

  claim differ_only_in_case(first, second, from, from)
  decreases first.size - from

  if from < first.size { pairs_up(first, second, from + 1) }
}

proof fn keeps_outline(first: [Char], second: [Char], i: Int, j: Int) {
  require 0 <= i <= first.size, 0 <= j <= second.size
  decreases first.size + second.size - i - j

  claim if differ_only_in_case(first, second, i, j) { outline(first[i..]) == outline(second[j..]) }

  if i < first.size {
    prove outline(first[i..]) == outline([first[i]]) + outline(first[i + 1..])
    keeps_outline(first, second, i + 1, j)
  }

  if j < second.size {
    prove outline(second[j..]) == outline([second[j]]) + outline(second[j + 1..])
    keeps_outline(first, second, i, j + 1)
  }

  if i < first.size and j < second.size { keeps_outline(first, second, i + 1, j + 1) }
}

// Taking the spaces and signs out of a text is the same as running its words together.
pub proof fn joins_words(chars: [Char]) {
  claim joined(chars.split_where(c => is_between_words(c))) == within_words(chars)
  decreases chars.size

  if chars.find_where(c => is_between_words(c)) is some(end) {
    spec rest = chars[end + 1..].split_where(c => is_between_words(c))
    joins_words(chars[end + 1..])
    prove chars.split_where(c => is_between_words(c)) == [chars[..end]] + rest
    prove joined([chars[..end]] + rest) == joined([chars[..end]]) + joined(rest)
    prove joined([chars[..end]]) == within_words(chars[..end])
    prove chars == chars[..end] + [chars[end]] + chars[end + 1..]
    prove within_words(chars) == within_words(chars[..end]) + within_words(chars[end + 1..])
  }
}

spec fn joined(parts: [List<Char>]) -> [Char] {
  run_together(units_of(parts.map(written => word_of(written)).filter(word => word.units.size > 0)))
}

pub proof fn keeps_match(given: Str, recorded: Str, tolerance: Tolerance) {
  spec plain = Tolerance { ..tolerance, ignored_words: [] }
  claim if are_same_by_character(given, recorded, plain) {
    are_same_by_character(given, recorded, tolerance)
  }

  keeps_same_words(
    name_words(given, tolerance.ignores_accents),
    name_words(recorded, tolerance.ignores_accents),
    tolerance,
  )
}

pub proof fn keeps_match_by_letter(given: Str, recorded: Str, tolerance: Tolerance) {
  spec plain = Tolerance { ..tolerance, ignored_words: [] }
  claim if are_same_by_letter(given, recorded, plain) {
    are_same_by_letter(given, recorded, tolerance)
  }

  prove every first in letter_readings(given, tolerance.ignores_accents) {
    every second in letter_readings(recorded, tolerance.ignores_accents) {
      if are_same_words(first, second, plain) { are_same_words(first, second, tolerance) }
    }
  } by {
    keeps_same_words(first, second, tolerance)
  }
}

proof fn keeps_same_words<T: Ordered + Copy>(
  first: [Word<T>],
  second: [Word<T>],
  tolerance: Tolerance,
) {
  spec plain = Tolerance { ..tolerance, ignored_words: [] }
  claim if are_same_words(first, second, plain) { are_same_words(first, second, tolerance) }
}

pub proof fn keeps_initials<T: Equal + Copy>(end: Int, words: [Word<T>], tolerance: Tolerance) {
  require 0 <= end <= words.size
  claim kept_before(end, words, tolerance).filter(word => are_unlisted_initials(word, tolerance))
    == words[..end].filter(word => are_unlisted_initials(word, tolerance))
  decreases end

  if end > 0 { keeps_initials(end - 1, words, tolerance) }
}

pub proof fn limits_strange_letters(given: Str, recorded: Str, tolerance: Tolerance) {
  claim if are_same_by_letter(given, recorded, tolerance) {
    not has_too_many_strange_letters(given, recorded, tolerance)
  }

  prove every first in letter_readings(given, tolerance.ignores_accents) {
    every second in letter_readings(recorded, tolerance.ignores_accents) {
      if are_same_words(first, second, tolerance) {
        strange_units(first, second, tolerance) <= tolerance.max_typos
      }
    }
  } by {
    limits_strange_units(first, second, tolerance)
  }
}

pub proof fn limits_strange_units<T: Ordered + Copy>(
  first: [Word<T>],
  second: [Word<T>],
  tolerance: Tolerance,
) {
  claim if are_same_words(first, second, tolerance) {
    strange_units(first, second, tolerance) <= tolerance.max_typos
  }

  spec holder = run_together(units_of(second))
  spec kept = units_of(without_ignored(first, tolerance))
  counts_by_word(kept, holder)
  keeps_no_more_strange(first.size, first, holder, tolerance)
  limits_within(units_of(first), units_of(second), holder, tolerance)
  limits_within(kept, units_of(without_ignored(second, tolerance)), holder, tolerance)
}

spec fn strange_count<T: Exact + Equal>(words: [List<T>], known: [T]) -> Int {
  words.sum(word => word.count(c => not known.has(c)))
}

proof fn keeps_no_more_strange<T: Equal + Copy>(
  end: Int,
  words: [Word<T>],
  known: [T],
  tolerance: Tolerance,
) {
  require 0 <= end <= words.size
  claim strange_count(units_of(kept_before(end, words, tolerance)), known)
    <= strange_count(units_of(words[..end]), known)
  decreases end

  if end > 0 { keeps_no_more_strange(end - 1, words, known, tolerance) }
}

proof fn limits_within<T: Exact + Ordered>(
  first: [List<T>],
  second: [List<T>],
  known: [T],
  tolerance: Tolerance,
) {
  require every word in second {
    every c in word { known.has(c) }
  }

  claim if are_within(first, second, tolerance) {
    strange_count(first, known) <= tolerance.max_typos
  }

  counts_as_typos(first, second, known)
  counts_as_typos(alphabetical(first), alphabetical(second), known)
  prove every cut in 1..first.size {
    strange_count(first, known) <= typos_in(turned(first, cut), second)
  } by {
    counts_as_typos(turned(first, cut), second, known)
  }

  prove every cut in 1..second.size {
    strange_count(first, known) <= typos_in(first, turned(second, cut))
  } by {
    counts_as_typos(first, turned(second, cut), known)
  }
}

proof fn counts_as_typos<T: Exact + Equal>(first: [List<T>], second: [List<T>], known: [T]) {
  require every word in second {
    every c in word { known.has(c) }
  }

  claim strange_count(first, known) <= typos_between(run_together(first), run_together(second))

  counts_by_word(first, known)
  strange_characters_are_typos(run_together(first), run_together(second))
}

proof fn counts_by_word<T: Exact + Equal>(words: [List<T>], known: [T]) {
  claim run_together(words).count(c => not known.has(c)) == strange_count(words, known)
}

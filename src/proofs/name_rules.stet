part of name_rules

pub proof fn pairs_up(first: [Char], second: [Char], from: Int) {
  require 0 <= from <= first.size == second.size
  require every at, c in first { are_one_character(c, second[at]) }

  claim differ_only_in_case(first, second, from, from)
  decreases first.size - from

  if from < first.size { pairs_up(first, second, from + 1) }
}

proof fn keeps_outline(first: [Char], second: [Char], i: Int, j: Int) {
  require 0 <= i <= first.size, 0 <= j <= second.size
  decreases first.size + second.size - i - j

  claim if differ_only_in_case(first, second, i, j) { outline(first[i..]) == outline(second[j..]) }

  if i < first.size {
    prove outline(first[i..]) == outline([first[i]]) + outline(first[i + 1..])
    keeps_outline(first, second, i + 1, j)
  }

  if j < second.size {
    prove outline(second[j..]) == outline([second[j]]) + outline(second[j + 1..])
    keeps_outline(first, second, i, j + 1)
  }

  if i < first.size and j < second.size { keeps_outline(first, second, i + 1, j + 1) }
}

pub proof fn keeps_match(given: Str, recorded: Str, tolerance: Tolerance) {
  spec plain = Tolerance { ..tolerance, ignored_words: [] }
  claim if are_same_as_read(given, recorded, plain) { are_same_as_read(given, recorded, tolerance) }

  spec first = spellings(name_words(given, tolerance.ignores_accents))
  spec second = spellings(name_words(recorded, tolerance.ignores_accents))
  prove are_within(first, second, plain) == are_within(first, second, tolerance)
}

pub proof fn keeps_match_by_letter(given: Str, recorded: Str, tolerance: Tolerance) {
  spec plain = Tolerance { ..tolerance, ignored_words: [] }
  claim if are_same_by_letter(given, recorded, plain) {
    are_same_by_letter(given, recorded, tolerance)
  }

  prove every first: List<Word> {
    every second: List<Word> {
      if are_within_by_letter(first, second, plain) {
        are_within_by_letter(first, second, tolerance)
      }
    }
  } by {
    prove are_within(lettering(first), lettering(second), plain)
      == are_within(lettering(first), lettering(second), tolerance)
  }
}

pub proof fn keeps_initials(end: Int, words: [Word], tolerance: Tolerance) {
  require 0 <= end <= words.size
  claim kept_before(end, words, tolerance).filter(word => are_unlisted_initials(word, tolerance))
    == words[..end].filter(word => are_unlisted_initials(word, tolerance))
  decreases end

  if end > 0 { keeps_initials(end - 1, words, tolerance) }
}

pub proof fn limits_strange_characters(first: [Word], second: [Word], tolerance: Tolerance) {
  spec holder = run_together(spellings(second))
  spec kept = spellings(without_ignored(first, tolerance))
  claim if are_within(spellings(first), spellings(second), tolerance)
      or are_within(kept, spellings(without_ignored(second, tolerance)), tolerance) {
    run_together(kept).count(c => not holder.has(c)) <= tolerance.max_typos
  }

  counts_by_word(kept, holder)
  keeps_no_more_strange(first.size, first, holder, tolerance)
  limits_within(spellings(first), spellings(second), holder, tolerance)
  limits_within(kept, spellings(without_ignored(second, tolerance)), holder, tolerance)
}

pub proof fn limits_strange_letters(given: Str, recorded: Str, tolerance: Tolerance) {
  claim if are_same_by_letter(given, recorded, tolerance) {
    not has_too_many_strange_letters(given, recorded, tolerance)
  }

  prove every first: List<Word> {
    every second: List<Word> {
      if are_within_by_letter(first, second, tolerance) {
        run_together(lettering(without_ignored(first, tolerance)))
            .count(letter => not run_together(lettering(second)).has(letter))
          <= tolerance.max_typos
      }
    }
  } by {
    limits_strange_lettering(first, second, tolerance)
  }
}

proof fn limits_strange_lettering(first: [Word], second: [Word], tolerance: Tolerance) {
  spec holder = run_together(lettering(second))
  spec kept = lettering(without_ignored(first, tolerance))
  claim if are_within_by_letter(first, second, tolerance) {
    run_together(kept).count(letter => not holder.has(letter)) <= tolerance.max_typos
  }

  counts_by_word(kept, holder)
  keeps_no_more_strange_letters(first.size, first, holder, tolerance)
  limits_within(lettering(first), lettering(second), holder, tolerance)
  limits_within(kept, lettering(without_ignored(second, tolerance)), holder, tolerance)
}

spec fn strange_count<T: Exact + Equal>(words: [List<T>], known: [T]) -> Int {
  words.sum(word => word.count(c => not known.has(c)))
}

proof fn keeps_no_more_strange(end: Int, words: [Word], known: [Char], tolerance: Tolerance) {
  require 0 <= end <= words.size
  claim strange_count(spellings(kept_before(end, words, tolerance)), known)
    <= strange_count(spellings(words[..end]), known)
  decreases end

  if end > 0 { keeps_no_more_strange(end - 1, words, known, tolerance) }
}

proof fn keeps_no_more_strange_letters(
  end: Int,
  words: [Word],
  known: [List<Char>],
  tolerance: Tolerance,
) {
  require 0 <= end <= words.size
  claim strange_count(lettering(kept_before(end, words, tolerance)), known)
    <= strange_count(lettering(words[..end]), known)
  decreases end

  if end > 0 {
    keeps_no_more_strange_letters(end - 1, words, known, tolerance)
  }
}

proof fn limits_within<T: Exact + Ordered>(
  first: [List<T>],
  second: [List<T>],
  known: [T],
  tolerance: Tolerance,
) {
  require every word in second {
    every c in word { known.has(c) }
  }

  claim if are_within(first, second, tolerance) {
    strange_count(first, known) <= tolerance.max_typos
  }

  counts_as_typos(first, second, known)
  counts_as_typos(alphabetical(first), alphabetical(second), known)
  prove every cut in 1..first.size {
    strange_count(first, known) <= typos_in(turned(first, cut), second)
  } by {
    counts_as_typos(turned(first, cut), second, known)
  }

  prove every cut in 1..second.size {
    strange_count(first, known) <= typos_in(first, turned(second, cut))
  } by {
    counts_as_typos(first, turned(second, cut), known)
  }
}

proof fn counts_as_typos<T: Exact + Equal>(first: [List<T>], second: [List<T>], known: [T]) {
  require every word in second {
    every c in word { known.has(c) }
  }

  claim strange_count(first, known) <= typos_between(run_together(first), run_together(second))

  counts_by_word(first, known)
  strange_characters_are_typos(run_together(first), run_together(second))
}

proof fn counts_by_word<T: Exact + Equal>(words: [List<T>], known: [T]) {
  claim run_together(words).count(c => not known.has(c)) == strange_count(words, known)
}

import ./characters { is_spacing_or_punctuation }
import ./normalized { has_same_characters, is_same_postcode }
import ./samples { example_tolerance }

const exact = Tolerance {}

test "case, spacing and punctuation never count" {
  expect exact.matches("  mary o’neil smith", "Mary O'Neil-Smith")
  expect exact.matches("A B C", "A.B.C.")
  expect exact.matches("STRASSE", "Straße")
  expect not exact.matches("Mary O'Neill", "Mary O'Neil")
}

test "accents count unless the registry ignores them" {
  expect not exact.matches("Zoe", "Zoë")
  expect exact.matches("Zoe\u{308}", "Zoë")
  expect Tolerance { ignores_accents: true }.matches("Zoe", "ZOË")
}

test "the order of words counts unless the registry ignores it" {
  any_order = Tolerance { ignores_word_order: true, max_typos: 1 }
  expect not exact.matches("Smith, John", "John Smith")
  expect any_order.matches("Smyth, John", "John Smith")
  expect any_order.matches("Tohn Smith", "John Smith")
  expect not any_order.matches("Smith", "John Smith")
}

test "typos are counted in characters, over the whole name" {
  one_typo = Tolerance { max_typos: 1 }
  expect one_typo.matches("Jon Smith", "John Smith")
  expect one_typo.matches("王小明", "王晓明")
  expect not one_typo.matches("Jon Smyth", "John Smith")
  expect not one_typo.matches("Jhon Smith", "John Smith")
}

test "ignored words are dropped, unless they're the whole name" {
  firms = Tolerance { ignored_words: ["Ltd.", "P.L.C.", "the", "company"] }
  expect firms.matches("Acme P.L.C.", "The Acme Ltd")
  expect not firms.matches("Acmeltd", "Acme")
  expect firms.matches("the company", "The Company")
  expect not firms.matches("Ltd", "The Company")
}

test "a blank name matches nothing, and one of signs only itself" {
  generous = Tolerance { max_typos: 5 }
  expect not generous.matches(each("", " ", "?"), each("BT", "", "!!!"))
  expect generous.matches("!!! ", "!!!")
}

// Generated names are made of a few words, so that they often have ignored ones.
type SampleWord = mr | ltd | co | ann | j | r
type Words = List<SampleWord> where 1 <= it.size <= 4
type Typos = Int where 0 <= it <= 2

// A dotted word has a stop after its first letter, as in "l.td".
data Written { word: SampleWord, is_dotted: Bool }
data Rules { max_typos: Typos, ignored: List<Written>, ignores_accents: Bool, any_order: Bool }

fn Written.text(self) -> Text {
  if @is_dotted { "{@word.name[..1]}.{@word.name[1..]}" } else { @word.name }
}

fn Rules.tolerance(self) -> Tolerance {
  Tolerance {
    max_typos: @max_typos,
    ignored_words: @ignored.map(word => word.text()),
    ignores_accents: @ignores_accents,
    ignores_word_order: @any_order,
  }
}

fn spaced(words: [SampleWord]) -> Text { words.map(word => word.name).join(" ") }

test "one typo is allowed wherever it falls" (rules: Rules, words: Words) {
  tolerance = Tolerance { ..rules.tolerance(), max_typos: 1 }
  name = "Jo {spaced(words)}"
  for at in 0..name.size {
    for typed in ["", "x", " ", "x{name[at..at + 1]}"] {
      expect tolerance.matches("{name[..at]}{typed}{name[at + 1..]}", name)
    }
  }
}

test "a name matches however it's cased, spaced or punctuated" (rules: Rules, words: Words) {
  name = spaced(words)
  for sign in ["", " ", ".", "'", "-", ", "] {
    for at in 0..=name.size {
      retyped = "{name[..at].replace(" ", sign)}{sign}{name[at..].upper_ascii()}"
      expect rules.tolerance().matches(retyped, name) and rules.tolerance().matches(name, retyped)
    }
  }
}

test "with the surname first, any spacing and any one typo are still allowed" (
  rules: Rules,
  forenames: Words,
  surnames: Words,
) {
  no_typos = Tolerance { ..rules.tolerance(), max_typos: 0, ignores_word_order: true }
  one_typo = Tolerance { ..no_typos, max_typos: 1 }
  name = "Jo {spaced(forenames)} {spaced(surnames)}"
  turned = "{spaced(surnames)}, Jo {spaced(forenames)}"
  for at in 0..turned.size {
    respaced = "{turned[..at].replace(" ", "")} {turned[at..]}"
    expect no_typos.matches(respaced, name) and no_typos.matches(name, respaced)

    for typed in ["", "x", "x{turned[at..at + 1]}"] {
      mistyped = "{turned[..at]}{typed}{turned[at + 1..]}"
      expect one_typo.matches(mistyped, name) and one_typo.matches(name, mistyped)
    }
  }
}

type Phrase = List<SampleWord> where 2 <= it.size <= 3

test "an ignored phrase is dropped where a name has all of it, and nowhere else" (
  rules: Rules,
  phrase: Phrase,
  words: Words,
) {
  entry = spaced(phrase).replace(" ", each(" ", "/", " & "))
  plain = rules.tolerance()
  ignoring = Tolerance { ..plain, ignored_words: plain.ignored_words + [entry] }
  expect ignoring.matches("Jo {entry} Lee", "Jo Lee")

  name = "Jo {spaced(words)} Lee"
  if not name.contains(" {spaced(phrase)} ") {
    expect ignoring.matches(name, "Jo Lee") == plain.matches(name, "Jo Lee")
  }
}

table Letter | typed: Str {
  latin      | "M"
  small      | "r"
  accented   | "É"
  marked     | "J\u{323}"
  cyrillic   | "Г"
}

// What may stand beside a letter without ending the word.
table Gap         | typed: Str          | has_stop: Bool {
  nothing         | ""                  | false
  apostrophe      | "\u{2bc}"           | false
  stop            | "."                 | true
  two_stops       | ".."                | true
  wide_stop       | "\u{ff0e}"          | true
  hidden_stop     | "\u{200b}.\u{200e}" | true
  apostrophe_stop | "\u{2bc}.\u{2bc}"   | true
}

// A letter, and what follows it in a name and in the policy's entry.
data Initial { letter: Letter, in_name: Gap, in_entry: Gap }
type Initials = List<Initial> where 2 <= it.size <= 3

test "a word with a stop between its letters is dropped just if its entry has one there too" (
  initials: Initials,
  before: Gap,
  ignores_accents: Bool,
  ignores_word_order: Bool,
) {
  word = before.typed + initials.map(i => "{i.letter.typed}{i.in_name.typed}").join("")
  listed = before.typed + initials.map(i => "{i.letter.typed}{i.in_entry.typed}").join("")
  inner = initials[..initials.size - 1]
  is_dropped = inner.any(i => i.in_entry.has_stop) or not inner.any(i => i.in_name.has_stop)

  // Stops in the entry's other words, or in other entries, don't count for this one.
  for (start, end) in [("", ""), ("Co ", ""), ("", " C.O.")] {
    ignored_words: List<Text> = ["P.L.C.", "{start}{listed}{end}"]
    tolerance = Tolerance { ignored_words, ignores_accents, ignores_word_order }
    name = "Jo {start}{word}{end.replace(".", "")} Lee"
    expect tolerance.matches(name, "Jo Lee") == is_dropped
    expect tolerance.matches("Jo Lee", name) == is_dropped
  }
}

fn chars_where(is_wanted: fn(Char) -> Bool) -> List<Char> {
  var found = List<Char>()
  for code in 0..=0x10ffff {
    if Char.of(u32(code)) is some(c) and is_wanted(c) { found.push(c) }
  }

  found
}

fn is_sign_by_category(c: Char) -> Bool {
  category = unicode.category(c)
  c.is_space() or category.label.starts_with("P") or category == :modifier_symbol
}

test "no space, punctuation or lone accent in Unicode counts" {
  tolerance = Tolerance { ignores_accents: each(false, true) }
  for sign in chars_where(is_sign_by_category) {
    expect tolerance.matches("a{sign}b", "ab") and tolerance.matches("ab", "a{sign}b")
    expect is_spacing_or_punctuation(sign) and is_same_postcode("N1{sign}9GU", "N1 9GU")
  }
}

const apostrophes = ['\'', '\u{2019}', '\u{2bb}', '\u{2bc}']

test "no apostrophe or invisible character in Unicode counts, even beside other differences" {
  tolerance = Tolerance { ..example_tolerance, ignores_accents: each(false, true) }
  for c in chars_where(
    c => apostrophes.has(c) or (unicode.is_default_ignorable(c) and not unicode.is_letter(c))
  ) {
    expect tolerance.matches("{c}O{c}Neill, M{c}s Zoe{c}", "Zoe O'Neil")
    expect tolerance.matches("Zoe O'Neil", "{c}O{c}Neill, M{c}s Zoe{c}")
    expect exact.matches("Y{c}ILMAZ", "Yılmaz") and not tolerance.matches("{c}", "X")
    expect is_spacing_or_punctuation(c) and is_same_postcode("N1{c}9GU", "N1 9GU")
  }
}

test "the case of no letter in Unicode counts" {
  tolerance = Tolerance { ignores_accents: each(false, true) }
  for c in chars_where(
    c => unicode.is_lower(c) or unicode.is_upper(c) or unicode.lower_char(c) != c
  ) {
    name = "a{c}b"
    for recased in [unicode.upper(name), unicode.lower(name)] {
      expect tolerance.matches(recased, name) and tolerance.matches(name, recased)
      expect tolerance.matches("{recased}´I", "{name}ı")
    }
  }
}

test "every letter and digit in Unicode counts, and is enough to make a name" {
  for c in chars_where(
    c => (unicode.is_letter(c) or unicode.is_digit(c)) and not apostrophes.has(c)
  ) {
    expect not exact.matches("7{c}7", "77") and not is_same_postcode("7{c}7", "77")
    expect has_same_characters("{c}", "-{c} ")
  }
}

test "adding, dropping or replacing any letter in Unicode is one typo" {
  tolerance = Tolerance { max_typos: 1, ignores_accents: each(false, true) }
  for c in chars_where(unicode.is_letter) {
    name = "7{c}7"
    expect tolerance.matches("77", name) and tolerance.matches(name, "77")
    expect tolerance.matches("7æ7", name)
  }
}

// Letters that are more than one character in some form. `retyped` is the same letter again.
table Wide   | typed: Str | retyped: Str {
  plain      | "b"        | "B"
  accented   | "ü"        | "U\u{308}"
  sharp_s    | "ß"        | "ẞ"
  ash        | "æ"        | "Æ"
  ligature   | "ĳ"        | "Ĳ"
  dotted_l   | "ŀ"        | "Ŀ"
  yoruba     | "ọ\u{300}" | "O\u{300}\u{323}"
  thai       | "ำ"        | "ำ"
  armenian   | "և"        | "և"
  bengali    | "\u{9df}"  | "\u{9af}\u{9bc}"
  hebrew     | "\u{fb2a}" | "\u{5e9}\u{5c1}"
  arabic     | "\u{fefb}" | "\u{fefc}"
  half_width | "\u{ff76}" | "\u{30ab}"
  voicing    | "\u{ff9e}" | "\u{ff9e}"
}

type WideWord = List<Wide> where 1 <= it.size <= 3

// Each way to add, drop or replace one of the letters.
fn with_one_typo(letters: [Wide], other: Wide) -> List<List<Wide>> {
  var found: List<List<Wide>> = [letters + [other]]
  for at in 0..letters.size {
    found.push(letters[..at] + [other] + letters[at..])
    found.push(letters[..at] + letters[at + 1..])
    found.push(letters[..at] + [other] + letters[at + 1..])
  }

  found
}

test "one written letter is one typo, beside a title, a surname put first or another case" (
  forename: WideWord,
  surname: WideWord,
  other: Wide,
  ignores_accents: Bool,
) {
  tolerance = Tolerance { ..example_tolerance, ignores_accents }
  first = "Zo" + forename.map(letter => letter.typed).join("")
  holder = "{first} Ny{surname.map(letter => letter.typed).join("")}"
  for letters in with_one_typo(surname, other) {
    last = "NY" + letters.map(letter => letter.retyped).join("")
    for name in ["{first} {last}", "Mr {first}-{last}", "Ms.{first} {last}", "{last}, Mr {first}"] {
      expect tolerance.matches(name, holder) and tolerance.matches(holder, name)
    }
  }
}

test "each written letter that's added costs a typo" (
  name: WideWord,
  added: WideWord,
  ignores_accents: Bool,
) {
  tolerance = Tolerance { ..example_tolerance, ignores_accents }
  holder = "Zo" + name.map(letter => letter.typed).join("")
  longer = holder + added.map(letter => "7{letter.typed}").join("")
  expect not Tolerance { ..tolerance, max_typos: 2 * added.size - 1 }.matches(longer, holder)
  expect Tolerance { ..tolerance, max_typos: 2 * added.size }.matches(longer, holder)
}

// A word, and how each of two names punctuates it. With none, that name lacks the word.
data Part { word: SampleWord, in_given: Punctuation?, in_recorded: Punctuation? }
type Parts = List<Part> where it.size <= 4
data Punctuation { is_dotted: Bool, after: Sign }

fn Punctuation.applied_to(self, word: SampleWord) -> Text {
  Written { word, is_dotted: @is_dotted }.text() + @after.typed
}

table Sign   | typed: Str {
  stop       | "."
  space      | " "
  hyphen     | "-"
  apostrophe | "'"
  nothing    | ""
}

// A slow model of the README's rule, for names in lower-case ASCII that have a letter.
fn Rules.model_matches(self, given: Str, recorded: Str) -> Bool {
  for first in [model_words(given, "."), model_words(given, " ")] {
    for second in [model_words(recorded, "."), model_words(recorded, " ")] {
      for pair in [(first, second), (@model_drop(first), @model_drop(second))] {
        a = pair.0.map(word => word.replace(".", ""))
        b = pair.1.map(word => word.replace(".", ""))
        if model_is_near(a.join(""), b.join(""), @max_typos) { return true }
        if @any_order and @model_matches_reordered(a, b) { return true }
      }
    }
  }

  false
}

fn Rules.model_matches_reordered(self, a: List<Text>, b: List<Text>) -> Bool {
  model_is_near(a.sorted().join(""), b.sorted().join(""), @max_typos)
    or model_turns(a).any(turn => model_is_near(turn, b.join(""), @max_typos))
    or model_turns(b).any(turn => model_is_near(a.join(""), turn, @max_typos))
}

// The name run together, starting from each of its words and going round.
fn model_turns(words: List<Text>) -> List<Text> {
  List.filled_by(words.size, start => (words + words)[start..start + words.size].join(""))
}

fn model_words(name: Str, stop: Str) -> List<Text> {
  name.replace(".", stop).replace("'", "").replace("-", " ").words().map(word => copy word)
}

fn Rules.model_drop(self, words: List<Text>) -> List<Text> {
  rest = words.filter(word => not @ignored.any(entry => model_drops(entry.text(), word)))
  if rest.is_empty() { words } else { rest }
}

fn model_drops(entry: Str, word: Str) -> Bool {
  entry.replace(".", "") == word.replace(".", "")
    and (entry.trim_chars(".").has('.') or not word.trim_chars(".").has('.'))
}

fn model_is_near(a: Str, b: Str, typos: Int) -> Bool {
  if typos < 0 or a.is_empty() or b.is_empty() { return a.size + b.size <= typos }
  model_is_near(a[1..], b[1..], if a[0] == b[0] { typos } else { typos - 1 })
    or model_is_near(a[1..], b, typos - 1)
    or model_is_near(a, b[1..], typos - 1)
}

test "names match just when the model says so" (rules: Rules, parts: Parts) {
  given = parts.filter_map(part => part.in_given.map(signs => signs.applied_to(part.word)))
  recorded = parts.filter_map(part => part.in_recorded.map(signs => signs.applied_to(part.word)))
  if given.is_empty() or recorded.is_empty() { return }

  holder = recorded.join("")
  for name in [given.join(""), given.reversed().join("")] {
    expected = rules.model_matches(name, holder)
    expect rules.tolerance().matches(name, holder) == expected

    // It's the same with a letter that's spelled as two in place of "j".
    ignored_words = rules.tolerance().ignored_words.map(entry => entry.replace("j", "ĳ"))
    expect Tolerance { ..rules.tolerance(), ignored_words }.matches(
      name.replace("j", "ĳ"),
      holder.replace("j", "ĳ"),
    ) == expected
  }
}

// Characters whose case or normal form is awkward. Each is fine alone, so these tests mix them.
table Awkward      | small: Str | capital: Str {
  plain            | "b"        | "B"
  dotted_i         | "i"        | "I"
  turkish_i        | "i"        | "İ"
  dotless_i        | "ı"        | "I"
  lowered_dot      | "i\u{307}" | "İ"
  accented_i       | "í"        | "Í"
  accented_dotless | "ı\u{301}" | "Í"
  sharp_s          | "ß"        | "SS"
  large_sharp_s    | "ss"       | "ẞ"
  final_sigma      | "ς"        | "Σ"
  iota_below       | "ᾳ"        | "ΑΙ"
  ligature         | "ﬁ"        | "FI"
  two_accents      | "ǰ\u{323}" | "J\u{323}\u{30c}"
  circled          | "ⓐ"        | "Ⓐ"
  digit            | "7"        | "7"
  stop             | "."        | ""
  lone_accent      | "´"        | "'"
  crossed_sign     | "≠"        | " "
}

test "any three awkward characters match in the other case" {
  for a in Awkward.all {
    for b in Awkward.all {
      for c in Awkward.all {
        given = "x{a.small}{b.capital}{c.small}"
        recorded = "X{a.capital}{b.small}{c.capital}"
        expect exact.matches(given, recorded) and is_same_postcode(recorded, given)
      }
    }
  }
}

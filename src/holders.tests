// Whole rulings on a holder's name and postcode. Each request is for the one number of an account
// with nothing else wrong, and the carrier objects on the ground in question.
import ./accounts { Account }
import ./acme_samples { ask }
import ./grounds { Ground, Policy }
import ./names { Tolerance }
import ./objections { Objection }
import ./registry { Records, Registry }
import ./requests { Request }
import ./rulings { Case, judge }
import ./samples { example_tolerance, set }

type Outcome = moves | held

// No typo is allowed, and accents and word order count.
const only_ignoring_words = Tolerance { ignored_words: ["Mr", "Ltd", "P.L.C."] }

fn outcome(ground: Ground, tolerance: Tolerance, account: Account, request: Request) -> Outcome {
  policy = Policy { permitted_grounds: Ground.all, name_tolerance: tolerance }
  registry = Registry(Records { policy, accounts: [account] })
  ruling =
    judge(registry, Case { id: "1", request, objections: [Objection { reason: ground.name }] })
  corrected = ruling.decision.corrections.map(correction => correction.ground)
  review = ruling.reviews[0]
  if ruling.decision.may_move == request.numbers {
    expect corrected.is_empty() and review.unsupported == request.numbers
    :moves
  } else {
    expect corrected == [ground] and review.upheld == request.numbers
    :held
  }
}

fn home(holder: Text) -> Account {
  Account { carrier: "Oldtel", id: "A1", holder, numbers: set("+170") }
}

fn name_outcome(tolerance: Tolerance, holder: Text, name: Text) -> Outcome {
  outcome(:name_mismatch, tolerance, home(holder), Request { ..ask("+170"), name })
}

test "a typo in an ignored word is one typo" {
  holder = "Harbour Dental Limited"
  expect name_outcome(example_tolerance, holder, "Harbour Dental Limted") == :moves
  expect name_outcome(example_tolerance, holder, "Harbor Dental Limted") == :held
}

test "spacing and punctuation beside an ignored word don't count" {
  tolerance = each(example_tolerance, only_ignoring_words)
  expect name_outcome(tolerance, "Mr John Smith", each("Mr.John Smith", "MrJohn Smith")) == :moves
  expect name_outcome(tolerance, "Acme Co Ltd", "Acme Co.Ltd") == :moves
}

test "a misspelled or run-together ignored word isn't dropped" {
  expect name_outcome(example_tolerance, "Harbour Dental Ltd", "Harbour Dental Limted") == :held
  expect name_outcome(only_ignoring_words, "John Smith", "MrJohn Smith") == :held
  expect name_outcome(only_ignoring_words, "Acme Co", "Acme Coltd") == :held
}

test "part of an ignored entry isn't dropped by itself" {
  firms = Tolerance { ignored_words: ["A/S", "Public Limited Company"] }
  expect name_outcome(firms, "A. Hansen", each("S. Hansen", "Hansen A/S")) == :held
  expect name_outcome(firms, "Acme Public Relations", "Acme Relations") == :held
  expect name_outcome(firms, "Hansen A/S", each("Hansen", "Hansen Public Limited Company"))
    == :moves
}

test "a full stop may end an ignored word, or be inside one" {
  expect name_outcome(only_ignoring_words, "John Smith", "Mr.John Smith") == :moves
  expect name_outcome(only_ignoring_words, "Acme Co.Ltd", "Acme Co P.L.C.") == :moves
  expect name_outcome(example_tolerance, "Mr.J.R.Hartley", "Hartley, J.R.") == :moves
}

fn ignoring_titles_and(suffix: Text) -> Tolerance {
  Tolerance { ignored_words: ["Mr", "Ms", "Dr", "Ltd", suffix] }
}

test "initials with stops between them aren't taken for a title" {
  titles = ignoring_titles_and("PLC")
  relative = each("M.R. Patel", "D.R. Patel", "Mr Patel", "Patel")
  expect name_outcome(titles, "M.S. Patel", relative) == :held
  expect name_outcome(titles, "John Smith", "D.R. John Smith") == :held
}

test "a holder with such initials may still respace them, or add a title" {
  name = each("MS Patel", "m. s. patel", "Dr M.S. Patel")
  expect name_outcome(ignoring_titles_and("PLC"), "M.S. Patel", name) == :moves
}

test "a stop at the end of a title makes no difference" {
  name = each("Mr. John Smith", "Mr.John Smith")
  expect name_outcome(ignoring_titles_and("PLC"), "John Smith", name) == :moves
}

test "a dotted form is dropped only if the policy lists it with stops" {
  plain = ignoring_titles_and("PLC")
  expect name_outcome(plain, "Acme", "Acme P.L.C.") == :held
  expect name_outcome(plain, "Acme Co.Ltd", "Acme Co P.L.C.") == :held
  expect name_outcome(plain, "Acme PLC", "Acme P.L.C.") == :moves

  name = each("Acme P.L.C.", "Acme P.L.C", "Acme PLC")
  expect name_outcome(ignoring_titles_and("P.L.C."), "Acme", name) == :moves
}

test "spaced initials are dropped only by an entry that's spaced too" {
  expect name_outcome(ignoring_titles_and(each("P.L.C.", "PLC")), "Acme", "Acme P. L. C.") == :held
  expect name_outcome(ignoring_titles_and("P. L. C."), "Acme", "Acme P. L. C.") == :moves
}

test "initials without stops are still taken for a title" {
  expect name_outcome(ignoring_titles_and("PLC"), "Mr Patel", "MS Patel") == :moves
}

test "initials that are kept are compared like any other letters" {
  expect name_outcome(ignoring_titles_and("PLC"), "Mr Patel", "M.R. Patel") == :moves
  expect name_outcome(example_tolerance, "M.S. Patel", "M.R. Patel") == :moves
  expect name_outcome(example_tolerance, "M.S. Patel", "Patel") == :held
}

test "with stops taken as spaces, an entry of single letters still drops initials" {
  expect name_outcome(Tolerance { ignored_words: ["A/S"] }, "Hansen", "A.S. Hansen") == :moves
  expect name_outcome(Tolerance { ignored_words: ["M"] }, "S. Patel", "M.S. Patel") == :moves
}

test "a stop beside a digit isn't between two letters, unless others are around it" {
  firms = Tolerance { ignored_words: ["No1", "B2B"] }
  expect name_outcome(firms, "Acme", "Acme No.1") == :moves
  expect name_outcome(firms, "Acme", "Acme B.2.B") == :held
}

test "some differences aren't allowed together" {
  expect name_outcome(example_tolerance, "Nguyen Van An", "An Ban Nguyen") == :held
  expect name_outcome(only_ignoring_words, "Ali Yılmaz", "MR ALİ YILMAZ") == :held

  no_accents = Tolerance { ..only_ignoring_words, ignores_accents: true }
  expect name_outcome(no_accents, "Ali Yılmaz", "MR ALİ YILMAZ") == :moves
}

test "with the surname first, spacing still doesn't count and a typo is still one typo" {
  expect name_outcome(example_tolerance, "John McDonald", "Mc Donald, John") == :moves
  expect name_outcome(example_tolerance, "Jan van der Berg", "Vanderberg, Jan") == :moves
  expect name_outcome(example_tolerance, "Zoë O'Neil", "O´Neil, Ms Zoe") == :moves
  expect name_outcome(example_tolerance, "Erik Karlsson", "Carlsson, Erik") == :moves
  expect name_outcome(example_tolerance, "Erik Karlsson", "Carlson, Erik") == :held
  expect name_outcome(only_ignoring_words, "John McDonald", "Mc Donald, John") == :held
}

test "a typo on a sharp s is one typo, and its other spelling is none" {
  name = each("Hans WeiB", "Hans Wei", "Mr Hans WeiB", "WeiB, Hans", "Hans Weis", "Hanz Weiss")
  expect name_outcome(example_tolerance, "Hans Weiß", name) == :moves
}

test "a sharp s earns no more typos than the policy allows" {
  expect name_outcome(example_tolerance, "Hans Weiß", each("Hans We", "Hanz WeiB")) == :held
  expect name_outcome(example_tolerance, "Hans Weiss", "Hans Wei") == :held

  no_typos = Tolerance { ..example_tolerance, max_typos: 0 }
  expect name_outcome(no_typos, "Hans Weiß", "HANS WEISS") == :moves
  expect name_outcome(no_typos, "Hans Weiß", "Hans WeiB") == :held
}

test "a typo on any letter that can be spelled as two is one typo, whether or not accents count" {
  tolerance = Tolerance { ..example_tolerance, ignores_accents: each(true, false) }
  for (holder, name) in [
    ("Jürgen Großmann", "Jürgen Gromann"),
    ("Hans Wei", "Hans Weiß"),
    ("Søren Kjær", "Søren Kjør"),
    ("Anne Lebœuf", "Anne Lebauf"),
    ("สมชาย น้ำคำ", "สมชาย น้ำค"),
    ("Սևակ", "Սակ"),
  ] {
    expect name_outcome(tolerance, holder, name) == :moves
  }
}

test "a name doesn't get a typo on such a letter and the other spelling of one at once" {
  holder = "Jürgen Großmann-Weiß"
  expect name_outcome(example_tolerance, holder, "Jurgen Großmann-WeiB") == :moves
  expect name_outcome(example_tolerance, holder, "Jürgen Grossmann-WeiB") == :held
}

test "typos on two such letters need two to be allowed" {
  holder = "Jürgen Großmann-Weiß"
  two_typos = Tolerance { ..example_tolerance, max_typos: 2 }
  for (name, with_two) in [
    ("Jürgen GroBmann-WeiB", Outcome.moves),
    ("Jürgen Grossmann-WeiB", Outcome.moves),
    ("Jürgen GroBmann-We", Outcome.held),
  ] {
    expect name_outcome(two_typos, holder, name) == with_two
    expect name_outcome(example_tolerance, holder, name) == :held
  }
}

test "beside such a typo, initials with stops still aren't taken for a title" {
  expect name_outcome(example_tolerance, "Hans Weiß", "Mr. Hans WeiB") == :moves
  expect name_outcome(example_tolerance, "Hans Weiß", "M.R. Hans WeiB") == :held
}

test "a letter's accents are part of it, but a vowel sign is a letter of its own" {
  one_typo = Tolerance { max_typos: 1 }
  expect name_outcome(one_typo, "Adébáyọ\u{300}", "Adébáyo") == :moves
  expect name_outcome(one_typo, "सुनील", "अनील") == :held
  expect name_outcome(one_typo, "สมชาย น้ำคำ", "สมชาย น้ำ") == :held
}

test "a full-width stop is a full stop" {
  expect name_outcome(only_ignoring_words, "John Smith", "Mr\u{ff0e}John Smith") == :moves
}

test "a name's full stops are all taken as spaces or none is, and an ignored word's never are" {
  expect name_outcome(only_ignoring_words, "Acme", "Mr.Acme P.L.C.") == :held
  expect name_outcome(Tolerance { ignored_words: ["P.L.C."] }, "Acme", "C Acme") == :held
}

test "Turkish capitals are only a matter of case" {
  expect name_outcome(only_ignoring_words, "Ali Yılmaz", each("ALİ YILMAZ", "ALI YILMAZ")) == :moves
  expect name_outcome(only_ignoring_words, "YILMAZ GROSSHANDEL", "Yılmaz-Großhandel") == :moves
}

test "case doesn't count in an i that has a separate dot or accent" {
  // Most software writes the lower case of "İ" as an "i" and a separate dot.
  expect name_outcome(only_ignoring_words, "i\u{307}pek yılmaz", "İPEK YILMAZ") == :moves
  expect name_outcome(only_ignoring_words, "i\u{307}pek çelik", "İPEK ÇELİK") == :moves
  expect name_outcome(only_ignoring_words, "Martı\u{301}nez", "MARTÍNEZ") == :moves
}

test "a dotted i still differs from a dotless one in the same case" {
  expect name_outcome(only_ignoring_words, "Yılmaz", "Yilmaz") == :held
  expect name_outcome(only_ignoring_words, "İPEK", each("IPEK", "ıpek")) == :held
  expect name_outcome(only_ignoring_words, "ipek", "i\u{307}pek") == :held
}

test "an accent that's typed for an apostrophe is punctuation" {
  expect name_outcome(only_ignoring_words, "Zoë O'Neil", "Zoë O´Neil") == :moves
  expect name_outcome(only_ignoring_words, "Zoë O'Neil", "Zoe O´Neil") == :held
}

test "an apostrophe is punctuation, even the one that Unicode calls a letter" {
  expect name_outcome(only_ignoring_words, "Мар'яна Коваль", "Мар\u{2bc}яна Коваль") == :moves
  expect name_outcome(only_ignoring_words, "Mr Ka\u{2bb}iulani", "Ka'iulani") == :moves
}

test "spacing that can't be seen doesn't count" {
  expect name_outcome(only_ignoring_words, "علی زاده", "علی\u{200c}زاده") == :moves
  expect name_outcome(only_ignoring_words, "Lüdenscheidt", "Mr Lüden\u{ad}scheidt") == :moves
  expect name_outcome(example_tolerance, "John Smith", "\u{202a}John Smith\u{202c}") == :moves
  expect postcode_outcome(each("N1 9GU", "\u{200b}"), "N1 9GU\u{200e}") == :moves
}

test "a symbol that stands for a letter isn't punctuation" {
  expect name_outcome(only_ignoring_words, "Ⓐ Taxis", "Ⓑ Taxis") == :held
}

fn postcode_outcome(recorded: Text, given: Text) -> Outcome {
  account = Account { ..home("Acme Ltd"), postcode: recorded }
  outcome(:postcode_mismatch, example_tolerance, account, Request {
    ..ask("+170"),
    postcode: given,
  })
}

test "a blank postcode on record counts as none" {
  expect postcode_outcome(each("", " ", "-"), each("N1 9GU", "")) == :moves
}

test "a blank postcode in a request doesn't match one on record" {
  expect postcode_outcome("N1 9GU", each("", " ", "-")) == :held
}

import ./answers { Answers, Recorded }

test "the codes are in lower case, in order, and there once each" {
  expect parse([]) is none
  expect parse(["US"]) == "us"
  expect parse(["us", "CA", "Us"]) == "ca,us"
  expect parse(["ZZ", "aa"]) == "aa,zz"
}

test "a code is two letters from A to Z, wherever it comes" {
  code: Text = each("usa", "u", "u1", "us,ca", "üs", "ü", "", "us ", " u", "u,", "\u{212a}r")
  expect parse([code]) fails Problem.not_a_code(code)
  expect parse(["us", code, "ca"]) fails Problem.not_a_code(code)
}

test "uk is refused in any case" {
  expect parse(["us", each("uk", "UK", "Uk", "uK")]) fails Problem.uk
}

// These are in alphabetical order.
type Sample = ca | de | fr | gb | us | za

test "neither the codes' case, their order nor repeats make a difference" (
  named: List<(Sample, Bool)>,
) {
  given = named.map(((code, is_upper)) => {
    if is_upper { code.name.upper_ascii() } else { "{code.name}" }
  })

  expected = Sample.all.filter(code => named.any(pair => pair.0 == code)).map(code => code.name)
  expect (parse(given) else "") == expected.join(",")
}

// ## Answers from other countries

fn place(rank: answers.Rank) -> answers.Answer {
  :found(answers.Place { latitude: 1, longitude: 2, rank })
}

// Each address says what was searched for it, and a row has to be at least as exact as a street.
fn clash_for(chains: List<Chain>, countries: Countries? = "us") -> Text? {
  progress = Progress {
    answers: Answers.of_pairs([
      ("us house", Recorded { answer: place(30), countries: "us" }),
      ("us town", Recorded { answer: place(16), countries: "us" }),
      ("us junk", Recorded { answer: :rejected, countries: "us" }),
      ("world house", Recorded { answer: place(30) }),
      ("fr nowhere", Recorded { answer: :no_match, countries: "fr" }),
      ("fr junk", Recorded { answer: :rejected, countries: "fr" }),
    ]),
  }

  first_clash(Search { chains, at_least: :street }, countries, progress)
}

test "an answer serves only the same countries, and not more, fewer or none" {
  expect clash_for([["us house"]]) is none
  expect clash_for([["world house"]], none) is none
  expect clash_for([["us house"]], each<Text?>("ca,us", "fr", none)) == "us house"
}

test "any kind of answer from other countries clashes, if a row might get that far" {
  other: Text = each("world house", "fr nowhere", "fr junk")
  before: Text = each("", "us town", "us junk", "unanswered")
  expect clash_for([["us house"], [before, other, "us house"]]) == other
}

test "an answer from other countries doesn't clash if no row can reach it" {
  expect clash_for([["unanswered", "us house", "world house"], ["", "us town"]]) is none
}

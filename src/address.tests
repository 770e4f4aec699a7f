test normalize {
  "  12  MAIN Street,\tSpringfield. " => "12 main st springfield"
  "350 North Fifth Avenue, Suite #4"  => "350 n fifth ave ste 4"
  "1 Saint John’s Road"               => "1 st johns rd"
  "Via dell' Orso 2"                  => "via dell orso 2"
  "Broadway&7th Av"                   => "broadway and 7th ave"
  "3 / 12 – 14 Smith-Jones Lane"      => "3/12-14 smith jones ln"
  "Große Straße 5"                    => "grosse strasse 5"
  "9 Rue de l'E\u{301}glise"          => "9 rue de l église"
  "İSTİKLAL, KADIKÖY"                 => "istiklal kadiköy"
  "Haupt\u{ad}weg\u{a0}1"             => "hauptweg 1"
  "東京都千代田区1-1"                 => "東京都千代田区1-1"
  " -- , "                            => ""
  ""                                  => ""
}

test "letters with full stops are one word" {
  (typed, normal) = each(
    ("P.O. Box 12, Albany, N.Y.", "po box 12 albany ny"),
    ("9 U.S. Highway 1", "9 us hwy 1"),
    ("9 u. s. hwy. 1", "9 us hwy 1"),
    ("9 U . S . Hwy 1", "9 us hwy 1"),
    ("9 US Hwy 1", "9 us hwy 1"),
    ("20 K St. N.W., U.S.A.", "20 k st nw usa"),
    ("20 K Street Northwest, USA", "20 k st nw usa"),
    ("100 N.E. 5th St", "100 ne 5th st"),
    ("N. E. St", "ne st"),
    ("P.O.Box 7", "po box 7"),
    ("P.J.'s Pub", "pjs pub"),
    ("P.J.'s. N. End", "pjs n end"),
    ("1 King's. N. E. End", "1 kings ne end"),
    ("N.W..D.C.", "nw dc"),
    ("U.S.A", "us a"),
    ("5 North A.V.", "5 north ave"),
    ("İ.T.Ü.", "it ü"),
  )
  expect normalize(typed) == normal
}

test "letters stay apart unless each is a word by itself with its own full stop" {
  (typed, normal) = each(
    ("100 N. E St", "100 n e st"),
    ("P.O Box 7", "p o box 7"),
    ("P O Box 7", "p o box 7"),
    ("5 John F. Kennedy Blvd.", "5 john f kennedy blvd"),
    ("12B. N. Main St", "12b n main st"),
    ("1 King's. N. End", "1 kings n end"),
    ("Apt. B., N. Miami", "apt b n miami"),
    ("Apt. B.. N. Miami", "apt b n miami"),
    ("5 North. E. Main", "5 n e main"),
    ("J.'s Pub", "j s pub"),
  )
  expect normalize(typed) == normal
}

test "an s after an opening quote joins the word before, since spacing can't tell it from King's" {
  expect normalize(each("Lot 'S.W.'", "Lot's. W.'")) == "lots w"
  expect normalize("Lot 'N.W.'") == "lot nw"
}

test "different places stay different" {
  (a, b) = each(
    ("1 23rd St", "12 3rd St"),
    ("3/12 Smith St", "3-12 Smith St"),
    ("3-12 Smith St", "312 Smith St"),
    ("12½ Elm St", "121/2 Elm St"),
    ("10 North Street", "10 N Street"),
    ("10 Avenue South", "10 Avenue S"),
    ("10 King's Road", "10 King S Road"),
    ("Calle Peña 1", "Calle Pena 1"),
  )
  expect normalize(a) != normalize(b)
}

test "houses stay different in other scripts' digits, dashes and slashes" {
  (a, b) = each(
    ("٣/١٢ شارع النيل", "٣-١٢ شارع النيل"),
    ("３\u{ff0f}１２ Smith St", "３\u{ff0d}１２ Smith St"),
    ("3\u{ff0f}12 Smith St", "3\u{2212}12 Smith St"),
    ("12 1\u{2044}2 Elm St", "12, 1, 2 Elm St"),
  )
  expect normalize(a) != normalize(b)
}

test "a Japanese block number keeps its dashes" {
  expect normalize(each("丸の内１\u{ff0d}９\u{ff0d}１", "丸の内１\u{2212}９\u{2212}１"))
    == "丸の内１-９-１"
}

// The pieces that the rules treat specially, so that generated addresses often combine them.
const pieces: List<Text> = [
  "12",
  "3",
  "٣",
  "s",
  "i",
  "İ",
  "ı",
  "ß",
  "Σ",
  "ᾳ",
  "é",
  "\u{301}",
  "\u{307}",
  "\u{323}",
  "\u{ad}",
  "North",
  "N",
  "N.",
  " s.",
  " İ.",
  "Street",
  "Saint",
  "av",
  "Suite",
  "Main",
  "'",
  "’",
  "-",
  "–",
  "/",
  "\u{ff0f}",
  "\u{2212}",
  "&",
  ",",
  ".",
  " ",
  " ",
  " ",
  " ",
]

fn text_of(choices: [u8]) -> Text { choices.map(n => pieces[Int(n) % pieces.size]).join("") }

fn expect_settled(text: Str) {
  normal = normalize(text)
  expect normalize(normal) == normal
  expect normalize(unicode.upper(text)) == normal
  expect normalize(unicode.lower(text)) == normal
}

test "normalizing again, or changing case, makes no difference" (
  choices: List<u8>,
  any_text: Text,
) {
  expect_settled(text_of(choices))
  expect_settled(any_text)
}

test "normalizing again, or changing case, makes no difference to any character of Unicode" {
  set_time_limit(120s)
  for code in 0..0x11_0000 {
    c = Char.of(u32(code)) else continue
    if unicode.category(c) is :unassigned | :private_use { continue }
    expect_settled("{c} i{c}1 a.{c}.")
  }
}

// The proofs leave out how case and accents interact outside ASCII.
test "renormalizing or recasing makes no difference to Latin, Greek or Cyrillic under two marks" {
  set_time_limit(120s)
  marks: List<Str> = [
    "",
    "\u{301}",
    "\u{307}",
    "\u{308}",
    "\u{30c}",
    "\u{323}",
    "\u{345}",
    "\u{ad}",
  ]
  for code in 0..0x2200 {
    letter = "{Char.of(u32(code)) else continue}"
    if unicode.nfd(letter) == letter and unicode.upper(letter) == unicode.lower(letter) { continue }
    for first in marks {
      for second in marks { expect_settled("{letter}{first}{second}") }
    }
  }
}

table Gap  | text: Str {
  space    | " "
  several  | "   "
  tab      | "\t"
  line     | "\r\n"
  no_break | "\u{a0}"
  wide     | "\u{3000}"
}

test "spacing makes no difference" (choices: List<u8>, gap: Gap) {
  text = text_of(choices)
  var spaced = text.replace(" ", gap.text)
  for symbol in ["'", "’", "-", "–", "\u{2212}", "/", "\u{ff0f}", "&", ",", "."] {
    spaced = spaced.replace(symbol, "{gap.text}{symbol}{gap.text}")
  }

  expect normalize("{gap.text}{spaced}{gap.text}") == normalize(text)
}

test "whitespace is ignored at the ends and between words, in any script" (
  a: Text,
  b: Text,
  gap: Gap,
) {
  expect normalize("{gap.text}{a}{gap.text}{b}{gap.text}") == normalize("{a} {b}")
  expect normalize("{a}{gap.text},{gap.text}{b}") == normalize("{a},{b}")
}

test "a symbol's own mark doesn't become a word" {
  expect normalize(each("1≠2", "1 ≠ 2", "1=\u{338}2", "1 #\u{fe0f}\u{20e3}2", "1 \u{301} 2"))
    == "1 2"
}

test "spacing makes no difference beside any symbol or whitespace of Unicode" {
  set_time_limit(120s)
  for code in 0..0x11_0000 {
    c = Char.of(u32(code)) else continue
    if unicode.category(c) is :unassigned | :private_use { continue }
    if unicode.is_default_ignorable(c) or unicode.category(c).label[0] is 'L' | 'M' | 'N' {
      continue
    }

    expect normalize("é{c}s 1{c}2") == normalize("é {c} s 1 {c} 2")
  }
}

fn chars_where(is_wanted: fn(Char) -> Bool) -> List<Char> {
  var found = List<Char>()
  for code in 0..0x11_0000 {
    if Char.of(u32(code)) is some(c) and is_wanted(c) { found.push(c) }
  }

  found
}

test "any dash or slash is kept between any script's digits, and only there" {
  set_time_limit(120s)
  dashes = chars_where(c => unicode.category(c) is :dash_punctuation) + ['\u{2212}']
  links = dashes.map(c => (c, '-')) + "/\u{ff0f}\u{2044}\u{2215}".char_list().map(c => (c, '/'))
  for digit in chars_where(c => unicode.category(c) is :decimal_number) {
    for (typed, kept) in links {
      expect normalize("x{digit}{typed}{digit}x{typed}{digit}{typed}x")
        == "x{digit}{kept}{digit}x {digit} x"
    }
  }
}

test "no digit is lost, added or moved" (choices: List<u8>) {
  text = text_of(choices)
  expect normalize(text).bytes.filter(b => b.is_digit()) == text.bytes.filter(b => b.is_digit())
}

// ## Letters with full stops

type Letter = u8 where it.is_letter()

test "letters with full stops are the word without them, wherever they are" (
  letters: (Letter, Letter, List<Letter>),
  before: List<u8>,
  after: List<u8>,
  gap: Gap?,
) {
  drawn = "{Char(letters.0)}{Char(letters.1)}{letters.2.map(b => "{Char(b)}").join("")}"
  space = gap?.text else ""

  // No opening or closing adds a letter to the run, or makes its first letter part of another word.
  for word in [drawn, "Av", "North"] {
    dotted = word.char_list().map(c => "{c}{space}.").join(space)
    for opening in [",", "(", " 12-", " St.", " 12B.", " King's.", " N ", " N..", "&"] {
      for closing in [",", ".", "'s", "-", "/", "&", "Box", "12", "E,"] {
        start = "{text_of(before)}{opening}"
        end = "{closing}{text_of(after)}"
        expect normalize("{start}{dotted}{end}") == normalize("{start}{word} {end}")
      }
    }
  }
}

table Word   | typed: Str | normal: Str | is_single_letter: Bool {
  upper_a    | "A"        | "a"         | true
  upper_s    | "S"        | "s"         | true
  lower_z    | "z"        | "z"         | true
  digit      | "7"        | "7"         | false
  house      | "12B"      | "12b"       | false
  possessive | "B's"      | "bs"        | false
  pair       | "PO"       | "po"        | false
  accented   | "É"        | "é"         | false
  greek      | "Σ"        | "σ"         | false
  shortened  | "North"    | "n"         | false
}

test "two words are joined exactly when both are single letters with their own full stops" {
  a = each(Word.all)
  b = each(Word.all)
  c = each(Word.all)
  marks: List<Str> = [" ", ".", "..", ".,", ",.", ","]
  for after_a in marks {
    for after_b in marks {
      for after_c in marks {
        typed = "{a.typed}{after_a}{b.typed}{after_b}{c.typed}{after_c}"
        first_gap = expected_gap(a, after_a, b, after_b)
        second_gap = expected_gap(b, after_b, c, after_c)
        expect normalize(typed) == "{a.normal}{first_gap}{b.normal}{second_gap}{c.normal}"
      }
    }
  }
}

fn expected_gap(left: Word, between: Str, right: Word, after: Str) -> Str {
  are_letters = left.is_single_letter and right.is_single_letter
  if are_letters and between == "." and after.starts_with(".") { "" } else { " " }
}

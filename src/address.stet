// Settles the spelling of an address, so that duplicates are looked up once. It also recognizes two
// things that aren't addresses, and that sheet.stet leaves out: a placeholder for a missing value,
// such as "#N/A", and a pair of coordinates.
//
// The checkpoint files each answer under its normalized address. So after a change to normalizing,
// any address whose normalized form is different will be looked up again.
part proofs/address

import unicode

// Returns the address as lower-case words with one space between them, without punctuation and with
// common words abbreviated. The result is empty if the address has no words.
pub fn normalize(address: Str) -> Text {
  tested claim normalize(result) == result

  unicode.nfc(respell(fold_case(address)))
}

fn respell(folded: Str) -> Text { short_words_of(folded).join(" ") }

fn short_words_of(folded: Str) -> List<Text> {
  // These are why a second pass finds nothing to change.
  claim every word in result { is_word(word) }
  claim if is_plain(folded) {
    every word in result { is_plain(word) }
  }

  claim are_abbreviated(result)

  abbreviate_all(words_of(tokens_of(folded)))
}

// ## Case

const dot_above: Char = '\u{307}'

// Removes differences of case, invisible characters, and the two ways to type an accent. Turkish
// pairs ı with I and i with İ, so all four become i.
fn fold_case(text: Str) -> Text {
  claim if is_ascii(text) { result == text.lower_ascii() }

  proof if is_ascii(text) { ascii_folds_to_lower(text) }
  settle_marks(unicode.fold_full(text))
}

// Gives each accent a character of its own, and drops what can't be seen or belongs to no word.
fn settle_marks(caseless: Str) -> Text {
  claim if is_ascii(caseless) { result == caseless }

  var visible = ""
  for c in caseless.chars {
    invariant if is_ascii(caseless) { visible.bytes + _rest.bytes == caseless.bytes }

    if not unicode.is_default_ignorable(c) {
      visible.push_char(if c == 'ı' { 'i' } else { c })
    }
  }

  var folded = "", previous: Char = ' '
  for c in unicode.nfd(visible).chars {
    invariant if is_ascii(caseless) { folded.bytes + _rest.bytes == caseless.bytes }

    if is_stray_mark(previous, c) { continue }
    folded.push_char(c)
    previous = c
  }

  folded
}

// A mark that isn't on a word, such as the stroke of "≠", would join the next word or not by the
// spacing after it. The dot of İ is dropped too.
fn is_stray_mark(previous: Char, c: Char) -> Bool {
  unicode.category(c).label[0] == 'M'
    and (not is_word_char(previous) or (previous == 'i' and c == dot_above))
}

// ## Spacing and punctuation

type Token = word(Text) | symbol(Char)

// Letters, accents and numbers, in any script.
fn is_word_char(c: Char) -> Bool { unicode.category(c).label[0] is 'L' | 'M' | 'N' }

// Whitespace only ends a word, so nothing after this step can depend on it.
fn tokens_of(text: Str) -> List<Token> {
  claim pieces_of(result) == scan([], utf8_chars(text))
  claim has_runs(result)
  claim if is_plain(text) { has_plain_words(result) }

  var tokens = List<Token>(), word = ""
  for c in text.chars {
    invariant pieces_of(tokens) + scan(word, utf8_chars(_rest)) == scan([], utf8_chars(text))
    invariant has_runs(tokens) and (word.is_empty() or is_run(word))
    invariant if is_plain(text) {
      is_plain(_rest) and is_plain(word) and has_plain_words(tokens)
    }

    if is_word_char(c) {
      proof run_grows(word, Int(c))
      word.push_char(c)
      continue
    }

    if not word.is_empty() { tokens.push(:word(replace(edit word, ""))) }
    if c == '&' { tokens.push(:word("and")) } else if not c.is_space() { tokens.push(:symbol(c)) }
  }

  if not word.is_empty() { tokens.push(:word(word)) }
  tokens
}

// Returns the one word that two words make when this symbol is between them, or none if the symbol
// just separates them. "3/12" and "3-12" are different houses, and "King's" isn't "King S".
fn joined(left: Str, symbol: Char, right: Str) -> Text? {
  claim if result is some(whole) and is_word(left) and is_run(right) { is_word(whole) } by {
    word_takes_s(left)
  }

  claim if result is some(whole) and is_plain(left) and is_plain(right) { is_plain(whole) }
  claim if is_link(left, Int(symbol), right) {
    result is some(whole) and whole.bytes == left.bytes + [u8(Int(symbol))] + right.bytes
  }

  if symbol is '\'' | '’' and right == "s" { return "{left}s" }

  if not (ends_with_digit(left) and starts_with_digit(right)) { return none }
  if is_slash(symbol) { return "{left}/{right}" }
  if is_dash(symbol) { "{left}-{right}" } else { none }
}

fn starts_with_digit(word: Str) -> Bool {
  claim result == is_digit_code(utf8_chars(word).first())

  var rest = word
  rest.next_char() is some(c) and unicode.is_digit(c)
}

fn ends_with_digit(word: Str) -> Bool {
  claim result == is_digit_code(utf8_chars(word).last())

  var rest = word
  last = rest.next_back() else return false
  proof utf8_chars_cut(word, rest.size)
  unicode.is_digit(last)
}

// The others are the fraction, division and full-width slashes.
fn is_slash(c: Char) -> Bool { c is '/' | '\u{2044}' | '\u{2215}' | '\u{ff0f}' }

// Japanese addresses often have the minus sign, which Unicode files as a symbol.
fn is_dash(c: Char) -> Bool { unicode.category(c) is :dash_punctuation or c == '\u{2212}' }

// If the tokens begin with two or more letters that each have a full stop, as in "P.O.", returns
// those letters as one word.
fn dotted_word(tokens: [Token]) -> Text? {
  claim if result is some(letters) { is_lower_word(letters) and tokens.get(1) == :symbol('.') }

  var letters = ""
  for pair in tokens.chunks(2) {
    invariant letters.is_empty() or (is_lower_word(letters) and tokens.get(1) == :symbol('.'))
    invariant if letters.is_empty() and _rest.remaining().first() is some(first) {
      first == tokens.first_items(2)
    }

    [:word(word), :symbol('.')] = pair else break
    if word.bytes is not ['a'..='z'] { break }
    letters.add(word)
  }

  if letters.size >= 2 { letters } else { none }
}

fn words_of(tokens: [Token]) -> List<Text> {
  proved require has_runs(tokens)

  // A normalized address has no symbols but links between digits, and those are all kept.
  spec pieces = pieces_of(tokens)
  claim if are_linked(pieces) { result == glued(pieces) }
  claim every word in result { is_word(word) }
  claim if has_plain_words(tokens) {
    every word in result { is_plain(word) }
  }

  var words = List<Text>(), symbols_since_word = List<Char>(), at = 0
  while at < tokens.size {
    invariant if are_linked(pieces) { words == glued(pieces[..at]) }
    invariant if are_linked(pieces) {
      if tokens.get(at - 1) is some(:symbol(symbol)) {
        symbols_since_word == [symbol]
      } else {
        symbols_since_word.is_empty()
      }
    }

    proof glued_step(pieces, at)
    match tokens[at] {
      :symbol(symbol) => {
        symbols_since_word.push(symbol)
        at += 1
      }
      :word(word) => {
        // This comes before dotted letters, since the s of "King's. N." isn't a word by itself.
        if words.last() is some(previous)
            and symbols_since_word is [symbol]
            and joined(previous, symbol, word) is some(whole) {
          words[words.size - 1] = whole
          at += 1
        } else if dotted_word(tokens[at..]) is some(letters) {
          // The last stop is used up too, so that "P.J.'s" is "PJ's".
          at += 2 * letters.size
          words.push(letters)
        } else {
          words.push(word)
          at += 1
        }

        symbols_since_word.clear()
      }
    }
  }

  words
}

// ## Abbreviations
// Words are shortened and never expanded, since "St" may be a street or a saint.

table street_type(word: Str) -> Str? {
  "avenue" or "ave" or "av" => "ave"
  "boulevard" or "blvd"     => "blvd"
  "circle" or "cir"         => "cir"
  "court" or "ct"           => "ct"
  "drive" or "dr"           => "dr"
  "highway" or "hwy"        => "hwy"
  "lane" or "ln"            => "ln"
  "parkway" or "pkwy"       => "pkwy"
  "place" or "pl"           => "pl"
  "road" or "rd"            => "rd"
  "square" or "sq"          => "sq"
  "street" or "st"          => "st"
  "terrace" or "ter"        => "ter"
  "way"                     => "way"
  else                      => none
}

table compass_letter(word: Str) -> Str? {
  "north" => "n"
  "south" => "s"
  "east"  => "e"
  "west"  => "w"
  else    => none
}

table other_abbreviation(word: Str) -> Str? {
  "northeast" => "ne"
  "northwest" => "nw"
  "southeast" => "se"
  "southwest" => "sw"
  "apartment" => "apt"
  "building"  => "bldg"
  "floor"     => "fl"
  "suite"     => "ste"
  "fort"      => "ft"
  "mount"     => "mt"
  "saint"     => "st"
  else        => none
}

fn abbreviate(word: Str) -> Str {
  claim result == word or is_lower_word(result)

  street_type(word) else other_abbreviation(word) else word
}

// Beside a street type, a compass point may be the street's name, so it's left in full: a city can
// have both a North Street and an N Street.
fn abbreviate_all(words: [Text]) -> List<Text> {
  // No word is lost or added, and a second pass would find nothing to shorten.
  claim result.size == words.size
  claim every i, word in result { word == words[i] or is_lower_word(word) }
  claim are_abbreviated(result)
  claim if are_abbreviated(words) { result == words }

  short = words.map(word => "{abbreviate(word)}")
  List.filled_by(short.size, i => {
    may_be_name = is_street_type_at(short, i - 1) or is_street_type_at(short, i + 1)
    if not may_be_name and compass_letter(short[i]) is some(letter) { letter } else { short[i] }
  })
}

fn is_street_type_at(words: [Text], index: Int) -> Bool {
  words.get(index) is some(word) and street_type(word) is not none
}

spec fn are_abbreviated(words: [Text]) -> Bool {
  every i, word in words {
    abbreviate(word) == word
      and (compass_letter(word) is none
        or is_street_type_at(words, i - 1)
        or is_street_type_at(words, i + 1))
  }
}

spec fn is_lower_word(word: [u8]) -> Bool {
  word.size > 0 and every byte in word { byte is 'a'..='z' }
}

// ## What isn't an address

// "NA" and "None" aren't among these, since they can be places.
const placeholders: List<List<Token>> = [
  "null", "n/a", "#n/a", "#ref!", "#value!", "#name?", "#div/0!", "#num!", "#null!",
].map(name => tokens_of(name))

// Whether the whole cell is what an export writes for a missing value, in any case or spacing.
pub fn is_placeholder(cell: Str) -> Bool {
  // Each has two to five letters, and counting those rules out most cells quickly.
  2 <= cell.bytes.count(byte => byte.is_letter()) <= 5
    and placeholders.has(tokens_of(fold_case(cell)))
}

// Whether it has no letter, and two or more full stops that each stand between digits. Normalizing
// coordinates would drop their signs and points, so different places would share a lookup.
pub fn is_coordinates(address: Str) -> Bool {
  if address.count(".") < 2 { return false }

  chars = fold_case(address).char_list().filter(c => not c.is_space())
  var points = 0
  for i in 1..chars.size - 1 {
    if chars[i] == '.' and unicode.is_digit(chars[i - 1]) and unicode.is_digit(chars[i + 1]) {
      points += 1
    }
  }

  points >= 2 and not chars.any(c => unicode.is_letter(c))
}

// ## The spec's rules

// Normalizing an ASCII address again changes nothing.
pub proof fn normalizing_again_changes_nothing(address: Str) {
  require is_ascii(address)
  claim normalize(normalize(address)) == normalize(address)

  plain_words_join(short_words_of(fold_case(address)))
  normalizing_again_changes_nothing_once_folded(address)
}

// That's so in any script, if folding the normalized address only undoes its last step, which put
// the accents back on their letters. That it does is only tested.
pub proof fn normalizing_again_changes_nothing_once_folded(address: Str) {
  claim if fold_case(normalize(address)) == respell(fold_case(address)) {
    normalize(normalize(address)) == normalize(address)
  }

  spec words = short_words_of(fold_case(address))
  words_read_back(words)
}

// Addresses that differ only in case normalize the same. The first condition is how Unicode defines
// that, in any script. It doesn't pair the Turkish ı and İ with I and i, so those are only tested.
pub proof fn case_is_ignored(a: Str, b: Str) {
  claim if unicode.fold_full(a) == unicode.fold_full(b) { normalize(a) == normalize(b) }
  claim if is_ascii(a) and a.lower_ascii() == b.lower_ascii() { normalize(a) == normalize(b) }
}

// In an ASCII address, whitespace can be added or removed anywhere but inside a word or a number.
pub proof fn spacing_is_ignored(tight: Str, spaced: Str, at: Size, gap: Str) {
  require is_ascii(spaced), at <= tight.size, every byte in gap.bytes { byte is ' ' | '\t'..='\r' }
  require spaced.bytes == tight.bytes[..at] + gap.bytes + tight.bytes[at..]
  require not (is_letter_or_digit(tight.get(at - 1)) and is_letter_or_digit(tight.get(at)))
  claim normalize(spaced) == normalize(tight)

  ascii_gap_folds(tight, spaced, at, gap)
  gap_leaves_pieces(
    utf8_chars(tight.bytes[..at].lower_ascii()),
    utf8_chars(gap),
    utf8_chars(tight.bytes[at..].lower_ascii()),
  )
  same_tokens(tokens_of(fold_case(spaced)), tokens_of(fold_case(tight)))
}

// That's so in any script, if it's the only difference once case and accents have been settled.
// That settling them leaves such a difference as it was is only tested.
pub proof fn spacing_is_ignored_once_folded(
  tight: Str,
  spaced: Str,
  before: [Int],
  gap: [Int],
  after: [Int],
) {
  require is_gap(gap), not is_inside_word(before, after)
  claim if utf8_chars(fold_case(tight)) == before + after
      and utf8_chars(fold_case(spaced)) == before + gap + after {
    normalize(spaced) == normalize(tight)
  }

  gap_leaves_pieces(before, gap, after)
  if pieces_of(tokens_of(fold_case(spaced))) == pieces_of(tokens_of(fold_case(tight))) {
    same_tokens(tokens_of(fold_case(spaced)), tokens_of(fold_case(tight)))
  }
}

spec fn is_letter_or_digit(byte: u8?) -> Bool { byte is some('a'..='z' | 'A'..='Z' | '0'..='9') }

pub spec fn is_ascii(text: [u8]) -> Bool {
  every byte in text { byte < 128 }
}

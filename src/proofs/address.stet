// The lemmas that address.stet's claims rest on.
part of address

// ## Case

proof fn ascii_folds_to_lower(text: [u8]) {
  require is_ascii(text)
  claim unicode.fold_full_spec(utf8_chars(text)) == text.lower_ascii()

  if not text.is_empty() { ascii_folds_to_lower(text[1..]) }
}

// ## Tokens
// A proof reads a text as a list of code points, and a Piece is its version of a Token.

spec type Piece = word(List<u8>) | symbol(Int)

spec fn piece_of(token: Token) -> Piece {
  match token {
    :word(word) => :word(word.bytes)
    :symbol(c) => :symbol(Int(c))
  }
}

spec fn pieces_of(tokens: [Token]) -> List<Piece> { tokens.map(token => piece_of(token)) }

spec fn char_of(code: Int) -> Char? { Char.of(try u32.of(code)) }

spec fn is_word_code(code: Int) -> Bool {
  opaque

  claim if result { 0 <= code < 0x11_0000 }

  char_of(code) is some(c) and is_word_char(c)
}

spec fn is_space_code(code: Int) -> Bool { char_of(code) is some(c) and c.is_space() }

// The pieces of the rest of a text, if this much of a word has been read.
spec fn scan(word: [u8], rest: [Int]) -> List<Piece> {
  decreases rest.size

  code = rest.first() else return ended(word)
  if is_word_code(code) { return scan(word + utf8_of(code), rest[1..]) }
  ended(word) + between_words(code) + scan([], rest[1..])
}

spec fn ended(word: [u8]) -> List<Piece> {
  if word.is_empty() { [] } else { [:word(word)] }
}

spec fn between_words(code: Int) -> List<Piece> {
  if code == '&' { [:word("and")] } else if is_space_code(code) { [] } else { [:symbol(code)] }
}

proof fn same_tokens(a: [Token], b: [Token]) {
  require pieces_of(a) == pieces_of(b)
  claim a == b
}

proof fn scan_splits(word: [u8], before: [Int], code: Int, after: [Int]) {
  require not is_word_code(code)
  claim scan(word, before + [code] + after)
    == scan(word, before) + between_words(code) + scan([], after)
  decreases before.size

  if before.first() is some(first) {
    scan_splits(
      if is_word_code(first) { word + utf8_of(first) } else { [] },
      before[1..],
      code,
      after,
    )
  }
}

// ## Spacing

spec fn is_gap(codes: [Int]) -> Bool {
  every code in codes { is_space_code(code) }
}

spec fn is_inside_word(before: [Int], after: [Int]) -> Bool {
  before.last() is some(left)
    and is_word_code(left)
    and after.first() is some(right)
    and is_word_code(right)
}

proof fn space_is_not_a_word(code: Int) {
  require is_space_code(code)
  claim not is_word_code(code)
}

proof fn ascii_word_codes(code: Int) {
  require 0 <= code < 128
  claim is_word_code(code) == is_letter_or_digit(u8(code))
}

proof fn leading_gap(gap: [Int], after: [Int]) {
  require is_gap(gap)
  claim scan([], gap + after) == scan([], after)

  if gap.first() is some(first) {
    space_is_not_a_word(first)
    leading_gap(gap[1..], after)
  }
}

proof fn scan_parts(before: [Int], after: [Int]) {
  require not is_inside_word(before, after)
  claim scan([], before + after) == scan([], before) + scan([], after)

  if before.last() is some(left) and after.first() is some(right) {
    if is_word_code(left) {
      scan_splits([], before, right, after[1..])
    } else {
      spec start = before[..before.size - 1]
      scan_splits([], start, left, after)
      scan_splits([], start, left, [])
    }
  }
}

proof fn gap_leaves_pieces(before: [Int], gap: [Int], after: [Int]) {
  require is_gap(gap), not is_inside_word(before, after)
  claim scan([], before + gap + after) == scan([], before + after)

  if gap.first() is some(first) {
    scan_parts(before, gap + after)
    leading_gap(gap, after)
  }
}

proof fn ascii_codes(text: [u8]) {
  require is_ascii(text)
  claim utf8_chars(text).size == text.size
  claim every i, byte in text { utf8_chars(text)[i] == byte }

  if not text.is_empty() { ascii_codes(text[1..]) }
}

proof fn ascii_gap_folds(tight: [u8], spaced: [u8], at: Int, gap: [u8]) {
  require is_ascii(spaced), 0 <= at <= tight.size, every byte in gap { byte is ' ' | '\t'..='\r' }
  require spaced == tight[..at] + gap + tight[at..]
  require not (is_letter_or_digit(tight.get(at - 1)) and is_letter_or_digit(tight.get(at)))

  spec before = tight[..at].lower_ascii()
  spec after = tight[at..].lower_ascii()
  claim is_ascii(tight)
  claim utf8_chars(tight.lower_ascii()) == utf8_chars(before) + utf8_chars(after)
  claim utf8_chars(spaced.lower_ascii()) == utf8_chars(before) + utf8_chars(gap) + utf8_chars(after)
  claim is_gap(utf8_chars(gap)) and not is_inside_word(utf8_chars(before), utf8_chars(after))

  prove tight.lower_ascii() == before + after
  prove spaced.lower_ascii() == before + gap + after
  ascii_codes(before)
  ascii_codes(gap)
  if before.last() is some(byte) { ascii_word_codes(byte) }
  if after.first() is some(byte) { ascii_word_codes(byte) }
}

// ## The words of a normalized address

// ASCII, with no capitals.
spec fn is_plain(text: [u8]) -> Bool {
  every byte in text { byte < 128 and byte is not 'A'..='Z' }
}

// One or more letters, marks and numbers.
spec fn is_run(text: [u8]) -> Bool {
  opaque

  text.size > 0 and is_utf8(text) and every code in utf8_chars(text) { is_word_code(code) }
}

// Runs that are linked by a dash or a slash between digits, as in "3/12-14b".
spec fn is_word(text: [u8]) -> Bool {
  decreases text.size

  is_run(text) or any at in 1..text.size - 1 {
    is_link_at(text, at) and is_word(text[..at]) and is_run(text[at + 1..])
  }
}

spec fn is_link_at(text: [u8], at: Int) -> Bool {
  text.get(at) is some(link) and is_link(text[..at], link, text[at + 1..])
}

spec fn is_link(left: [u8], code: Int, right: [u8]) -> Bool {
  (code == '/' or code == '-')
    and is_digit_code(utf8_chars(left).last())
    and is_digit_code(utf8_chars(right).first())
}

spec fn is_digit_code(code: Int?) -> Bool {
  opaque

  claim if result { code is not none }

  code is some(number) and char_of(number) is some(c) and unicode.is_digit(c)
}

spec fn has_runs(tokens: [Token]) -> Bool {
  every token in tokens {
    if token is :word(word) { is_run(word) }
  }
}

spec fn has_plain_words(tokens: [Token]) -> Bool {
  every token in tokens {
    if token is :word(word) { is_plain(word) }
  }
}

proof fn run_grows(run: [u8], code: Int) {
  require run.is_empty() or is_run(run), is_word_code(code)
  claim is_run(run + utf8_of(code))

  utf8_push(run, code)
}

proof fn lower_word_is_run(word: [u8]) {
  about is_lower_word(word)
  claim if is_lower_word(word) { is_run(word) and is_word(word) and is_plain(word) }
}

proof fn word_takes_s(word: [u8]) {
  claim if is_word(word) { is_word(word + "s") }

  prove every at in 1..word.size - 1 {
    if is_link_at(word, at) and is_word(word[..at]) and is_run(word[at + 1..]) {
      is_word(word + "s")
    }
  } by {
    run_grows(word[at + 1..], 's')
  }
}

// ## Reading a normalized address again

// Each symbol is a link between two numbers.
spec fn are_linked(pieces: [Piece]) -> Bool {
  every i, piece in pieces {
    match piece {
      :word(word) => is_utf8(word)
      :symbol(code) => pieces.get(i - 1) is some(:word(left))
        and pieces.get(i + 1) is some(:word(right))
        and is_link(left, code, right)
    }
  }
}

// The words that linked pieces make.
spec fn glued(pieces: [Piece]) -> List<List<u8>> {
  piece = pieces.last() else return []
  words = glued(pieces[..pieces.size - 1])
  :word(word) = piece else return words
  if pieces.get(pieces.size - 2) is some(:symbol(code))
      and u8.of(code) is some(link)
      and words.last() is some(left) {
    words[..words.size - 1] + [left + [link] + word]
  } else {
    words + [word]
  }
}

// A glued word ends with the same character as its last piece.
proof fn glued_end(pieces: [Piece], at: Int) {
  require are_linked(pieces), 0 <= at < pieces.size
  claim if pieces[at] is :word(word) {
    glued(pieces[..at + 1]).last() is some(whole)
      and is_utf8(whole)
      and utf8_chars(whole).last() == utf8_chars(word).last()
  }

  if pieces[at] is :word(word) and pieces.get(at - 1) is some(:symbol(code)) {
    glued_end(pieces, at - 2)
    if glued(pieces[..at]).last() is some(left) { utf8_join(left + [u8(code)], word) }
  }
}

proof fn glued_step(pieces: [Piece], at: Int) {
  require 0 <= at < pieces.size

  spec words = glued(pieces[..at])
  claim if are_linked(pieces) {
    match (pieces.get(at - 1), pieces[at]) {
      (_, :symbol(_)) => glued(pieces[..at + 1]) == words
      (some(:symbol(code)), :word(word)) => words.last() is some(left)
        and is_link(left, code, word)
        and glued(pieces[..at + 1]) == words[..words.size - 1] + [left + [u8(code)] + word]
      (_, :word(word)) => glued(pieces[..at + 1]) == words + [word]
    }
  }

  if are_linked(pieces) and at >= 2 { glued_end(pieces, at - 2) }
}

proof fn scan_of_word_codes(word: [u8], text: [u8]) {
  require is_utf8(text), every code in utf8_chars(text) { is_word_code(code) }
  claim scan(word, utf8_chars(text)) == ended(word + text)

  scan_of_codes(word, utf8_chars(text))
  codes_spell(text)
}

spec fn spelled(codes: [Int]) -> List<u8> {
  code = codes.first() else return []
  (if 0 <= code < 0x11_0000 { utf8_of(code) } else { [] }) + spelled(codes[1..])
}

proof fn scan_of_codes(word: [u8], codes: [Int]) {
  require every code in codes { is_word_code(code) }
  claim scan(word, codes) == ended(word + spelled(codes))
  decreases codes.size

  if codes.first() is some(code) { scan_of_codes(word + utf8_of(code), codes[1..]) }
}

proof fn codes_spell(text: [u8]) {
  require is_utf8(text)
  claim spelled(utf8_chars(text)) == text
}

// After any linked pieces, a word's own pieces are linked too, and make just that word.
spec fn reads_as_one(word: [u8], earlier: [Piece]) -> Bool {
  pieces = earlier + scan([], utf8_chars(word))
  is_utf8(word)
    and are_linked(pieces)
    and glued(pieces) == glued(earlier) + [word]
    and pieces.last() is some(:word(run))
    and utf8_chars(run).last() == utf8_chars(word).last()
}

proof fn word_reads_back(word: [u8], earlier: [Piece]) {
  require is_word(word), are_linked(earlier)
  claim reads_as_one(word, earlier)
  decreases word.size

  if is_run(word) {
    scan_of_word_codes([], word)
  } else {
    prove every at in 1..word.size - 1 {
      if is_link_at(word, at) and is_word(word[..at]) and is_run(word[at + 1..]) {
        reads_as_one(word, earlier)
      }
    } by {
      word_reads_back(word[..at], earlier)
      link_reads_back(word[..at], word[at], word[at + 1..], earlier)
    }
  }
}

proof fn link_reads_back(left: [u8], link: u8, run: [u8], earlier: [Piece]) {
  require reads_as_one(left, earlier), is_run(run), is_link(left, link, run)
  claim reads_as_one(left + [link] + run, earlier)

  spec start = earlier + scan([], utf8_chars(left))
  spec pieces = start + [:symbol(Int(link))] + [:word(run)]
  scan_around(left, link, run)
  scan_of_word_codes([], run)
  glued_step(pieces, start.size)
}

proof fn scan_around(left: [u8], byte: u8, right: [u8]) {
  require is_utf8(left), is_utf8(right), byte < 128, not is_word_code(byte)
  claim is_utf8(left + [byte] + right)
  claim scan([], utf8_chars(left + [byte] + right))
    == scan([], utf8_chars(left)) + between_words(byte) + scan([], utf8_chars(right))

  utf8_push(left, byte)
  scan_splits([], utf8_chars(left), byte, utf8_chars(right))
}

proof fn words_read_back(words: [Text]) {
  require every word in words { is_word(word) }

  spec pieces = scan([], utf8_chars(words.join(" ")))
  claim is_utf8(words.join(" ")) and are_linked(pieces) and glued(pieces) == words

  if words.last() is some(word) {
    spec start = words[..words.size - 1]
    words_read_back(start)
    word_reads_back(word, scan([], utf8_chars(start.join(" "))))
    if not start.is_empty() { scan_around(start.join(" "), ' ', word) }
  }
}

proof fn plain_words_join(words: [Text]) {
  require every word in words { is_plain(word) }
  claim is_plain(words.join(" "))
}

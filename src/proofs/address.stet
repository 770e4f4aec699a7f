// The lemmas that address.stet's claims rest on.
part of address

// ## Case

proof fn ascii_folds_to_lower(text: [u8]) {
  require is_ascii(text)
  claim unicode.fold_full_spec(utf8_chars(text)) == text.lower_ascii()

  if not text.is_empty() {
    ascii_folds_to_lower(text[1..])
    prove utf8_chars(text) == [Int(text[0])] + utf8_chars(text[1..])
    prove text.lower_ascii() == [text[0].lower_ascii()] + text[1..].lower_ascii()
  }
}

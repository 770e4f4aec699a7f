test "the codes are in lower case, in order, and there once each" {
  expect parse([]) is none
  expect parse(["US"]) == "us"
  expect parse(["us", "CA", "Us"]) == "ca,us"
  expect parse(["ZZ", "aa"]) == "aa,zz"
}

test "a code is two letters from A to Z, wherever it comes" {
  code: Text = each("usa", "u", "u1", "us,ca", "üs", "ü", "", "us ", " u", "u,", "\u{212a}r")
  expect parse([code]) fails Problem.not_a_code(code)
  expect parse(["us", code, "ca"]) fails Problem.not_a_code(code)
}

test "uk is refused in any case" {
  expect parse(["us", each("uk", "UK", "Uk", "uK")]) fails Problem.uk
}

// These are in alphabetical order.
type Sample = ca | de | fr | gb | us | za

test "neither case, order nor repeats make a difference" (named: List<(Sample, Bool)>) {
  given = named.map(((code, is_upper)) => {
    if is_upper { code.name.upper_ascii() } else { "{code.name}" }
  })

  expected = Sample.all.filter(code => named.any(pair => pair.0 == code)).map(code => code.name)
  expect (parse(given) else "") == expected.join(",")
}

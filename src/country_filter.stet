// Reads --country, and keeps a run from using an answer that was recorded for other countries.
import ./answers { Countries, Level }
import ./chain { Chain, Search }
import ./checkpoint { Progress }
import ./sheet { Sheet }

pub type Problem = not_a_code(Text) | uk

Problem is Shown {
  fn text(self) -> LogLine {
    match self {
      :not_a_code(given) => "--country takes a two-letter code such as us, and not {given}"
      :uk => "the code for the United Kingdom is gb, so use --country gb"
    }
  }
}

// Returns none to search the whole world.
pub fn parse(given: [Text]) -> Countries? {
  claim succeeds == every code in given { is_code(code) }
  claim if succeeds { (result is none) == given.is_empty() }

  // It lists the countries that were named, and no others.
  claim if succeeds and result is some(value) {
    every code: Text {
      value.bytes.parts(',').has(code) == any named in given { named.lower_ascii() == code }
    }
  }

  for code in given {
    if code.size != 2 or not code.bytes.all(byte => byte.is_letter()) {
      fail Problem.not_a_code(code)
    }

    if code.lower_ascii() == "uk" { fail Problem.uk }
  }

  if given.is_empty() { return none }

  var codes = given.map(code => code.lower_ascii())
  codes.sort()
  codes.dedup()
  codes.join(",")
}

spec fn is_code(code: Str) -> Bool {
  code.size == 2
    and code[0] is 'a'..='z' | 'A'..='Z'
    and code[1] is 'a'..='z' | 'A'..='Z'
    and not (code[0] is 'u' | 'U' and code[1] is 'k' | 'K')
}

// ## Answers from other countries

// Returns an address that some row might reach, and that was answered for other countries. A run
// could neither use that answer nor send the address again.
pub fn first_clash(search: Search, countries: Countries?, progress: Progress) -> Text? {
  claim (result is none) == can_serve(progress, search, countries)

  for addresses in search.chains {
    if clash_in(addresses, search.at_least, countries, progress) is some(clash) { return clash }
  }

  none
}

// An address with no answer yet may get no match, so only a place that's good enough ends this.
fn clash_in(
  addresses: Chain,
  at_least: Level?,
  countries: Countries?,
  progress: Progress,
) -> Text? {
  claim (result is none) == can_serve_row(progress, addresses, at_least, countries)

  for address in addresses {
    if address.is_empty() { continue }

    recorded = progress.answers.get(address) else continue
    if recorded.countries != countries { return address }
    if recorded.answer is :found(place) and place.is_good_enough(at_least) { break }
  }

  none
}

// ## Terms for the claims

pub spec fn can_serve(progress: Progress, search: Search, countries: Countries?) -> Bool {
  every addresses in search.chains {
    can_serve_row(progress, addresses, search.at_least, countries)
  }
}

// Any answer from other countries comes after a place that's good enough.
spec fn can_serve_row(
  progress: Progress,
  addresses: Chain,
  at_least: Level?,
  countries: Countries?,
) -> Bool {
  every i, address in addresses {
    address == ""
      or not progress.answers.has(address)
      or has_answer_for(countries, address, progress)
      or any j in 0..i {
        addresses[j] != ""
          and progress.answers.get(addresses[j])?.answer is some(:found(place))
          and place.is_as_exact_as(at_least)
      }
  }
}

spec fn has_answer_for(countries: Countries?, address: Str, progress: Progress) -> Bool {
  progress.answers.get(address) is some(recorded) and recorded.countries == countries
}

// Each row that has coordinates has them from an answer that was recorded for these countries.
pub spec fn is_located_only_in(countries: Countries?, input: Sheet, progress: Progress) -> Bool {
  every row in input.rows {
    if row.query is :addresses(addresses)
        and row.outcome(input.choices.at_least, progress.answers) is :searched(:located(found)) {
      addresses.get(found.fallback) is some(address)
        and has_answer_for(countries, address, progress)
    }
  }
}

// If no answer clashed before the lookups, none that they add can take a row to one that does.
pub proof fn rows_stay_inside(
  countries: Countries?,
  input: Sheet,
  search: Search,
  earlier: Progress,
  later: Progress,
) {
  require search.at_least == input.choices.at_least, can_serve(earlier, search, countries)
  require every row in input.rows {
    if row.query is :addresses(addresses) { search.chains.has(addresses) }
  }

  require later.has_grown_from(earlier, countries)
  claim is_located_only_in(countries, input, later)
}

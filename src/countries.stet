// The countries that a search is limited to.
import ./answers { Level }
import ./chain { Chain, Search }
import ./checkpoint { Progress }

pub type Problem = not_a_code(Text) | uk

Problem is Shown {
  fn text(self) -> LogLine {
    match self {
      :not_a_code(given) => "--country takes a two-letter code such as us, and not {given}"
      :uk => "the code for the United Kingdom is gb, so use --country gb"
    }
  }
}

// Returns the value for `countrycodes`, such as "ca,us", or none to search the whole world.
pub fn parse(given: [Text]) -> Text? {
  claim succeeds == every code in given { is_code(code) }
  claim if succeeds { (result is none) == given.is_empty() }

  for code in given {
    if code.size != 2 or not code.bytes.all(byte => byte.is_letter()) {
      fail Problem.not_a_code(code)
    }

    if code.lower_ascii() == "uk" { fail Problem.uk }
  }

  if given.is_empty() { return none }

  var codes = given.map(code => code.lower_ascii())
  codes.sort()
  codes.dedup()
  codes.join(",")
}

spec fn is_code(code: Str) -> Bool {
  code.size == 2
    and code[0] is 'a'..='z' | 'A'..='Z'
    and code[1] is 'a'..='z' | 'A'..='Z'
    and not (code[0] is 'u' | 'U' and code[1] is 'k' | 'K')
}

// ## Answers from other countries

// Returns an address that some row might reach, and that was answered for other countries. A run
// could neither use that answer nor send the address again.
pub fn first_clash(search: Search, countries: Text?, progress: Progress) -> Text? {
  for addresses in search.chains {
    if clash_in(addresses, search.at_least, countries, progress) is some(clash) { return clash }
  }

  none
}

// An address with no answer yet may get no match, so only a place that's good enough ends this.
fn clash_in(addresses: Chain, at_least: Level?, countries: Text?, progress: Progress) -> Text? {
  for address in addresses {
    if address.is_empty() { continue }

    answer = progress.answers.get(address) else continue
    if progress.countries.get(address) != countries { return address }
    if answer is :found(place) and place.is_good_enough(at_least) { break }
  }

  none
}

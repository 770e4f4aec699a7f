// How a row goes through its addresses, and what it ends up with.
import ./answers { Answer, Answers, Level, Place }

// A row's normalized addresses: the main one, and then each fallback. One that's skipped is empty,
// so that the others keep their numbers. A row whose addresses are all skipped has no chain.
pub type Chain = List<Text> where it.any(address => not address.is_empty())

// Why a chain gives no place at all. The output has these names.
pub type Reason = no_match | rejected | pending

// `fallback` says which of the row's addresses the place is for. The main one is 0.
pub data Match { place: read Place, fallback: Size }

pub type Outcome = located(Match) | too_coarse(Match) | unlocated(Reason)

// Returns where the row stops: at a place that's good enough, or at an address with no answer.
fn stop_in(chain: Chain, at_least: Level?, known: Answers) -> Size? {
  claim every address in chain[..result else chain.size] { is_passed(address, at_least, known) }
  claim if result is some(stop) {
    stop < chain.size and not is_passed(chain[stop], at_least, known)
  }

  chain.find_where(
    address => not address.is_empty() and match known.get(address)?.answer {
      some(:found(place)) => place.is_good_enough(at_least)
      some(:no_match | :rejected) => false
      none => true
    }
  )
}

pub fn outcome_of(chain: Chain, at_least: Level?, known: Answers) -> Outcome {
  claim is_outcome_of(result, chain, at_least, known)

  if stop_in(chain, at_least, known) is some(fallback) {
    some(:found(place)) = known.get(chain[fallback])?.answer else return :unlocated(:pending)
    return :located(Match { place, fallback })
  }

  for fallback, address in chain {
    if not address.is_empty() and known.get(address)?.answer is some(:found(place)) {
      return :too_coarse(Match { place, fallback })
    }
  }

  first = chain.find_where(address => not address.is_empty()) else panic("a chain has an address")
  :unlocated(if known.get(chain[first])?.answer is some(:rejected) { :rejected } else { :no_match })
}

// Returns the addresses that the row has come to, including the one where it stops.
pub fn reached_in(chain: Chain, at_least: Level?, known: Answers) -> [Text] {
  from chain
  claim every address: Text {
    (address != "" and result.has(address)) == reaches(chain, address, at_least, known)
  }

  if stop_in(chain, at_least, known) is some(stop) { chain[..stop + 1] } else { chain }
}

// What a whole sheet asks of the service. Rows that have the same addresses share a chain.
pub data Search { chains: List<Chain>, at_least: Level? = none }

// Returns each address that some row has come to, once and in the rows' order.
pub fn Search.reached(self, known: Answers) -> Set<Text> {
  claim every address: Text { result.has(address) == @has_reached(address, known) }

  var reached = Set<Text>()
  for chain in @chains {
    add_addresses(edit reached, reached_in(chain, @at_least, known))
  }

  reached
}

fn add_addresses(edit set: Set<Text>, addresses: [Text]) {
  claim every address: Text {
    set.has(address) == ((old set).has(address) or (address != "" and addresses.has(address)))
  }

  for address in addresses {
    if not address.is_empty() { set.add(address) }
  }
}

// ## Terms for the claims

// A row goes past an address only if it's empty, or has a recorded answer that isn't good enough.
spec fn is_passed(address: Str, at_least: Level?, known: Answers) -> Bool {
  address == ""
    or known.get(address)?.answer is some(:no_match | :rejected)
    or (known.get(address)?.answer is some(:found(place)) and not place.is_as_exact_as(at_least))
}

pub spec fn Search.has_address(self, address: Str) -> Bool {
  opaque
  address != "" and any chain in @chains { chain.has(address) }
}

pub spec fn reaches(chain: Chain, address: Str, at_least: Level?, known: Answers) -> Bool {
  address != "" and any i, other in chain {
    other == address and every j in 0..i { is_passed(chain[j], at_least, known) }
  }
}

pub spec fn Search.has_reached(self, address: Str, known: Answers) -> Bool {
  opaque

  claim if result { @has_address(address) }

  any chain in @chains { reaches(chain, address, @at_least, known) }
}

// The later answers are the earlier ones, and perhaps some for the settled addresses.
pub spec fn adds_only(settled: [Text], earlier: Answers, later: Answers) -> Bool {
  every address: Text {
    later.get(address) == earlier.get(address)
      or (settled.has(address) and not earlier.has(address))
  }
}

// New answers take nothing out of reach, and add to it only in the chains that go through them.
pub proof fn reach_grows(
  search: Search,
  address: Str,
  settled: [Text],
  earlier: Answers,
  later: Answers,
) {
  require adds_only(settled, earlier, later)
  claim if search.has_reached(address, earlier) { search.has_reached(address, later) }
  claim every chain in search.chains {
    if reaches(chain, address, search.at_least, later) {
      search.has_reached(address, earlier) or any i in 0..chain.size - 1 { settled.has(chain[i]) }
    }
  }
}

spec fn has_place(address: Str, known: Answers) -> Bool {
  address != "" and known.get(address)?.answer is some(:found(_))
}

spec fn Match.is_from(self, chain: Chain, known: Answers) -> Bool {
  @fallback < chain.size
    and chain[@fallback] != ""
    and known.get(chain[@fallback])?.answer is some(:found(place))
    and place == @place
}

spec fn is_first_answer(answer: Answer, chain: Chain, known: Answers) -> Bool {
  any i, address in chain {
    address != "" and known.get(address)?.answer == answer and every j in 0..i { chain[j] == "" }
  }
}

pub spec fn is_outcome_of(
  outcome: Outcome,
  chain: Chain,
  at_least: Level?,
  known: Answers,
) -> Bool {
  runs_out = every address in chain { is_passed(address, at_least, known) }
  meets_no_place = runs_out and every address in chain { not has_place(address, known) }
  match outcome {
    :located(found) => found.is_from(chain, known)
      and found.place.is_as_exact_as(at_least)
      and every i in 0..found.fallback { is_passed(chain[i], at_least, known) }
    :too_coarse(found) => runs_out
      and found.is_from(chain, known)
      and every i in 0..found.fallback { not has_place(chain[i], known) }
    :unlocated(:pending) => any i, address in chain {
      address != ""
        and not known.has(address)
        and every j in 0..i { is_passed(chain[j], at_least, known) }
    }
    :unlocated(:no_match) => meets_no_place and is_first_answer(:no_match, chain, known)
    :unlocated(:rejected) => meets_no_place and is_first_answer(:rejected, chain, known)
  }
}

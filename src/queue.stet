// The addresses that rows have reached and that are still to be sent, in the order to send them.
import ./answers { Answers }
import ./chain { Search }
import ./checkpoint { Progress }

// An address joins the queue only when it's first reached, so it comes up at most once in a run.
// `chains_through` gives the chains in which an address has a fallback after it, so that an answer
// doesn't take a pass over the whole sheet.
pub type Queue {
  pub readonly reached: Set<Text>,
  pub readonly waiting: Deque<Text>,
  chains_through: Map<Text, List<Size>>,
}

pub fn Queue.new(search: Search, progress: Progress) -> Queue {
  claim result.is_up_to_date(search, progress.answers)
  claim every address: Text {
    result.is_waiting(address)
      == (result.reached.has(address) and not progress.answers.has(address))
  }

  reached = search.reached(progress.answers)
  Queue { waiting: Deque.of(progress.pending(reached)), reached, chains_through: index_of(search) }
}

fn index_of(search: Search) -> Map<Text, List<Size>> {
  claim is_index_of(result, search)

  var chains_through = Map<Text, List<Size>>()
  for index, addresses in search.chains {
    invariant every done in 0..index {
      every i in 0..search.chains[done].size - 1 {
        is_listed(chains_through, search.chains[done][i], done)
      }
    }

    for next in 1..addresses.size {
      invariant every done in 0..index {
        every i in 0..search.chains[done].size - 1 {
          is_listed(chains_through, search.chains[done][i], done)
        }
      }

      invariant every i in 0..next - 1 { is_listed(chains_through, addresses[i], index) }

      chains_through.get_or_insert(addresses[next - 1], []).push(index)
    }
  }

  chains_through
}

pub fn Queue.next(edit self) -> Text? {
  proved require has_no_repeats(@waiting.items())
  claim has_no_repeats(@waiting.items())
  claim if result is some(address) {
    (old self).is_waiting(address)
  } else {
    (old @waiting).size == 0
  }

  claim every address: Text {
    @is_waiting(address) == ((old self).is_waiting(address) and result != address)
  }

  @waiting.pop_front()
}

// Adds the fallbacks that rows have come to, now that these addresses may have answers.
pub fn Queue.go_past(
  edit self,
  settled: [Text],
  search: Search,
  progress: Progress,
  earlier: ProofOnly<Answers>,
) {
  proved require @is_up_to_date(search, earlier)
  proved require chain.adds_only(settled, earlier, progress.answers)
  claim @is_up_to_date(search, progress.answers)
  claim @has_grown_from(old self, progress.answers)

  indexes = @chains_past(settled)
  for done, index in indexes {
    invariant has_no_repeats(@waiting.items()) and @has_grown_from(old self, progress.answers)
    invariant every address in @reached {
      (old @reached).has(address) or search.has_reached(address, progress.answers)
    }

    invariant every i in 0..done {
      every address: Text {
        if indexes[i] < search.chains.size
            and chain.reaches(
              search.chains[indexes[i]],
              address,
              search.at_least,
              progress.answers,
            ) {
          @reached.has(address)
        }
      }
    }

    @add(chain.reached_in(search.chains[index], search.at_least, progress.answers), progress)
  }

  prove every address: Text {
    @reached.has(address) == search.has_reached(address, progress.answers)
  } by {
    chain.reach_grows(search, address, settled, earlier, progress.answers)
  }
}

fn Queue.chains_past(self, settled: [Text]) -> List<Size> {
  claim every address in settled {
    every index: Size {
      if is_listed(@chains_through, address, index) { result.has(index) }
    }
  }

  var indexes = List<Size>()
  for address in settled {
    if @chains_through.get(address) is some(more) { indexes.extend(more) }
  }

  indexes
}

fn Queue.add(edit self, addresses: [Text], progress: Progress) {
  proved require has_no_repeats(@waiting.items())
  proved require every address: Text {
    if @is_waiting(address) { @reached.has(address) }
  }

  claim has_no_repeats(@waiting.items()) and @has_grown_from(old self, progress.answers)
  claim every address: Text {
    @reached.has(address)
      == ((old @reached).has(address) or (address != "" and addresses.has(address)))
  }

  for done, address in addresses {
    invariant has_no_repeats(@waiting.items()) and @has_grown_from(old self, progress.answers)
    invariant every other: Text {
      @reached.has(other)
        == ((old @reached).has(other) or (other != "" and addresses[..done].has(other)))
    }

    if address.is_empty() or @reached.has(address) { continue }
    @reached.add(address)
    if progress.answers.has(address) { continue }

    // As in `Progress.pending`, one that has failed goes after all that haven't.
    if progress.failures.has(address) {
      @waiting.push_back(address)
    } else {
      @waiting.push_front(address)
    }
  }
}

// ## Terms for the claims

pub spec fn Queue.is_waiting(self, address: Str) -> Bool { @waiting.items().has(address) }

// It won't give out this address again in this run.
pub spec fn Queue.is_done_with(self, address: Str) -> Bool {
  @reached.has(address) and not @is_waiting(address)
}

// It has reached just what the rows have, going by these answers.
pub spec fn Queue.is_up_to_date(self, search: Search, known: Answers) -> Bool {
  is_index_of(@chains_through, search)
    and has_no_repeats(@waiting.items())
    and (every address: Text { @reached.has(address) == search.has_reached(address, known) })
    and every address: Text {
      if @is_waiting(address) { @reached.has(address) }
    }
}

spec fn has_no_repeats(addresses: [Text]) -> Bool {
  opaque
  every i in 0..addresses.size {
    every j in 0..i { addresses[j] != addresses[i] }
  }
}

spec fn is_index_of(chains_through: Map<Text, List<Size>>, search: Search) -> Bool {
  opaque
  every index, addresses in search.chains {
    every i in 0..addresses.size - 1 { is_listed(chains_through, addresses[i], index) }
  }
}

spec fn is_listed(chains_through: Map<Text, List<Size>>, address: Str, index: Int) -> Bool {
  chains_through.get(address) is some(indexes) and any other in indexes { other == index }
}

// Each address that's newly reached is waiting unless it has an answer, and no other has joined.
pub spec fn Queue.has_grown_from(self, earlier: Queue, known: Answers) -> Bool {
  every address: Text {
    if earlier.reached.has(address) {
      @reached.has(address) and @is_waiting(address) == earlier.is_waiting(address)
    } else {
      @is_waiting(address) == (@reached.has(address) and not known.has(address))
    }
  }
}

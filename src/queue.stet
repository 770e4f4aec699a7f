// The addresses that rows have reached and that are still to be sent, in the order to send them.
import ./chain { Search }
import ./checkpoint { Progress }

// An address joins the queue only when it's first reached, so it comes up at most once in a run.
// `chains_through` gives the chains in which an address has a fallback after it, so that an answer
// doesn't take a pass over the whole sheet.
pub type Queue {
  pub readonly reached: Set<Text>,
  pub readonly waiting: Deque<Text>,
  chains_through: Map<Text, List<Size>>,
}

pub fn Queue.new(search: Search, progress: Progress) -> Queue {
  var chains_through = Map<Text, List<Size>>()
  for index, addresses in search.chains {
    for i in 1..addresses.size {
      chains_through.get_or_insert(addresses[i - 1], []).push(index)
    }
  }

  reached = search.reached(progress.answers)
  Queue { waiting: Deque.of(progress.pending(reached)), reached, chains_through }
}

pub fn Queue.next(edit self) -> Text? { @waiting.pop_front() }

// Adds the fallbacks that rows have come to, now that these addresses may have answers.
pub fn Queue.go_past(edit self, settled: [Text], search: Search, progress: Progress) {
  for address in settled {
    indexes = @chains_through.get(address) else continue
    for index in indexes {
      for fallback in chain.reached_in(search.chains[index], search.at_least, progress.answers) {
        if fallback.is_empty() or @reached.has(fallback) { continue }
        @reached.add(fallback)
        if progress.answers.has(fallback) { continue }

        // As in `Progress.pending`, one that has failed goes after all that haven't.
        if progress.failures.has(fallback) {
          @waiting.push_back(fallback)
        } else {
          @waiting.push_front(fallback)
        }
      }
    }
  }
}

// Looks up a list of addresses within the service's limit.
//
// Only one request is ever in flight. With more, one could be on its way while the service was
// already asking for a wait.
import rate_limit
import ./checkpoint { Answered, Checkpoint }
import ./geocoder { Geocoder }

// Lookups a second. A microsecond is the shortest gap that can be timed.
pub type Rate = Int where 1 <= it <= 1_000_000

const lookups_per_report = 1000

locked port Pace = rate_limit.Limiter

// Why the lookups ended before they were all done.
pub data GaveUp { why: Text }

// Looks up each address that has no recorded answer, and records the answers as they come.
pub fn look_up_all(service: Geocoder, addresses: Set<Text>, rate: Rate, edit saved: Checkpoint) {
  pending = saved.progress.pending(addresses)
  Log.line("{addresses.size} distinct addresses, {pending.size} to look up")

  // The turns are evenly spaced, since the service throttles bursts.
  gap = 1s / rate
  with Pace = rate_limit.Limiter.new(rate_limit.WindowLimit { n: 1, per: gap }) {
    Pace.pause(gap)  // An earlier run may have only just sent a request.
    for done, address in pending {
      if done > 0 and done % lookups_per_report == 0 { Log.line("{done} of {pending.size} done") }

      rate_limit.wait_for_turn(Pace) catch _ { panic("nothing cancels the lookups") }
      match service.look_up(address).verdict {
        :answered(answer) => saved.record(:answered(Answered { address, answer }))
        :throttled => fail GaveUp { why: "it asked for a wait" }
        :failed(why) | :refused(why) => fail GaveUp { why }
      }
    }
  }
}

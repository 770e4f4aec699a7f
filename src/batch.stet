// Looks up a list of addresses within the service's limit.
//
// Only one request is ever in flight. With more, one could be on its way while the service was
// already asking for a wait.
import rate_limit
import ./answers { Answer }
import ./geocoder { Geocoder }

// Lookups a second. A microsecond is the shortest gap that can be timed.
pub type Rate = Int where 1 <= it <= 1_000_000

locked port Pace = rate_limit.Limiter

// Why the lookups ended before they were all done.
pub data GaveUp { why: Text }

pub fn look_up_all(
  service: Geocoder,
  addresses: [Text],
  rate: Rate,
  edit known: Map<Text, Answer>,
) {
  // The turns are evenly spaced, since the service throttles bursts.
  gap = 1s / rate
  with Pace = rate_limit.Limiter.new(rate_limit.WindowLimit { n: 1, per: gap }) {
    for address in addresses {
      rate_limit.wait_for_turn(Pace) catch _ { panic("nothing cancels the lookups") }
      match service.look_up(address).verdict {
        :answered(answer) => known[address] = answer
        :throttled => fail GaveUp { why: "it asked for a wait" }
        :failed(why) | :refused(why) => fail GaveUp { why }
      }
    }
  }
}

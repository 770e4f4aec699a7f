// Looks up a sheet's addresses within the service's limit.
//
// Only one request is ever in flight. With more, one could be on its way while the service was
// already asking for a wait.
import backoff
import io
import rate_limit
import system
import ./answers { Answers }
import ./bad_requests { BadRequests }
import ./chain { Search }
import ./checkpoint { Answered, Checkpoint, Failed, Progress, Wait }
import ./geocoder { Geocoder, Reply, Verdict }
import ./queue { Queue }

// Lookups a second. A microsecond is the shortest gap that can be timed.
pub type Rate = Int where 1 <= it <= 1_000_000

// Together, these outlast an outage of about five minutes.
const max_tries = 5
const max_misses_in_a_row = 10

const lookups_per_report = 1000

locked port Pace = rate_limit.Limiter

// Why the lookups ended before they were all done.
pub data GaveUp { why: Text }

// Looks up each address that a row reaches and that has no recorded answer, and records the answers
// as they come.
pub fn look_up_all(service: Geocoder, search: Search, rate: Rate, edit saved: Checkpoint) {
  proved require saved.is_on_disk()
  claim if not fails io.Error(_) { saved.is_on_disk() }

  // Every request goes through one limiter, and is covered by the claims below.
  claim never uses Geocoder.look_up except [settle]
  claim never uses settle except [settle_all]
  claim never uses Checkpoint.record except [settle_all]
  claim never uses files except [Checkpoint.record]
  claim settle_all.calls.size == 1
  claim before settle_all(_, given, _, _) { given == search }

  // Each new answer is kept with the countries that its search was limited to.
  claim before Geocoder.look_up(used, _) { used.countries == service.countries }
  claim saved.progress.has_grown_from(old saved.progress, service.countries)

  // The turns are evenly spaced, since the service throttles bursts. The extra tenth allows for
  // delays on the way.
  gap = 1100ms / rate
  with Pace = rate_limit.Limiter.new(rate_limit.WindowLimit { n: 1, per: gap }, margin: 0s) {
    settle_all(service, search, gap, edit saved)
  }
}

// Sends each address as it comes up in the queue, until none is left or the run gives up.
fn settle_all(service: Geocoder, search: Search, gap: Duration, edit saved: Checkpoint) {
  proved require saved.is_on_disk() and gap >= 0s
  claim if not fails io.Error(_) { saved.is_on_disk() }

  // An address is sent only once a row has reached it, and never if an earlier run had it answered.
  claim before settle(_, sent, _, state) { search.has_reached(sent, state.progress.answers) }
  claim before Geocoder.look_up(_, sent) {
    search.has_address(sent) and not (old saved.progress.answers).has(sent)
  }

  // Nor is an address sent again in a run where it got an answer, a 400 or a 422.
  claim before Geocoder.look_up(_, sent) {
    every Geocoder.look_up(_, earlier) returned reply {
      earlier != sent or reply.verdict is not (:answered(_) | :bad_request)
    }
  }

  // No answer is made up. A 400 or 422 is only made final once this run has had an address taken.
  claim before Checkpoint.record(_, event) {
    if event is :answered(answered) {
      has_replied(answered.address, :answered(answered.answer))
        or (answered.answer is :rejected
          and has_replied(answered.address, :bad_request)
          and has_taken_an_address())
    }
  }

  // In such a run every 400 or 422 ends up final, and in any other it's left pending.
  claim if not fails io.Error(_) {
    every Geocoder.look_up(_, sent) returned reply {
      if reply.verdict is :bad_request {
        if has_taken_an_address() {
          saved.progress.answers.get(sent)?.answer is some(:rejected)
        } else {
          not saved.progress.answers.has(sent)
        }
      }
    }
  }

  // Each row is carried as far as it can go.
  claim if succeeds {
    every address: Text {
      if search.has_reached(address, saved.progress.answers) {
        (old saved.progress.answers).has(address)
          or Geocoder.look_up(normal_address: address) called
      }
    }
  }

  // No earlier answer is changed, and each new one is kept with the countries that were searched.
  claim saved.progress.has_grown_from(old saved.progress, service.countries)
  claim before Geocoder.look_up(used, _) { used.countries == service.countries }

  // Before any request, the limiter has been paused for what's left of an earlier run's wait, and
  // for each wait that this run was asked for. The request's turn came after all of those pauses.
  claim before Geocoder.look_up(_, _) {
    any Clock.now() returned now { has_paused_for((old saved.progress).remaining_wait(now)) }
  }

  claim before Geocoder.look_up(_, _) { has_paused_for_every_reply() }
  claim before Geocoder.look_up(_, _) { has_turn_after_every_pause() }

  // The next run finds the last reply's wait in the checkpoint, or this one has slept through it.
  claim every_wait_outlives_the_run()
  claim before Checkpoint.record(_, event) { event is :wait(_) or has_recorded_every_wait() }
  claim if not fails io.Error(_) { has_last_wait(saved.progress) }
  claim if Geocoder.look_up never called {
    saved.progress.last_wait == old saved.progress.last_wait
  }

  var queue = Queue(search, saved.progress)
  Log.line("distinct addresses: {queue.reached.size}, to look up: {queue.waiting.size}")
  resume_wait(saved.progress, gap)

  var bad_requests = BadRequests(), tally = Tally {}
  while queue.next() is some(address) {
    invariant saved.is_on_disk() and tally.gave_up is none
    invariant saved.progress.has_grown_from(old saved.progress, service.countries)
    invariant queue.is_up_to_date(search, saved.progress.answers)
    invariant accounts_for_each_address(queue, old saved.progress.answers, saved.progress.answers)
    invariant holds_each_bad_request(bad_requests, queue, saved.progress.answers)
    invariant has_paused_for_every_reply()

    // This address has just left the queue, so it has been neither sent nor answered.
    prove queue.is_done_with(address) and not saved.progress.answers.has(address)
    prove queue.is_up_to_date(search, saved.progress.answers)
    spec earlier = saved.progress.answers
    verdict = settle(service, address, gap, edit saved)
    rejected = bad_requests.note(address, verdict, service.countries, edit saved)

    // Only the settled addresses have new answers, so only their rows can have moved on.
    settled: List<Text> = [address] + rejected
    prove chain.adds_only(settled, earlier, saved.progress.answers)
    prove every other in settled { queue.is_done_with(other) }
    queue.go_past(settled, search, saved.progress, proof_only(earlier))

    tally.add(verdict)
    if tally.gave_up is not none { break }
    tally.report_progress(queue.waiting.size)
  }

  bad_requests.advise_if_held()
  if tally.gave_up is some(stop) { fail stop }
}

// ## Progress, and giving up

// `misses` counts the addresses since the last one that the service took.
type Tally { done: Int = 0, misses: Int = 0, gave_up: GaveUp? = none }

fn Tally.add(edit self, verdict: Verdict) {
  @done += 1

  // A run of rejections counts too, since a wrong URL can get one for every address.
  @misses = if verdict.is_taken() { 0 } else { @misses + 1 }
  @gave_up = reason_to_give_up(verdict, @misses)
}

fn reason_to_give_up(verdict: Verdict, misses: Int) -> GaveUp? {
  if verdict is :refused(why) { return GaveUp { why } }
  if misses < max_misses_in_a_row { return none }
  GaveUp { why: "{misses} addresses in a row failed or were rejected" }
}

fn Tally.report_progress(self, waiting: Size) {
  if waiting > 0 and @done % lookups_per_report == 0 {
    Log.line("{@done} of {@done + waiting} done")
  }
}

// ## One address

// Asks about one address for as long as that may help, and returns the last reply's verdict.
// It records an answer or a failure, and leaves a `bad_request` to `BadRequests`.
fn settle(service: Geocoder, address: Str, gap: Duration, edit saved: Checkpoint) -> Verdict {
  proved require saved.is_on_disk()
  claim if not fails io.Error(_) { saved.is_on_disk() }

  // An address is never sent once it has been answered, in an earlier run or in this one.
  proved require not saved.progress.answers.has(address)
  claim before Geocoder.look_up(_, sent) {
    sent == address
      and every Geocoder.look_up(_, _) returned reply {
        reply.verdict is not (:answered(_) | :bad_request)
      }
  }

  // The service's answer is always recorded, and only under the address that was sent.
  claim if succeeds {
    every Geocoder.look_up(_, _) returned reply {
      if reply.verdict is :answered(answer) {
        saved.progress.answers.get(address)?.answer == answer
      }
    }
  }

  claim every other, _ in saved.progress.answers {
    other == address or (old saved.progress.answers).has(other)
  }

  claim saved.progress.has_grown_from(old saved.progress, service.countries)
  claim before Geocoder.look_up(used, _) { used.countries == service.countries }

  claim if succeeds and result is not :answered(_) { not saved.progress.answers.has(address) }

  // It returns the last verdict, and any before that were throttling or failures.
  claim if succeeds { has_replied(address, result) }
  claim if succeeds {
    every Geocoder.look_up(_, _) returned reply {
      reply.verdict == result or reply.verdict is :throttled | :failed(_)
    }
  }

  // No answer is made up.
  claim before Checkpoint.record(_, event) {
    if event is :answered(answered) {
      last Geocoder.look_up(_, sent) returned reply
        and sent == answered.address
        and reply.verdict == :answered(answered.answer)
    }
  }

  // Each request takes a turn of its own.
  claim before Geocoder.look_up(_, _) {
    Geocoder.look_up.calls.size < rate_limit.wait_for_turn.calls.size
  }

  // These are this address's share of what `settle_all` claims.
  claim before Geocoder.look_up(_, _) { has_paused_for_every_reply() }
  claim before Geocoder.look_up(_, _) { has_turn_after_every_pause() }
  claim before Geocoder.look_up(_, _) { rate_limit.wait_for_turn returned _ }
  claim has_paused_for_every_reply()
  claim every_wait_outlives_the_run()
  claim if succeeds { has_recorded_every_wait() }
  claim Geocoder.look_up(normal_address: address) called
  claim every Geocoder.look_up(_, sent) returned _ { sent == address }
  claim if not fails io.Error(_) { has_last_wait(saved.progress) }

  // A wait is recorded before its answer, so that a kill can't keep the answer and lose the wait.
  claim before Checkpoint.record(_, event) { event is :wait(_) or has_recorded_every_wait() }

  var throttles = 0, failures = 0
  loop {
    invariant has_paused_for_every_reply()
    invariant has_recorded_every_wait()
    invariant saved.progress.has_grown_from(old saved.progress, service.countries)
    invariant every other, _ in saved.progress.answers { (old saved.progress.answers).has(other) }
    invariant saved.is_on_disk()

    rate_limit.wait_for_turn(Pace) catch _ { panic("nothing cancels the lookups") }
    reply = service.look_up(address)

    // The limiter counts from the turn, but the request left only once there was a connection.
    Pace.pause(max(gap - reply.round_trip, 0s))

    if reply.retry_after is some(:unreadable) {
      Log.line("the service's Retry-After can't be read")
    }

    if reply.verdict is :throttled { throttles += 1 }
    if wait_after(reply, throttles) is some(wait) { begin_wait(wait, edit saved) }

    match reply.verdict {
      :answered(answer) => {
        saved.record(:answered(Answered { address, answer, countries: service.countries }))
        return reply.verdict
      }
      :bad_request => return reply.verdict
      :throttled => {}
      :failed(why) => {
        failures += 1
        Log.line("a lookup failed (try {failures} of {max_tries}): {system.unquoted_line(why)}")
        if failures == max_tries {
          saved.record(:failed(Failed { address }))
          return reply.verdict
        }

        Pace.pause(backoff.delay_after(failures, 2s, 1m))
      }
      :refused(_) => {
        saved.record(:failed(Failed { address }))
        return reply.verdict
      }
    }
  }
}

// ## Waits

// An earlier run may have been asked to wait, or have only just sent a request.
fn resume_wait(progress: Progress, gap: Duration) {
  owed = progress.remaining_wait(Clock.now())
  if owed > 0s {
    Log.line("waiting {owed} more, as the service asked an earlier run to")
  }

  Pace.pause(owed + gap)
}

// A service that keeps throttling gets longer and longer waits, even if it names none.
fn wait_after(reply: Reply, throttles: Int) -> Duration? {
  // The wait is never shorter than what was asked for.
  claim if reply.wait() is some(asked) { result is some(wait) and wait >= asked }

  if reply.verdict is not :throttled { return reply.wait() }
  max(reply.wait() else 0s, backoff.delay_after(throttles, 1s, 1m))
}

fn begin_wait(wait: Duration, edit saved: Checkpoint) {
  proved require saved.is_on_disk()

  Pace.pause(wait)
  now = Clock.now()
  Log.line("the service asked for a wait, so pausing for {wait}")
  saved.record(:wait(Wait { from: now, until: now + wait })) catch e {
    // The next run won't know of this wait, so this one keeps the checkpoint's lock until it ends.
    _ = Timer.sleep(wait)
    fail e
  }
}

// ## Terms for the claims

// Each address that's been reached is waiting, or had an answer at the start, or has been sent.
// None that's waiting has been sent or answered.
spec fn accounts_for_each_address(queue: Queue, at_start: Answers, known: Answers) -> Bool {
  (every address in queue.reached {
    queue.is_waiting(address)
      or at_start.has(address)
      or Geocoder.look_up(normal_address: address) called
  })
    and (every Geocoder.look_up(_, sent) returned _ { queue.is_done_with(sent) })
    and (every address: Text {
      if queue.is_waiting(address) { not known.has(address) }
    })
    and every address, _ in known { at_start.has(address) or queue.reached.has(address) }
}

// Each address that got a 400 or 422 is held until the settings work, and then is rejected.
spec fn holds_each_bad_request(bad: BadRequests, queue: Queue, known: Answers) -> Bool {
  bad.do_settings_work == has_taken_an_address()
    and (not bad.do_settings_work or bad.held.is_empty())
    and (every address in bad.held { queue.is_done_with(address) and not known.has(address) })
    and (every address in bad.held { has_replied(address, :bad_request) })
    and every Geocoder.look_up(_, sent) returned reply {
      if reply.verdict is :bad_request {
        bad.held.has(sent) or (bad.do_settings_work and known.get(sent)?.answer is some(:rejected))
      }
    }
}

spec fn has_replied(address: Str, verdict: Verdict) -> Bool {
  any Geocoder.look_up(_, sent) returned reply { sent == address and reply.verdict == verdict }
}

spec fn has_taken_an_address() -> Bool {
  any Geocoder.look_up(_, _) returned reply { reply.verdict is :answered(:found(_) | :no_match) }
}

spec fn has_paused_for(wait: Duration) -> Bool {
  any Pace.pause(length) returned _ { length >= wait }
}

spec fn has_paused_for_every_reply() -> Bool {
  after Geocoder.look_up(_, _) returned reply {
    if reply.wait() is some(asked) { has_paused_for(asked) }
  }
}

spec fn has_turn_after_every_pause() -> Bool {
  after Pace.pause(_) returned _ { rate_limit.wait_for_turn returned _ }
}

// The checkpoint has been given a wait that starts at the clock's time, and is at least this long.
spec fn has_recorded(asked: Duration) -> Bool {
  any Checkpoint.record(_, event) returned _ {
    event is :wait(wait) and Clock.now returned (wait.from) and wait.until >= wait.from + asked
  }
}

spec fn has_recorded_every_wait() -> Bool {
  after Geocoder.look_up(_, _) returned reply {
    if reply.wait() is some(asked) { has_recorded(asked) }
  }
}

spec fn every_wait_outlives_the_run() -> Bool {
  after Geocoder.look_up(_, _) returned reply {
    if reply.wait() is some(asked) {
      has_recorded(asked) or any Timer.sleep(length) returned _ { length >= asked }
    }
  }
}

spec fn has_last_wait(progress: Progress) -> Bool {
  if last Geocoder.look_up returned reply and reply.wait() is some(asked) {
    progress.last_wait is some(wait) and wait.until >= wait.from + asked
  }
}

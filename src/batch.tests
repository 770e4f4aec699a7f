// These tests script the service's side of each connection, on a simulated network and clock.
import client
import fake_net
import system { FakeDisk }
import test_peers { Step, with_peers }

with fake_net, Http = client.new_pool(quiet: true), Fs, Disk, FileInfo, FileControl = FakeDisk.new()

// ## The scripted service

// Every reply comes this long after its request.
const latency_ms = 50

fn respond(status: Int, header: Str = "x-test: 1", body: Str = "[]") -> List<Step> {
  head = "HTTP/1.1 {status} X\r\n{header}\r\ncontent-length: {body.size}\r\n\r\n"
  [test_peers.send(latency_ms, head + body)]
}

data Arrival { address: Text, at_ms: Int }
data Run { arrivals: List<Arrival>, answered: List<Text>, gave_up: Text? }

fn Run.sent(self) -> List<Text> { @arrivals.map(arrival => copy arrival.address) }

// The time from each request to the next, in whole seconds.
fn Run.gaps(self) -> List<Int> {
  List.filled_by(@arrivals.size - 1, i => (@arrivals[i + 1].at_ms - @arrivals[i].at_ms) / 1000)
}

fn Run.gap_ms(self, request: Size) -> Int {
  @arrivals[request].at_ms - @arrivals[request - 1].at_ms
}

// Runs a batch at ten lookups a second. Once the script runs out, the service answers "no match".
// `dials_ms` says how long each of the first connections takes to make.
fn run_chains(chains: [chain.Chain], script: [List<Step>] = [], dials_ms: [Int] = []) -> Run {
  service = geocoder.at("http://geocoder:80")
  dials = (dials_ms + [0]).map(ms => fake_net.ConnectOutcome.delay(ms))
  var arrivals = List<Arrival>()
  outcome = with_peers(
    24h,
    [test_peers.Server { port: 80, dials }],
    [],
    (event, received) => {
      request = test_peers.read_http_message(edit received) else return []
      address = request.cut_text("&q=").1?.cut(' ').0 else panic("every lookup has an address")
      arrivals.push(Arrival { address, at_ms: event.at_ms })
      script.get(arrivals.size - 1) else respond(200)
    },
    () => {
      var saved = checkpoint.open("saved") catch e { panic("the checkpoint opens") }
      look_up_all(service, Search { chains }, 10, edit saved) catch e {
        GaveUp(stop) = e else panic("the disk works")
        return stop.why
      }

      ""
    },
  )
  why = outcome.result else panic("the batch ends")
  answered = checkpoint.open("saved").progress.answers.keys()
  Run { arrivals, answered, gave_up: if why.is_empty() { none } else { why } }
}

// The same, for rows that have no fallbacks.
fn run_batch(addresses: [Text], script: [List<Step>] = [], dials_ms: [Int] = []) -> Run {
  run_chains(addresses.map(address => chain.Chain([address])), script, dials_ms)
}

// ## The rate

test "the time that it takes to connect doesn't come out of the next gap" {
  run = run_batch(["a", "b", "c"], dials_ms: [300])
  expect 100 <= run.gap_ms(1) <= 115 and 100 <= run.gap_ms(2) <= 115
}

test "the time to connect doesn't come out of the gap after a last try that gets no reply" {
  run = run_batch(["a", "b"], List.filled(5, hang_up()), [0, 0, 0, 0, 300])
  expect run.sent()[5] == "b" and run.gap_ms(5) >= 100
}

// ## Throttling

test "nothing is sent until the wait ends, and then the same address is" {
  run = run_batch(["a", "b", "c"], [respond(200), respond(each(429, 503), "retry-after: 120")])
  expect run.sent() == ["a", "b", "b", "c"] and run.gaps() == [0, 120, 0]
  expect run.answered == ["a", "b", "c"] and run.gave_up is none
}

test "a wait that comes with an answer holds up the next address" {
  run = run_batch(["a", "b"], [respond(200, "retry-after: 7")])
  expect run.sent() == ["a", "b"] and run.gaps() == [7]
}

test "a service that keeps throttling gets longer waits, and is never given up on" {
  run = run_batch(["a"], List.filled(9, respond(429, each("x-test: 1", "retry-after: 0"))))
  expect run.gaps() == [1, 2, 4, 8, 16, 32, 60, 60, 60] and run.answered == ["a"]
}

test "a wait is kept even if the reply's body breaks off" {
  head = "HTTP/1.1 429 X\r\nretry-after: 90\r\ncontent-length: 100\r\n\r\nslow"
  run = run_batch(["a"], [[test_peers.send(latency_ms, head), Step { action: :close }]])
  expect run.gaps() == [90]
}

test "a wait is kept whatever the status, if the body breaks off or stalls" {
  head = "HTTP/1.1 {each(200, 429, 500, 503)} X\r\nretry-after: 90\r\ncontent-length: 100\r\n\r\n[]"

  // A stalled body first takes up the request's 30 s.
  (ending, gap) = each((hang_up(), 90), (List<Step>(), 120))
  run = run_batch(["a"], [[test_peers.send(latency_ms, head)] + ending])
  expect run.sent() == ["a", "a"]
  expect gap * 1000 - 10
    <= run.arrivals[1].at_ms - run.arrivals[0].at_ms
    <= gap * 1000 + 2 * latency_ms + 10
}

test "a reply that asks for two waits gets the longer one" {
  header = each("retry-after: 1\r\nretry-after: 120", "retry-after: 120, 120")
  expect run_batch(["a"], [respond(429, header)]).gaps() == [120]
}

test "a wait that came with a run's last answer holds up the next run" {
  _ = run_batch(["a"], [respond(200, "retry-after: 300")])
  run = run_batch(["a", "b"])
  expect run.sent() == ["b"] and run.arrivals[0].at_ms / 1000 == 300
}

// ## Failures

fn hang_up() -> List<Step> { [Step { after_ms: latency_ms, action: :close }] }

fn numbered(count: Size) -> List<Text> { List.filled_by(count, i => "{i}") }

test "a failed lookup is tried again after a pause, even on a reused connection" {
  failure = each(respond(500), respond(200, body: "<html>"), hang_up(), [Step { action: :reset }])
  run = run_batch(["a", "b"], [respond(200), failure])
  expect run.sent() == ["a", "b", "b"] and run.gaps() == [0, 2] and run.answered == ["a", "b"]
}

test "a lookup that gets no reply times out" {
  run = run_batch(["a"], [[]])
  expect run.sent() == ["a", "a"] and run.answered == ["a"]

  // The 30 s count from the dial, just before the request arrives, and then there's a 2 s pause.
  expect 31_990 <= run.arrivals[1].at_ms - run.arrivals[0].at_ms <= 32_010
}

test "a failure's own wait is kept if it's longer than the pause" {
  expect run_batch(["a"], [respond(500, "retry-after: 45")]).gaps() == [45]
}

test "an address that keeps failing is left for the next run" {
  run = run_batch(["a", "b"], List.filled(5, respond(500)))
  expect run.sent() == ["a", "a", "a", "a", "a", "b"] and run.gaps() == [2, 4, 8, 16, 0]
  expect run.answered == ["b"] and run.gave_up is none
  expect run_batch(["a", "b"]).sent() == ["a"]
}

test "ten failed addresses in a row end a run, and the next one begins with the others" {
  run = run_batch(numbered(12), List.filled(60, respond(500)))
  expect run.arrivals.size == 50 and run.gave_up == "10 addresses in a row failed or were rejected"
  expect run_batch(numbered(12)).sent() == ["10", "11"] + numbered(10)
}

test "rejections end a run only if ten come in a row, and are never sent again" {
  script = List.filled(9, respond(400)) + [respond(200)] + List.filled(10, respond(400))
  run = run_batch(numbered(21), script)
  expect run.answered == ["9"] + numbered(9) + numbered(20)[10..] and run.gave_up is not none
  expect run_batch(numbered(21)).sent() == ["20"]
}

test "failures, 400s, 414s and 422s all count toward the ten in a row that end a run" {
  script = List.filled(5, respond(500)) + List.filled_by(9, i => respond([400, 414, 422][i % 3]))
  run = run_batch(numbered(11), script)
  expect run.sent()[4..] == numbered(10) and run.answered == ["2", "5", "8"]
  expect run.gave_up == "10 addresses in a row failed or were rejected"
}

test "a refusal ends the run at once" {
  run = run_batch(["a", "b"], [respond(404)])
  expect run == Run { ..run, answered: [], gave_up: "it replied with status 404" }
  expect run.sent() == ["a"]
}

fn break_off(status: Int) -> List<Step> {
  [test_peers.send(latency_ms, "HTTP/1.1 {status} X\r\ncontent-length: 100\r\n\r\n[")] + hang_up()
}

test "a redirect ends the run at once, even if its body breaks off" {
  run = run_batch(["a", "b"], [break_off(302)])
  expect run.sent() == ["a"] and run.gave_up == "it replied with status 302"
}

test "a status other than 200 means the same whether or not its body arrives" {
  set_time_limit(120s)
  status = each(201..600)
  whole = run_batch(["a"], [respond(status)])
  io.remove("saved")
  broken = run_batch(["a"], [break_off(status)])
  expect (broken.gaps(), broken.answered, broken.gave_up)
    == (whole.gaps(), whole.answered, whole.gave_up)
}

// ## Fallbacks

fn find_place() -> List<Step> { respond(200, body: `[{"lat": 1, "lon": 2}]`) }

test "a fallback is sent once a row reaches it, and only once" {
  run = run_chains([["a", "x"], ["b", "", "y", "c"], ["c", "y", "z"]], [find_place()])
  expect run.sent() == ["a", "b", "y", "c", "z"]
}

test "a fallback that fails gets five tries, however many rows reach it, and holds them all up" {
  run = run_chains(
    [["a", "x", "y"], ["b", "x", "z"]],
    [respond(200)] + List.filled(5, respond(500)),
  )
  expect run.sent() == ["a", "x", "x", "x", "x", "x", "b"] and run.gaps() == [0, 2, 4, 8, 16, 0]
}

test "a row goes past a 400 once it's final, in the same run" {
  chains: List<chain.Chain> = [["a", "x"], ["b", "y"]]
  expect run_chains(chains, [respond(400), respond(422)]).sent() == ["a", "b"]
  expect run_chains(chains, [respond(400), find_place()]).sent() == ["a", "b", "x"]
}

test "an address that has failed waits for all others, whether or not either is a fallback" {
  _ = run_batch(["old1", "old2", "old3"], List.filled(3, respond(400)))
  run = run_chains([["old1", "x"], ["old2"], ["a", "old3", "y"], ["b"]])
  expect run.sent() == ["a", "b", "old1", "x", "old2", "old3", "y"]
}

test "fallbacks count toward the ten in a row that end a run" {
  run = run_chains([numbered(11)], List.filled(11, respond(414)))
  expect run.sent() == numbered(10) and run.gave_up is not none
}

// ## Any mix of replies

table Move         | status: Int | wait_seconds: Int {
  answer           | 200         | 0
  answer_then_wait | 200         | 3
  bad_request      | 400         | 0
  unprocessable    | 422         | 4
  too_long         | 414         | 0
  throttle         | 429         | 20
  overload         | 503         | 5
  unreadable_wait  | 503         | 60
  break_down       | 500         | 0
  refuse           | 401         | 0
}

fn Move.response(self) -> List<Step> {
  if self is :unreadable_wait { return respond(@status, "retry-after: soon") }
  respond(@status, if @wait_seconds > 0 { "retry-after: {@wait_seconds}" } else { "x-test: 1" })
}

// The addresses that one run has been given a reason not to send again, with their statuses.
data Settled { statuses: Map<Text, Int> = Map() }

fn Settled.note(edit self, address: Str, move: Move) {
  if move.status is 200 | 400 | 414 | 422 { @statuses[address] = move.status }
}

// A 400 or 422 is an answer only if the same run has had a 200.
fn Settled.answered(self) -> List<Text> {
  has_success = @statuses.values().has(200)
  @statuses.keys().filter(address => has_success or @statuses[address] == 414)
}

test "whatever the service does, it's never asked too soon or after it has answered" (
  moves: List<Move>,
) {
  script = moves.map(move => move.response())
  run = run_batch(numbered(4), script)

  var settled = Settled {}, earliest_ms = 0
  for i, arrival in run.arrivals {
    expect not settled.statuses.has(arrival.address) and arrival.at_ms >= earliest_ms

    move = moves.get(i) else Move.answer
    settled.note(arrival.address, move)
    earliest_ms = arrival.at_ms + max(100, latency_ms + move.wait_seconds * 1000)
  }

  expect run.answered.sorted() == settled.answered().sorted()
}

// The proofs stop at the limiter's calls, so this times the requests themselves. A new run begins
// as soon as the one before has ended, and has one more address.
test "from one run to the next, the service is never asked too soon or after it has answered" (
  moves: List<Move>,
) {
  script = moves.map(move => move.response())
  var sent = 0, answered = List<Text>(), owed_ms = 0
  for count in 1..=4 {
    var settled = Settled {}, earliest_ms = owed_ms
    run = run_batch(numbered(count), script[min(sent, script.size)..])
    for arrival in run.arrivals {
      expect not answered.has(arrival.address) and not settled.statuses.has(arrival.address)
      expect arrival.at_ms >= earliest_ms

      move = moves.get(sent) else Move.answer
      sent += 1
      settled.note(arrival.address, move)
      owed_ms = max(100, move.wait_seconds * 1000)
      earliest_ms = arrival.at_ms + owed_ms
    }

    answered.append(settled.answered())
    expect run.answered.sorted() == answered.sorted()
  }
}

// What happens to the connection that a request comes on.
type Link = kept | closed_after_reply | closed_without_reply

fn Link.steps(self, move: Move) -> List<Step> {
  match self {
    :kept => move.response()
    :closed_after_reply => respond(move.status, "connection: close")
    :closed_without_reply => hang_up()
  }
}

type DialMs = Int where 0 <= it <= 1000

test "however long connections take, requests reach the service at least a gap apart" (
  replies: List<(Link, Move)>,
  dials_ms: List<DialMs>,
) {
  script = replies.map(((link, move)) => link.steps(move))
  run = run_batch(numbered(4), script, dials_ms.map(ms => Int(ms)))
  for request in 1..run.arrivals.size { expect run.gap_ms(request) >= 100 }
}

// These tests script the service's side of each connection, on a simulated network and clock.
import client
import fake_net
import system { FakeDisk }
import test_peers { Step, with_peers }

with fake_net, Http = client.new_pool(quiet: true), Fs, Disk, FileInfo, FileControl = FakeDisk.new()

// ## The scripted service

// Every reply comes this long after its request.
const latency_ms = 50

fn respond(status: Int, header: Str = "x-test: 1", body: Str = "[]") -> List<Step> {
  head = "HTTP/1.1 {status} X\r\n{header}\r\ncontent-length: {body.size}\r\n\r\n"
  [test_peers.send(latency_ms, head + body)]
}

data Arrival { address: Text, at_ms: Int }
data Run { arrivals: List<Arrival>, answered: List<Text>, gave_up: Text? }

fn Run.sent(self) -> List<Text> { @arrivals.map(arrival => copy arrival.address) }

// The time from each request to the next, in whole seconds.
fn Run.gaps(self) -> List<Int> {
  List.filled_by(@arrivals.size - 1, i => (@arrivals[i + 1].at_ms - @arrivals[i].at_ms) / 1000)
}

// Runs a batch at ten lookups a second. Once the script runs out, the service answers "no match".
fn run_batch(addresses: [Text], script: [List<Step>] = []) -> Run {
  service = geocoder.at("http://geocoder:80")
  var arrivals = List<Arrival>()
  outcome = with_peers(
    24h,
    [test_peers.Server { port: 80 }],
    [],
    (event, received) => {
      request = test_peers.read_http_message(edit received) else return []
      address = request.cut_text("&q=").1?.cut(' ').0 else panic("every lookup has an address")
      arrivals.push(Arrival { address, at_ms: event.at_ms })
      script.get(arrivals.size - 1) else respond(200)
    },
    () => {
      var saved = checkpoint.open("saved") catch e { panic("the checkpoint opens") }
      look_up_all(service, Set.of(addresses), 10, edit saved) catch e {
        GaveUp(stop) = e else panic("the disk works")
        return stop.why
      }

      ""
    },
  )
  why = outcome.result else panic("the batch ends")
  answered = checkpoint.open("saved").progress.answers.keys()
  Run { arrivals, answered, gave_up: if why.is_empty() { none } else { why } }
}

// ## Throttling

test "nothing is sent until the wait ends, and then the same address is" {
  run = run_batch(["a", "b", "c"], [respond(200), respond(each(429, 503), "retry-after: 120")])
  expect run.sent() == ["a", "b", "b", "c"] and run.gaps() == [0, 120, 0]
  expect run.answered == ["a", "b", "c"] and run.gave_up is none
}

test "a wait that comes with an answer holds up the next address" {
  run = run_batch(["a", "b"], [respond(200, "retry-after: 7")])
  expect run.sent() == ["a", "b"] and run.gaps() == [7]
}

test "a service that keeps throttling gets longer waits, and is never given up on" {
  run = run_batch(["a"], List.filled(9, respond(429, each("x-test: 1", "retry-after: 0"))))
  expect run.gaps() == [1, 2, 4, 8, 16, 32, 60, 60, 60] and run.answered == ["a"]
}

test "a wait is kept even if the reply's body breaks off" {
  head = "HTTP/1.1 429 X\r\nretry-after: 90\r\ncontent-length: 100\r\n\r\nslow"
  run = run_batch(["a"], [[test_peers.send(latency_ms, head), Step { action: :close }]])
  expect run.gaps() == [90]
}

test "a wait that came with a run's last answer holds up the next run" {
  _ = run_batch(["a"], [respond(200, "retry-after: 300")])
  run = run_batch(["a", "b"])
  expect run.sent() == ["b"] and run.arrivals[0].at_ms / 1000 == 300
}

// The waits that the service asks for.
import server/scenarios {
  FakeResponse, Peers, read_file, run_command, set_disk_fault, start_command, wait, write_file,
}
import ./harness {
  Service, addresses_sent, everywhere, full_output, lines_of, no_match, one_place, run_tool,
  with_tool, write_input,
}

with scenarios, Peers = Service {}

// ## A Retry-After that isn't standard

fn reply_with_waits(status: u16, values: [Text]) -> FakeResponse {
  date: List<(Text, Text)> = [("date", "Thu, 07 Jan 2027 12:00:00 GMT")]
  FakeResponse { ..no_match, status, headers: date + values.map(value => ("retry-after", value)) }
}

// In whole seconds.
fn first_gap() -> Int { (Peers.lookups[1].at - Peers.lookups[0].at).seconds() }

test "a date in UTC, with an offset or in ISO form is obeyed" {
  until: Text = each(
    "Thu, 07 Jan 2027 12:00:05 UTC",
    "Thu, 07 Jan 2027 12:00:05 -0000",
    "Thu, 07 Jan 2027 13:00:05 +0100",
    "2027-01-07T12:00:05Z",
    "2027-01-07T07:00:05-05:00",
  )
  with_tool(() => {
    Peers.upcoming = [reply_with_waits(429, [until])]
    run = run_command("in out")
    expect first_gap() == 5 and not run.stderr.contains("Retry-After")
    expect run.exit_code == 0 and read_file("out") == full_output
  })
}

test "a 429 or 503 whose wait can't be read holds up this run or the next for a minute" {
  reply = each(reply_with_waits(429, ["5 seconds"]), reply_with_waits(503, ["soon"]))
  is_killed = each(false, true)
  with_tool(() => {
    Peers.upcoming = [reply]
    first = start_command("in out")
    wait(20s)
    if is_killed { first.signal(:kill) }
    _ = first.wait_for_exit(2m)

    expect run_command("in out").exit_code == 0 and read_file("out") == full_output
    expect first_gap() == if is_killed { 61 } else { 60 }  // A run begins with one gap of its own.
    expect first.stderr().contains("Retry-After can't be read")
  })
}

test "a Retry-After that can't be read is ignored beside one that can, or on a 200" {
  (reply, gap) = each((reply_with_waits(429, ["soon", "3"]), 3), (reply_with_waits(200, ["-1"]), 0))
  with_tool(() => {
    Peers.upcoming = [reply]
    run = run_command("in out --rate 10")
    expect run.exit_code == 0 and first_gap() == gap and not run.stderr.contains("Retry-After")
  })
}

// ## A wait that outlasts its run

test "a resumed run waits out what the service asked of the one before" {
  with_tool(() => {
    Peers.upcoming = [FakeResponse { status: 429, headers: [("retry-after", "600")] }]
    first = start_command("in out")
    wait(4m)
    first.signal(:kill)
    _ = first.wait_for_exit(1s)

    expect run_command("in out").exit_code == 0 and read_file("out") == full_output
    expect 10m <= Peers.lookups[1].at - Peers.lookups[0].at <= 10m + 2s
  })
}

test "a wait that can't be recorded is over before the next run can start" {
  with_tool(() => {
    Peers.upcoming = [FakeResponse { status: 429, headers: [("retry-after", "600")] }]
    first = start_command("in out")
    wait(500ms)
    set_disk_fault(:full)
    expect first.wait_for_exit(1h) == 3

    set_disk_fault(:ok)
    expect run_command("in out").exit_code == 0
    expect Peers.lookups[1].at - Peers.lookups[0].at >= 10m
  })
}

test "a wait that comes with the last answer holds up only a run that has something to send" {
  with_tool(everywhere(), () => {
    write_input("address", ["1 Main St"])
    Peers.upcoming = [FakeResponse { ..one_place, headers: [("retry-after", "5")] }]
    for _ in 0..2 {
      expect run_command("in out --rate 1000").exit_code == 0 and addresses_sent() == ["1 main st"]
      expect Clock.now() - Peers.lookups[0].at < 1s
    }

    write_input("address", ["1 Main St", "2 Elm Rd"])
    run = run_command("in out --rate 1000")
    expect run.exit_code == 0 and run.stderr.contains("as the service asked an earlier run to")
    expect addresses_sent() == ["1 main st", "2 elm rd"] and first_gap() >= 5
  })
}

test "an absurd wait is cleared by deleting its line from the checkpoint" {
  with_tool(everywhere(), () => {
    write_input("address", ["1 Main St", "2 Elm Rd"])
    Peers.upcoming = [
      one_place,
      FakeResponse { status: 429, headers: [("retry-after", "1800000000")] },
    ]
    first = start_command("in out --rate 1000")
    wait(1m)
    first.signal(:kill)
    _ = first.wait_for_exit(1s)

    lines = lines_of("geocode.checkpoint")
    kept = lines.filter(line => not line.contains(`"event":"wait"`))
    expect kept.size == lines.size - 1
    write_file("geocode.checkpoint", "{kept.join("\n")}\n")

    started = Clock.now()
    run = run_tool("--rate 1000")
    expect run.exit_code == 0 and run.sent == ["2 elm rd"] and Clock.now() - started < 1s
  })
}

// A 400 or 422, which may be the key's fault.
import server/scenarios {
  FakeResponse, Peers, read_file, run_command, start_command, wait, write_file,
}
import ./harness {
  Service, addresses_sent, checkpoint_with_rejection, everywhere, full_output, reasons,
  replies_with, run_tool, with_tool, write_input,
}

with scenarios, Peers = Service {}

const key_advice = "the service took no address, so check GEOCODER_URL and the key"

test "addresses that were sent with a bad key are located once it's mended" {
  with_tool(() => {
    write_input("address", ["1 Main St", "2 Oak Ave", "3 Elm Rd"])
    Peers.upcoming = replies_with([400, 400, 400])
    first = run_command("in out")
    expect reasons() == ["pending", "pending", "pending"] and addresses_sent().size == 3
    expect first.exit_code == 1 and first.stderr.contains(key_advice)

    expect run_command("in out").exit_code == 0
    expect reasons() == ["", "", ""] and addresses_sent().size == 6
  })
}

test "once the service takes an address, a 400 or 422 before or after it is final" {
  with_tool(() => {
    write_input("address", ["1 Main St", "2 Oak Ave", "3 Elm Rd", "4 Ash Ln"])
    Peers.upcoming = [FakeResponse { status: 400, headers: [("retry-after", "2")] }]
      + replies_with([422, 200, 400])
    for _ in 0..2 {
      run = run_command("in out")
      expect run.exit_code == 0 and not run.stderr.contains(key_advice)
      expect reasons() == ["rejected", "rejected", "no_match", "rejected"]
      expect addresses_sent().size == 4
    }

    expect Peers.lookups[1].at - Peers.lookups[0].at >= 2s
  })
}

test "ten bad addresses at the top of a sheet are rejected by the second run" {
  with_tool(() => {
    addresses = List.filled_by(12, i => "{i + 1} main st")
    write_input("address", addresses)
    Peers.upcoming = replies_with([400; 10])
    first = run_command("in out")
    expect reasons() == List<Text>.filled(12, "pending") and addresses_sent() == addresses[..10]
    expect first.exit_code == 1 and first.stderr.contains(key_advice)

    Peers.upcoming =
      List.filled(2, FakeResponse { body: `[{"lat": "1", "lon": "2"}]` }) + replies_with([400; 10])
    for _ in 0..2 {
      expect run_command("in out").exit_code == 0
      expect reasons() == List<Text>.filled(10, "rejected") + ["", ""]
      expect addresses_sent()[10..] == addresses[10..] + addresses[..10]
    }
  })
}

test "the key is suspected even if a refusal then ends the run, but only after a 400 or 422" {
  status: u16 = each(400, 414, 422)
  with_tool(() => {
    Peers.upcoming = replies_with([status, 401])
    run = run_command("in out")
    expect run.exit_code == 1 and run.stderr.contains("status 401")
    expect run.stderr.contains(key_advice) == (status != 414)
  })
}

test "an address that got a 400 goes last even if its run is killed" {
  with_tool(() => {
    Peers.upcoming = replies_with([400])
    first = start_command("in out")
    wait(1500ms)
    first.signal(:kill)
    _ = first.wait_for_exit(1s)

    expect run_command("in out").exit_code == 0 and read_file("out") == full_output
    expect addresses_sent() == ["1 main st", "atlantis", "2 elm rd", "1 main st"]
  })
}

test "addresses that got a 400 go last, and the one that got the most goes last of all" {
  with_tool(everywhere(), () => {
    Peers.upcoming = replies_with([400; 3])
    write_input("address", ["1 Main St"])
    expect run_tool("--rate 1000").exit_code == 1
    write_input("address", ["1 Main St", "2 Elm Rd"])
    expect run_tool("--rate 1000").exit_code == 1 and Peers.upcoming.is_empty()

    write_input("address", ["1 Main St", "2 Elm Rd", "3 Oak Ave"])
    run = run_tool("--rate 1000")
    expect run.exit_code == 0 and run.sent == ["3 oak ave", "2 elm rd", "1 main st"]
  })
}

test "whatever fails in a run with a bad key, the next one locates every address" {
  with_tool(() => {
    Peers.upcoming = replies_with([400; 100])
    _ = simulate(() => run_command("in out"))
    expect not Peers.upcoming.is_empty()

    Peers.upcoming = []
    expect run_command("in out").exit_code == 0 and read_file("out") == full_output
  })
}

test "a 414 and an old rejection are final, but neither they nor old coordinates make a 400 so" {
  with_tool(() => {
    write_file("geocode.checkpoint", checkpoint_with_rejection)
    write_input("address", ["1 Main St", "2 Oak Ave", "3 Elm Rd", "4 Ash Ln"])
    Peers.upcoming = replies_with([414, 400, 400])
    for _ in 0..2 {
      run = run_command("in out")
      expect reasons() == ["", "rejected", "rejected", "pending"] and run.exit_code == 1
    }

    expect addresses_sent() == ["3 elm rd", "4 ash ln", "4 ash ln"]
  })
}

// How a run starts, and what it does when all goes well. scenes/ has the other tests of the whole
// command, with a file for each subject.
import server/scenarios { CommandResult, FakeResponse, Peers, read_file, run_command, write_file }
import ./scenes/harness {
  Service, addresses_sent, everywhere, full_output, input, lines_of, one_place, reasons, refusal,
  with_tool, with_variables, write_input,
}

with scenarios, Peers = Service {}

// ## One run

test "every row is written, and duplicates are looked up once" {
  with_tool(() => {
    report = "distinct addresses: 3, to look up: 3\nrows written: 5, with coordinates: 3\n"
    expect run_command("in out") == CommandResult { stderr: report }
    expect read_file("out") == full_output
    expect addresses_sent() == ["1 main st", "atlantis", "2 elm rd"]
  })
}

test "an address is looked up once, with or without full stops after its letters" {
  with_tool(() => {
    rows: List<Text> = [
      `"P.O. Box 12, Albany, N.Y."`,
      `"PO Box 12, Albany, NY"`,
      `"1600 Pennsylvania Ave. N.W., Washington, D.C."`,
      `"1600 Pennsylvania Ave NW, Washington, DC"`,
    ]
    write_input("address", rows)
    Peers.upcoming = [
      FakeResponse { body: `[{"lat": "42", "lon": "-73"}]` },
      FakeResponse { body: `[{"lat": "38", "lon": "-77"}]` },
    ]

    run = run_command("in out")
    expect addresses_sent() == ["po box 12 albany ny", "1600 pennsylvania ave nw washington dc"]
    expect run.exit_code == 0
    expect read_file("out")?.lines() == [
      "address,latitude,longitude,reason",
      "{rows[0]},42.0000000,-73.0000000,",
      "{rows[1]},42.0000000,-73.0000000,",
      "{rows[2]},38.0000000,-77.0000000,",
      "{rows[3]},38.0000000,-77.0000000,",
    ]
  })
}

test "lookups are spread out at the rate" {
  with_tool(() => {
    expect run_command("in out --rate 4").exit_code == 0
    for i in 1..3 {
      expect 250ms <= Peers.lookups[i].at - Peers.lookups[i - 1].at <= 300ms
    }
  })
}

test "the columns and the separator can be chosen" {
  with_tool(() => {
    write_input("Town;Street", ["Leeds;7 Park Row"])
    run = run_command("in out --separator semicolon --column street --column town")
    expect run.exit_code == 0 and addresses_sent() == ["7 park row leeds"]
    expect read_file("out")
      == "Town;Street;latitude;longitude;reason\r\nLeeds;7 Park Row;7.0000000;-0.5000000;\r\n"
  })
}

test "with --separator tab, the output has tabs, and a cell with a comma isn't quoted" {
  with_tool(everywhere(), () => {
    write_input("id\taddress", ["1\t12 Main St, Leeds"])
    expect run_command("in out --rate 1000 --separator tab").exit_code == 0
    expect addresses_sent() == ["12 main st leeds"]
    expect lines_of("out") == [
      "id\taddress\tlatitude\tlongitude\treason",
      "1\t12 Main St, Leeds\t1.5000000\t-2.0000000\t",
    ]
  })
}

test "an output that's run as the input gets columns with new names" {
  with_tool(() => {
    write_input("id,address,latitude,longitude,reason", ["7,1 Main St,,,no_match"])
    Peers.upcoming = [one_place]
    header = "id,address,latitude,longitude,reason,latitude_2,longitude_2,reason_2"
    row = "7,1 Main St,,,no_match,1.5000000,-2.0000000,"

    first = run_command("in out")
    expect read_file("out") == "{header}\r\n{row}\r\n"
    expect first.exit_code == 0 and first.stderr.contains("latitude_2, longitude_2, reason_2")

    second = run_command("out again")
    expect read_file("again")
      == "{header},latitude_3,longitude_3,reason_3\r\n{row},1.5000000,-2.0000000,\r\n"
    expect second.exit_code == 0 and second.stderr.contains("latitude_3, longitude_3, reason_3")
    expect addresses_sent() == ["1 main st"]
  })
}

// ## What a run reports

test "progress is reported after every thousand lookups" {
  set_time_limit(120s)
  with_tool(everywhere(), () => {
    write_input("address", List.filled_by(2001, i => "{i} Main St"))
    expect run_command("in out --rate 1000").stderr.lines() == [
      "distinct addresses: 2001, to look up: 2001",
      "1000 of 2001 done",
      "2000 of 2001 done",
      "rows written: 2001, with coordinates: 2001",
    ]
  })
}

test "a failure, a wait and giving up are each reported, and then what's pending" {
  with_tool(() => {
    write_input("address", ["1 Main St", "2 Elm Rd", "3 Oak Ave", "2 ELM ROAD"])
    Peers.upcoming = [
      FakeResponse { status: 500 },
      FakeResponse { status: 429, headers: [("retry-after", "3")] },
      one_place,
      FakeResponse { status: 401 },
    ]

    run = run_command("in out --rate 1000")
    expect addresses_sent() == ["1 main st", "1 main st", "1 main st", "2 elm rd"]
    expect run.exit_code == 1 and reasons() == ["", "pending", "pending", "pending"]
    expect run.stderr.lines() == [
      "distinct addresses: 3, to look up: 3",
      "a lookup failed (try 1 of 5): it replied with status 500",
      "the service asked for a wait, so pausing for 3s",
      "giving up on the service: it replied with status 401",
      "rows written: 4, with coordinates: 1",
      "geocode: addresses still pending: 2. Run it again to retry them",
    ]
  })
}

// ## Starting

test "a token is sent if there is one" {
  with_tool(token: "placeholder", () => {
    expect run_command("in out").exit_code == 0
    expect Peers.lookups[0].authorization == "Bearer placeholder"
  })
}

test "a token for plain http to another machine is refused, with advice to use https" {
  with_variables(["GEOCODER_URL=http://geocoder.example", "GEOCODER_TOKEN=s3cret"], () => {
    expect run_command("in out")
      == refusal("GEOCODER_TOKEN can't be sent over plain http, so use an https GEOCODER_URL")
    expect addresses_sent().is_empty() and read_file("out") is none
  })
}

test "any mix of URL and token starts, or is refused by naming the setting to mend" {
  scheme = each("https", "http", "HTTP", "ws")
  (host, is_local) = each(
    ("geocoder.example", false),
    ("localhost.example", false),
    ("10.0.0.1", false),
    ("localhost", true),
    ("127.0.0.2", true),
    ("[::1]", true),
  )
  token = each("s3cret", "Bearer s3cret", " s3cret")
  url = "GEOCODER_URL={scheme}://{host}:8080/?key=s3cret"
  with_variables([url, "GEOCODER_TOKEN={token}"], () => {
    write_input("address", [])
    run = run_command("in out")
    needs_https = scheme != "https" and not is_local
    expect run.exit_code == if needs_https or token != "s3cret" { 2 } else { 0 }
    expect run.stderr.contains("https GEOCODER_URL") == needs_https
    expect run.stderr.contains("GEOCODER_TOKEN") == (run.exit_code == 2)
    expect not run.stderr.contains("s3cret") and not run.stderr.contains("web.")
  })
}

test "nothing is sent or written if the run can't start" {
  with_tool(() => {
    write_file("broken", "address\n1 Main St\n\"2 Elm\n")
    write_file("latin1", [0x61, 0xe9])
    expect run_command("missing out") == refusal("\"missing\": no such file or folder")
    expect run_command("broken out") == refusal("\"broken\": line 3: a quote isn't closed")
    expect run_command("latin1 out") == refusal("\"latin1\": it isn't UTF-8 text")
    expect run_command("in ./in") == refusal("the output would replace the input")
    expect run_command("in out --column street")
      == refusal("\"in\": there's no column named street (see --column and --separator)")
    expect run_command("in out --rate 0").exit_code == 2
    for level in ["house", "unknown"] {
      expect run_command("in out --at-least {level}").exit_code == 2
    }

    expect addresses_sent().is_empty() and read_file("out") is none and read_file("in") == input
  })
}

test "the service's URL is required" {
  with_variables([], () => {
    expect run_command("in out") == refusal("GEOCODER_URL isn't set")
  })
}

fn expect_refusal(command: Str, reason: Str) {
  names = io.list_names(".")
  run = run_command(command)
  expect run.exit_code == 2 and run.stderr.contains(reason)
  expect addresses_sent().is_empty() and io.list_names(".") == names
}

// A machine's variables can't change, so the URL is mended by starting another.
test "--country is checked first, and then the URL, the input, the output and the checkpoint" {
  is_url_mended = each(false, true)
  with_tool(url_ending: if is_url_mended { "" } else { "?countrycodes=fr" }, () => {
    write_file("in.csv", "")
    write_file("geocode.checkpoint", "junk")
    command = "in.csv nope/out.csv --rate 1000 --country"
    if not is_url_mended {
      expect_refusal("{command} uk", "use --country gb")
      expect_refusal("{command} gb", "GEOCODER_URL has countrycodes")
      return
    }

    expect_refusal("{command} gb", "there's no header row")
    write_file("in.csv", input)
    expect_refusal("{command} gb", "the output's folder is missing")
    io.make_folders("nope")
    expect_refusal("{command} gb", "it isn't a checkpoint")
    expect io.list_names("nope").is_empty()
  })
}

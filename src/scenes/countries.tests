// --country, and what a change of countries does to a checkpoint.
import io
import tasks
import server/scenarios { CommandResult, FakeResponse, Peers, read_file, run_command, write_file }
import ../checkpoint
import ./harness {
  Entry, Run, Scope, Service, addresses_recorded, addresses_sent, checkpoint_with_rejection,
  full_output, lines_of, no_match, place, refusal, replies_with, run_tool, with_tool, write_input,
}

with scenarios, Peers = Service {}

// ## Countries

const zip_rows: List<Text> = ["12 Main Street,75001", "75001,", "12 MAIN ST.,"]

fn with_zips(url_ending: Str = "", token: Str? = none, scene: fn()) {
  atlas = [
    Entry { address: "75001", country: "fr", response: place(1, 21, "Paris") },
    Entry { address: "75001", country: "us", response: place(2, 21, "Addison") },
    Entry { address: "12 main st", country: "ca", response: place(3, 30, "Main Street") },
  ]
  with_tool(atlas, url_ending, token, () => {
    write_input("address,zip", zip_rows)
    scene()
  })
}

const both_addresses: List<Text> = ["12 main st", "75001"]

const paris = "1.0000000,1.0000000,"
const addison = "2.0000000,2.0000000,"
const main_street = "3.0000000,3.0000000,"
const in_the_us: List<Text> = [",,no_match", addison, ",,no_match"]

test "with no --country, the whole world is searched" {
  with_zips(() => {
    expect run_tool() == Run { sent: both_addresses, gained: [main_street, paris, main_street] }
  })
}

test "--country limits each lookup, with or without a token, and its answers are kept" {
  with_zips(token: each<Str?>(none, "placeholder"), () => {
    expect run_tool("--country US")
      == Run { sent: both_addresses, countries: "us", gained: in_the_us }
    expect lines_of("out")[0] == "address,zip,latitude,longitude,reason"

    first = read_file("out")
    expect run_tool("--country US") == Run { gained: in_the_us } and read_file("out") == first
  })
}

test "several countries are one parameter, whatever their case, order or repeats" {
  with_zips(() => {
    gained: List<Text> = [main_street, addison, main_street]
    expect run_tool("--country us --country CA --country Us")
      == Run { sent: both_addresses, countries: "ca,us", gained }
    expect run_tool("--country ca --country US") == Run { gained }
  })
}

test "a fallback and a retry are limited to the run's countries" {
  with_zips(() => {
    write_input("address,zip", zip_rows[..1])
    Peers.upcoming = [no_match, FakeResponse { status: 429, headers: [("retry-after", "1")] }]
    expect run_tool("--country us --fallback zip") == Run {
      sent: ["12 main st", "75001", "75001"],
      countries: "us",
      gained: ["{addison},locality,Addison,1"],
    }

    expect Peers.lookups[2].at - Peers.lookups[1].at >= 1s
  })
}

test "a bad code is refused before anything is sent or written" {
  with_zips(() => {
    names = io.list_names(".")
    for code in ["usa", "u", "u1", "us,ca", "üs", ""] {
      shown: Text = if code is "usa" | "u" | "u1" { code } else { "\"{code}\"" }
      expect run_command("in out --country '{code}'")
        == refusal("--country takes a two-letter code such as us, and not {shown}")
    }

    expect run_command("in out --country us --country UK")
      == refusal("the code for the United Kingdom is gb, so use --country gb")
    expect addresses_sent().is_empty() and io.list_names(".") == names
  })
}

test "a code that's no country's is sent as it is" {
  with_zips(() => {
    expect run_tool("--country zz")
      == Run { sent: both_addresses, countries: "zz", gained: List<Text>.filled(3, ",,no_match") }
  })
}

test "the URL's other parameters are kept, even if they look like countrycodes" {
  more = each("", "&x=countrycodes", "&my_countrycodes=fr", "&x=a%26countrycodes%3Dfr")
  with_zips("?key=abc{more}", () => {
    expect run_tool("--country us")
      == Run { sent: both_addresses, countries: "us", gained: in_the_us }
    expect Peers.lookups.all(lookup => lookup.key == "abc")
  })
}

test "--country is refused if the URL has countrycodes" {
  query = each(
    "?countrycodes=us",
    "/v1?key=s3cret&countrycodes=fr",
    "?countrycodes=",
    "?countrycodes&key=s3cret",
    "?%63ountrycodes=fr",
    "?key=a?b&countrycodes=fr",
  )
  with_zips(query, () => {
    names = io.list_names(".")
    expect run_command("in out --country us")
      == refusal("GEOCODER_URL has countrycodes, so take that out and use --country")
    expect addresses_sent().is_empty() and io.list_names(".") == names
  })
}

test "a URL with countrycodes is refused without --country, and the message doesn't show the key" {
  with_zips("?key=s3cret&countrycodes=fr", () => {
    names = io.list_names(".")
    run = run_command("in out")
    expect run.exit_code == 2 and addresses_sent().is_empty() and io.list_names(".") == names
    expect run.stderr.contains("--country") and not run.stderr.contains("s3cret")
  })
}

test "the run works once the country has moved from the URL to --country" {
  with_zips("?key=s3cret", () => {
    expect run_tool("--country fr")
      == Run { sent: both_addresses, countries: "fr", gained: [",,no_match", paris, ",,no_match"] }
  })
}

table Param | text: Str {
  key       | "key=abc"
  france    | "countrycodes=fr"
  encoded   | "country%63odes=fr"
  no_value  | "countrycodes"
  lookalike | "x=countrycodes"
  nothing   | ""
}

test "whatever the URL has, an answer is recorded with the countries that the service was sent" (
  params: [Param; 2],
  scope: Scope,
) {
  with_zips("?{params.map(param => param.text).join("&")}", () => {
    run = run_command("in out{scope.options}")
    expect (run.exit_code, Peers.lookups.size) is (0, 2) | (2, 0)

    saved = checkpoint.open("geocode.checkpoint")
    recorded = saved.progress.answers
    for lookup in Peers.lookups {
      expect lookup.countries == recorded[lookup.address].countries
    }
  })
}

test "--help lists --country" {
  with_tool(() => {
    expect run_command("--help").stdout.contains("--country CODE")
  })
}

// ## Changing the countries

fn countries_refusal(address: Str, searched: Str) -> CommandResult {
  advice = "Search the same countries, or use another --checkpoint"
  refusal("\"{address}\" was looked up {searched}. {advice}")
}

const checkpoint_with_countries: Text = [
  "geocode checkpoint 1",
  `5dde71da {"event":"answered","address":"2 elm rd","answer":"no_match","countries":"ca,us"}`,
  "",
].join("\n")

test "a run that needs an answer from other countries is refused before any lookup" {
  with_tool(() => {
    write_file("geocode.checkpoint", checkpoint_with_countries)
    expect run_command("in out") == countries_refusal("2 elm rd", "only in ca,us")
    expect addresses_sent().is_empty() and read_file("out") is none
    expect read_file("geocode.checkpoint") == checkpoint_with_countries

    expect run_command("in out --checkpoint other").exit_code == 0
    expect read_file("out") == full_output
  })
}

test "Paris is never shown for a search of the US, and the address isn't sent again either" {
  (first, searched) = each(
    ("", "without --country"),
    ("--country fr", "only in fr"),
    ("--country us --country fr", "only in fr,us"),
  )
  with_zips(() => {
    write_input("address,zip", ["75001,"])
    expect run_tool(first).gained == [paris]

    expect run_command("in again --country us") == countries_refusal("75001", searched)
    expect addresses_sent() == ["75001"] and read_file("again") is none

    expect run_tool(first) == Run { gained: [paris] }
    expect run_tool("--country us --checkpoint us")
      == Run { sent: ["75001"], countries: "us", gained: [addison] }
  })
}

test "no match in the US is never shown for a wider search" {
  with_zips(() => {
    _ = run_tool("--country us")
    output = read_file("out")
    expect run_command(each("in out", "in out --country us --country ca"))
      == countries_refusal("12 main st", "only in us")
    expect addresses_sent().size == 2 and read_file("out") == output
  })
}

test "an answer from an earlier version is one from a run without --country" {
  with_tool(() => {
    write_file("geocode.checkpoint", checkpoint_with_rejection)
    expect run_command("in out --country us") == countries_refusal("1 main st", "without --country")
    expect run_command("in out").exit_code == 0 and addresses_sent() == ["atlantis", "2 elm rd"]
  })
}

test "a 400 that becomes final is kept with the run's countries" {
  with_zips(() => {
    Peers.upcoming = replies_with([400])
    gained: List<Text> = [",,rejected", addison, ",,rejected"]
    expect run_tool("--country us") == Run { sent: both_addresses, countries: "us", gained }
    expect run_tool("--country us") == Run { gained }
  })
}

test "sheets can share a checkpoint with different countries, until they share an address" {
  with_zips(() => {
    write_input("address,zip", ["75001,"])
    expect run_tool("--country fr").gained == [paris]

    // The zip might be needed, until the main address has a place that's good enough.
    write_input("address,zip", zip_rows[..1])
    refused = countries_refusal("75001", "only in fr")
    expect run_command("in out --country ca --fallback zip") == refused
    expect run_tool("--country ca")
      == Run { sent: ["12 main st"], countries: "ca", gained: [main_street] }
    expect run_tool("--country ca --fallback zip")
      == Run { gained: ["{main_street},building,Main Street,0"] }
  })
}

test "whatever fails in a run with --country, no recorded answer loses its countries" {
  with_zips(() => {
    _ = simulate(() => run_command("in out --country us"))
    if not addresses_recorded().is_empty() { expect run_command("in other").exit_code == 2 }

    // `simulate` may cut the power after that command, and undo a line whose sync had failed.
    recorded = addresses_recorded()
    run = run_tool("--country us")
    expect run.exit_code == 0 and run.gained == in_the_us
    expect Peers.lookups.all(lookup => lookup.countries == "us")
    for address in run.sent { expect not recorded.has(address) }
  })
}

test "of two runs at once with different countries, one is refused" {
  with_zips(() => {
    codes: List<Text> = ["fr", "us"]
    runs = simulate(
      only: [],
      () => tasks.map_index(2, i => run_command("in out{i} --country {codes[i]}")),
    )
    winner = runs.find_where(run => run.exit_code == 0) else panic("one of them finishes")
    expect runs[1 - winner].exit_code == 2 and read_file("out{1 - winner}") is none
    expect read_file("out{winner}")?.lines().get(2) == "75001,,{[paris, addison][winner]}"
    expect addresses_sent() == ["12 main st", "75001"]
  })
}

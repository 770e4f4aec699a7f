// These tests run the real main on a simulated machine, against a fake service.
import crc
import file_details
import json
import tasks
import server/scenarios {
  CommandResult, FakeResponse, PeerRequest, Peers, peer_address, read_file, run_command, write_file,
  becomes_true, set_disk_fault, start_command, wait,
}

with scenarios

// ## The fake service

data Lookup { address: Text, at: Moment, authorization: Text?, countries: Text?, key: Text? }

const no_match = FakeResponse { body: "[]" }

// `fields` is the JSON that follows the coordinates.
fn place_at(degrees: Int, fields: Str) -> FakeResponse {
  FakeResponse { body: "[\{\"lat\": \"{degrees}\", \"lon\": \"{degrees}\"{fields}}]" }
}

fn place(degrees: Int, rank: Int, name: Str) -> FakeResponse {
  place_at(degrees, ", \"place_rank\": {rank}, \"display_name\": {json.quote(name)}")
}

fn replies_with(statuses: [u16]) -> List<FakeResponse> {
  statuses.map(status => FakeResponse { status, body: "[]" })
}

// An entry with no address fits any address, and one with no country fits any search.
data Entry { address: Text? = none, country: Text? = none, response: FakeResponse }

fn Entry.fits(self, lookup: Lookup) -> Bool {
  if @address is some(address) and address != lookup.address { return false }
  country = @country else return true
  lookup.countries?.split(',').has(country) else true
}

// It first uses up the responses in `upcoming`. Then it gives the first entry of `atlas` that fits
// the lookup, or else no match.
shared type Service {
  lookups: List<Lookup> = [],
  upcoming: List<FakeResponse> = [],
  atlas: List<Entry> = [],
}

Service is Peers {
  fn respond(edit self, request: PeerRequest) -> FakeResponse {
    expect request.route == ["GET", "search"]
    lookup = Lookup {
      address: request.query.get("q") else panic("every lookup has an address"),
      at: request.at,
      authorization: request.header("authorization"),
      countries: request.query.get("countrycodes"),
      key: request.query.get("key"),
    }

    @lookups.push(lookup)
    if not @upcoming.is_empty() { return @upcoming.remove(0) }
    @atlas.first_where(entry => entry.fits(lookup))?.response else no_match
  }
}

with Peers = Service {}

fn addresses_sent() -> List<Text> { Peers.lookups.map(lookup => copy lookup.address) }

// ## Atlases

// House number N is at latitude N.
fn houses() -> List<Entry> {
  ["1 main st", "2 elm rd", "2 oak ave", "3 elm rd", "3 oak ln", "7 park row leeds"].map(
    address => {
      body = "[\{\"lat\": \"{address.cut(' ').0}\", \"lon\": \"-0.5\"}]"
      Entry { address, response: FakeResponse { body } }
    }
  )
}

// Whatever it's sent, it finds this place.
const one_place = FakeResponse { body: `[{"lat": "1.5", "lon": "-2"}]` }
const one_place_cells = "1.5000000,-2.0000000,"

fn everywhere() -> List<Entry> { [Entry { response: one_place }] }

// ## Running the tool

const input = "id,address\na,1 Main Street\nb,Atlantis\nc,\"1  MAIN ST.\"\nd,\ne,2 Elm Rd\n"

const full_output: Text = [
  "id,address,latitude,longitude,reason\r\n",
  "a,1 Main Street,1.0000000,-0.5000000,\r\n",
  "b,Atlantis,,,no_match\r\n",
  "c,1  MAIN ST.,1.0000000,-0.5000000,\r\n",
  "d,,,,empty_address\r\n",
  "e,2 Elm Rd,2.0000000,-0.5000000,\r\n",
].join("")

// Starts a machine whose file "in" has `input`. `url_ending` goes after the fake service's address.
fn with_tool(atlas: [Entry] = houses(), url_ending: Str = "", token: Str? = none, scene: fn()) {
  var variables: List<Text> = ["GEOCODER_URL={peer_address("geocoder")}{url_ending}"]
  if token is some(value) { variables.push("GEOCODER_TOKEN={value}") }
  with_variables(variables, () => {
    Peers.atlas = copy atlas
    scene()
  })
}

fn with_variables(variables: [Text], scene: fn()) {
  settings = variables.map(variable => variable[..])
  scenarios.run(main, autostart: false, settings: settings, files: [("in", input)], scene)
}

fn write_input(header: Str, rows: [Text]) {
  write_file("in", "{header}\n{rows.map(row => "{row}\n").join("")}")
}

// What one run sent, and the countries that all of its lookups had. `gained` is what each row of
// the output has after the input's cells.
data Run { exit_code: Int = 0, sent: List<Text> = [], countries: Text? = none, gained: List<Text> }

// The input's cells mustn't have commas.
fn run_tool(options: Str = "") -> Run {
  sent_before = Peers.lookups.size
  exit_code = run_command("in out {options}".trim()).exit_code
  lookups = Peers.lookups[sent_before..]
  countries = lookups.first()?.countries
  expect lookups.all(lookup => lookup.countries == countries)

  width = lines_of("in")[0].split(',').count()
  gained = lines_of("out")[1..].map(line => line.split(',').list()[width..].join(","))
  Run { exit_code, sent: addresses_sent()[sent_before..], countries, gained }
}

fn lines_of(name: Str) -> List<Text> {
  text = read_file(name) else panic("{name} has been written")
  text.lines().map(line => "{line}")
}

// The output's last column, which is empty for a row that has coordinates.
fn reasons() -> List<Text> {
  lines_of("out")[1..].map(line => "{line.cut_last(',').1 else line}")
}

// The addresses that have an answer in the checkpoint, found without the program's own reader. A
// power cut can tear a line's checksum and leave the rest, and then it was never recorded.
fn addresses_recorded() -> List<Text> {
  (read_file("geocode.checkpoint") else "").lines().filter_map(line => {
    (sum, some(payload)) = line.cut(' ') else return none
    if sum != Int(crc.crc32(0, payload)).hex(8) { return none }
    some(:answered(answered)) = json.try_decode<checkpoint.Event>(payload) else return none
    answered.address
  })
}

fn refusal(message: Str) -> CommandResult {
  CommandResult { exit_code: 2, stderr: "geocode: {message}\n" }
}

// ## One run

test "every row is written, and duplicates are looked up once" {
  with_tool(() => {
    report = "distinct addresses: 3, to look up: 3\nrows written: 5, with coordinates: 3\n"
    expect run_command("in out") == CommandResult { stderr: report }
    expect read_file("out") == full_output
    expect addresses_sent() == ["1 main st", "atlantis", "2 elm rd"]
  })
}

test "an address is looked up once, with or without full stops after its letters" {
  with_tool(() => {
    rows: List<Text> = [
      `"P.O. Box 12, Albany, N.Y."`,
      `"PO Box 12, Albany, NY"`,
      `"1600 Pennsylvania Ave. N.W., Washington, D.C."`,
      `"1600 Pennsylvania Ave NW, Washington, DC"`,
    ]
    write_input("address", rows)
    Peers.upcoming = [
      FakeResponse { body: `[{"lat": "42", "lon": "-73"}]` },
      FakeResponse { body: `[{"lat": "38", "lon": "-77"}]` },
    ]

    run = run_command("in out")
    expect addresses_sent() == ["po box 12 albany ny", "1600 pennsylvania ave nw washington dc"]
    expect run.exit_code == 0
    expect read_file("out")?.lines() == [
      "address,latitude,longitude,reason",
      "{rows[0]},42.0000000,-73.0000000,",
      "{rows[1]},42.0000000,-73.0000000,",
      "{rows[2]},38.0000000,-77.0000000,",
      "{rows[3]},38.0000000,-77.0000000,",
    ]
  })
}

test "lookups are spread out at the rate" {
  with_tool(() => {
    expect run_command("in out --rate 4").exit_code == 0
    for i in 1..3 {
      expect 250ms <= Peers.lookups[i].at - Peers.lookups[i - 1].at <= 300ms
    }
  })
}

test "the columns and the separator can be chosen" {
  with_tool(() => {
    write_input("Town;Street", ["Leeds;7 Park Row"])
    run = run_command("in out --separator semicolon --column street --column town")
    expect run.exit_code == 0 and addresses_sent() == ["7 park row leeds"]
    expect read_file("out")
      == "Town;Street;latitude;longitude;reason\r\nLeeds;7 Park Row;7.0000000;-0.5000000;\r\n"
  })
}

test "an output that's run as the input gets columns with new names" {
  with_tool(() => {
    write_input("id,address,latitude,longitude,reason", ["7,1 Main St,,,no_match"])
    Peers.upcoming = [one_place]
    header = "id,address,latitude,longitude,reason,latitude_2,longitude_2,reason_2"
    row = "7,1 Main St,,,no_match,1.5000000,-2.0000000,"

    first = run_command("in out")
    expect read_file("out") == "{header}\r\n{row}\r\n"
    expect first.exit_code == 0 and first.stderr.contains("latitude_2, longitude_2, reason_2")

    second = run_command("out again")
    expect read_file("again")
      == "{header},latitude_3,longitude_3,reason_3\r\n{row},1.5000000,-2.0000000,\r\n"
    expect second.exit_code == 0 and second.stderr.contains("latitude_3, longitude_3, reason_3")
    expect addresses_sent() == ["1 main st"]
  })
}

test "a token is sent if there is one" {
  with_tool(token: "placeholder", () => {
    expect run_command("in out").exit_code == 0
    expect Peers.lookups[0].authorization == "Bearer placeholder"
  })
}

test "a token for plain http to another machine is refused, with advice to use https" {
  with_variables(["GEOCODER_URL=http://geocoder.example", "GEOCODER_TOKEN=s3cret"], () => {
    expect run_command("in out")
      == refusal("GEOCODER_TOKEN can't be sent over plain http, so use an https GEOCODER_URL")
    expect addresses_sent().is_empty() and read_file("out") is none
  })
}

test "any mix of URL and token starts, or is refused by naming the setting to mend" {
  scheme = each("https", "http", "HTTP", "ws")
  (host, is_local) = each(
    ("geocoder.example", false),
    ("localhost.example", false),
    ("10.0.0.1", false),
    ("localhost", true),
    ("127.0.0.2", true),
    ("[::1]", true),
  )
  token = each("s3cret", "Bearer s3cret", " s3cret")
  url = "GEOCODER_URL={scheme}://{host}:8080/?key=s3cret"
  with_variables([url, "GEOCODER_TOKEN={token}"], () => {
    write_input("address", [])
    run = run_command("in out")
    needs_https = scheme != "https" and not is_local
    expect run.exit_code == if needs_https or token != "s3cret" { 2 } else { 0 }
    expect run.stderr.contains("https GEOCODER_URL") == needs_https
    expect run.stderr.contains("GEOCODER_TOKEN") == (run.exit_code == 2)
    expect not run.stderr.contains("s3cret") and not run.stderr.contains("web.")
  })
}

test "nothing is sent or written if the run can't start" {
  with_tool(() => {
    write_file("broken", "address\n1 Main St\n\"2 Elm\n")
    write_file("latin1", [0x61, 0xe9])
    expect run_command("missing out") == refusal("\"missing\": no such file or folder")
    expect run_command("broken out") == refusal("\"broken\": line 3: a quote isn't closed")
    expect run_command("latin1 out") == refusal("\"latin1\": it isn't UTF-8 text")
    expect run_command("in ./in") == refusal("the output would replace the input")
    expect run_command("in out --column street")
      == refusal("\"in\": there's no column named street (see --column and --separator)")
    expect run_command("in out --rate 0").exit_code == 2
    for level in ["house", "unknown"] {
      expect run_command("in out --at-least {level}").exit_code == 2
    }

    expect addresses_sent().is_empty() and read_file("out") is none and read_file("in") == input
  })
}

test "the service's URL is required" {
  with_variables([], () => {
    expect run_command("in out") == refusal("GEOCODER_URL isn't set")
  })
}

// ## A 400 that may be the key's fault

const key_advice = "the service took no address, so check GEOCODER_URL and the key"

test "addresses that were sent with a bad key are located once it's mended" {
  with_tool(() => {
    write_input("address", ["1 Main St", "2 Oak Ave", "3 Elm Rd"])
    Peers.upcoming = replies_with([400, 400, 400])
    first = run_command("in out")
    expect reasons() == ["pending", "pending", "pending"] and addresses_sent().size == 3
    expect first.exit_code == 1 and first.stderr.contains(key_advice)

    expect run_command("in out").exit_code == 0
    expect reasons() == ["", "", ""] and addresses_sent().size == 6
  })
}

test "once the service takes an address, a 400 or 422 before or after it is final" {
  with_tool(() => {
    write_input("address", ["1 Main St", "2 Oak Ave", "3 Elm Rd", "4 Ash Ln"])
    Peers.upcoming = [FakeResponse { status: 400, headers: [("retry-after", "2")] }]
      + replies_with([422, 200, 400])
    for _ in 0..2 {
      run = run_command("in out")
      expect run.exit_code == 0 and not run.stderr.contains(key_advice)
      expect reasons() == ["rejected", "rejected", "no_match", "rejected"]
      expect addresses_sent().size == 4
    }

    expect Peers.lookups[1].at - Peers.lookups[0].at >= 2s
  })
}

test "ten bad addresses at the top of a sheet are rejected by the second run" {
  with_tool(() => {
    addresses = List.filled_by(12, i => "{i + 1} main st")
    write_input("address", addresses)
    Peers.upcoming = replies_with([400; 10])
    first = run_command("in out")
    expect reasons() == List<Text>.filled(12, "pending") and addresses_sent() == addresses[..10]
    expect first.exit_code == 1 and first.stderr.contains(key_advice)

    Peers.upcoming =
      List.filled(2, FakeResponse { body: `[{"lat": "1", "lon": "2"}]` }) + replies_with([400; 10])
    for _ in 0..2 {
      expect run_command("in out").exit_code == 0
      expect reasons() == List<Text>.filled(10, "rejected") + ["", ""]
      expect addresses_sent()[10..] == addresses[10..] + addresses[..10]
    }
  })
}

test "the key is suspected even if a refusal then ends the run, but only after a 400 or 422" {
  status: u16 = each(400, 414, 422)
  with_tool(() => {
    Peers.upcoming = replies_with([status, 401])
    run = run_command("in out")
    expect run.exit_code == 1 and run.stderr.contains("status 401")
    expect run.stderr.contains(key_advice) == (status != 414)
  })
}

test "an address that got a 400 goes last even if its run is killed" {
  with_tool(() => {
    Peers.upcoming = replies_with([400])
    first = start_command("in out")
    wait(1500ms)
    first.signal(:kill)
    _ = first.wait_for_exit(1s)

    expect run_command("in out").exit_code == 0 and read_file("out") == full_output
    expect addresses_sent() == ["1 main st", "atlantis", "2 elm rd", "1 main st"]
  })
}

test "whatever fails in a run with a bad key, the next one locates every address" {
  with_tool(() => {
    Peers.upcoming = replies_with([400; 100])
    _ = simulate(() => run_command("in out"))
    expect not Peers.upcoming.is_empty()

    Peers.upcoming = []
    expect run_command("in out").exit_code == 0 and read_file("out") == full_output
  })
}

const checkpoint_with_rejection: Text = [
  "geocode checkpoint 1",
  `4ebd6298 {"event":"answered","address":"1 main st","answer":{"found":{"latitude":1.5000000,"longitude":-2.0000000}}}`,
  `87fa3fb7 {"event":"answered","address":"2 oak ave","answer":"rejected"}`,
  "",
].join("\n")

test "a 414 and an old rejection are final, but neither they nor old coordinates make a 400 so" {
  with_tool(() => {
    write_file("geocode.checkpoint", checkpoint_with_rejection)
    write_input("address", ["1 Main St", "2 Oak Ave", "3 Elm Rd", "4 Ash Ln"])
    Peers.upcoming = replies_with([414, 400, 400])
    for _ in 0..2 {
      run = run_command("in out")
      expect reasons() == ["", "rejected", "rejected", "pending"] and run.exit_code == 1
    }

    expect addresses_sent() == ["3 elm rd", "4 ash ln", "4 ash ln"]
  })
}

// ## Details and fallbacks

const town_header = "street,city,zip"
const town_columns = "--column street --column city"

const town_rows: List<Text> = [
  "12 Main St,Springfield,62701",
  "99 Oak Ave,Springfield,62701",
  "5 Lost Rd,Springfield,62701",
  "6 Lost Rd,Atlantis,62701",
  ",Springfield,",
  "8 Lost Rd,Atlantis,",
  ",,",
]

fn with_town(scene: fn()) {
  atlas = [
    Entry { address: "12 main st springfield", response: place(1, 30, "12, Main Street") },
    Entry { address: "99 oak ave springfield", response: place(2, 26, "Oak Avenue") },
    Entry { address: "springfield", response: place(3, 16, "Springfield") },
    Entry { address: "62701", response: place(4, 21, "IL 62701") },
    Entry { address: "99 oak ave", response: place(5, 28, "Oak House") },
  ]
  with_tool(atlas, () => {
    write_input(town_header, town_rows)
    scene()
  })
}

fn run_town(options: Str = "") -> Run { run_tool("{town_columns} {options}") }

const town_details: List<Text> = [
  `1.0000000,1.0000000,,building,"12, Main Street",0`,
  "2.0000000,2.0000000,,street,Oak Avenue,0",
  ",,no_match,,,",
  ",,no_match,,,",
  "3.0000000,3.0000000,,locality,Springfield,0",
  ",,no_match,,,",
  ",,empty_address,,,",
]

const by_city = "3.0000000,3.0000000,,locality,Springfield,1"
const by_zip = "4.0000000,4.0000000,,locality,IL 62701,2"

// The lines of `town_details`, except for these rows, which are numbered from 1.
fn town_details_but(changes: [(Size, Str)]) -> List<Text> {
  var lines = town_details
  for (row, line) in changes { lines[row - 1] = line }
  lines
}

test "a run without details keeps them for a later one" {
  with_town(() => {
    first = run_town()
    expect first.sent.size == 6 and first.gained[0] == "1.0000000,1.0000000,"
    expect lines_of("out")[0] == "street,city,zip,latitude,longitude,reason"

    expect run_town("--details") == Run { gained: town_details }
    expect lines_of("out")[0]
      == "street,city,zip,latitude,longitude,reason,precision,matched,fallback"
  })
}

test "a rank gives the precision, and a bad one or none is unknown" {
  ranks = ["28", `"30"`, "27", "25", "13", "12", "0", "31", "-1", "26.5", "null"]
  levels = ["building", "building", "street", "locality", "locality", "region", "region"]
  with_town(() => {
    write_input(town_header, List.filled_by(12, i => "{i} Elm St,,"))
    Peers.upcoming = ranks.map(rank => place_at(1, ", \"place_rank\": {rank}")) + [place_at(1, "")]
    expect run_town("--details").gained
      == (levels[..] + ["unknown"; 5]).map(level => "1.0000000,1.0000000,,{level},,0")
  })
}

test "a name is written so that a spreadsheet reads it as text, by this run or a later one" {
  awkward = "The \"Oaks\",\nSpringfield"
  with_tool(() => {
    Peers.upcoming = [
      place(1, 30, "=1+1"),
      place_at(1, `, "display_name": 7`),
      place(1, 30, awkward),
    ]
    for output in ["first", "second"] {
      expect run_command("in {output} --details").exit_code == 0 and addresses_sent().size == 3
      table = csv.rows(read_file(output) else "", ',')
      expect table.map(cells => copy cells[6]) == ["matched", "'=1+1", "", "'=1+1", "", awkward]
    }
  })
}

// The program wrote this before it kept ranks and names.
const checkpoint_without_details: Text = [
  "geocode checkpoint 1",
  `6d5773ed {"event":"answered","address":"12 main st springfield","answer":{"found":{"latitude":1.0000000,"longitude":1.0000000}}}`,
  "",
].join("\n")

test "a place from an old checkpoint is unknown, and isn't sent again" {
  with_town(() => {
    write_file("geocode.checkpoint", checkpoint_without_details)
    write_input(town_header, town_rows[..1])
    expect run_town("--details") == Run { gained: ["1.0000000,1.0000000,,unknown,,0"] }
    expect run_town("--at-least region") == Run { gained: [",,too_coarse,unknown,,0"] }
    expect run_town("--at-least region --fallback city+zip --fallback zip")
      == Run { sent: ["springfield 62701", "62701"], gained: [by_zip] }
  })
}

test "rows with no match fall back, and send only what's new" {
  with_town(() => {
    options = "--fallback city --fallback zip"
    gained = town_details_but([(3, by_city), (4, by_zip)])
    _ = run_town()
    expect run_town(options) == Run { sent: ["atlantis", "62701"], gained }

    afresh = run_town("{options} --checkpoint new")
    expect afresh.sent.size == 8 and afresh == Run { sent: afresh.sent, gained }
  })
}

test "a place that's too coarse sends its row on, and is shown if there's none better" {
  with_town(() => {
    _ = run_town()
    _ = run_town("--fallback city --fallback zip")
    coarse_main = ",,too_coarse,locality,Springfield,0"
    expect run_town("--fallback city --fallback zip --at-least street") == Run {
      gained: town_details_but([
        (3, ",,too_coarse,locality,Springfield,1"),
        (4, ",,too_coarse,locality,IL 62701,2"),
        (5, coarse_main),
      ]),
    }

    expect run_town("--at-least building --fallback street") == Run {
      sent: ["99 oak ave", "5 lost rd", "6 lost rd", "8 lost rd"],
      gained: town_details_but([
        (2, "5.0000000,5.0000000,,building,Oak House,1"),
        (5, coarse_main),
      ]),
    }
  })
}

test "a 400 that isn't final leaves its row pending, though its fallback has a place" {
  with_town(() => {
    write_input(town_header, [",Springfield,"])
    expect run_town().sent == ["springfield"]

    write_input(town_header, [town_rows[2]])
    Peers.upcoming = replies_with([400])
    expect run_town("--fallback city")
      == Run { exit_code: 1, sent: ["5 lost rd springfield"], gained: [",,pending,,,"] }

    write_input(town_header, [town_rows[2], town_rows[0]])
    Peers.upcoming = [place(1, 30, "12, Main Street"), FakeResponse { status: 400 }]
    expect run_town("--fallback city") == Run {
      sent: ["12 main st springfield", "5 lost rd springfield"],
      gained: [by_city, town_details[0]],
    }
  })
}

test "a fallback keeps to a wait, and goes before addresses that have failed" {
  with_town(() => {
    bad_rows = List.filled_by(10, i => "{i + 1} Bad St,,")
    write_input(town_header, bad_rows)
    Peers.upcoming = replies_with([400; 10])
    first = run_town()
    expect first.gained == List<Text>.filled(10, ",,pending")

    write_input(town_header, bad_rows + [town_rows[2]])
    Peers.upcoming = [
      FakeResponse { ..no_match, headers: [("retry-after", "2")] },
      place(3, 16, "Springfield"),
    ] + replies_with([400; 10])
    expect run_town("--fallback city") == Run {
      sent: ["5 lost rd springfield", "springfield"] + first.sent,
      gained: List<Text>.filled(10, ",,rejected,,,") + [by_city],
    }

    expect Peers.lookups[11].at - Peers.lookups[10].at >= 2s
  })
}

test "a fallback can have a new column's name, and isn't looked up for a long row" {
  with_town(() => {
    write_input("address,Matched", [",Springfield", "Atlantis,Oak,x"])
    expect run_command("in out --fallback town")
      == refusal("\"in\": there's no column named town (see --fallback)")
    expect run_command("in out --at-least house").exit_code == 2
    expect addresses_sent().is_empty() and read_file("out") is none

    run = run_command("in out --fallback matched")
    expect run.exit_code == 0 and run.stderr.contains("precision_2, matched_2, fallback_2")
    expect addresses_sent() == ["springfield"]
    expect read_file("out")?.lines() == [
      "address,Matched,latitude_2,longitude_2,reason_2,precision_2,matched_2,fallback_2",
      ",Springfield,{by_city}",
      "Atlantis,Oak,,,extra_cells,,,,x",
    ]

    expect run_command("in out").exit_code == 0
    expect lines_of("out")[0] == "address,Matched,latitude,longitude,reason"
  })
}

test "whatever fails in a run with fallbacks, the next one finishes and resends no answer" {
  with_town(() => {
    options = "--fallback city --fallback zip"
    _ = simulate(() => run_command("in out {town_columns} {options}"))
    recorded = addresses_recorded()

    run = run_town(options)
    expect run.exit_code == 0 and run.gained == town_details_but([(3, by_city), (4, by_zip)])
    for address in run.sent { expect not recorded.has(address) }
  })
}

// ## Cells that aren't addresses

test "a placeholder is an empty address, and other words aren't" {
  with_tool(everywhere(), () => {
    empty: List<Text> = ["#N/A", " null ", "n / a", "#REF!", "#div/0!"]
    places: List<Text> = ["NA", "None", "1 Null Rd"]
    write_input("address", empty + places)
    expect run_command("in out").exit_code == 0
    expect addresses_sent() == ["na", "none", "1 null rd"]
    expect csv.rows(read_file("out") else "", ',')[1..].map(cells => cells.join(","))
      == empty.map(cell => "{cell},,,empty_address")
        + places.map(cell => "{cell},{one_place_cells}")
  })
}

test "a placeholder is left out of an address of several columns, and of a fallback" {
  with_tool(everywhere(), () => {
    write_input("street,city,zip", [
      "12 Main St,NULL,75001",
      "12 Main St,,75001",
      "#N/A,#N/A,10001",
      "NULL,N/A,#VALUE!",
    ])
    expect run_tool("--column street --column city --fallback zip") == Run {
      sent: ["12 main st", "10001"],
      gained: [0, 0, 1].map(n => "{one_place_cells},unknown,,{n}") + [",,empty_address,,,"],
    }
  })
}

test "an address that's taken for coordinates is skipped, and other numbers are looked up" {
  with_tool(everywhere(), () => {
    write_input("address,zip", [
      `"40.7,-74.0",`,
      "(33 . 86; -151 . 2),",
      `"40.7,74.0",10001`,
      ",01.310-100",
      "Km 1.5 Ruta 2.3,",
    ])
    run = run_command("in out --fallback zip")
    expect addresses_sent() == ["10001", "01 310-100", "km 1 5 ruta 2 3"] and run.exit_code == 0
    expect lines_of("out")[1..] == [
      `"40.7,-74.0",,,,not_an_address,,,`,
      "(33 . 86; -151 . 2),,,,not_an_address,,,",
      "\"40.7,74.0\",10001,{one_place_cells},unknown,,1",
      ",01.310-100,{one_place_cells},unknown,,1",
      "Km 1.5 Ruta 2.3,,{one_place_cells},unknown,,0",
    ]
  })
}

const checkpoint_with_non_addresses: Text = [
  "geocode checkpoint 1",
  `1a392548 {"event":"answered","address":"n a","answer":{"found":{"latitude":1.5000000,"longitude":-2.0000000}}}`,
  `2f2baf03 {"event":"answered","address":"40 7 74 0","answer":{"found":{"latitude":1.5000000,"longitude":-2.0000000}}}`,
  `4ebd6298 {"event":"answered","address":"1 main st","answer":{"found":{"latitude":1.5000000,"longitude":-2.0000000}}}`,
  "",
].join("\n")

test "an old checkpoint gives no place to a placeholder or to coordinates" {
  with_tool(everywhere(), () => {
    write_file("geocode.checkpoint", checkpoint_with_non_addresses)
    write_input("address", ["#N/A", `"40.7,-74.0"`, "1 Main St"])
    expect run_command("in out").exit_code == 0 and addresses_sent().is_empty()
    expect reasons() == ["empty_address", "not_an_address", ""]
  })
}

// ## Countries

const zip_rows: List<Text> = ["12 Main Street,75001", "75001,", "12 MAIN ST.,"]

fn with_zips(url_ending: Str = "", token: Str? = none, scene: fn()) {
  atlas = [
    Entry { address: "75001", country: "fr", response: place(1, 21, "Paris") },
    Entry { address: "75001", country: "us", response: place(2, 21, "Addison") },
    Entry { address: "12 main st", country: "ca", response: place(3, 30, "Main Street") },
  ]
  with_tool(atlas, url_ending, token, () => {
    write_input("address,zip", zip_rows)
    scene()
  })
}

const both_addresses: List<Text> = ["12 main st", "75001"]

const paris = "1.0000000,1.0000000,"
const addison = "2.0000000,2.0000000,"
const main_street = "3.0000000,3.0000000,"
const in_the_us: List<Text> = [",,no_match", addison, ",,no_match"]

test "with no --country, the whole world is searched" {
  with_zips(() => {
    expect run_tool() == Run { sent: both_addresses, gained: [main_street, paris, main_street] }
  })
}

test "--country limits each lookup, with or without a token, and its answers are kept" {
  with_zips(token: each<Str?>(none, "placeholder"), () => {
    expect run_tool("--country US")
      == Run { sent: both_addresses, countries: "us", gained: in_the_us }
    expect lines_of("out")[0] == "address,zip,latitude,longitude,reason"

    first = read_file("out")
    expect run_tool("--country US") == Run { gained: in_the_us } and read_file("out") == first
  })
}

test "several countries are one parameter, whatever their case, order or repeats" {
  with_zips(() => {
    gained: List<Text> = [main_street, addison, main_street]
    expect run_tool("--country us --country CA --country Us")
      == Run { sent: both_addresses, countries: "ca,us", gained }
    expect run_tool("--country ca --country US") == Run { gained }
  })
}

test "a fallback and a retry have the countries too" {
  with_zips(() => {
    write_input("address,zip", zip_rows[..1])
    Peers.upcoming = [no_match, FakeResponse { status: 429, headers: [("retry-after", "1")] }]
    expect run_tool("--country us --fallback zip") == Run {
      sent: ["12 main st", "75001", "75001"],
      countries: "us",
      gained: ["{addison},locality,Addison,1"],
    }

    expect Peers.lookups[2].at - Peers.lookups[1].at >= 1s
  })
}

test "a bad code is refused before anything is sent or written" {
  with_zips(() => {
    names = io.list_names(".")
    for code in ["usa", "u", "u1", "us,ca", "üs", ""] {
      shown: Text = if code is "usa" | "u" | "u1" { code } else { "\"{code}\"" }
      expect run_command("in out --country '{code}'")
        == refusal("--country takes a two-letter code such as us, and not {shown}")
    }

    expect run_command("in out --country us --country UK")
      == refusal("the code for the United Kingdom is gb, so use --country gb")
    expect addresses_sent().is_empty() and io.list_names(".") == names
  })
}

test "no other code is checked against a list" {
  with_zips(() => {
    expect run_tool("--country zz")
      == Run { sent: both_addresses, countries: "zz", gained: List<Text>.filled(3, ",,no_match") }
  })
}

test "the URL's other parameters are kept, even if they look like countrycodes" {
  more = each("", "&x=countrycodes", "&my_countrycodes=fr", "&x=a%26countrycodes%3Dfr")
  with_zips("?key=abc{more}", () => {
    expect run_tool("--country us")
      == Run { sent: both_addresses, countries: "us", gained: in_the_us }
    expect Peers.lookups.all(lookup => lookup.key == "abc")
  })
}

test "--country is refused if the URL has countrycodes" {
  query = each(
    "?countrycodes=us",
    "/v1?key=s3cret&countrycodes=fr",
    "?countrycodes=",
    "?countrycodes&key=s3cret",
    "?%63ountrycodes=fr",
    "?key=a?b&countrycodes=fr",
  )
  with_zips(query, () => {
    names = io.list_names(".")
    expect run_command("in out --country us")
      == refusal("GEOCODER_URL has countrycodes, so take that out and use --country")
    expect addresses_sent().is_empty() and io.list_names(".") == names
  })
}

test "so is a run without --country, and its message doesn't show the key" {
  with_zips("?key=s3cret&countrycodes=fr", () => {
    names = io.list_names(".")
    run = run_command("in out")
    expect run.exit_code == 2 and addresses_sent().is_empty() and io.list_names(".") == names
    expect run.stderr.contains("--country") and not run.stderr.contains("s3cret")
  })
}

test "the run works once the country has moved from the URL to --country" {
  with_zips("?key=s3cret", () => {
    expect run_tool("--country fr")
      == Run { sent: both_addresses, countries: "fr", gained: [",,no_match", paris, ",,no_match"] }
  })
}

table Param | text: Str {
  key       | "key=abc"
  france    | "countrycodes=fr"
  encoded   | "country%63odes=fr"
  no_value  | "countrycodes"
  lookalike | "x=countrycodes"
  nothing   | ""
}

test "whatever the URL has, an answer is recorded with the countries that the service was sent" (
  params: [Param; 2],
  scope: Scope,
) {
  with_zips("?{params.map(param => param.text).join("&")}", () => {
    run = run_command("in out{scope.options}")
    expect (run.exit_code, Peers.lookups.size) is (0, 2) | (2, 0)

    saved = checkpoint.open("geocode.checkpoint")
    recorded = saved.progress.countries
    for lookup in Peers.lookups { expect lookup.countries == recorded.get(lookup.address) }
  })
}

test "--help lists --country" {
  with_tool(() => {
    expect run_command("--help").stdout.contains("--country CODE")
  })
}

// ## Changing the countries

fn countries_refusal(address: Str, searched: Str) -> CommandResult {
  advice = "Search the same countries, or use another --checkpoint"
  refusal("\"{address}\" was looked up {searched}. {advice}")
}

const checkpoint_with_countries: Text = [
  "geocode checkpoint 1",
  `5dde71da {"event":"answered","address":"2 elm rd","answer":"no_match","countries":"ca,us"}`,
  "",
].join("\n")

test "a run that needs an answer from other countries is refused before any lookup" {
  with_tool(() => {
    write_file("geocode.checkpoint", checkpoint_with_countries)
    expect run_command("in out") == countries_refusal("2 elm rd", "only in ca,us")
    expect addresses_sent().is_empty() and read_file("out") is none
    expect read_file("geocode.checkpoint") == checkpoint_with_countries

    expect run_command("in out --checkpoint other").exit_code == 0
    expect read_file("out") == full_output
  })
}

test "Paris is never shown for a search of the US, and the address isn't sent again either" {
  (first, searched) = each(
    ("", "without --country"),
    ("--country fr", "only in fr"),
    ("--country us --country fr", "only in fr,us"),
  )
  with_zips(() => {
    write_input("address,zip", ["75001,"])
    expect run_tool(first).gained == [paris]

    expect run_command("in again --country us") == countries_refusal("75001", searched)
    expect addresses_sent() == ["75001"] and read_file("again") is none

    expect run_tool(first) == Run { gained: [paris] }
    expect run_tool("--country us --checkpoint us")
      == Run { sent: ["75001"], countries: "us", gained: [addison] }
  })
}

test "nor is no match in the US shown for a wider search" {
  with_zips(() => {
    _ = run_tool("--country us")
    output = read_file("out")
    expect run_command(each("in out", "in out --country us --country ca"))
      == countries_refusal("12 main st", "only in us")
    expect addresses_sent().size == 2 and read_file("out") == output
  })
}

test "an answer from an earlier version is one from a run without --country" {
  with_tool(() => {
    write_file("geocode.checkpoint", checkpoint_with_rejection)
    expect run_command("in out --country us") == countries_refusal("1 main st", "without --country")
    expect run_command("in out").exit_code == 0 and addresses_sent() == ["atlantis", "2 elm rd"]
  })
}

test "a 400 that becomes final is kept with the run's countries" {
  with_zips(() => {
    Peers.upcoming = replies_with([400])
    gained: List<Text> = [",,rejected", addison, ",,rejected"]
    expect run_tool("--country us") == Run { sent: both_addresses, countries: "us", gained }
    expect run_tool("--country us") == Run { gained }
  })
}

test "sheets can share a checkpoint with different countries, until they share an address" {
  with_zips(() => {
    write_input("address,zip", ["75001,"])
    expect run_tool("--country fr").gained == [paris]

    // The zip might be needed, until the main address has a place that's good enough.
    write_input("address,zip", zip_rows[..1])
    refused = countries_refusal("75001", "only in fr")
    expect run_command("in out --country ca --fallback zip") == refused
    expect run_tool("--country ca")
      == Run { sent: ["12 main st"], countries: "ca", gained: [main_street] }
    expect run_tool("--country ca --fallback zip")
      == Run { gained: ["{main_street},building,Main Street,0"] }
  })
}

test "whatever fails in a run with --country, no recorded answer loses its countries" {
  with_zips(() => {
    _ = simulate(() => run_command("in out --country us"))
    if not addresses_recorded().is_empty() { expect run_command("in other").exit_code == 2 }

    // `simulate` may cut the power after that command, and undo a line whose sync had failed.
    recorded = addresses_recorded()
    run = run_tool("--country us")
    expect run.exit_code == 0 and run.gained == in_the_us
    expect Peers.lookups.all(lookup => lookup.countries == "us")
    for address in run.sent { expect not recorded.has(address) }
  })
}

test "of two runs at once with different countries, one is refused" {
  with_zips(() => {
    codes: List<Text> = ["fr", "us"]
    runs = simulate(
      only: [],
      () => tasks.map_index(2, i => run_command("in out{i} --country {codes[i]}")),
    )
    winner = runs.find_where(run => run.exit_code == 0) else panic("one of them finishes")
    expect runs[1 - winner].exit_code == 2 and read_file("out{1 - winner}") is none
    expect read_file("out{winner}")?.lines().get(2) == "75001,,{[paris, addison][winner]}"
    expect addresses_sent() == ["12 main st", "75001"]
  })
}

// ## A model of the fallbacks and countries

// Each cell is one of these, and the service always treats it the same way. `exactness` is 0 for a
// place with no rank, and 4 for a building. There are too few for a run to give up.
table Word | status: Int | exactness: Int? {
  blank    | 0           | none
  null     | 0           | none
  point    | 0           | none
  house    | 200         | 4
  mews     | 200         | 3
  town     | 200         | 2
  state    | 200         | 1
  vague    | 200         | 0
  nowhere  | 200         | none
  long     | 414         | none
  bad      | 400         | none
  down     | 500         | none
}

const precisions: List<Text> = ["unknown", "region", "locality", "street", "building"]

fn Word.cell(self) -> Text {
  match self {
    :blank => ""
    :point => "40.7 -74.0"
    else => @name.upper_ascii()
  }
}

fn Word.response(self) -> FakeResponse {
  exactness = @exactness else return FakeResponse { status: @status, body: "[]" }
  place(exactness, [99, 12, 13, 26, 28][exactness], @name)
}

type Column = Int where 0 <= it <= 2
type Exactness = Int where 0 <= it <= 4  // 0 stands for no --at-least.

// What a run says about countries, and what the service should then be sent.
table Scope | options: Str                 | codes: Str? {
  anywhere  | ""                           | none
  us        | " --country us"              | "us"
  both      | " --country US --country ca" | "ca,us"
}

// One run's options. The fallbacks are the columns after the main one, going round to the first.
data Asked { main: Column, fallback_count: Column, at_least: Exactness, scope: Scope }

fn Asked.columns(self) -> List<Int> { List.filled_by(@fallback_count + 1, i => (@main + i) % 3) }

fn Asked.command(self) -> Text {
  var command = "in out --details --column c{@main}{@scope.options}"
  for column in @columns()[1..] { command.add(" --fallback c{column}") }
  if @at_least > 0 { command.add(" --at-least {precisions[@at_least]}") }
  command
}

// Returns a row's new cells, and the address that it's waiting for, if any.
fn Asked.walk(self, row: [Word; 3], answered: [Word]) -> (Text, Word?) {
  var too_coarse: Text? = none, reason: Text? = none
  for fallback, column in @columns() {
    word = row[column]
    if word is :blank | :null | :point { continue }
    if not answered.has(word) { return (",,pending,,,", word) }

    if word.exactness is some(n) {
      details = "{precisions[n]},{word.name},{fallback}"
      if n >= @at_least { return ("{n}.0000000,{n}.0000000,,{details}", none) }
      if too_coarse is none { too_coarse = ",,too_coarse,{details}" }
    } else if reason is none {
      reason = if word is :nowhere { "no_match" } else { "rejected" }
    }
  }

  has_point = @columns().any(column => row[column] is :point)
  all_skipped = if has_point { "not_an_address" } else { "empty_address" }
  (too_coarse else ",,{reason else all_skipped},,,", none)
}

fn Asked.waiting(self, rows: [[Word; 3]], answered: [Word], tried: [Word]) -> List<Word> {
  rows.filter_map(row => @walk(row, answered).1).filter(word => not tried.has(word))
}

// Whether the row might come to one of the `foreign` words, which other countries' searches
// answered.
fn Asked.might_reach(self, row: [Word; 3], foreign: [Word], answered: [Word]) -> Bool {
  words = @columns().map(column => row[column])
  end = words.find_where(word => answered.has(word) and (word.exactness else -1) >= @at_least)
  words.first_items((end else 2) + 1).any(word => foreign.has(word))
}

fn check_runs(rows: [[Word; 3]], runs: [Asked]) {
  lines = rows.map(row => row.map(word => word.cell()).join(","))
  atlas = Word.all.map(word => Entry { address: word.name, response: word.response() })
  with_tool(atlas, () => {
    write_input("c0,c1,c2", lines)

    var answered = List<Word>(), failed = List<Word>(), scopes = Map<Word, Scope>()
    for asked in runs {
      Peers.lookups = []
      last_output = read_file("out")
      run = run_command(asked.command())

      foreign = answered.filter(word => scopes[word] != asked.scope)
      if rows.any(row => asked.might_reach(row, foreign, answered)) {
        expect run.exit_code == 2
          and addresses_sent().is_empty()
          and read_file("out") == last_output
        continue
      }

      expect Peers.lookups.all(lookup => lookup.countries == asked.scope.codes)
      var tried = List<Word>()
      for tries in addresses_sent().chunks_by(address => copy address) {
        word = Word.from_name(tries[0]) else panic("only words are sent")
        waiting = asked.waiting(rows, answered, tried)
        expect waiting.has(word) and tries.size == if word is :down { 5 } else { 1 }
        expect not failed.has(word) or waiting.all(other => failed.has(other))

        tried.push(word)
        if word.status is 200 | 414 { answered.push(word) }
        if tried.has(:bad) and tried.any(other => other.status == 200) { answered.push(:bad) }
      }

      for word in tried.filter(word => answered.has(word)) { scopes[word] = asked.scope }
      failed.append(tried.filter(word => not answered.has(word)))
      expect asked.waiting(rows, answered, tried).is_empty()
      expect run.exit_code == if asked.waiting(rows, answered, []).is_empty() { 0 } else { 1 }
      expect lines_of("out")[1..]
        == List.filled_by(rows.size, i => "{lines[i]},{asked.walk(rows[i], answered).0}")
    }
  })
}

test "however the options change between runs, the requests and the rows follow the rules" (
  rows: [[Word; 3]; 4],
  runs: [Asked; 3],
) {
  set_time_limit(120s)

  // A change of countries often gets a run refused, so that has a test of its own.
  check_runs(rows, runs.map(asked => Asked { ..asked, scope: runs[0].scope }))
}

test "and so they do if the countries change too" (rows: [[Word; 3]; 2], runs: [Asked; 4]) {
  set_time_limit(120s)
  check_runs(rows, runs)
}

// ## A Retry-After that isn't standard

fn reply_with_waits(status: u16, values: [Text]) -> FakeResponse {
  date: List<(Text, Text)> = [("date", "Thu, 07 Jan 2027 12:00:00 GMT")]
  FakeResponse { ..no_match, status, headers: date + values.map(value => ("retry-after", value)) }
}

// In whole seconds.
fn first_gap() -> Int { (Peers.lookups[1].at - Peers.lookups[0].at).seconds() }

test "a date in UTC, with an offset or in ISO form is obeyed" {
  until: Text = each(
    "Thu, 07 Jan 2027 12:00:05 UTC",
    "Thu, 07 Jan 2027 12:00:05 -0000",
    "Thu, 07 Jan 2027 13:00:05 +0100",
    "2027-01-07T12:00:05Z",
    "2027-01-07T07:00:05-05:00",
  )
  with_tool(() => {
    Peers.upcoming = [reply_with_waits(429, [until])]
    run = run_command("in out")
    expect first_gap() == 5 and not run.stderr.contains("Retry-After")
    expect run.exit_code == 0 and read_file("out") == full_output
  })
}

test "a 429 or 503 whose wait can't be read holds up this run or the next for a minute" {
  reply = each(reply_with_waits(429, ["5 seconds"]), reply_with_waits(503, ["soon"]))
  is_killed = each(false, true)
  with_tool(() => {
    Peers.upcoming = [reply]
    first = start_command("in out")
    wait(20s)
    if is_killed { first.signal(:kill) }
    _ = first.wait_for_exit(2m)

    expect run_command("in out").exit_code == 0 and read_file("out") == full_output
    expect first_gap() == if is_killed { 61 } else { 60 }  // A run begins with one gap of its own.
    expect first.stderr().contains("Retry-After can't be read")
  })
}

test "such a value is ignored beside one that can be read, or on another reply" {
  (reply, gap) = each((reply_with_waits(429, ["soon", "3"]), 3), (reply_with_waits(200, ["-1"]), 0))
  with_tool(() => {
    Peers.upcoming = [reply]
    run = run_command("in out --rate 10")
    expect run.exit_code == 0 and first_gap() == gap and not run.stderr.contains("Retry-After")
  })
}

// ## Where the output goes

test "an output that's a folder, or has none, is refused before anything is sent or created" {
  output = each("nope/out.csv", "sites", "in/out.csv")
  with_tool(() => {
    io.make_folders("sites")
    names = io.list_names(".")
    run = run_command("in {output}")
    expect run.exit_code == 2 and run.stderr.contains(output)
    expect addresses_sent().is_empty() and io.list_names(".") == names
  })
}

test "whatever the output leads to, it's either saved or refused at the start" {
  link_count = each(0..=2)
  (target, can_be_saved) = each<(Path, Bool)>(
    ("new", true),
    ("earlier", true),
    ("sites/new", true),
    ("sites/../new", true),
    ("to_sites/new", true),
    ("sites", false),
    ("sites/", false),
    (".", false),
    ("nope/", false),
    ("nope/new", false),
    ("nope/../new", false),
    ("sites/nope/deeper/new", false),
    ("to_nope/new", false),
    ("earlier/", false),
    ("earlier/new", false),
  )
  with_tool(() => {
    io.make_folders("sites")
    write_file("earlier", "")
    file_details.make_symlink("sites", "to_sites")
    file_details.make_symlink("nope", "to_nope")
    file_details.make_symlink(target, "link1")
    file_details.make_symlink("link1", "link2")
    output: Text = if link_count == 0 { target.display() } else { "link{link_count}" }

    names = io.list_names(".")
    run = run_command("in {output}")
    if can_be_saved {
      expect run.exit_code == 0 and io.read_text(target) == full_output
    } else {
      expect run.exit_code == 2 and run.stderr.contains("\"{output}\"")
      expect addresses_sent().is_empty() and io.list_names(".") == names
    }
  })
}

test "an earlier output is left as it was by a run that's killed" {
  with_tool(() => {
    write_file("out", "earlier")
    run = start_command("in out")
    wait(1500ms)
    run.signal(:kill)
    _ = run.wait_for_exit(1s)
    expect addresses_sent().size == 1 and read_file("out") == "earlier"
  })
}

// ## The order of writes

// Whether this address's answer has been written, and a sync has succeeded since.
fn is_checkpointed(address: Str) -> Bool {
  record = "\"answered\",\"address\":\"{address}\""
  write =
    FileControl.append.calls.first_where(call => call.args.data.contains(record)) else return false
  Disk.sync_yielding.calls.any(
    sync => sync.start_index > write.start_index and sync.result is some(:done)
  )
}

test "each answer is checkpointed before its row is written" {
  (address, row) =
    each(("1 main st", "a,1 Main"), ("atlantis", "b,Atlantis"), ("2 elm rd", "e,2 Elm"))
  with_tool(() => {
    expect run_command("in out").exit_code == 0
    expect Disk.write_at.calls.count(write => write.args.data.contains(row)) == 1
    expect before Disk.write_at(_, _, data) { not data.contains(row) or is_checkpointed(address) }
  })
}

test "each answer is checkpointed before the next lookup" {
  with_tool(() => {
    expect run_command("in out").exit_code == 0 and Peers.respond.calls.size == 3
    expect before Peers.respond(_) {
      Peers.respond.calls.all(earlier => is_checkpointed(earlier.args.request.query["q"]))
    }
  })
}

// ## Resuming

test "a killed run is resumed without sending anything twice, or too soon" {
  with_tool(() => {
    first = start_command("in out")
    expect becomes_true(1m, () => (read_file("geocode.checkpoint") else "").contains("atlantis"))
    first.signal(each(:kill, :int))
    _ = first.wait_for_exit(1s)
    expect read_file("out") is none

    expect run_command("in out").exit_code == 0
    expect read_file("out") == full_output
    expect addresses_sent() == ["1 main st", "atlantis", "2 elm rd"]
    expect Peers.lookups[2].at - Peers.lookups[1].at >= 1s
  })
}

test "a resumed run waits out what the service asked of the one before" {
  with_tool(() => {
    Peers.upcoming = [FakeResponse { status: 429, headers: [("retry-after", "600")] }]
    first = start_command("in out")
    wait(4m)
    first.signal(:kill)
    _ = first.wait_for_exit(1s)

    expect run_command("in out").exit_code == 0 and read_file("out") == full_output
    expect 10m <= Peers.lookups[1].at - Peers.lookups[0].at <= 10m + 2s
  })
}

test "a wait that can't be recorded is over before the next run can start" {
  with_tool(() => {
    Peers.upcoming = [FakeResponse { status: 429, headers: [("retry-after", "600")] }]
    first = start_command("in out")
    wait(500ms)
    set_disk_fault(:full)
    expect first.wait_for_exit(1h) == 3

    set_disk_fault(:ok)
    expect run_command("in out").exit_code == 0
    expect Peers.lookups[1].at - Peers.lookups[0].at >= 10m
  })
}

test "a run that gives up still writes every row, and the next one finishes" {
  with_tool(() => {
    Peers.upcoming = [FakeResponse { body: "[]" }, FakeResponse { status: 401 }]
    write_input("address", ["Atlantis", "1 Main St", "2 Elm Rd"])
    run = run_command("in out")
    expect run.exit_code == 1 and run.stderr.contains("status 401")
    expect read_file("out")?.lines() == [
      "address,latitude,longitude,reason",
      "Atlantis,,,no_match",
      "1 Main St,,,pending",
      "2 Elm Rd,,,pending",
    ]

    expect run_command("in out").exit_code == 0
    expect addresses_sent() == ["atlantis", "1 main st", "2 elm rd", "1 main st"]
  })
}

test "an output that can't be saved costs no lookups" {
  with_tool(() => {
    io.make_folders("sites")
    first = start_command("in sites/out")
    wait(1500ms)
    io.remove("sites")
    expect first.wait_for_exit(1m) == 3
    expect run_command("in out").exit_code == 0 and addresses_sent().size == 3
  })
}

test "after the input is edited, only its new addresses are sent" {
  with_tool(() => {
    expect run_command("in out --checkpoint saved").exit_code == 0
    write_input("address", ["3 Oak Ln", "2 elm road"])
    expect run_command("in out --checkpoint saved").exit_code == 0
    expect addresses_sent()[3..] == ["3 oak ln"]
    expect read_file("out")?.lines().last() == "2 elm road,2.0000000,-0.5000000,"
  })
}

// An earlier version filed "P.O. Box" under "p o box".
const older_checkpoint: Text = [
  "geocode checkpoint 1",
  `fcc2e46d {"event":"answered","address":"p o box 12","answer":{"found":{"latitude":1.0000000,"longitude":0.0000000}}}`,
  `b15417a3 {"event":"answered","address":"po box 12","answer":{"found":{"latitude":2.0000000,"longitude":0.0000000}}}`,
  `22ce8b04 {"event":"answered","address":"p o box 9","answer":{"found":{"latitude":3.0000000,"longitude":0.0000000}}}`,
  "",
].join("\n")

test "an address whose normalized form has changed is sent once, unless that form is answered" {
  with_tool(() => {
    write_file("geocode.checkpoint", older_checkpoint)
    write_input("address", ["P.O. Box 12", "P.O. Box 9"])
    for output in ["first", "second"] {
      expect run_command("in {output}").exit_code == 0
      expect addresses_sent() == ["po box 9"]
      expect read_file(output)?.lines() == [
        "address,latitude,longitude,reason",
        "P.O. Box 12,2.0000000,0.0000000,",
        "P.O. Box 9,,,no_match",
      ]
    }
  })
}

test "whatever fails, no recorded address is sent again, and the next run finishes" {
  with_tool(() => {
    _ = simulate(() => run_command("in out"))

    // There's never a part of an output, nor one that shows an answer that isn't recorded.
    recorded = addresses_recorded()
    if read_file("out") is some(output) {
      expect output.lines().size == 6 and output.ends_with("\r\n")
      expect recorded.has("2 elm rd") or not output.contains("2.0000000")
    }

    run = run_tool()
    expect run.exit_code == 0 and read_file("out") == full_output
    for address in run.sent { expect not recorded.has(address) }
  })
}

test "two runs at once never send the same address" {
  with_tool(() => {
    runs = simulate(only: [], () => tasks.map_index(2, i => run_command("in out{i}")))
    expect addresses_sent() == ["1 main st", "atlantis", "2 elm rd"]

    // In some orders, one has finished before the other reaches the checkpoint.
    for i, run in runs {
      expect run == refusal(busy_message)
        or (run.exit_code == 0 and read_file("out{i}") == full_output)
    }
  })
}

const busy_message = "\"geocode.checkpoint\": another run is using this checkpoint"

test "a second run is refused while the first is going" {
  with_tool(() => {
    first = start_command("in out")
    wait(1500ms)
    expect run_command("in other") == refusal(busy_message)
    expect first.wait_for_exit(1m) == 0
  })
}

test "the lookups stop as soon as an answer can't be recorded" {
  with_tool(() => {
    run = start_command("in out")
    wait(1500ms)
    set_disk_fault(:full)
    expect run.wait_for_exit(1m) == 3 and run.stderr().contains("can't add to the checkpoint")
    expect addresses_sent() == ["1 main st", "atlantis"] and read_file("out") is none
  })
}

test "a checkpoint that's a link is refused until the file it points to is there" {
  with_tool(() => {
    write_input("address", ["1 Main St", "3 Elm Rd"])
    file_details.make_symlink("kept.checkpoint", "geocode.checkpoint")
    names = io.list_names(".")
    expect run_command("in out")
      == refusal("\"geocode.checkpoint\": it's a link, and the file it points to is missing")
    expect io.list_names(".") == names and addresses_sent().is_empty()

    write_file("kept.checkpoint", checkpoint_with_rejection)
    expect run_command("in out").exit_code == 0 and addresses_sent() == ["3 elm rd"]
    expect read_file("kept.checkpoint")?.contains("3 elm rd") == true
  })
}

test "the checkpoint can't be the input or the output" {
  with_tool(() => {
    expect run_command("in out --checkpoint in") == refusal("\"in\": it isn't a checkpoint")
    expect run_command("in out --checkpoint out")
      == refusal("the output would replace the checkpoint")
    expect addresses_sent().is_empty() and read_file("in") == input
  })
}

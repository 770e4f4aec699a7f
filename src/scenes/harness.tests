// What the tests of the whole command share. They run the real main on a simulated machine, against
// a fake service.
import crc
import json
import server/scenarios {
  CommandResult, FakeResponse, PeerRequest, Peers, peer_address, read_file, run_command, write_file,
}
import ../checkpoint
import ../main

with scenarios, Peers = Service {}

// ## The fake service

pub data Lookup { address: Text, at: Moment, authorization: Text?, countries: Text?, key: Text? }

pub const no_match = FakeResponse { body: "[]" }

// `fields` is the JSON that follows the coordinates.
pub fn place_at(degrees: Int, fields: Str) -> FakeResponse {
  FakeResponse { body: "[\{\"lat\": \"{degrees}\", \"lon\": \"{degrees}\"{fields}}]" }
}

pub fn place(degrees: Int, rank: Int, name: Str) -> FakeResponse {
  place_at(degrees, ", \"place_rank\": {rank}, \"display_name\": {json.quote(name)}")
}

pub fn replies_with(statuses: [u16]) -> List<FakeResponse> {
  statuses.map(status => FakeResponse { status, body: "[]" })
}

// An entry with no address fits any address, and one with no country fits any search.
pub data Entry { address: Text? = none, country: Text? = none, response: FakeResponse }

fn Entry.fits(self, lookup: Lookup) -> Bool {
  if @address is some(address) and address != lookup.address { return false }
  country = @country else return true
  lookup.countries?.split(',').has(country) else true
}

// It first uses up the responses in `upcoming`. Then it gives the first entry of `atlas` that fits
// the lookup, or else no match.
pub shared type Service {
  pub lookups: List<Lookup> = [],
  pub upcoming: List<FakeResponse> = [],
  pub atlas: List<Entry> = [],
}

pub Service is Peers {
  fn respond(edit self, request: PeerRequest) -> FakeResponse {
    expect request.route == ["GET", "search"]
    lookup = Lookup {
      address: request.query.get("q") else panic("every lookup has an address"),
      at: request.at,
      authorization: request.header("authorization"),
      countries: request.query.get("countrycodes"),
      key: request.query.get("key"),
    }

    @lookups.push(lookup)
    if not @upcoming.is_empty() { return @upcoming.remove(0) }
    @atlas.first_where(entry => entry.fits(lookup))?.response else no_match
  }
}

pub fn addresses_sent() -> List<Text> { Peers.lookups.map(lookup => copy lookup.address) }

// ## Atlases

// House number N is at latitude N.
fn houses() -> List<Entry> {
  addresses = ["1 main st", "2 elm rd", "2 oak ave", "3 elm rd", "3 oak ln", "7 park row leeds"]
  addresses.map(address => {
    body = "[\{\"lat\": \"{address.cut(' ').0}\", \"lon\": \"-0.5\"}]"
    Entry { address, response: FakeResponse { body } }
  })
}

pub const one_place = FakeResponse { body: `[{"lat": "1.5", "lon": "-2"}]` }
pub const one_place_cells = "1.5000000,-2.0000000,"

// Whatever it's sent, it finds that one place.
pub fn everywhere() -> List<Entry> { [Entry { response: one_place }] }

// ## Running the tool

pub const input = "id,address\na,1 Main Street\nb,Atlantis\nc,\"1  MAIN ST.\"\nd,\ne,2 Elm Rd\n"

pub const full_output: Text = [
  "id,address,latitude,longitude,reason\r\n",
  "a,1 Main Street,1.0000000,-0.5000000,\r\n",
  "b,Atlantis,,,no_match\r\n",
  "c,1  MAIN ST.,1.0000000,-0.5000000,\r\n",
  "d,,,,empty_address\r\n",
  "e,2 Elm Rd,2.0000000,-0.5000000,\r\n",
].join("")

// Starts a machine whose file "in" has `input`. `url_ending` goes after the fake service's address.
pub fn with_tool(atlas: [Entry] = houses(), url_ending: Str = "", token: Str? = none, scene: fn()) {
  var variables: List<Text> = ["GEOCODER_URL={peer_address("geocoder")}{url_ending}"]
  if token is some(value) { variables.push("GEOCODER_TOKEN={value}") }
  with_variables(variables, () => {
    Peers.atlas = copy atlas
    scene()
  })
}

pub fn with_variables(variables: [Text], scene: fn()) {
  settings = variables.map(variable => variable[..])
  scenarios.run(main.main, autostart: false, settings: settings, files: [("in", input)], scene)
}

pub fn write_input(header: Str, rows: [Text]) {
  write_file("in", "{header}\n{rows.map(row => "{row}\n").join("")}")
}

// What one run sent, and the countries that all of its lookups had. `gained` is what each row of
// the output has after the input's cells.
pub data Run {
  exit_code: Int = 0,
  sent: List<Text> = [],
  countries: Text? = none,
  gained: List<Text>,
}

// The input's cells mustn't have commas.
pub fn run_tool(options: Str = "") -> Run {
  sent_before = Peers.lookups.size
  exit_code = run_command("in out {options}".trim()).exit_code
  lookups = Peers.lookups[sent_before..]
  countries = lookups.first()?.countries
  expect lookups.all(lookup => lookup.countries == countries)

  width = lines_of("in")[0].split(',').count()
  gained = lines_of("out")[1..].map(line => line.split(',').list()[width..].join(","))
  Run { exit_code, sent: addresses_sent()[sent_before..], countries, gained }
}

pub fn lines_of(name: Str) -> List<Text> {
  text = read_file(name) else panic("{name} has been written")
  text.lines().map(line => "{line}")
}

// The output's last column, which is empty for a row that has coordinates.
pub fn reasons() -> List<Text> {
  lines_of("out")[1..].map(line => "{line.cut_last(',').1 else line}")
}

// The addresses that have an answer in the checkpoint, found without the program's own reader. A
// power cut can tear a line's checksum and leave the rest, and then it was never recorded.
pub fn addresses_recorded() -> List<Text> {
  (read_file("geocode.checkpoint") else "").lines().filter_map(line => {
    (sum, some(payload)) = line.cut(' ') else return none
    if sum != Int(crc.crc32(0, payload)).hex(8) { return none }
    some(:answered(answered)) = json.try_decode<checkpoint.Event>(payload) else return none
    answered.address
  })
}

pub fn refusal(message: Str) -> CommandResult {
  CommandResult { exit_code: 2, stderr: "geocode: {message}\n" }
}

// ## Data for several subjects

// An earlier version wrote this.
pub const checkpoint_with_rejection: Text = [
  "geocode checkpoint 1",
  `4ebd6298 {"event":"answered","address":"1 main st","answer":{"found":{"latitude":1.5000000,"longitude":-2.0000000}}}`,
  `87fa3fb7 {"event":"answered","address":"2 oak ave","answer":"rejected"}`,
  "",
].join("\n")

// What a run says about countries, and what the service should then be sent.
pub table Scope | options: Str                 | codes: Str? {
  anywhere      | ""                           | none
  us            | " --country us"              | "us"
  both          | " --country US --country ca" | "ca,us"
}

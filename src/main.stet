// geocode INPUT OUTPUT
//
// Adds coordinates to a CSV of addresses. GEOCODER_URL says where the service is, and
// GEOCODER_TOKEN is its bearer token, if it needs one.
import cli
import client
import csv
import error
import io
import settings
import system
import url { find_param }
import web
import ./answers { Answers, Countries, Level }
import ./batch
import ./chain { Search }
import ./checkpoint { Checkpoint, Progress }
import ./country_filter
import ./geocoder { Geocoder }
import ./output_checks
import ./sheet { Sheet }

// There's no way to the service but the batch, and no way to change a file but these.
claim never uses network except [batch.look_up_all]
claim never uses files except [files.read, checkpoint.open, batch.look_up_all, save_output]

// Adds coordinates to a CSV of addresses, from the service at GEOCODER_URL.
data Options {
  input: cli.File,
  output: cli.File,
  checkpoint: cli.File?,  // where answers are kept between runs (geocode.checkpoint by default)
  columns: List<Text>,  // a column that has all or part of the address, if it isn't "address"
  separator: Separator = :comma,  // what's between the cells
  rate: batch.Rate = 1,  // the most lookups to send in a second
  details: Bool,  // add each place's precision and name, and which address it came from
  at_least: Level?,  // give no coordinates that are less exact than this
  fallbacks: List<Text>,  // the columns of another address to try, such as city+zip
  country_codes: List<Text>,  // a country to limit the search to, as a two-letter code such as us
}

Options is cli.Cli {
  input as "INPUT",
  output as "OUTPUT",
  columns as "--column NAME",
  separator as "--separator",
  at_least as "--at-least LEVEL",
  fallbacks as "--fallback COLUMNS",
  country_codes as "--country CODE"
}

table Separator | symbol: csv.Separator {
  comma         | ','
  semicolon     | ';'
  tab           | '\t'
}

// The ways that a run can fail. Each one holds the message for the user.
type Failure = unfinished(LogLine) | cannot_start(LogLine) | cannot_save(LogLine)

// ## Starting

fn configured_geocoder(countries: Countries?) -> Geocoder {
  url = settings.url("GEOCODER_URL") else fail error.bad_request("GEOCODER_URL isn't set")

  // The checkpoint wouldn't know which countries its answers came from.
  if has_countrycodes(url) {
    fail error.bad_request("GEOCODER_URL has countrycodes, so take that out and use --country")
  }

  if not settings.has("GEOCODER_TOKEN") { return geocoder.at(url, countries: countries) }

  // `bearer_from_env` would refuse the same URLs, but its advice is for programmers.
  _ = web.origin_for_secrets(url) catch _ {
    fail error.bad_request(
      "GEOCODER_TOKEN can't be sent over plain http, so use an https GEOCODER_URL"
    )
  }

  geocoder.at(url, web.bearer_from_env("GEOCODER_TOKEN", url), countries)
}

// A URL from the settings has no fragment.
fn has_countrycodes(url: Str) -> Bool {
  url.cut('?').1 is some(params) and find_param(params, "countrycodes") is not none
}

fn read_sheet(options: Options) -> Sheet {
  claim if succeeds { last sheet.parse returned parsed and parsed == result }
  claim if succeeds {
    any io.read_text(path, _) returned text {
      path == options.input.path() and result.is_read_from(text)
    }
  }

  claim if succeeds { result.choices.at_least == options.at_least }

  text = io.read_text(options.input.path()) catch e { fail Failure.cannot_start("{e}") }
  columns: List<Text> = if options.columns.is_empty() { ["address"] } else { options.columns }
  fallbacks = options.fallbacks.map(names => names.split('+').map(name => "{name}"))
  choices = sheet.Choices { details: options.details, at_least: options.at_least, fallbacks }
  sheet.parse(text, options.separator.symbol, columns, choices) catch e {
    reason: LogLine = match e {
      csv.ParseError(invalid) => "line {invalid.line}: {invalid.kind.message()}"
      sheet.Problem(problem) => "{problem}"
    }

    fail Failure.cannot_start("{options.input.path()}: {reason}")
  }
}

fn open_checkpoint(path: Path) -> Checkpoint {
  checkpoint.open(path) catch e {
    fail Failure.cannot_start(match e {
      io.Error { reason: :busy, .. } => "{path}: another run is using this checkpoint"
      io.Error(cause) => "{cause}"
      checkpoint.Problem(problem) => "{path}: {problem}"
    })
  }
}

fn refuse_other_countries(search: Search, countries: Countries?, progress: Progress) {
  claim succeeds == country_filter.can_serve(progress, search, countries)

  address = country_filter.first_clash(search, countries, progress) else return
  searched: LogLine = if progress.answers[address].countries is some(others) {
    "only in {system.unquoted_line(others)}"
  } else {
    "without --country"
  }

  fail Failure.cannot_start(
    "{address} was looked up {searched}. Search the same countries, or use another --checkpoint"
  )
}

// What a run works on, once it has passed every check.
data Job { service: Geocoder, input: Sheet, search: Search, saved: Checkpoint }

fn prepare(options: Options) -> Job {
  countries = country_filter.parse(options.country_codes) catch e {
    fail Failure.cannot_start("{e}")
  }

  service = configured_geocoder(countries) catch e { fail Failure.cannot_start("{e}") }
  input = read_sheet(options)

  output = options.output.path()
  output_checks.before_checkpoint(output, options.input.path()) catch e {
    fail Failure.cannot_start("{e}")
  }

  checkpoint_path: Path = options.checkpoint?.path() else "geocode.checkpoint"
  saved = open_checkpoint(checkpoint_path)
  output_checks.after_checkpoint(output, checkpoint_path) catch e {
    fail Failure.cannot_start("{e}")
  }

  search = input.search()
  refuse_other_countries(search, countries, saved.progress)
  Job { service, input, search, saved }
}

// ## Running

// Giving up on the service isn't a failure here, since the output is still written.
fn look_up(service: Geocoder, search: Search, rate: batch.Rate, edit saved: Checkpoint) {
  proved require saved.is_on_disk()

  batch.look_up_all(service, search, rate, edit saved) catch e {
    match e {
      batch.GaveUp(stop) => Log.line("giving up on the service: {system.unquoted_line(stop.why)}")
      io.Error(cause) => fail Failure.cannot_save("can't add to the checkpoint: {cause}")
    }
  }
}

fn save_output(path: Path, input: Sheet, saved: Checkpoint) {
  // The output shows only answers that are safe in the checkpoint.
  proved require saved.is_on_disk()
  claim before io.save(to, contents, _) {
    to == path and input.is_written_as(contents, saved.progress.answers)
  }

  claim if succeeds { io.save returned _ }

  io.save(path, input.render(saved.progress.answers)) catch e {
    fail Failure.cannot_save("can't save the output: {e}")
  }
}

fn log_summary(input: Sheet, known: Answers) {
  headings = input.new_headings()
  if headings != input.usual_headings() {
    names = system.unquoted_line(headings.join(", "))
    Log.line("a usual name was taken, so the new columns are {names}")
  }

  at_least = input.choices.at_least
  located = input.rows.count(row => row.outcome(at_least, known) is :searched(:located(_)))
  Log.line("rows written: {input.rows.size}, with coordinates: {located}")
}

fn run(options: Options) {
  // The sheet that was read is the one that's looked up and written.
  claim before batch.look_up_all(_, search, rate, _) {
    rate == options.rate and last read_sheet returned input and search == input.search()
  }

  claim before save_output(path, written, _) {
    path == options.output.path() and last read_sheet returned input and written == input
  }

  // The service is asked about the named countries, and a row has coordinates only from an answer
  // that was recorded for exactly those.
  claim before batch.look_up_all(service, _, _, _) {
    last country_filter.parse(given) returned countries
      and given == options.country_codes
      and service.countries == countries
  }

  claim before save_output(_, written, state) {
    last country_filter.parse returned countries
      and country_filter.is_located_only_in(countries, written, state.progress)
  }

  claim batch.look_up_all.calls.size <= 1
  claim if fails Failure.cannot_start(_) { batch.look_up_all never called }
  claim if succeeds or fails Failure.unfinished(_) { save_output returned _ }

  var Job { service, input, search, saved } = prepare(options)
  spec earlier = saved.progress
  look_up(service, search, options.rate, edit saved)

  proof country_filter.rows_stay_inside(service.countries, input, search, earlier, saved.progress)
  save_output(options.output.path(), input, saved)

  known = saved.progress.answers
  log_summary(input, known)
  pending = search.reached(known).count(address => not known.has(address))
  if pending > 0 {
    fail Failure.unfinished("addresses still pending: {pending}. Run it again to retry them")
  }
}

fn main() -> u8 {
  // A run that exits with 2 has sent nothing.
  claim if result == 2 { batch.look_up_all never called }

  options = cli.read<Options>("geocode") catch e { return cli.report(e) }

  // The pool is quiet because failed calls are reported here.
  with Http = client.new_pool(quiet: true) {
    run(options) catch failure {
      return match failure {
        :unfinished(message) => io.report(1, "geocode: {message}")
        :cannot_start(message) => io.report(2, "geocode: {message}")
        :cannot_save(message) => io.report(3, "geocode: {message}")
      }
    }
  }

  0
}

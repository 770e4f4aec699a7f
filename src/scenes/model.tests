// Compares the command with a model of its fallbacks and countries.
import server/scenarios { FakeResponse, Peers, read_file, run_command }
import ./harness { Entry, Scope, Service, addresses_sent, lines_of, place, with_tool, write_input }

with scenarios, Peers = Service {}

// Each cell is one of these, and the service always treats it the same way. `exactness` is 0 for a
// place with no rank, and 4 for a building. There are too few for a run to give up.
table Word | status: Int | exactness: Int? {
  blank    | 0           | none
  null     | 0           | none
  point    | 0           | none
  house    | 200         | 4
  mews     | 200         | 3
  town     | 200         | 2
  state    | 200         | 1
  vague    | 200         | 0
  nowhere  | 200         | none
  long     | 414         | none
  bad      | 400         | none
  down     | 500         | none
}

const precisions: List<Text> = ["unknown", "region", "locality", "street", "building"]

fn Word.cell(self) -> Text {
  match self {
    :blank => ""
    :point => "40.7 -74.0"
    else => @name.upper_ascii()
  }
}

fn Word.response(self) -> FakeResponse {
  exactness = @exactness else return FakeResponse { status: @status, body: "[]" }
  place(exactness, [99, 12, 13, 26, 28][exactness], @name)
}

type Column = Int where 0 <= it <= 2
type Exactness = Int where 0 <= it <= 4  // 0 stands for no --at-least.

// One run's options. The fallbacks are the columns after the main one, going round to the first.
data Asked { main: Column, fallback_count: Column, at_least: Exactness, scope: Scope }

fn Asked.columns(self) -> List<Int> { List.filled_by(@fallback_count + 1, i => (@main + i) % 3) }

fn Asked.command(self) -> Text {
  var command = "in out --details --column c{@main}{@scope.options}"
  for column in @columns()[1..] { command.add(" --fallback c{column}") }
  if @at_least > 0 { command.add(" --at-least {precisions[@at_least]}") }
  command
}

// Returns a row's new cells, and the address that it's waiting for, if any.
fn Asked.walk(self, row: [Word; 3], answered: [Word]) -> (Text, Word?) {
  var too_coarse: Text? = none, reason: Text? = none
  for fallback, column in @columns() {
    word = row[column]
    if word is :blank | :null | :point { continue }
    if not answered.has(word) { return (",,pending,,,", word) }

    if word.exactness is some(n) {
      details = "{precisions[n]},{word.name},{fallback}"
      if n >= @at_least { return ("{n}.0000000,{n}.0000000,,{details}", none) }
      if too_coarse is none { too_coarse = ",,too_coarse,{details}" }
    } else if reason is none {
      reason = if word is :nowhere { "no_match" } else { "rejected" }
    }
  }

  has_point = @columns().any(column => row[column] is :point)
  all_skipped = if has_point { "not_an_address" } else { "empty_address" }
  (too_coarse else ",,{reason else all_skipped},,,", none)
}

fn Asked.waiting(self, rows: [[Word; 3]], answered: [Word], tried: [Word]) -> List<Word> {
  rows.filter_map(row => @walk(row, answered).1).filter(word => not tried.has(word))
}

// Whether the row might come to one of the `foreign` words, which other countries' searches
// answered.
fn Asked.might_reach(self, row: [Word; 3], foreign: [Word], answered: [Word]) -> Bool {
  words = @columns().map(column => row[column])
  end = words.find_where(word => answered.has(word) and (word.exactness else -1) >= @at_least)
  words.first_items((end else 2) + 1).any(word => foreign.has(word))
}

fn check_runs(rows: [[Word; 3]], runs: [Asked]) {
  lines = rows.map(row => row.map(word => word.cell()).join(","))
  atlas = Word.all.map(word => Entry { address: word.name, response: word.response() })
  with_tool(atlas, () => {
    write_input("c0,c1,c2", lines)

    var answered = List<Word>(), failed = List<Word>(), scopes = Map<Word, Scope>()
    for asked in runs {
      Peers.lookups = []
      last_output = read_file("out")
      run = run_command(asked.command())

      foreign = answered.filter(word => scopes[word] != asked.scope)
      if rows.any(row => asked.might_reach(row, foreign, answered)) {
        expect run.exit_code == 2
          and addresses_sent().is_empty()
          and read_file("out") == last_output
        continue
      }

      expect Peers.lookups.all(lookup => lookup.countries == asked.scope.codes)
      var tried = List<Word>()
      for tries in addresses_sent().chunks_by(address => copy address) {
        word = Word.from_name(tries[0]) else panic("only words are sent")
        waiting = asked.waiting(rows, answered, tried)
        expect waiting.has(word) and tries.size == if word is :down { 5 } else { 1 }
        expect not failed.has(word) or waiting.all(other => failed.has(other))

        tried.push(word)
        if word.status is 200 | 414 { answered.push(word) }
        if tried.has(:bad) and tried.any(other => other.status == 200) { answered.push(:bad) }
      }

      for word in tried.filter(word => answered.has(word)) { scopes[word] = asked.scope }
      failed.append(tried.filter(word => not answered.has(word)))
      expect asked.waiting(rows, answered, tried).is_empty()
      expect run.exit_code == if asked.waiting(rows, answered, []).is_empty() { 0 } else { 1 }
      expect lines_of("out")[1..]
        == List.filled_by(rows.size, i => "{lines[i]},{asked.walk(rows[i], answered).0}")
    }
  })
}

test "however the options change between runs, the requests and the rows follow the rules" (
  rows: [[Word; 3]; 4],
  runs: [Asked; 3],
) {
  set_time_limit(120s)

  // A change of countries often gets a run refused, so that has a test of its own.
  check_runs(rows, runs.map(asked => Asked { ..asked, scope: runs[0].scope }))
}

test "however the countries and options change, the requests and the rows follow the rules" (
  rows: [[Word; 3]; 2],
  runs: [Asked; 4],
) {
  set_time_limit(120s)
  check_runs(rows, runs)
}

// --details, --at-least and --fallback.
import csv
import server/scenarios { FakeResponse, Peers, read_file, run_command, write_file }
import ./harness {
  Entry, Run, Service, addresses_recorded, addresses_sent, lines_of, no_match, place, place_at,
  refusal, replies_with, run_tool, with_tool, write_input,
}

with scenarios, Peers = Service {}

const town_header = "street,city,zip"
const town_columns = "--column street --column city"

const town_rows: List<Text> = [
  "12 Main St,Springfield,62701",
  "99 Oak Ave,Springfield,62701",
  "5 Lost Rd,Springfield,62701",
  "6 Lost Rd,Atlantis,62701",
  ",Springfield,",
  "8 Lost Rd,Atlantis,",
  ",,",
]

fn with_town(scene: fn()) {
  atlas = [
    Entry { address: "12 main st springfield", response: place(1, 30, "12, Main Street") },
    Entry { address: "99 oak ave springfield", response: place(2, 26, "Oak Avenue") },
    Entry { address: "springfield", response: place(3, 16, "Springfield") },
    Entry { address: "62701", response: place(4, 21, "IL 62701") },
    Entry { address: "99 oak ave", response: place(5, 28, "Oak House") },
  ]
  with_tool(atlas, () => {
    write_input(town_header, town_rows)
    scene()
  })
}

fn run_town(options: Str = "") -> Run { run_tool("{town_columns} {options}") }

const town_details: List<Text> = [
  `1.0000000,1.0000000,,building,"12, Main Street",0`,
  "2.0000000,2.0000000,,street,Oak Avenue,0",
  ",,no_match,,,",
  ",,no_match,,,",
  "3.0000000,3.0000000,,locality,Springfield,0",
  ",,no_match,,,",
  ",,empty_address,,,",
]

const by_city = "3.0000000,3.0000000,,locality,Springfield,1"
const by_zip = "4.0000000,4.0000000,,locality,IL 62701,2"

// The lines of `town_details`, except for these rows, which are numbered from 1.
fn town_details_but(changes: [(Size, Str)]) -> List<Text> {
  var lines = town_details
  for (row, line) in changes { lines[row - 1] = line }
  lines
}

test "a run without --details keeps each place's details for a later one" {
  with_town(() => {
    first = run_town()
    expect first.sent.size == 6 and first.gained[0] == "1.0000000,1.0000000,"
    expect lines_of("out")[0] == "street,city,zip,latitude,longitude,reason"

    expect run_town("--details") == Run { gained: town_details }
    expect lines_of("out")[0]
      == "street,city,zip,latitude,longitude,reason,precision,matched,fallback"
  })
}

test "a rank gives the precision, and a bad one or none is unknown" {
  ranks = ["28", `"30"`, "27", "25", "13", "12", "0", "31", "-1", "26.5", "null"]
  levels = ["building", "building", "street", "locality", "locality", "region", "region"]
  with_town(() => {
    write_input(town_header, List.filled_by(12, i => "{i} Elm St,,"))
    Peers.upcoming = ranks.map(rank => place_at(1, ", \"place_rank\": {rank}")) + [place_at(1, "")]
    expect run_town("--details").gained
      == (levels[..] + ["unknown"; 5]).map(level => "1.0000000,1.0000000,,{level},,0")
  })
}

test "a name is written so that a spreadsheet reads it as text, by this run or a later one" {
  awkward = "The \"Oaks\",\nSpringfield"
  with_tool(() => {
    Peers.upcoming = [
      place(1, 30, "=1+1"),
      place_at(1, `, "display_name": 7`),
      place(1, 30, awkward),
    ]
    for output in ["first", "second"] {
      expect run_command("in {output} --details").exit_code == 0 and addresses_sent().size == 3
      table = csv.rows(read_file(output) else "", ',')
      expect table.map(cells => copy cells[6]) == ["matched", "'=1+1", "", "'=1+1", "", awkward]
    }
  })
}

// The program wrote this before it kept ranks and names.
const checkpoint_without_details: Text = [
  "geocode checkpoint 1",
  `6d5773ed {"event":"answered","address":"12 main st springfield","answer":{"found":{"latitude":1.0000000,"longitude":1.0000000}}}`,
  "",
].join("\n")

test "a place from an old checkpoint is unknown, and isn't sent again" {
  with_town(() => {
    write_file("geocode.checkpoint", checkpoint_without_details)
    write_input(town_header, town_rows[..1])
    expect run_town("--details") == Run { gained: ["1.0000000,1.0000000,,unknown,,0"] }
    expect run_town("--at-least region") == Run { gained: [",,too_coarse,unknown,,0"] }
    expect run_town("--at-least region --fallback city+zip --fallback zip")
      == Run { sent: ["springfield 62701", "62701"], gained: [by_zip] }
  })
}

test "rows with no match fall back, and send only what's new" {
  with_town(() => {
    options = "--fallback city --fallback zip"
    gained = town_details_but([(3, by_city), (4, by_zip)])
    _ = run_town()
    expect run_town(options) == Run { sent: ["atlantis", "62701"], gained }

    afresh = run_town("{options} --checkpoint new")
    expect afresh.sent.size == 8 and afresh == Run { sent: afresh.sent, gained }
  })
}

test "a place that's too coarse sends its row on, and is shown if there's none better" {
  with_town(() => {
    _ = run_town()
    _ = run_town("--fallback city --fallback zip")
    coarse_main = ",,too_coarse,locality,Springfield,0"
    expect run_town("--fallback city --fallback zip --at-least street") == Run {
      gained: town_details_but([
        (3, ",,too_coarse,locality,Springfield,1"),
        (4, ",,too_coarse,locality,IL 62701,2"),
        (5, coarse_main),
      ]),
    }

    expect run_town("--at-least building --fallback street") == Run {
      sent: ["99 oak ave", "5 lost rd", "6 lost rd", "8 lost rd"],
      gained: town_details_but([
        (2, "5.0000000,5.0000000,,building,Oak House,1"),
        (5, coarse_main),
      ]),
    }
  })
}

test "a 400 that isn't final leaves its row pending, though its fallback has a place" {
  with_town(() => {
    write_input(town_header, [",Springfield,"])
    expect run_town().sent == ["springfield"]

    write_input(town_header, [town_rows[2]])
    Peers.upcoming = replies_with([400])
    expect run_town("--fallback city")
      == Run { exit_code: 1, sent: ["5 lost rd springfield"], gained: [",,pending,,,"] }

    write_input(town_header, [town_rows[2], town_rows[0]])
    Peers.upcoming = [place(1, 30, "12, Main Street"), FakeResponse { status: 400 }]
    expect run_town("--fallback city") == Run {
      sent: ["12 main st springfield", "5 lost rd springfield"],
      gained: [by_city, town_details[0]],
    }
  })
}

test "a fallback keeps to a wait, and goes before addresses that have failed" {
  with_town(() => {
    bad_rows = List.filled_by(10, i => "{i + 1} Bad St,,")
    write_input(town_header, bad_rows)
    Peers.upcoming = replies_with([400; 10])
    first = run_town()
    expect first.gained == List<Text>.filled(10, ",,pending")

    write_input(town_header, bad_rows + [town_rows[2]])
    Peers.upcoming = [
      FakeResponse { ..no_match, headers: [("retry-after", "2")] },
      place(3, 16, "Springfield"),
    ] + replies_with([400; 10])
    expect run_town("--fallback city") == Run {
      sent: ["5 lost rd springfield", "springfield"] + first.sent,
      gained: List<Text>.filled(10, ",,rejected,,,") + [by_city],
    }

    expect Peers.lookups[11].at - Peers.lookups[10].at >= 2s
  })
}

test "a fallback can have a new column's name, and isn't looked up for a long row" {
  with_town(() => {
    write_input("address,Matched", [",Springfield", "Atlantis,Oak,x"])
    expect run_command("in out --fallback town")
      == refusal("\"in\": there's no column named town (see --fallback)")
    expect run_command("in out --at-least house").exit_code == 2
    expect addresses_sent().is_empty() and read_file("out") is none

    run = run_command("in out --fallback matched")
    expect run.exit_code == 0 and run.stderr.contains("precision_2, matched_2, fallback_2")
    expect addresses_sent() == ["springfield"]
    expect read_file("out")?.lines() == [
      "address,Matched,latitude_2,longitude_2,reason_2,precision_2,matched_2,fallback_2",
      ",Springfield,{by_city}",
      "Atlantis,Oak,,,extra_cells,,,,x",
    ]

    expect run_command("in out").exit_code == 0
    expect lines_of("out")[0] == "address,Matched,latitude,longitude,reason"
  })
}

test "whatever fails in a run with fallbacks, the next one finishes and resends no answer" {
  with_town(() => {
    options = "--fallback city --fallback zip"
    _ = simulate(() => run_command("in out {town_columns} {options}"))
    recorded = addresses_recorded()

    run = run_town(options)
    expect run.exit_code == 0 and run.gained == town_details_but([(3, by_city), (4, by_zip)])
    for address in run.sent { expect not recorded.has(address) }
  })
}

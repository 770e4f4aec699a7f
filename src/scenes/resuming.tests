// Runs that share a checkpoint.
import file_details
import io
import tasks
import server/scenarios {
  FakeResponse, Peers, becomes_true, read_file, run_command, set_disk_fault, start_command, wait,
  write_file,
}
import ./harness {
  Service, addresses_recorded, addresses_sent, checkpoint_with_rejection, everywhere, full_output,
  input, lines_of, refusal, run_tool, with_tool, write_input,
}

with scenarios, Peers = Service {}

// ## Resuming

test "a killed run is resumed without sending anything twice, or too soon" {
  with_tool(() => {
    first = start_command("in out")
    expect becomes_true(1m, () => (read_file("geocode.checkpoint") else "").contains("atlantis"))
    first.signal(each(:kill, :int))
    _ = first.wait_for_exit(1s)
    expect read_file("out") is none

    expect run_command("in out").exit_code == 0
    expect read_file("out") == full_output
    expect addresses_sent() == ["1 main st", "atlantis", "2 elm rd"]
    expect Peers.lookups[2].at - Peers.lookups[1].at >= 1s
  })
}

test "a run that gives up still writes every row, and the next one finishes" {
  with_tool(() => {
    Peers.upcoming = [FakeResponse { body: "[]" }, FakeResponse { status: 401 }]
    write_input("address", ["Atlantis", "1 Main St", "2 Elm Rd"])
    run = run_command("in out")
    expect run.exit_code == 1 and run.stderr.contains("status 401")
    expect read_file("out")?.lines() == [
      "address,latitude,longitude,reason",
      "Atlantis,,,no_match",
      "1 Main St,,,pending",
      "2 Elm Rd,,,pending",
    ]

    expect run_command("in out").exit_code == 0
    expect addresses_sent() == ["atlantis", "1 main st", "2 elm rd", "1 main st"]
  })
}

test "after the input is edited, only its new addresses are sent" {
  with_tool(() => {
    expect run_command("in out --checkpoint saved").exit_code == 0
    write_input("address", ["3 Oak Ln", "2 elm road"])
    expect run_command("in out --checkpoint saved").exit_code == 0
    expect addresses_sent()[3..] == ["3 oak ln"]
    expect read_file("out")?.lines().last() == "2 elm road,2.0000000,-0.5000000,"
  })
}

// An earlier version filed "P.O. Box" under "p o box".
const older_checkpoint: Text = [
  "geocode checkpoint 1",
  `fcc2e46d {"event":"answered","address":"p o box 12","answer":{"found":{"latitude":1.0000000,"longitude":0.0000000}}}`,
  `b15417a3 {"event":"answered","address":"po box 12","answer":{"found":{"latitude":2.0000000,"longitude":0.0000000}}}`,
  `22ce8b04 {"event":"answered","address":"p o box 9","answer":{"found":{"latitude":3.0000000,"longitude":0.0000000}}}`,
  "",
].join("\n")

test "an address whose normalized form has changed is sent once, unless that form is answered" {
  with_tool(() => {
    write_file("geocode.checkpoint", older_checkpoint)
    write_input("address", ["P.O. Box 12", "P.O. Box 9"])
    for output in ["first", "second"] {
      expect run_command("in {output}").exit_code == 0
      expect addresses_sent() == ["po box 9"]
      expect read_file(output)?.lines() == [
        "address,latitude,longitude,reason",
        "P.O. Box 12,2.0000000,0.0000000,",
        "P.O. Box 9,,,no_match",
      ]
    }
  })
}

test "whatever fails, no recorded address is sent again, and the next run finishes" {
  with_tool(() => {
    _ = simulate(() => run_command("in out"))

    // There's never a part of an output, nor one that shows an answer that isn't recorded.
    recorded = addresses_recorded()
    if read_file("out") is some(output) {
      expect output.lines().size == 6 and output.ends_with("\r\n")
      expect recorded.has("2 elm rd") or not output.contains("2.0000000")
    }

    run = run_tool()
    expect run.exit_code == 0 and read_file("out") == full_output
    for address in run.sent { expect not recorded.has(address) }
  })
}

test "the lookups stop as soon as an answer can't be recorded" {
  with_tool(() => {
    run = start_command("in out")
    wait(1500ms)
    set_disk_fault(:full)
    expect run.wait_for_exit(1m) == 3 and run.stderr().contains("can't add to the checkpoint")
    expect addresses_sent() == ["1 main st", "atlantis"] and read_file("out") is none
  })
}

// ## Two runs at once

test "two runs at once never send the same address" {
  with_tool(() => {
    runs = simulate(only: [], () => tasks.map_index(2, i => run_command("in out{i}")))
    expect addresses_sent() == ["1 main st", "atlantis", "2 elm rd"]

    // In some orders, one has finished before the other reaches the checkpoint.
    for i, run in runs {
      expect run == refusal(busy_message)
        or (run.exit_code == 0 and read_file("out{i}") == full_output)
    }
  })
}

const busy_message = "\"geocode.checkpoint\": another run is using this checkpoint"

test "a second run is refused while the first is going" {
  with_tool(() => {
    first = start_command("in out")
    wait(1500ms)
    expect run_command("in other") == refusal(busy_message)
    expect first.wait_for_exit(1m) == 0
  })
}

// ## The checkpoint's file

test "a damaged line stops a run, and once it's deleted only its address is sent again" {
  with_tool(everywhere(), () => {
    write_input("address", ["1 Main St", "2 Elm Rd", "3 Oak Ave"])
    expect run_tool("--rate 1000").exit_code == 0

    var lines = lines_of("geocode.checkpoint").map(line => line.replace("2 elm", "9 elm"))
    write_file("geocode.checkpoint", "{lines.join("\n")}\n")
    expect run_command("in out --rate 1000")
      == refusal("\"geocode.checkpoint\": line 3 is damaged, so delete that line to go on")
    expect addresses_sent().size == 3

    lines.remove(2)
    write_file("geocode.checkpoint", "{lines.join("\n")}\n")
    run = run_tool("--rate 1000")
    expect run.exit_code == 0 and run.sent == ["2 elm rd"]
  })
}

test "a checkpoint that's a link is refused until the file it points to is there" {
  with_tool(() => {
    write_input("address", ["1 Main St", "3 Elm Rd"])
    file_details.make_symlink("kept.checkpoint", "geocode.checkpoint")
    names = io.list_names(".")
    expect run_command("in out")
      == refusal("\"geocode.checkpoint\": it's a link, and the file it points to is missing")
    expect io.list_names(".") == names and addresses_sent().is_empty()

    write_file("kept.checkpoint", checkpoint_with_rejection)
    expect run_command("in out").exit_code == 0 and addresses_sent() == ["3 elm rd"]
    expect read_file("kept.checkpoint")?.contains("3 elm rd") == true
  })
}

test "the checkpoint can't be the input or the output" {
  with_tool(() => {
    expect run_command("in out --checkpoint in") == refusal("\"in\": it isn't a checkpoint")
    expect run_command("in out --checkpoint out")
      == refusal("the output would replace the checkpoint")
    expect addresses_sent().is_empty() and read_file("in") == input
  })
}

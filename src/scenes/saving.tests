// Where the output goes, and when it's written.
import file_details
import io
import server/scenarios { Peers, read_file, run_command, start_command, wait, write_file }
import ./harness { Service, addresses_sent, full_output, with_tool }

with scenarios, Peers = Service {}

// ## Where the output goes

test "an output that's a folder, or has none, is refused before anything is sent or created" {
  output = each("nope/out.csv", "sites", "in/out.csv")
  with_tool(() => {
    io.make_folders("sites")
    names = io.list_names(".")
    run = run_command("in {output}")
    expect run.exit_code == 2 and run.stderr.contains(output)
    expect addresses_sent().is_empty() and io.list_names(".") == names
  })
}

test "whatever the output leads to, it's either saved or refused at the start" {
  link_count = each(0..=2)
  (target, can_be_saved) = each<(Path, Bool)>(
    ("new", true),
    ("earlier", true),
    ("sites/new", true),
    ("sites/../new", true),
    ("to_sites/new", true),
    ("sites", false),
    ("sites/", false),
    (".", false),
    ("nope/", false),
    ("nope/new", false),
    ("nope/../new", false),
    ("sites/nope/deeper/new", false),
    ("to_nope/new", false),
    ("earlier/", false),
    ("earlier/new", false),
  )
  with_tool(() => {
    io.make_folders("sites")
    write_file("earlier", "")
    file_details.make_symlink("sites", "to_sites")
    file_details.make_symlink("nope", "to_nope")
    file_details.make_symlink(target, "link1")
    file_details.make_symlink("link1", "link2")
    output: Text = if link_count == 0 { target.display() } else { "link{link_count}" }

    names = io.list_names(".")
    run = run_command("in {output}")
    if can_be_saved {
      expect run.exit_code == 0 and io.read_text(target) == full_output
    } else {
      expect run.exit_code == 2 and run.stderr.contains("\"{output}\"")
      expect addresses_sent().is_empty() and io.list_names(".") == names
    }
  })
}

test "an earlier output is left as it was by a run that's killed" {
  with_tool(() => {
    write_file("out", "earlier")
    run = start_command("in out")
    wait(1500ms)
    run.signal(:kill)
    _ = run.wait_for_exit(1s)
    expect addresses_sent().size == 1 and read_file("out") == "earlier"
  })
}

test "an output that can't be saved costs no lookups" {
  with_tool(() => {
    io.make_folders("sites")
    first = start_command("in sites/out")
    wait(1500ms)
    io.remove("sites")
    expect first.wait_for_exit(1m) == 3
    expect run_command("in out").exit_code == 0 and addresses_sent().size == 3
  })
}

// ## The order of writes

// Whether this address's answer has been written, and a sync has succeeded since.
fn is_checkpointed(address: Str) -> Bool {
  record = "\"answered\",\"address\":\"{address}\""
  write =
    FileControl.append.calls.first_where(call => call.args.data.contains(record)) else return false
  Disk.sync_yielding.calls.any(
    sync => sync.start_index > write.start_index and sync.result is some(:done)
  )
}

test "each answer is checkpointed before its row is written" {
  (address, row) =
    each(("1 main st", "a,1 Main"), ("atlantis", "b,Atlantis"), ("2 elm rd", "e,2 Elm"))
  with_tool(() => {
    expect run_command("in out").exit_code == 0
    expect Disk.write_at.calls.count(write => write.args.data.contains(row)) == 1
    expect before Disk.write_at(_, _, data) { not data.contains(row) or is_checkpointed(address) }
  })
}

test "each answer is checkpointed before the next lookup" {
  with_tool(() => {
    expect run_command("in out").exit_code == 0 and Peers.respond.calls.size == 3
    expect before Peers.respond(_) {
      Peers.respond.calls.all(earlier => is_checkpointed(earlier.args.request.query["q"]))
    }
  })
}

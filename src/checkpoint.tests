import file_details
import system { FakeDisk }
import ./answers { Place }

with Fs, Disk, FileInfo, FileControl = FakeDisk.new()

fn no_match(address: Str) -> Event { :answered(Answered { address, answer: :no_match }) }

fn file_with(addresses: [Str]) -> Text {
  heading + addresses.map(address => line_for(no_match(address))).join("")
}

fn record_all(events: [Event]) {
  var saved = open("saved")
  for event in events { saved.record(event) }
}

fn saved_addresses() -> List<Text> { open("saved").progress.answers.keys() }

test "the checkpoint's format stays the same" {
  place = Place { latitude: 1.5, longitude: -2 }
  record_all([:answered(Answered { address: "1 main st", answer: :found(place) })])
  expect io.read_text("saved").lines() == [
    "geocode checkpoint 1",
    `4ebd6298 {"event":"answered","address":"1 main st","answer":{"found":{"latitude":1.5000000,"longitude":-2.0000000}}}`,
  ]
}

test "a place's rank and name are kept with its coordinates" {
  place = Place { latitude: 1.5, longitude: -2, rank: 30, name: "1, \"Main\"\nSt" }
  record_all([:answered(Answered { address: "1 main st", answer: :found(place) })])
  expect io.read_text("saved").ends_with(`-2.0000000,"rank":30,"name":"1, \"Main\"\nSt"}}}` + "\n")
  expect open("saved").progress.answers["1 main st"].answer == :found(place)
}

test "an answer is kept with the countries that were searched, if there were any" {
  limited = Answered { address: "b", answer: :no_match, countries: "ca,us" }
  record_all([no_match("a"), :answered(limited)])
  expect io.read_text("saved").ends_with(`"b","answer":"no_match","countries":"ca,us"}` + "\n")
  expect open("saved").progress.answers == Answers.of_pairs([
    ("a", Recorded { answer: :no_match }),
    ("b", Recorded { answer: :no_match, countries: "ca,us" }),
  ])
}

test "if two checkpoints are joined, an answer never has the countries of another" {
  record_all([
    :answered(Answered { address: "a", answer: :rejected, countries: "us" }),
    no_match("a"),
  ])
  expect open("saved").progress.answers["a"] == Recorded { answer: :no_match, countries: none }
}

fn wait_between(from_ms: Int, until_ms: Int) -> Event {
  :wait(Wait { from: Moment.from_ms(from_ms), until: Moment.from_ms(until_ms) })
}

test "what's left of a wait is never more than the whole, or less than nothing" {
  var progress = Progress {}
  expect progress.remaining_wait(Moment.epoch()) == 0s

  progress.apply(wait_between(10_000, 40_000))
  expect [0, 10, 25, 40, 99].map(now => progress.remaining_wait(Moment.from_seconds(now)))
    == [30s, 30s, 15s, 0s, 0s]
}

test "what was recorded is there after a power cut" (answers: List<Answered>, wait: (u32, u32)) {
  var events = answers.map(answered => Event.answered(answered))
  events.push(wait_between(wait.0, wait.1))
  var expected = Progress {}
  for event in events { expected.apply(event) }

  record_all(events)
  Disk.restart(0)
  expect open("saved").progress == expected
}

test "a torn last line is dropped, wherever it was cut" {
  whole = file_with(["a", "b"])
  kept = each(file_with(["a"]).size..whole.size)
  io.save("saved", concat([whole[..kept], each("", "\u{0}\u{0}\n\u{0}")]))
  record_all([no_match("c")])
  expect io.read_text("saved") == file_with(["a", "c"])
}

test "damage before the end is refused, and deleting that line mends it" {
  damaged = file_with(["a", "b", "c"]).replace(`"b"`, `"x"`)
  io.save("saved", damaged)
  expect saved_addresses() fails Problem.damaged(3)
  expect io.read_text("saved") == damaged

  io.save("saved", file_with(["a", "c"]))
  expect saved_addresses() == ["a", "c"]
}

test "several damaged lines at the end aren't taken for a torn one" {
  damaged = file_with(["a", "b1", "b2", "b3"]).replace(`"b`, `"x`)
  io.save("saved", damaged)
  expect saved_addresses() fails Problem.damaged(3)
  expect io.read_text("saved") == damaged
}

test "an intact line that isn't understood is refused" {
  io.save("saved", "{heading}{checksum("[]")} []\n")
  expect saved_addresses() fails Problem.unknown_event(2)
}

test "a file that isn't a checkpoint is refused and left alone" {
  contents = each("", "id,address\n1,Main St")
  io.save("saved", contents)
  expect saved_addresses() fails Problem.not_a_checkpoint
  expect io.read_text("saved") == contents
}

type Target = missing | in_missing_folder | folder | first_link | empty | other_file | checkpoint

test "whatever the name leads to, it opens as a checkpoint or the disk is left as it was" {
  link_count = each(0..=3)
  target = each(Target.all)

  names: List<Path> = ["saved", "second", "third", "fourth"]
  for i in 0..link_count { file_details.make_symlink(names[i + 1], names[i]) }
  last = names[link_count]
  match target {
    :missing => {}
    :in_missing_folder => file_details.make_symlink("nowhere/saved", last)
    :folder => io.make_folders(last)
    :first_link => file_details.make_symlink("saved", last)
    :empty => io.save(last, "")
    :other_file => io.save(last, "id,address\n")
    :checkpoint => io.save(last, file_with(["a"]))
  }

  if target is :checkpoint or (target is :missing and link_count == 0) {
    expect open("saved") succeeds
    return
  }

  before = (io.list_names("."), copy Fs.files)
  expect open("saved") fails
  expect (io.list_names("."), Fs.files) == before
}

test "only one run can have a checkpoint open" {
  var first = open("saved")
  expect saved_addresses() fails io.Error { reason: :busy, .. }
  first.record(no_match("a"))
}

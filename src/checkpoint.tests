import system { FakeDisk }
import ./answers { Coordinates }

with Fs, Disk, FileInfo, FileControl = FakeDisk.new()

fn no_match(address: Str) -> Event { :answered(Answered { address, answer: :no_match }) }

fn file_with(addresses: [Str]) -> Text {
  heading + addresses.map(address => line_for(no_match(address))).join("")
}

fn record_all(events: [Event]) {
  var saved = open("saved")
  for event in events { saved.record(event) }
}

fn saved_addresses() -> List<Text> { open("saved").progress.answers.keys() }

test "the format stays the same" {
  place = Coordinates { latitude: 1.5, longitude: -2 }
  record_all([:answered(Answered { address: "1 main st", answer: :found(place) })])
  expect io.read_text("saved").lines() == [
    "geocode checkpoint 1",
    `4ebd6298 {"event":"answered","address":"1 main st","answer":{"found":{"latitude":1.5000000,"longitude":-2.0000000}}}`,
  ]
}

test "what was recorded is there after a power cut" (events: List<Event>) {
  var expected = Progress {}
  for event in events { expected.apply(event) }

  record_all(events)
  Disk.restart(0)
  expect open("saved").progress == expected
}

test "a torn last line is dropped, wherever it was cut" {
  whole = file_with(["a", "b"])
  kept = each(file_with(["a"]).size..whole.size)
  io.save("saved", concat([whole[..kept], each("", "\u{0}\u{0}\n\u{0}")]))
  record_all([no_match("c")])
  expect io.read_text("saved") == file_with(["a", "c"])
}

test "damage before the end is refused, and deleting that line mends it" {
  damaged = file_with(["a", "b", "c"]).replace(`"b"`, `"x"`)
  io.save("saved", damaged)
  expect saved_addresses() fails Problem.damaged(3)
  expect io.read_text("saved") == damaged

  io.save("saved", file_with(["a", "c"]))
  expect saved_addresses() == ["a", "c"]
}

test "an intact line that isn't understood is refused" {
  io.save("saved", "{heading}{checksum("[]")} []\n")
  expect saved_addresses() fails Problem.unknown_event(2)
}

test "some other file is left alone" {
  contents = each("", "id,address\n1,Main St")
  io.save("saved", contents)
  expect saved_addresses() fails Problem.not_a_checkpoint
  expect io.read_text("saved") == contents
}

test "only one run can have it open" {
  var first = open("saved")
  expect saved_addresses() fails io.Error { reason: :busy, .. }
  first.record(no_match("a"))
}

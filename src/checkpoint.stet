// The file that lets a later run resume. After its heading, it has a line for each event: a
// checksum, a space, and the event in JSON. Lines are only added, and each is synced at once.
part proofs/checkpoint

import crc
import io
import json { Json }
import ./answers { Answer, Answers, Countries, Recorded }

const heading = "geocode checkpoint 1\n"

// `failed` means that a run gave up on an address, which is still to be looked up.
pub type Event = answered(Answered) | failed(Failed) | wait(Wait)

pub data Answered { address: Text, answer: Answer, countries: Countries? = none }
pub data Failed { address: Text }
pub data Wait { from: Moment, until: Moment }

pub Event is Json {
  tag = :member("event")
  is_saved = true
}

pub spec fn Event.answers(self, address: Str) -> Bool {
  self is :answered(answered) and answered.address == address
}

pub spec fn Answered.recorded(self) -> Recorded {
  Recorded { answer: @answer, countries: @countries }
}

// What the events add up to.
pub data Progress {
  answers: Answers = Map(),
  failures: Map<Text, Int> = Map(),
  last_wait: Wait? = none,
}

// Each address has its latest answer among these events, and the wait is their latest too.
pub spec fn Progress.sums_up(self, events: [Event]) -> Bool {
  (every address: Text { @answers.get(address) == last_answer_in(events, address) })
    and @last_wait == last_wait_in(events)
}

spec fn last_answer_in(events: [Event], address: Str) -> Recorded? {
  event = try events.last()
  if event is :answered(answered) and answered.address == address { return answered.recorded() }
  last_answer_in(events[..events.size - 1], address)
}

spec fn last_wait_in(events: [Event]) -> Wait? {
  event = try events.last()
  if event is :wait(wait) { wait } else { last_wait_in(events[..events.size - 1]) }
}

fn Progress.apply(edit self, take event: Event) {
  // No answer is ever forgotten.
  claim every address, _ in old @answers { @answers.has(address) }
  claim every address, _ in @answers { (old @answers).has(address) or (old event).answers(address) }
  claim if old event is :answered(answered) {
    @answers.get(answered.address) == answered.recorded()
  }

  claim every address: Text {
    (old event).answers(address) or @answers.get(address) == (old @answers).get(address)
  }

  claim @last_wait == if old event is :wait(wait) { some(wait) } else { old @last_wait }

  match event {
    :answered(Answered { address, answer, countries }) => {
      @answers[address] = Recorded { answer, countries }
    }
    :failed(failed) => @failures.increment(failed.address)
    :wait(wait) => @last_wait = wait
  }
}

// Each earlier answer is kept as it was, and each new one is for these countries.
pub spec fn Progress.has_grown_from(self, earlier: Progress, countries: Countries?) -> Bool {
  (every address, recorded in earlier.answers { @answers.get(address) == recorded })
    and every address, recorded in @answers {
      earlier.answers.has(address) or recorded.countries == countries
    }
}

// Returns the addresses that are still to be looked up. Those that have failed go last, so that a
// few that always fail can't stop every run before it reaches the others.
pub fn Progress.pending(self, addresses: Set<Text>) -> List<Text> {
  claim every address in result { addresses.has(address) and not @answers.has(address) }
  claim every address in addresses { @answers.has(address) or result.has(address) }
  claim every i in 0..result.size {
    every j in 0..i { result[j] != result[i] }
  }

  unanswered = addresses.keys().filter(address => not @answers.has(address))
  unanswered.sorted_by(address => @failures.get(address) else 0)
}

// Returns how much of the last wait is left. A clock that has been set back can't make it longer
// than the whole wait.
pub fn Progress.remaining_wait(self, now: Moment) -> Duration {
  claim if @last_wait is some(wait) and now >= wait.from { now + result >= wait.until }
  claim if @last_wait is some(wait) and now < wait.from { result >= wait.until - wait.from }
  claim result == 0s
    or (@last_wait is some(wait)
      and result <= wait.until - wait.from
      and now + result <= wait.until)

  wait = @last_wait else return 0s
  max(wait.until - max(now, wait.from), 0s)
}

// ## The format

pub type Problem =
  | broken_link
  | not_a_checkpoint
  | damaged(line_number: Int)
  | unknown_event(line_number: Int)

Problem is Shown {
  fn text(self) -> LogLine {
    match self {
      :broken_link => "it's a link, and the file it points to is missing"
      :not_a_checkpoint => "it isn't a checkpoint"
      :damaged(line_number) => "line {line_number} is damaged, so delete that line to go on"
      :unknown_event(line_number) => "line {line_number} is from another version of this program"
    }
  }
}

fn checksum(payload: [u8]) -> Text { Int(crc.crc32(0, payload)).hex(8) }

fn line_for(event: Event) -> Text {
  claim result.ends_with("\n")
  claim not result.bytes[..result.size - 1].has('\n')
  claim stands_for(result.bytes[..result.size - 1], event)

  payload = json.encode(event)
  "{checksum(payload)} {payload}\n"
}

fn intact_payload(line: [u8]) -> [u8]? {
  claim (result is not none) == is_intact(line)
  claim if result is some(payload) { payload == payload_of(line) }

  (sum, some(payload)) = line.cut(' ') else return none
  if sum == checksum(payload).bytes { payload } else { none }
}

spec fn payload_of(line: [u8]) -> [u8] { line.cut(' ').1 else [] }

spec fn is_intact(line: [u8]) -> Bool {
  opaque
  line.cut(' ') is (sum, some(payload)) and sum == Int(crc.crc32_of(0, payload)).hex(8).bytes
}

// Whether the line has the right checksum, and JSON that means this event.
spec fn stands_for(line: [u8], event: Event) -> Bool {
  opaque

  claim if result { is_intact(line) }

  text = json.unmarked(payload_of(line))
  is_intact(line) and is_utf8(text) and json.means(text, event)
}

// The lines that have their line breaks, without those.
spec fn whole_lines(text: [u8]) -> [[u8]] {
  opaque
  parts = text.parts('\n')
  parts[..parts.size - 1]
}

// The file is the heading and then a whole line for each event, and nothing else.
pub spec fn is_file_of(contents: [u8], events: [Event]) -> Bool {
  contents.starts_with(heading)
    and contents.last() == '\n'
    and whole_lines(contents[heading.size..]).size == events.size
    and every i, event in events { stands_for(whole_lines(contents[heading.size..])[i], event) }
}

// `end` is where the last intact line ends.
data Replayed { progress: Progress, end: Size, events: ProofOnly<List<Event>> = proof_only([]) }

// A crash can only tear the last line, which is left out. Damage before that has some other cause,
// and skipping it would quietly send its address again.
fn replay(contents: [u8]) -> Replayed {
  spec lines = whole_lines(contents.strip_prefix(heading) else [])

  // What it keeps is a whole checkpoint, and it only drops lines that aren't intact.
  claim if succeeds {
    result.end <= contents.size
      and is_file_of(contents[..result.end], result.events)
      and result.progress.sums_up(result.events)
  }

  claim if succeeds {
    result.events.size <= lines.size
      and every i in result.events.size..lines.size { not is_intact(lines[i]) }
  }

  // Each line was synced before the next was added, so a crash can't have cost more than one.
  claim if succeeds { result.events.size >= lines.size - 1 }

  // No line is misread, and a sound file isn't refused.
  claim if succeeds { are_read_as(lines, result.events) }
  claim if contents.starts_with(heading) and are_readable(lines) { succeeds }

  var rest = contents.strip_prefix(heading) else fail Problem.not_a_checkpoint
  var replayed = Replayed { progress: Progress {}, end: heading.size }
  var line_number = 1
  while rest.cut('\n') is (line, some(after)) {
    invariant 1 <= line_number <= lines.size + 1 and whole_lines(rest) == lines[line_number - 1..]
    invariant replayed.end == contents.size - rest.size and rest == contents[replayed.end..]
    invariant replayed.events.size == line_number - 1

    // What's been kept so far is a whole checkpoint.
    invariant is_file_of(contents[..replayed.end], replayed.events)

    // The progress is what its events add up to.
    invariant replayed.progress.sums_up(replayed.events)

    prove lines[line_number - 1] == line
    rest = after
    line_number += 1
    payload = intact_payload(line) else {
      if rest.has('\n') { fail Problem.damaged(line_number) }
      break
    }

    event = event_in(line, payload) else fail Problem.unknown_event(line_number)
    proof file_grows(contents[..replayed.end], replayed.events, line, event)
    replayed.events = proof_only(replayed.events + [event])
    replayed.progress.apply(event)
    replayed.end = contents.size - rest.size
  }

  replayed
}

fn event_in(line: [u8], payload: [u8]) -> Event? {
  proved require is_intact(line) and payload == payload_of(line)
  claim if result is some(event) { stands_for(line, event) }
  claim every event: Event {
    if stands_for(line, event) { result == event }
  }

  json.decode<Event>(payload) catch _ { return none }
}

spec fn are_read_as(lines: [[u8]], events: [Event]) -> Bool {
  events.size <= lines.size and every i, found in events {
    every event: Event {
      if stands_for(lines[i], event) { found == event }
    }
  }
}

// Each line stands for an event, except that the last may be damaged.
spec fn are_readable(lines: [[u8]]) -> Bool {
  every i, line in lines {
    if is_intact(line) {
      any event: Event { stands_for(line, event) }
    } else {
      i == lines.size - 1
    }
  }
}

// ## The file

// It holds the file's lock until it's dropped. `progress` only has what's safe on the disk.
// `found` is what the file held when it was opened, and `events` is all that it has recorded.
pub unique type Checkpoint {
  log: io.Appender,
  pub readonly progress: Progress,
  found: ProofOnly<List<u8>>,
  events: ProofOnly<List<Event>>,
}
  claim @progress.sums_up(@events)

pub spec fn Checkpoint.contents(self) -> [u8] { @log.contents(@found) }

// The file has exactly the recorded events, and is synced. Only a failed `record` can end that.
pub spec fn Checkpoint.is_on_disk(self) -> Bool {
  0 <= @log.size - @log.added.size <= @found.size
    and is_file_of(@contents(), @events)
    and @log.synced_size == @log.size
}

// Creates the file if nothing has its name. Fails with `busy` if another run has it open.
pub fn open(path: Path) -> Checkpoint {
  claim if succeeds {
    result.is_on_disk() and result.log.file.name == path.display()
  }

  // It has what replaying the whole file gives, and cuts off only what that leaves out.
  claim if succeeds {
    any io.File.read_all(file, _) returned found {
      file.name == path.display()
        and identical(result.progress, replay(found).progress)
        and result.contents() == found[..replay(found).end]
    }
  }

  // The heading appears all at once, so a file without it is someone else's and is left alone.
  if not io.exists(path) {
    io.save_new(path, heading) catch io.Error { reason: :exists, .. } {}
  }

  // A link exists even if its target doesn't, and opening it would create an empty file there.
  if io.stat(path) is none { fail Problem.broken_link }

  var log = io.open_appender(path, wait: 0s)
  found = log.file.read_all()
  Replayed { progress, end, events } = replay(found)
  log.cut_to(end)
  log.sync()  // The last run may have been killed before it synced its last line.
  Checkpoint { log, progress, found: proof_only(found), events }
}

pub fn Checkpoint.record(edit self, take event: Event) {
  // Nothing is added after a failure, which may have left part of a line.
  proved require @is_on_disk()

  // An event counts only once it's on the disk.
  claim if succeeds { @log.added == old @log.added + line_for(old event).bytes }
  claim if succeeds { @log.synced_size == @log.size }
  claim if succeeds {
    @is_on_disk() and (old self).contents().is_prefix_of(@contents())
  }

  claim if fails { identical(@progress, old @progress) }

  claim if succeeds and old event is :answered(answered) {
    @progress.answers.get(answered.address) == answered.recorded()
  }

  claim if succeeds {
    @progress.last_wait
      == if old event is :wait(wait) { some(wait) } else { old @progress.last_wait }
  }

  // No other address gets an answer, or loses one.
  claim every address, _ in @progress.answers {
    (old @progress.answers).has(address) or (old event).answers(address)
  }

  claim every address: Text {
    (old event).answers(address)
      or @progress.answers.get(address) == (old @progress.answers).get(address)
  }

  line = line_for(event)
  spec before = @contents()
  proof file_grows(before, @events, line.bytes[..line.size - 1], event)
  prove before + line.bytes[..line.size - 1] + "\n" == before + line.bytes
  @log.add(line)
  @log.sync()
  prove @contents() == before + line.bytes
  @events = proof_only(@events + [event])
  @progress.apply(event)
}

// ## Resuming

// A later run gets back exactly the recorded answers, their countries and the wait, even if a crash
// has added a torn line.
pub proof fn reads_back(saved: Checkpoint, found: [u8]) {
  require saved.is_on_disk(), saved.contents().is_prefix_of(found)

  spec torn = whole_lines(found[saved.contents().size..])

  require torn.size <= 1, every line in torn { not is_intact(line) }

  claim replay(found) succeeds
  claim every address: Text {
    replay(found).progress.answers.get(address) == saved.progress.answers.get(address)
  }

  claim replay(found).progress.last_wait == saved.progress.last_wait

  lines_after(saved.contents(), found)
  if replay(found) returns later {
    same_events(saved.contents(), saved.events, found, later.end, later.events)
  }
}

// Whatever later runs or crashes add to the file, a run that can open it has every recorded answer.
pub proof fn keeps_every_answer(saved: Checkpoint, found: [u8]) {
  require saved.is_on_disk(), saved.contents().is_prefix_of(found)

  claim if replay(found) returns later {
    every address, _ in saved.progress.answers { later.progress.answers.has(address) }
  }

  claim if replay(found) returns later { saved.contents().size <= later.end }

  lines_after(saved.contents(), found)
  if replay(found) returns later {
    prove every address, _ in saved.progress.answers { later.progress.answers.has(address) } by {
      answer_stays(saved.events, later.events, address)
    }

    if later.end < saved.contents().size { lines_after(found[..later.end], saved.contents()) }
  }
}

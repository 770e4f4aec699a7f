// The file that lets a later run resume. After its heading, it has a line for each event: a
// checksum, a space, and the event in JSON. Lines are only added, and each is synced at once.
import crc
import io
import json { Json }
import ./answers { Answer }

const heading = "geocode checkpoint 1\n"

// `failed` means that a run gave up on an address, which is still to be looked up.
pub type Event = answered(Answered) | failed(Failed) | wait(Wait)
pub data Answered { address: Text, answer: Answer }

pub data Failed { address: Text }
pub data Wait { from: Moment, until: Moment }

pub Event is Json {
  tag = :member("event")
  is_saved = true
}

pub spec fn Event.answers(self, address: Str) -> Bool {
  self is :answered(answered) and answered.address == address
}

// What the events add up to.
pub data Progress {
  answers: Map<Text, Answer> = Map(),
  failures: Map<Text, Int> = Map(),
  last_wait: Wait? = none,
}

fn Progress.apply(edit self, take event: Event) {
  // No answer is ever forgotten.
  claim every address, _ in old @answers { @answers.has(address) }
  claim every address, _ in @answers { (old @answers).has(address) or (old event).answers(address) }
  claim if old event is :answered(answered) { @answers.get(answered.address) == answered.answer }

  match event {
    :answered(answered) => @answers[answered.address] = answered.answer
    :failed(failed) => @failures.increment(failed.address)
    :wait(wait) => @last_wait = wait
  }
}

// Returns the addresses that are still to be looked up. Those that have failed go last, so that a
// few that always fail can't stop every run before it reaches the others.
pub fn Progress.pending(self, addresses: Set<Text>) -> List<Text> {
  claim every address in result { addresses.has(address) and not @answers.has(address) }
  claim every address in addresses { @answers.has(address) or result.has(address) }
  claim every i in 0..result.size {
    every j in 0..i { result[j] != result[i] }
  }

  unanswered = addresses.keys().filter(address => not @answers.has(address))
  unanswered.sorted_by(address => @failures.get(address) else 0)
}

// Returns how much of the last wait is left. A clock that has been set back can't make it longer
// than the whole wait.
pub fn Progress.remaining_wait(self, now: Moment) -> Duration {
  claim if @last_wait is some(wait) and now >= wait.from { now + result >= wait.until }
  claim if @last_wait is some(wait) and now < wait.from { result >= wait.until - wait.from }
  claim result == 0s
    or (@last_wait is some(wait)
      and result <= wait.until - wait.from
      and now + result <= wait.until)

  wait = @last_wait else return 0s
  max(wait.until - max(now, wait.from), 0s)
}

// ## The format

pub type Problem = not_a_checkpoint | damaged(line_number: Int) | unknown_event(line_number: Int)

Problem is Shown {
  fn text(self) -> LogLine {
    match self {
      :not_a_checkpoint => "it isn't a checkpoint"
      :damaged(line_number) => "line {line_number} is damaged, so delete that line to go on"
      :unknown_event(line_number) => "line {line_number} is from another version of this program"
    }
  }
}

fn checksum(payload: [u8]) -> Text { Int(crc.crc32(0, payload)).hex(8) }

fn line_for(event: Event) -> Text {
  payload = json.encode(event)
  "{checksum(payload)} {payload}\n"
}

fn intact_payload(line: [u8]) -> [u8]? {
  (sum, some(payload)) = line.cut(' ') else return none
  if sum == checksum(payload).bytes { payload } else { none }
}

// `end` is where the last intact line ends.
data Replayed { progress: Progress, end: Size }

// A crash can only tear the end of the file, which is left out. Damage before an intact line has
// some other cause, and skipping it would quietly send its address again.
fn replay(contents: [u8]) -> Replayed {
  var rest = contents.strip_prefix(heading) else fail Problem.not_a_checkpoint
  var replayed = Replayed { progress: Progress {}, end: heading.size }
  var line_number = 1, first_damaged: Int? = none
  while rest.cut('\n') is (line, some(after)) {
    rest = after
    line_number += 1
    payload = intact_payload(line) else {
      first_damaged = first_damaged else line_number
      continue
    }

    if first_damaged is some(damaged) { fail Problem.damaged(damaged) }
    event = json.decode<Event>(payload) catch _ { fail Problem.unknown_event(line_number) }
    replayed.progress.apply(event)
    replayed.end = contents.size - rest.size
  }

  replayed
}

// ## The file

// It holds the file's lock until it's dropped. `progress` only has what's safe on the disk.
pub unique type Checkpoint { log: io.Appender, pub readonly progress: Progress }

// Creates the file if it's missing. Fails with `busy` if another run has it open.
pub fn open(path: Path) -> Checkpoint {
  // The heading appears all at once, so a file without it is someone else's and is left alone.
  if not io.exists(path) {
    io.save_new(path, heading) catch io.Error { reason: :exists, .. } {}
  }

  var log = io.open_appender(path, wait: 0s)
  Replayed { progress, end } = replay(log.file.read_all())
  log.cut_to(end)
  log.sync()  // The last run may have been killed before it synced its last line.
  Checkpoint { log, progress }
}

pub fn Checkpoint.record(edit self, take event: Event) {
  // An event counts only once it's on the disk.
  claim if succeeds { @log.added == old @log.added + line_for(old event).bytes }
  claim if succeeds { @log.synced_size == @log.size }
  claim if fails { identical(@progress, old @progress) }

  claim if succeeds and old event is :answered(answered) {
    @progress.answers.get(answered.address) == answered.answer
  }

  // No other address gets an answer.
  claim every address, _ in @progress.answers {
    (old @progress.answers).has(address) or (old event).answers(address)
  }

  @log.add(line_for(event))
  @log.sync()
  @progress.apply(event)
}

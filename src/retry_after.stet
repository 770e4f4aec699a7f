// Reads the wait that a response asks for in its Retry-After header.
import time
import web

// `unreadable` is a header that has to be obeyed, though none of its values can be read.
pub type RetryAfter = stated(Duration) | unreadable

const guessed_wait = 60s

// A century is as good as forever, and its end is a date that can be saved.
const longest_wait = 24h * 36_525

pub fn RetryAfter.wait(self) -> Duration {
  claim result == if self is :stated(wait) { wait } else { 60s }

  match self {
    :stated(wait) => wait
    :unreadable => guessed_wait
  }
}

// Returns none if the response asks for no wait.
pub fn of(response: web.Response, now: Moment) -> RetryAfter? {
  // Whatever the status, a wait that was read is passed on. If none was, there's no wait unless
  // it's a 429 or 503 that has the header.
  claim if stated_wait(response, now) is some(wait) {
    result == :stated(wait)
  } else if response.status is 429 | 503 and response.headers.has("retry-after") {
    result is some(:unreadable)
  } else {
    result is none
  }

  if stated_wait(response, now) is some(wait) { return :stated(wait) }
  if insists_on_wait(response) { :unreadable } else { none }
}

// Such a reply wants a wait, even if it's unclear how long.
fn insists_on_wait(response: web.Response) -> Bool {
  response.status is 429 | 503 and response.headers.has("retry-after")
}

// Returns the longest wait that can be read, since a gateway may have added its own.
fn stated_wait(response: web.Response, now: Moment) -> Duration? {
  service_now = service_time(response, now)
  values = possible_values(header_text(response.headers))
  values.filter_map(value => wait_in(value.trim(), service_now)).max()
}

// A date is by the service's clock, which may be behind this machine's.
fn service_time(response: web.Response, now: Moment) -> Moment {
  date_in(response.header("date") else "", now) else now
}

// Joins the Retry-After lines by commas. `Headers.all` would leave out one that isn't UTF-8.
fn header_text(headers: web.Headers) -> Text {
  fields = headers.raw().filter(field => field.0.equals_no_case_ascii("retry-after"))
  fields.map(field => field.1.utf8_lossy()).join(",")
}

// Commas separate the values, but a date has one too. So this returns each part, and each pair.
fn possible_values(header: Str) -> List<Text> {
  parts = header.split(',').map(part => "{part}")
  pairs = List.filled_by(parts.size, i => parts[i..].first_items(2).join(","))
  parts + pairs
}

fn wait_in(value: Str, service_now: Moment) -> Duration? {
  if date_in(value, service_now) is some(until) {
    return min(max(until - service_now, 0s), longest_wait)
  }

  time.parse_retry_after(value, service_now, longest_wait)
}

// Reads an HTTP date, whose zone may be UTC or an offset in place of GMT, or an RFC 3339 one. Other
// zones' names are left unread, since one such as CST can mean several offsets.
fn date_in(text: Str, now: Moment) -> Moment? {
  if (time.parse_http(text, now) else time.parse(text)) is some(date) { return date }

  (local, some(zone)) = text.cut_last(' ') else return none
  (try time.parse_http("{local} GMT", now)) - (try offset_of(zone))
}

// Returns how far ahead of UTC the zone is.
fn offset_of(zone: Str) -> Duration? {
  if zone.equals_no_case_ascii("UTC") { return 0s }

  // The library reads an offset only as the end of a timestamp.
  Moment.epoch() - (try time.parse("1970-01-01T00:00:00{zone}"))
}

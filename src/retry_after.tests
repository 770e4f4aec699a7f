// These tests go through a whole lookup, since a wait also decides what a status means.
import ./geocoder { Reply, reply_to }

test "throttling comes with the whole wait that was asked for" {
  expect reply_to(429) == Reply { verdict: :throttled }
  expect reply_to(429, headers: [("retry-after", "soon")])
    == Reply { verdict: :throttled, retry_after: :unreadable }
  expect reply_to(each(403, 429, 503), headers: [("retry-after", "604800")])
    == Reply { verdict: :throttled, retry_after: :stated(24h * 7) }
}

test "a wait until a date is measured by the service's clock" {
  until = each(
    "Sun, 06 Nov 1994 08:51:37 GMT",
    "Sunday, 06-Nov-94 08:51:37 GMT",
    "Sun Nov  6 08:51:37 1994",
  )
  headers: [(Str, Str)] = [("date", "Sun, 06 Nov 1994 08:49:37 GMT"), ("retry-after", until)]
  expect reply_to(429, headers: headers).wait() == 2m
}

test "a reply with an answer can ask for a wait" {
  expect reply_to(200, "[]", [("retry-after", "3")])
    == Reply { verdict: :answered(:no_match), retry_after: :stated(3s) }
}

type Status = u16 where 200 <= it <= 599

test "any reply's wait is read in full, up to a century" (status: Status, seconds: u64) {
  wait = reply_to(status, "[]", [("retry-after", "{seconds}")]).wait()
  expect wait == Duration.from_seconds(Int(min(seconds, 3_155_760_000)))
}

test "a wait too long for any number type is a century" {
  expect reply_to(429, headers: [("retry-after", "9".repeat(40))]).wait() == 24h * 36_525
}

test "a wait until the last date that can be written is a century" {
  until = each("Fri, 31 Dec 9999 23:59:59 -2359", "9999-12-31T23:59:59Z")
  expect reply_to(429, headers: [("retry-after", until)]).wait() == 24h * 36_525
}

test "the wait is the longest that's asked for, in any order or form" (
  asked: List<(u16, Bool)>,
  are_joined: Bool,
) {
  now = Moment.from_seconds(1_000_000_000)
  waits = asked.map(((seconds, _)) => Duration.from_seconds(seconds))
  values = asked.map(((seconds, is_date)) => {
    if is_date { time.format_http(now + Duration.from_seconds(seconds)) } else { "{seconds}" }
  })

  lines: List<Text> = if are_joined { [values.join(", ")] } else { values }

  date = time.format_http(now)
  var headers: List<(Str, Str)> = [("date", date)]
  for line in lines { headers.push(("retry-after", line)) }

  // Joining no values makes an empty one, which can't be read.
  expected = if are_joined and asked.is_empty() { some(60s) } else { waits.max() }
  expect reply_to(429, headers: headers).wait() == expected
}

// ## Values that aren't standard

type DateForm = gmt | utc | offset | offset_with_colon | iso_utc | iso_offset

// `offset` is in minutes, and only the forms that show it use it.
data DateStyle { form: DateForm, offset: time.Offset }

fn DateStyle.write(self, moment: Moment) -> Text {
  local = time.format_http(moment + 1m * @offset)
  hours = "{if @offset < 0 { "-" } else { "+" }}{(@offset.abs() / 60).zero_pad(2)}"
  minutes = (@offset.abs() % 60).zero_pad(2)
  match @form {
    :gmt => time.format_http(moment)
    :utc => time.format_http(moment).replace("GMT", "UTC")
    :offset => local.replace("GMT", "{hours}{minutes}")
    :offset_with_colon => local.replace("GMT", "{hours}:{minutes}")
    :iso_utc => time.format(moment)
    :iso_offset => time.Timestamp.of(moment).format_with_offset(@offset)
  }
}

test "a date means the same wait on any reply, however it and the service's own are written" (
  status: Status,
  seconds: i32,
  styles: (DateStyle, DateStyle),
) {
  now = Moment.from_seconds(1_000_000_000)
  ahead = Duration.from_seconds(seconds)
  date = styles.0.write(now)
  until = styles.1.write(now + ahead)
  value = each("{until}", "0, {until}, soon")
  expect reply_to(status, "[]", [("date", date), ("retry-after", value)]).wait() == max(ahead, 0s)
}

table Unreadable | text: Str {
  blank          | ""
  word           | "soon"
  with_unit      | "5 seconds"
  negative       | "-1"
  named_zone     | "Thu, 07 Jan 2027 07:00:05 EST"
  no_zone        | "Thu, 07 Jan 2027 12:00:05"
  bad_offset     | "Thu, 07 Jan 2027 12:00:05 +2460"
  no_such_day    | "Tue, 30 Feb 2027 12:00:05 UTC"
  iso_no_zone    | "2027-01-07T12:00:05"
}

test "values that can't be read stand for 60 on a 429 or 503 that has no other, or else for nothing" (
  unreadable: (Unreadable, List<Unreadable>),
  seconds: u16?,
  other_status: Status,
) {
  status: u16 = each(200, 403, 429, 503, other_status)
  readable: List<Text> = if seconds is some(n) { ["{n}"] } else { [] }
  given = ["{unreadable.0.text}"] + readable + unreadable.1.map(value => "{value.text}")
  meant: List<Text> = if readable.is_empty() and status is 429 | 503 { ["60"] } else { readable }

  reply = reply_with_values(status, given)
  expected = reply_with_values(status, meant)
  expect (reply.verdict, reply.wait()) == (expected.verdict, expected.wait())
}

fn reply_with_values(status: u16, values: [Text]) -> Reply {
  reply_to(status, "[]", values.map(value => ("retry-after", value[..])))
}

test "a byte that isn't UTF-8 spoils one value, and doesn't hide the header" {
  (start, wait) = each(("5", 60s), ("120, ", 120s))
  headers = web.Headers { head: concat(["Retry-After: {start}", [0xa0], "\r\n"]) }
  with Http = web.FakeHttp { replies: [:response(web.Response { status: 429, headers })] } {
    expect geocoder.at("https://geo.example").look_up("1 main st").wait() == wait
  }
}

// The geocoding service, which speaks Nominatim's search API.
import json
import time
import web
import ./answers { Answer, Countries, Degrees, Latitude, Longitude, Place, Rank }

// Every search is limited to `countries`, if there are any.
pub type Geocoder { api: web.Client, pub readonly countries: Countries? }

const time_limit = 30s

// Nominatim's usage policy asks each client to name itself.
pub fn at(url: Url, take auth: web.Auth? = none, take countries: Countries? = none) -> Geocoder {
  headers: List<(Text, Text)> = [("user-agent", "batch-geocode/1")]
  api = web.Client { site: web.site(url), auth, headers, timeout: time_limit }
  Geocoder { api, countries }
}

// `bad_request` doesn't say whether the address or a setting is at fault.
// `failed` may go better next time. `refused` won't, until the user mends a setting.
pub type Verdict = answered(Answer) | bad_request | throttled | failed(Text) | refused(Text)

// A reply of any kind can ask for a wait. `round_trip` is how long it took to start coming once the
// request was sent, or 0s if that isn't known.
pub data Reply {
  verdict: Verdict,
  wait: Duration? = none,
  is_wait_guessed: Bool = false,  // because its Retry-After can't be read
  round_trip: Duration = 0s,
}

const guessed_wait = 60s

// Sends one request.
pub fn Geocoder.look_up(self, normal_address: Str) -> Reply {
  claim Geocoder.search.calls.size == 1

  // Whatever its status, a response's Retry-After is passed on. If none was read, there's no wait
  // unless it's a 429 or 503 that has the header, which counts as 60 s.
  claim after Geocoder.search(_, _) returned sent {
    if sent is :response(response) {
      any Clock.now() returned now {
        asked = wait_asked_by(response, now)
        result.is_wait_guessed == (asked is none and insists_on_wait(response))
          and result.wait == if result.is_wait_guessed { some(60s) } else { asked }
      }
    }
  }

  // A 429 or 503 that has Retry-After always gets a wait, whatever the header says.
  claim after Geocoder.search(_, _) returned sent {
    if sent is :response(response)
        and response.status is 429 | 503
        and response.headers.has("retry-after") {
      result.wait is not none and result.verdict is :throttled
    }
  }

  // Only a 200 or a 414 is an answer by itself.
  claim after Geocoder.search(_, _) returned sent {
    if result.verdict is :answered(answer) {
      sent.status() == if answer is :rejected { 414 } else { 200 }
    }
  }

  // A bad request is exactly a 400 or a 422, with or without its body.
  claim after Geocoder.search(_, _) returned sent {
    (result.verdict is :bad_request)
      == (sent.status() is some(400 | 422) and sent is not :canceled(_))
  }

  sent = @search(normal_address)
  match sent {
    :response(response) => {
      asked = wait_asked_by(response, Clock.now())
      is_wait_guessed = asked is none and insists_on_wait(response)
      wait: Duration? = if is_wait_guessed { guessed_wait } else { asked }
      verdict = verdict_of(response.status, response.body, wait is not none)
      Reply { verdict, wait, is_wait_guessed, round_trip: response.timing.first_byte }
    }
    // The client has kept nothing but the status.
    :too_large(status, _) | :truncated(status, _) => Reply {
      verdict: verdict_of(status, [], false),
    }
    :not_sent(cause) if cause.is_lasting() => Reply { verdict: :refused(sent.describe()) }
    else => Reply { verdict: :failed(sent.describe()) }
  }
}

// A reply whose body breaks off may still ask for a wait, so it's returned with an empty body.
// `truncate_body` does that for a 4xx or 5xx, but `send` would drop the headers of a 200.
fn Geocoder.search(self, normal_address: Str) -> web.SendResult {
  // It's one request, which the client never repeats or follows to another address.
  claim web.Client.open.calls.size == 1
  claim before web.Client.open(_, _, request, _) {
    request.effect == :once and request.max_redirects == 0
  }

  // Without `once`, the client would resend on a closed connection, outside the rate limit.
  request = web.Request { effect: :once, truncate_body: true }
  anywhere: Url = "/search?format=json&limit=1&q={normal_address}"
  path = anywhere.add_query_param("countrycodes", @countries)
  var call = @api.open(path, request, time_limit) catch sent { return sent }

  body = whole_body(edit call) catch _ { [] }
  :response(web.Response { ..call.response, body })
}

fn whole_body(edit call: web.Call) -> List<u8> {
  var body = List<u8>(), piece = List<u8>()
  while call.next(edit piece) { body.extend(piece) }
  body
}

// A century is as good as forever, and its end is a date that can be saved.
const longest_wait = 24h * 36_525

// Returns the longest wait in Retry-After, since a gateway may have added its own.
fn wait_asked_by(response: web.Response, now: Moment) -> Duration? {
  // A date is by the service's clock, which may be behind this machine's.
  service_now = date_in(response.header("date") else "", now) else now

  // `Headers.all` would leave out a line that isn't UTF-8.
  fields = response.headers.raw().filter(field => field.0.equals_no_case_ascii("retry-after"))
  lines = fields.map(field => field.1.utf8_lossy())

  // Several values may be joined by commas, but a date has one too, so each pair of parts is tried.
  parts = lines.join(",").split(',').map(part => "{part}")
  pairs = List.filled_by(parts.size, i => parts[i..].first_items(2).join(","))
  values = parts + pairs
  values.filter_map(value => wait_in(value.trim(), service_now)).max()
}

fn wait_in(value: Str, service_now: Moment) -> Duration? {
  if date_in(value, service_now) is some(until) {
    return min(max(until - service_now, 0s), longest_wait)
  }

  time.parse_retry_after(value, service_now, longest_wait)
}

// Reads an HTTP date, whose zone may be UTC or an offset in place of GMT, or an RFC 3339 one. Other
// zones' names are left unread, since one such as CST can mean several offsets.
fn date_in(text: Str, now: Moment) -> Moment? {
  if (time.parse_http(text, now) else time.parse(text)) is some(date) { return date }

  (local, some(zone)) = text.cut_last(' ') else return none
  (try time.parse_http("{local} GMT", now)) - (try offset_of(zone))
}

// Returns how far ahead of UTC the zone is.
fn offset_of(zone: Str) -> Duration? {
  if zone.equals_no_case_ascii("UTC") { return 0s }

  // The library reads an offset only as the end of a timestamp.
  Moment.epoch() - (try time.parse("1970-01-01T00:00:00{zone}"))
}

// Such a reply wants a wait, even if it's unclear how long.
fn insists_on_wait(response: web.Response) -> Bool {
  response.status is 429 | 503 and response.headers.has("retry-after")
}

fn verdict_of(status: u16, body: [u8], asks_for_wait: Bool) -> Verdict {
  match status {
    200 => :answered(answer_in(body) else return :failed("its reply can't be read"))
    400 | 422 => :bad_request
    414 => :answered(:rejected)
    429 => :throttled
    403 | 503 if asks_for_wait => :throttled
    408 | 500..=599 => :failed("it replied with status {status}")
    // That includes 404, which means a wrong URL. Taking it for "no match" would spoil every row.
    else => :refused("it replied with status {status}")
  }
}

// The body is a list of places, with the best first.
fn answer_in(body: [u8]) -> Answer? {
  // A name in the wrong encoding mustn't cost the coordinates.
  document = json.parse(body.utf8_lossy()) catch _ { return none }
  places = try document.root().as_list()
  best = places.first() else return :no_match
  latitude = try Latitude.of(try degrees_in(best.at("lat")))
  longitude = try Longitude.of(try degrees_in(best.at("lon")))
  rank = rank_in(best.at("place_rank"))
  :found(Place { latitude, longitude, rank, name: best.at("display_name").as_text() })
}

fn degrees_in(node: json.Node) -> Degrees? { Degrees.from_float(try number_in(node), :half_even) }

fn rank_in(node: json.Node) -> Rank? {
  number = try number_in(node)
  if number.floor() == number { Rank.of(try number.to_int()) } else { none }
}

// Nominatim puts some numbers in quotes, and some of its imitators don't.
fn number_in(node: json.Node) -> F64? {
  if node.as_text() is some(text) { text.to_float() } else { node.as_float() }
}

// The geocoding service, which speaks Nominatim's search API.
import json
import web
import ./answers { Answer, Countries, Degrees, Latitude, Longitude, Place, Rank }
import ./retry_after { RetryAfter }

// Every search is limited to `countries`, if there are any.
pub type Geocoder { api: web.Client, pub readonly countries: Countries? }

const time_limit = 30s

// Nominatim's usage policy asks each client to name itself.
pub fn at(url: Url, take auth: web.Auth? = none, take countries: Countries? = none) -> Geocoder {
  headers: List<(Text, Text)> = [("user-agent", "batch-geocode/1")]
  api = web.Client { site: web.site(url), auth, headers, timeout: time_limit }
  Geocoder { api, countries }
}

// `bad_request` doesn't say whether the address or a setting is at fault.
// `failed` may go better next time. `refused` won't, until the user mends a setting.
pub type Verdict = answered(Answer) | bad_request | throttled | failed(Text) | refused(Text)

// Whether the service took the address as a query, which shows that the URL and the key work.
pub fn Verdict.is_taken(self) -> Bool { self is :answered(:found(_) | :no_match) }

// A reply of any kind can ask for a wait. `round_trip` is how long it took to start coming once the
// request was sent, or 0s if that isn't known.
pub data Reply { verdict: Verdict, retry_after: RetryAfter? = none, round_trip: Duration = 0s }

pub fn Reply.wait(self) -> Duration? {
  claim match @retry_after {
    some(:stated(wait)) => result == wait
    some(:unreadable) => result == 60s
    none => result is none
  }

  @retry_after?.wait()
}

// Sends one request.
pub fn Geocoder.look_up(self, normal_address: Str) -> Reply {
  claim Geocoder.search.calls.size == 1

  // Whatever its status, a response's Retry-After is passed on.
  claim after Geocoder.search(_, _) returned sent {
    if sent is :response(response) {
      any Clock.now() returned now { result.retry_after == retry_after.of(response, now) }
    }
  }

  // A 429 or 503 that has Retry-After always gets a wait, whatever the header says.
  claim after Geocoder.search(_, _) returned sent {
    if sent is :response(response)
        and response.status is 429 | 503
        and response.headers.has("retry-after") {
      result.wait() is not none and result.verdict is :throttled
    }
  }

  // Only a 200 or a 414 is an answer by itself.
  claim after Geocoder.search(_, _) returned sent {
    if result.verdict is :answered(answer) {
      sent.status() == if answer is :rejected { 414 } else { 200 }
    }
  }

  // A bad request is exactly a 400 or a 422, with or without its body.
  claim after Geocoder.search(_, _) returned sent {
    (result.verdict is :bad_request)
      == (sent.status() is some(400 | 422) and sent is not :canceled(_))
  }

  sent = @search(normal_address)
  match sent {
    :response(response) => {
      asked = retry_after.of(response, Clock.now())
      verdict = verdict_of(response.status, response.body, asked is not none)
      Reply { verdict, retry_after: asked, round_trip: response.timing.first_byte }
    }
    // The client has kept nothing but the status.
    :too_large(status, _) | :truncated(status, _) => Reply {
      verdict: verdict_of(status, [], false),
    }
    :not_sent(cause) if cause.is_lasting() => Reply { verdict: :refused(sent.describe()) }
    else => Reply { verdict: :failed(sent.describe()) }
  }
}

// A reply whose body breaks off may still ask for a wait, so it's returned with an empty body.
// `truncate_body` does that for a 4xx or 5xx, but `send` would drop the headers of a 200.
fn Geocoder.search(self, normal_address: Str) -> web.SendResult {
  // It's one request, which the client never repeats or follows to another address.
  claim web.Client.open.calls.size == 1
  claim before web.Client.open(_, _, request, _) {
    request.effect == :once and request.max_redirects == 0
  }

  // Without `once`, the client would resend on a closed connection, outside the rate limit.
  request = web.Request { effect: :once, truncate_body: true }
  anywhere: Url = "/search?format=json&limit=1&q={normal_address}"
  path = anywhere.add_query_param("countrycodes", @countries)
  var call = @api.open(path, request, time_limit) catch sent { return sent }

  body = whole_body(edit call) catch _ { [] }
  :response(web.Response { ..call.response, body })
}

fn whole_body(edit call: web.Call) -> List<u8> {
  var body = List<u8>(), piece = List<u8>()
  while call.next(edit piece) { body.extend(piece) }
  body
}

fn verdict_of(status: u16, body: [u8], asks_for_wait: Bool) -> Verdict {
  match status {
    200 => :answered(answer_in(body) else return :failed("its reply can't be read"))
    400 | 422 => :bad_request
    414 => :answered(:rejected)
    429 => :throttled
    403 | 503 if asks_for_wait => :throttled
    408 | 500..=599 => :failed("it replied with status {status}")
    // That includes 404, which means a wrong URL. Taking it for "no match" would spoil every row.
    else => :refused("it replied with status {status}")
  }
}

// The body is a list of places, with the best first.
fn answer_in(body: [u8]) -> Answer? {
  // A name in the wrong encoding mustn't cost the coordinates.
  document = json.parse(body.utf8_lossy()) catch _ { return none }
  places = try document.root().as_list()
  best = places.first() else return :no_match
  latitude = try Latitude.of(try degrees_in(best.at("lat")))
  longitude = try Longitude.of(try degrees_in(best.at("lon")))
  rank = rank_in(best.at("place_rank"))
  :found(Place { latitude, longitude, rank, name: best.at("display_name").as_text() })
}

fn degrees_in(node: json.Node) -> Degrees? { Degrees.from_float(try number_in(node), :half_even) }

fn rank_in(node: json.Node) -> Rank? {
  number = try number_in(node)
  if number.floor() == number { Rank.of(try number.to_int()) } else { none }
}

// Nominatim puts some numbers in quotes, and some of its imitators don't.
fn number_in(node: json.Node) -> F64? {
  if node.as_text() is some(text) { text.to_float() } else { node.as_float() }
}

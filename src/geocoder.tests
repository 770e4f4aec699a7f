pub fn reply_to(status: u16, body: Str = "", headers: [(Str, Str)] = []) -> Reply {
  with Http = web.FakeHttp { replies: [web.reply(status, body, headers)] } {
    at("https://geo.example").look_up("1 main st")
  }
}

test "the address is escaped in the query" {
  var http = web.FakeHttp { replies: [web.reply(200, "[]")] }
  with Http = edit http { _ = at("https://geo.example/v1?key=k").look_up("3/12 peña") }
  expect http.sent[0].url
    == "https://geo.example/v1/search?key=k&format=json&limit=1&q=3%2F12%20pe%C3%B1a"
}

test "the countries are one more parameter, and nothing else changes" (address: Text) {
  var http = web.FakeHttp { replies: List.filled(2, web.reply(200, "[]")) }
  with Http = edit http {
    _ = at("https://geo.example/v1?key=k").look_up(address)
    _ = at("https://geo.example/v1?key=k", countries: "ca,us").look_up(address)
  }

  expect http.sent[1].url == "{http.sent[0].url}&countrycodes=ca%2Cus"
}

test "the first place is the answer" {
  place = Place { latitude: 51.5034879, longitude: -180 }
  body = each(
    `[{"lat": "51.5034879", "lon": "-180", "name": "x"}, {"lat": "1", "lon": "2"}]`,
    `[{"lat": 51.503487912, "lon": -1.8e2}]`,
  )
  expect reply_to(200, body) == Reply { verdict: :answered(:found(place)) }
}

test "a place with all of Nominatim's fields is read" {
  body = [
    `[{"place_id":258421730,"licence":"Data © OpenStreetMap contributors, ODbL 1.0.",`,
    `"osm_type":"relation","osm_id":1879842,"lat":"51.50344021","lon":"-0.12770820958562096",`,
    `"class":"office","type":"government","place_rank":30,"importance":9.99999999995449e-06,`,
    `"addresstype":"office","name":"10 Downing Street","display_name":"10, Downing Street, London",`,
    `"boundingbox":["51.5033074","51.5036913","-0.1277991","-0.1273088"]}]`,
  ].join("")
  name = "10, Downing Street, London"
  place = Place { latitude: 51.5034402, longitude: -0.1277082, rank: 30, name }
  expect reply_to(200, body) == Reply { verdict: :answered(:found(place)) }
}

// Reads a place that has one more field, with these bytes as its value.
fn place_with(field: Str, value: [u8]) -> Answer? {
  answer_in(concat([`[{"lat": 1, "lon": 2, "`, field, `": `, value, "}]"]))
}

const bare_place = Place { latitude: 1, longitude: 2 }

test "a rank is a whole number, quoted or not" {
  rank: Rank = each(0..=30)
  value = each("{rank}", "\"{rank}\"", "{rank}.0")
  expect place_with("place_rank", value) == :found(Place { ..bare_place, rank })
}

test "a bad rank is left out, and doesn't cost the coordinates" {
  number = each("31", "-1", "-0.5", "26.5", "1e999", "99999999999999999999")
  value = each("{number}", "\"{number}\"", "null", "true", "[28]", `{}`, `""`, `"NaN"`, `"house"`)
  expect place_with("place_rank", value) == :found(bare_place)
}

test "a name that isn't text is left out, and doesn't cost the coordinates" {
  value = each("7", "null", "true", `["Oak"]`, `{"en": "Oak"}`)
  expect place_with("display_name", value) == :found(bare_place)
}

test "a name with a broken character doesn't cost the coordinates" {
  value = each(concat([`"Pe`, [0xf1], `a"`]), concat([`"Pe\ud800a"`]))
  expect place_with("display_name", value) == :found(Place { ..bare_place, name: "Pe\u{fffd}a" })
}

test "no match and a 414 are answers" {
  expect reply_to(200, "[]").verdict == :answered(:no_match)
  expect reply_to(414).verdict == :answered(:rejected)
}

test "a 400 or 422 isn't an answer by itself" {
  expect reply_to(each(400, 422)).verdict == :bad_request
}

test "a reply that makes no sense is never taken for an answer" {
  body = each(
    "",
    "<html>",
    "null",
    "[null]",
    `{"error": "busy"}`,
    `[{"lat": "1"}]`,
    `[{"lat": "1", "lon": "2"`,
    `[{"lat": "90.1", "lon": "2"}]`,
    `[{"lat": "1", "lon": "-180.1"}]`,
    `[{"lat": "NaN", "lon": "1e300"}]`,
  )
  expect reply_to(200, body).verdict is :failed(_)
}

test "a failure that may pass is told from one that won't" {
  expect reply_to(each(408, 500, 503)).verdict is :failed(_)
  expect reply_to(each(301, 401, 403, 404), "[]").verdict is :refused(_)
}

# geocode

This command adds coordinates to a spreadsheet of addresses, saved as CSV, by asking a geocoding
service. It's for long lists and for services that allow only a few requests a second. It looks up
each distinct address once, however it's typed, pauses when the service tells it to, and resumes
where it stopped.

## Trying it

This needs no account or internet, since example/demo.py runs a command against a stand-in service
that knows three places. You need Python 3 for that. Start at the top of the project:

    stet build
    cp example/sites.csv tmp
    cd tmp
    python3 ../example/demo.py ./main sites.csv located.csv

The first two rows have the same address, so that makes two lookups. The output, located.csv, has
the input's rows with three more columns:

    id,address,zip,latitude,longitude,reason
    1,12 Main Street,62701,39.8000000,-89.6500000,
    2,12  MAIN ST.,62701,39.8000000,-89.6500000,
    3,5 Lost Road,75001,,,no_match

The answers are kept in a checkpoint file, geocode.checkpoint. If a run is interrupted, run the same
command again, and it sends only the addresses that have no answer yet.

## Using a real service

Set `GEOCODER_URL` to the service's URL, and run `main INPUT OUTPUT` without demo.py. Do that in
another folder, or the stand-in's answers will be used. If you move `main`, move the TLS helper
that's beside it too.

The input is UTF-8, with a header row. The service has to speak Nominatim's search API:
`GET /search?format=json&limit=1&q=ADDRESS` returns `[{"lat": …, "lon": …}]`, or `[]` for no match.
If it needs a key, put that in the URL's query, or set `GEOCODER_TOKEN` to a bearer token, which is
only sent over https or to this machine.

| Option | Meaning | Default |
|-|-|-|
| `--rate N` | The most lookups in a second | 1 |
| `--column NAME` | The address's column. Repeat it to join several, in that order | `address` |
| `--details` | Add the columns `precision`, `matched` and `fallback` | |
| `--at-least LEVEL` | Take only a place that's this exact: `building`, `street`, `locality` or `region` | any place |
| `--fallback COLUMNS` | Another address to try, such as `city+zip`. Repeat it for more, in that order | |
| `--country CODE` | Search only this country, such as `us`. Repeat it for several | the whole world |
| `--separator NAME` | `comma`, `semicolon` or `tab` | `comma` |
| `--checkpoint FILE` | Where answers are kept. Delete it to look everything up afresh | `geocode.checkpoint` |

A row that has no coordinates has one of these reasons:

| Reason | Why the row has no coordinates |
|-|-|
| `no_match` | The service doesn't know the address |
| `rejected` | The service wouldn't take it as a query |
| `too_coarse` | None of the row's places is as exact as `--at-least` asks |
| `empty_address` | None of the row's addresses has any words, apart from placeholders |
| `not_an_address` | At least one of them is taken for coordinates, and the rest are empty |
| `extra_cells` | The row has more cells than the header, so its address may have been split |
| `pending` | The service failed or took no address, or the run gave up first. The next run tries again |

The command exits with 0 if no row is pending, and 1 if some are. It exits with 2 if it couldn't
start, or 3 if it couldn't save the checkpoint or the output, and then it writes no output.

## Details and fallbacks

A fallback is another address to try when a row's main one isn't found. This one tries the zip:

    python3 ../example/demo.py ./main sites.csv located.csv --fallback zip

The last row now has a place:

    3,5 Lost Road,75001,48.8600000,2.3400000,,locality,Paris,1

Its last three cells are the details, which `--details`, `--at-least` or `--fallback` adds. Only
located and `too_coarse` rows have them.

- `precision` comes from the place's `place_rank`. From the most exact, 28 to 30 is `building`, 26
  or 27 is `street`, 13 to 25 is `locality`, and 0 to 12 is `region`. Anything else is `unknown`,
  which is never good enough for `--at-least`.
- `matched` is its `display_name`, or empty if it has none that's text. If it begins with `=`, `+`,
  `-`, `@`, a tab or a carriage return, it gets a `'` in front, so that a spreadsheet won't run it.
- `fallback` is 0 for the row's main address, 1 for the first `--fallback`, and so on.

A row goes through its addresses in order, skipping any that's empty or taken for coordinates.

- It takes the first place that's good enough, and goes on at no match, a rejection or a place that
  isn't.
- At an address that's still unanswered when the run ends, it's `pending`, even if a later one has
  an answer.
- If it runs out after meeting a place, it's `too_coarse`, with the details of the first that it
  met. Otherwise it has the reason of its first address that wasn't skipped.

These options can change between runs, and no answered address is sent again.

## Countries

The zip 75001 is both in Paris and in Texas. This says where to look, and starts a new checkpoint:

    python3 ../example/demo.py ./main sites.csv located.csv --fallback zip \
      --country us --country ca --checkpoint america.checkpoint

The last row is now in Texas:

    3,5 Lost Road,75001,32.9600000,-96.8400000,,locality,Addison,1

Each lookup, fallbacks and retries included, then has `countrycodes=ca,us`. The codes' case, order
and repeats make no difference, and the address that's sent doesn't change. If the service finds
nothing in those countries, that's an ordinary `no_match`.

The run sends nothing, writes no output and exits with 2 if:

- A code isn't two letters from A to Z, or is `uk`. The United Kingdom is `gb`.
- GEOCODER_URL's query has `countrycodes`, with or without `--country`. Use `--country` instead.
- A row might need an address that the checkpoint has an answer for from other countries.

That last one happens when you add, change or drop `--country` for a sheet that has been run before.
An answer serves only runs that name exactly the same countries, and an answered address is never
sent again. So give each set of countries its own `--checkpoint`.

Earlier versions allowed `countrycodes` in GEOCODER_URL. A checkpoint that was made with such a URL
doesn't know its countries, so you need a new one.

## Fine points

A 400 or 422 can be the key's fault. So it only makes an address `rejected` once the service has
taken some address in the same run, by giving it coordinates or no match. If it takes none, those
addresses are `pending`, and the run says to check GEOCODER_URL and the key.

An output that's a folder, or whose folder is missing or isn't a folder, is refused at the start,
before anything is created.

If the input already has a column with a new column's name, as an earlier output does, the new ones
are `latitude_2`, `longitude_2` and so on. They all get the lowest number that leaves them all free,
and the run says what it named them.

Two or more single letters in a row, each followed by a full stop, are read as one word, so
"P.O. Box 12" and "PO Box 12" share a lookup. That has two limits:

- A letter without its own full stop isn't joined, since "N. E St" isn't "NE St". So "P.O Box" stays
  apart from "PO Box".
- Spacing between the letters makes no difference, so "N. E. St" is read as "NE St".

In an address's or a fallback's columns, a cell counts as empty if the whole of it is a placeholder:
`NULL`, `N/A`, `#N/A`, `#REF!`, `#VALUE!`, `#NAME?`, `#DIV/0!`, `#NUM!` or `#NULL!`. Case and
spacing make no difference, and the output keeps the cell as it was typed. Others, such as "NA" and
"None", are looked up, since they can be places.

An address is taken for coordinates if, leaving out placeholders, it has no letter, and has two or
more full stops that each stand between digits, as "40.7,-74.0" does. Spacing makes no difference.
It's never sent, and is skipped as an empty address is. Coordinates that are written any other way,
such as "40.7 N 74.0 W" or "40,7; -74,0", are looked up.

## Limits

- Apart from `uk`, no code is checked against a list of countries. So `--country zz` is sent as it
  is, and will probably make every row `no_match`.
- The program trusts the service to obey `countrycodes`, and doesn't check where a place is.
- A heading with a `+` in it can't be in a fallback.
- Answers from before ranks and names were kept get details only through a new checkpoint. Until
  then their places are `unknown`, so `--at-least` refuses them.
- A key that goes bad partway through a run can still cost ten addresses, which stay `rejected`.
- A bad address stays `pending` while there's no good one to send in the same run.
- Retry-After is read if it's a number of seconds, an HTTP date whose zone is `GMT`, `UTC` or an
  offset such as `+0100`, or a date such as `2027-01-07T12:00:05Z` or `2027-01-07T07:00:05-05:00`.
  If a 429 or 503 has Retry-After, but no value that can be read, the run says so and acts as if it
  had said 60, even if the service meant longer. On other replies such a value is ignored.
- There's no extra pause for a wait that may have been lost. That happens if a reply's headers break
  off or are whole but invalid, if a redirect's body breaks off, or if a run is killed before it has
  recorded the wait. The next request can then follow in a second or two.
- Waits and the rate belong to one checkpoint. A run with another checkpoint sends during a wait, as
  does one after the checkpoint is deleted or the machine's date is set forward.
- Apart from `countrycodes`, a changed GEOCODER_URL isn't refused, so another service needs a new
  checkpoint. With the old one, the old service's answers are used.
- A decimal point separates words, so "Km 1.5" shares a lookup with "Km 1 5". Spacing makes no
  difference, so it can't be told from the full stop in "Calle Mayor 5. 28013 Madrid".

## What's proved, and what's tested

The proofs rely on Stet's libraries keeping their own claims, and most say nothing about a run that
crashes. They start from what was read out of each of the service's replies. Reading its answer,
rank, name and Retry-After correctly is only tested.

### Normalizing

Proved:

- Case makes no difference, in any script, going by Unicode's case folding.
- For an ASCII address, normalizing again changes nothing, and whitespace can be added or removed
  anywhere but inside a word or a number.
- For other addresses, those two rules are proved only for the steps that handle spacing,
  punctuation and abbreviations, and not for the step that settles case and accents.

Only tested:

- Those two rules as a whole outside ASCII, and the case of the Turkish ı and İ. They're tried on
  generated addresses and on every assigned Unicode character, or for spacing, every symbol and
  space.
- That different places stay different, and which words are shortened.
- That "P.O." and the like normalize as they do without their full stops, within the limits above.

### Not sending an address twice

Proved:

- Whatever its options, a run never sends an address that has an answer, from the checkpoint or from
  that run. One that gets a 400 or 422 isn't sent again in that run.
- A run that exits with 2 has sent nothing.
- Each lookup asks the HTTP client for one request, with no retries or redirects.
- An address is sent only after some row has reached it. Unless the run gives up or the disk fails,
  each address that a row reaches is tried, if it has no answer yet.
- Each answer is recorded under the address that was sent, and is written and synced before it
  counts. No answer is recorded unless the service gave it in that run, and none is replaced.
- A 400 or 422 makes an address `rejected` only after the service has given coordinates or no match
  for another in the same run. In such a run it always does, unless the disk fails.
- A later run reads back exactly the recorded answers and the last wait, even if a crash left half a
  line at the end of the checkpoint.
- Opening a damaged checkpoint drops at most its last whole line, and any part of one after that.

Those assume that the disk keeps what was synced, and that nothing else changes the checkpoint. If
you add lines to it, as by joining two checkpoints, it's only proved that each answered address
still has some answer. A later line replaces an earlier one's answer and countries.

Only tested:

- Putting the address in the URL, and using the file that `--checkpoint` names.
- When a run gives up, that a 414 is a rejection at once, and the advice about the key.
- The order of the lookups, in which addresses that have failed go last.
- Resuming after a kill, a power cut or a failing disk, and two runs at once.
- That each answer is on the disk before the next lookup.

### Waiting

Proved:

- After a Retry-After that was read, the rate limiter is paused for at least that long. Every lookup
  then has to wait for its own turn from the limiter.
- If a 429 or 503 has Retry-After but no value was read, that counts as a wait of 60 s.
- The whole wait is recorded in the checkpoint, before that reply's answer. If it can't be recorded,
  the run sleeps through it before it exits.
- Before a run's first lookup, the limiter is paused for what's left of the last recorded wait, by
  the machine's date.

Those cover only a reply that the HTTP client handed over with its headers. The limits above say
which values are read, and when a wait can be lost.

Only tested, against a scripted service:

- That the limiter gives no turn during a pause, and that requests keep to `--rate`, however long it
  takes to connect.
- The pause after a 429 that has no Retry-After, and the pauses and limits for retries.

### Countries

Proved:

- Any code of two letters from A to Z is accepted, except `uk`, and no other is.
- Each lookup is given a list of the named codes in lower case, and no others. Its answer is
  recorded with that list, and a later run reads it back.
- A row has coordinates only from an answer that was recorded for exactly the run's countries.
- An answer from other countries stops a run only if some row has that address, and none of the
  row's earlier addresses has a place that's good enough.

Only tested:

- That the list reaches the service as `countrycodes`, and that the rest of the URL, with its
  address, stays the same.
- That the codes' order and repeats make no difference.
- That a reason, such as `no_match`, never comes from a search of other countries.
- The refusal of a GEOCODER_URL that has `countrycodes`.

### Rows

Proved:

- The rows are the input file's CSV records, with none left out. Each of a row's addresses is its
  own cells in the named columns, without those that were recognized as placeholders, normalized.
  If that was recognized as coordinates, it's skipped, whatever the checkpoint has.
- The saved output, read as CSV, is the header and then every row, once and in order, with its cells
  unchanged.
- The header keeps the input's headings and gains three, or six with details. They have the usual
  names unless one is taken, and never the name of an input column, even in another case.
- Each row has the checkpoint's coordinates for one of its own addresses, or else the reason that it
  has none, by the rules above. So the output shows no answer that isn't on the disk.
- A row has a fallback's coordinates only if each of its earlier addresses is skipped or has a
  recorded answer that isn't good enough.
- With `--at-least`, no row has coordinates whose recorded rank is unknown or not exact enough.
- A row's details are those of its own place, with a `'` before the name as described above.

Only tested:

- That valid CSV is accepted, that the options choose the columns, the fallbacks, the details and
  the separator, which outputs are refused, and which exit code a run gets.
- Which cells are recognized as placeholders, and which addresses as coordinates.
- What the new columns are named when a usual name is taken.
- The built program on 500,000 rows, killed halfway and resumed, then with a fallback for each, and
  then with `--country`.

Coordinates are checked at run time to be on the globe. The whole sheet is held in memory: 500,000
rows (33 MB) with 200,000 distinct addresses took about 450 MB, or 780 MB with details and three
fallbacks.

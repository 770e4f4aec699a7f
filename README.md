# geocode

This command adds coordinates to a spreadsheet of addresses, saved as CSV, by asking a geocoding
service. It's for long lists and for services that allow only a few requests a second. It looks up
each distinct address once, however it's typed, pauses when the service tells it to, and resumes
where it stopped.

## Trying it

This needs no account or internet, since example/demo.py runs a command against a stand-in service
that knows three places. You need Python 3 for that. Start at the top of the project:

    stet build
    cp example/sites.csv tmp
    cd tmp
    python3 ../example/demo.py ./main sites.csv located.csv

The first two rows have the same address, so that makes two lookups. The output, located.csv, has
the input's rows with three more columns:

    id,address,zip,latitude,longitude,reason
    1,12 Main Street,62701,39.8000000,-89.6500000,
    2,12  MAIN ST.,62701,39.8000000,-89.6500000,
    3,5 Lost Road,75001,,,no_match

The answers are kept in a checkpoint file, geocode.checkpoint. If a run is interrupted, run the same
command again, and it sends only the addresses that have no answer yet.

## Using a real service

Set `GEOCODER_URL` to the service's URL, and run `main INPUT OUTPUT` without demo.py. Do that in
another folder, or the stand-in's answers will be used. If you move `main`, move the TLS helper
that's beside it too.

The input is UTF-8, with a header row. The service has to speak Nominatim's search API:
`GET /search?format=json&limit=1&q=ADDRESS` returns `[{"lat": …, "lon": …}]`, or `[]` for no match.
If it needs a key, put that in the URL's query, or set `GEOCODER_TOKEN` to a bearer token, which is
only sent over https or to this machine.

| Option | Meaning | Default |
|-|-|-|
| `--rate N` | The most lookups in a second | 1 |
| `--column NAME` | The address's column. Repeat it to join several, in that order | `address` |
| `--details` | Add the columns `precision`, `matched` and `fallback` | |
| `--at-least LEVEL` | Take only a place that's this exact: `building`, `street`, `locality` or `region` | any place |
| `--fallback COLUMNS` | Another address to try, such as `city+zip`. Repeat it for more, in that order | |
| `--country CODE` | Search only this country, such as `us`. Repeat it for several | the whole world |
| `--separator NAME` | `comma`, `semicolon` or `tab` | `comma` |
| `--checkpoint FILE` | Where answers are kept. Delete it to look everything up afresh | `geocode.checkpoint` |

A row that has no coordinates has one of these reasons:

| Reason | Why the row has no coordinates |
|-|-|
| `no_match` | The service doesn't know the address |
| `rejected` | The service wouldn't take it as a query |
| `too_coarse` | None of the row's places is as exact as `--at-least` asks |
| `empty_address` | None of the row's addresses has any words, apart from placeholders |
| `not_an_address` | At least one of them is taken for coordinates, and the rest are empty |
| `extra_cells` | The row has more cells than the header, so its address may have been split |
| `pending` | The service failed or took no address, or the run gave up first. The next run tries again |

The command exits with 0 if no row is pending, and 1 if some are. It exits with 2 if it couldn't
start, or 3 if it couldn't save the checkpoint or the output, and then it writes no output.

## Details and fallbacks

A fallback is another address to try when a row's main one isn't found. This one tries the zip:

    python3 ../example/demo.py ./main sites.csv located.csv --fallback zip

The last row now has a place:

    3,5 Lost Road,75001,48.8600000,2.3400000,,locality,Paris,1

Its last three cells are the details, which `--details`, `--at-least` or `--fallback` adds. Only
located and `too_coarse` rows have them.

- `precision` comes from the place's `place_rank`. From the most exact, 28 to 30 is `building`, 26
  or 27 is `street`, 13 to 25 is `locality`, and 0 to 12 is `region`. Anything else is `unknown`,
  which is never good enough for `--at-least`.
- `matched` is its `display_name`, or empty if it has none that's text. If it begins with `=`, `+`,
  `-`, `@`, a tab or a carriage return, it gets a `'` in front, so that a spreadsheet won't run it.
- `fallback` is 0 for the row's main address, 1 for the first `--fallback`, and so on.

A row goes through its addresses in order, skipping any that's empty or taken for coordinates.

- It takes the first place that's good enough, and goes on at no match, a rejection or a place that
  isn't.
- At an address that's still unanswered when the run ends, it's `pending`, even if a later one has
  an answer.
- If it runs out after meeting a place, it's `too_coarse`, with the details of the first that it
  met. Otherwise it has the reason of its first address that wasn't skipped.

These options can change between runs, and no answered address is sent again.

## Countries

The zip 75001 is both in Paris and in Texas. This says where to look, and starts a new checkpoint:

    python3 ../example/demo.py ./main sites.csv located.csv --fallback zip \
      --country us --country ca --checkpoint america.checkpoint

The last row is now in Texas:

    3,5 Lost Road,75001,32.9600000,-96.8400000,,locality,Addison,1

Each lookup, fallbacks and retries included, then has `countrycodes=ca,us`. The codes' case, order
and repeats make no difference, and the address that's sent doesn't change. If the service finds
nothing in those countries, that's an ordinary `no_match`.

The run sends nothing, writes no output and exits with 2 if:

- A code isn't two letters from A to Z, or is `uk`. The United Kingdom is `gb`.
- GEOCODER_URL's query has `countrycodes`, with or without `--country`. Use `--country` instead.
- A row might need an address that the checkpoint has an answer for from other countries.

That last one happens when you add, change or drop `--country` for a sheet that has been run before.
An answer serves only runs that name exactly the same countries, and an answered address is never
sent again. So give each set of countries its own `--checkpoint`.

Earlier versions allowed `countrycodes` in GEOCODER_URL. A checkpoint that was made with such a URL
doesn't know its countries, so you need a new one.

## Fine points

A 400 or 422 can be the key's fault. So it only makes an address `rejected` once the service has
taken some address in the same run, by giving it coordinates or no match. If it takes none, those
addresses are `pending`, and the run says to check GEOCODER_URL and the key.

An output that's a folder, or whose folder is missing or isn't a folder, is refused at the start,
before anything is created.

If the input already has a column with a new column's name, as an earlier output does, the new ones
are `latitude_2`, `longitude_2` and so on. They all get the lowest number that leaves them all free,
and the run says what it named them.

Two or more single letters in a row, each followed by a full stop, are read as one word, so
"P.O. Box 12" and "PO Box 12" share a lookup. That has two limits:

- A letter without its own full stop isn't joined, since "N. E St" isn't "NE St". So "P.O Box" stays
  apart from "PO Box".
- Spacing between the letters makes no difference, so "N. E. St" is read as "NE St".

In an address's or a fallback's columns, a cell counts as empty if the whole of it is a placeholder:
`NULL`, `N/A`, `#N/A`, `#REF!`, `#VALUE!`, `#NAME?`, `#DIV/0!`, `#NUM!` or `#NULL!`. Case and
spacing make no difference, and the output keeps the cell as it was typed. Others, such as "NA" and
"None", are looked up, since they can be places.

An address is taken for coordinates if, leaving out placeholders, it has no letter, and has two or
more full stops that each stand between digits, as "40.7,-74.0" does. Spacing makes no difference.
It's never sent, and is skipped as an empty address is. Coordinates that are written any other way,
such as "40.7 N 74.0 W" or "40,7; -74,0", are looked up.

## Limits

These can give a row the wrong place, with no warning:

- Normalizing garbles some addresses. "Via Roma 12 - 00184" is sent as `via roma 12-00184`, and
  "West, TX" as `w tx`. Some then share another's lookup, as "Km 1.5" does with "Km 1 5", and
  "12-14" does with "1214" if its dash is a soft hyphen.
- A row with no street is located by its town alone. `--at-least` guards against that.
- A short row is looked up even if its cells have shifted, as after a line break that isn't quoted.
- Apart from `uk`, a country's code isn't checked against a list, so `--country zz` will probably
  make every row `no_match`. The service is trusted to keep to the countries.
- A changed GEOCODER_URL isn't noticed, so another service needs a new checkpoint.

These can leave a good address without a place:

- A key that goes bad partway through a run can cost ten addresses, which stay `rejected`. A 400
  that comes and goes can cost many more.
- A block of bad addresses holds up the good ones after it, since each run gives up after ten. A bad
  address stays `pending` while there's no good one to send in the same run.
- An address that always gets a 403 ends each run that sends it, and stays `pending`.
- `--at-least` needs a service that gives `place_rank`, or every place is `too_coarse`. A place from
  before ranks and names were kept is `unknown` too, and gets them only through a new checkpoint.
- Over https, a reply with no length is thrown away if the server closes without TLS's closing
  message.
- A heading with a `+` in it can't be in a fallback.

These are about waits:

- Retry-After is read if it's a number of seconds, an HTTP date whose zone is `GMT`, `UTC` or an
  offset such as `+0100`, or a date such as `2027-01-07T12:00:05Z` or `2027-01-07T07:00:05-05:00`.
  If a 429 or 503 has Retry-After, but no value that can be read, the run says so and acts as if it
  had said 60, even if the service meant longer. On other replies such a value is ignored.
- An absurd wait is obeyed too, by later runs as well. To clear it, stop the run and delete the
  wait's line from the checkpoint.
- A wait is lost if a reply's headers break off or are invalid, if a redirect's body breaks off, or
  if a run is killed before it has recorded the wait. The next request can follow in a second or
  two.
- Waits and the rate belong to one checkpoint. A run with another checkpoint sends during a wait, as
  does one after the checkpoint is deleted or the machine's date is set forward.

These are about files and memory:

- The default checkpoint is in the current folder, so a run from another folder starts afresh.
- The checkpoint lists every answered address. It and the output can be readable by others, even if
  the input isn't.
- If the disk fails to sync the checkpoint and the run is killed just then, a later power cut can
  lose that answer and up to 4 KB of those after it.
- The whole sheet is held in memory. 500,000 rows (33 MB) with 200,000 distinct addresses took about
  450 MB, or 780 MB with details and three fallbacks. A wide sheet needs far more: 500,000 rows of
  61 columns took 3.5 GB.

## What's proved, and what's tested

The proofs rely on Stet's libraries keeping their own claims, on the disk keeping what was synced,
and on nothing else changing the checkpoint. Most say nothing about a run that crashes. They start
from what was read out of each reply, and reading its answer, rank, name and Retry-After correctly
is only tested.

**Normalizing.** It's proved that case makes no difference, going by Unicode's case folding. For an
ASCII address, it's proved that normalizing again changes nothing, and that whitespace matters only
inside a word or a number. Those two rules in other scripts are only tested, as are the Turkish ı
and İ, abbreviations, letters with full stops, and that different places stay different.

**Lookups.** It's proved that a run never sends an address that has an answer, and that a run that
exits with 2 has sent nothing. No answer is made up or replaced, and each is synced before it
counts. A later run reads back exactly those answers, even if a crash tore the last line. A 400 or
422 becomes `rejected` only in a run where the service took another address. Unless the run gives up
or the disk fails, every unanswered address that a row reaches is tried. The URL that's sent, the
order of lookups, retries and giving up are only tested. So are syncing before the next lookup,
resuming after a kill, a power cut or a failing disk, and two runs at once.

**Waiting.** For a reply whose headers the HTTP client hands over, it's proved that the rate limiter
is paused for the wait that was read, or for 60 s if a 429's or 503's Retry-After can't be. Each
lookup then waits for its turn. The wait is recorded, or else slept through, and the next run pauses
the limiter for what's left of it. That the limiter holds requests back during a pause and keeps
them to `--rate` is only tested, as is the pause after a 429 that has no Retry-After.

**Countries.** It's proved that each lookup is given just the codes that were named, and that a row
has coordinates only from an answer that was recorded for the run's countries. It's only tested that
the codes reach the service, that their order and repeats make no difference, that a reason such as
`no_match` never comes from other countries, and that `countrycodes` in GEOCODER_URL is refused.

**Rows.** It's proved that the output has every input row once, in order and with its cells
unchanged, and that no new column has the name of one of the input's. Each row has the checkpoint's
coordinates and details for one of its own addresses, or else its reason, by the rules above for
fallbacks and `--at-least`. What's recognized as a placeholder or as coordinates is left out, but
recognizing them is only tested. So are accepting valid CSV, how options choose the columns and the
separator, the new columns' suffixes, which outputs are refused, and the exit codes.

`stet prove --list-claims` lists the claims. `stet test --scripts` runs the tests, including this
page's examples and the built program on 500,000 rows, killed halfway and resumed.

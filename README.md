# geocode

Adds coordinates to a CSV of addresses. It looks up each distinct address once, stays within the
service's rate, pauses when it's told to, and resumes where it stopped.

## Running it

Build it with `stet build`, which writes tmp/main and a TLS helper that has to stay beside it.

    export GEOCODER_URL=https://geocoder.example
    printf 'id,address\n1,12 Main Street\n2,12  MAIN ST.\n3,Atlantis\n' > sites.csv
    tmp/main sites.csv located.csv --rate 3

That makes two lookups, and located.csv gets the input's rows with three more columns:

    id,address,latitude,longitude,reason
    1,12 Main Street,51.5034879,-0.1276965,
    2,12  MAIN ST.,51.5034879,-0.1276965,
    3,Atlantis,,,no_match

If it's interrupted, run the same command again.

| Option | Meaning | Default |
|-|-|-|
| `--rate N` | The most lookups in a second | 1 |
| `--column NAME` | The address's column. Repeat it to join several, in that order | `address` |
| `--separator NAME` | `comma`, `semicolon` or `tab` | `comma` |
| `--checkpoint FILE` | Where answers are kept. Delete it to look everything up afresh | `geocode.checkpoint` |

The input is UTF-8, with a header row. The service has to speak Nominatim's search API:
`GET /search?format=json&limit=1&q=ADDRESS` returns `[{"lat": …, "lon": …}]`, or `[]` for no match.
If it needs a key, put that in the URL's query, or set `GEOCODER_TOKEN` to a bearer token, which is
only sent over https or to this machine.

Two or more single letters in a row, each followed by a full stop, are read as one word, so
"P.O. Box 12" and "PO Box 12" share a lookup. That has two limits:

- A letter without its own full stop isn't joined, since "N. E St" isn't "NE St". So "P.O Box" stays
  apart from "PO Box".
- Spacing between the letters makes no difference, so "N. E. St" is read as "NE St".

| Reason | Why the row has no coordinates |
|-|-|
| `no_match` | The service doesn't know the address |
| `rejected` | The service wouldn't take it as a query |
| `empty_address` | The address has no words |
| `extra_cells` | The row has more cells than the header, so its address may have been split |
| `pending` | The service failed, or the run gave up first. The next run tries again |

It exits with 0 if no row is pending, and 1 if some are. It writes no output, and exits with 2 if it
couldn't start, or 3 if it couldn't save the checkpoint or the output.

## What's proved, and what's tested

Proved:

- An address isn't looked up if the checkpoint, as it was read, has its answer, or if this run has
  had its answer. Reading the checkpoint back is only tested.
- Each answer is recorded under the address that was sent, and is written and synced before it
  counts. Reading the service's reply is only tested.
- The rows that go to the CSV writer are the input's rows, once each and in order, with their cells
  unchanged. Reading and writing CSV, and choosing a row's coordinates or reason, are only tested.
- Each lookup first waits for a turn from the rate limiter, and the pause that's chosen is never
  shorter than the one that was read from the reply. That nothing is sent during it is only tested.

Only tested:

- Normalizing twice, or changing case or spacing, makes no difference. That's tried on generated
  addresses, and the first two on every assigned Unicode character.
- Single letters with full stops normalize as the word without them does, within the limits above.
- The rate, waits and retries, against a scripted service on a simulated clock.
- Resuming after a kill, a power cut or a failing disk, and two runs at once.
- Each answer is on the disk before its row is written, and before the next lookup.
- The built program on 500,000 rows, killed halfway and resumed.

Coordinates are checked at run time to be on the globe. The whole sheet is held in memory: 500,000
rows (32 MB) with 200,000 distinct addresses took about 360 MB.

# Reviews

## 2027-01-07, of 01e2824

**No bug found.** The cases for the owner to decide are below.

### What was tried

All of it ran the built program against a scripted HTTP server on the same machine. Neither https
nor a power cut was tried.

- 1,500 runs over 300 checkpoints, changing the rows, `--country`, `--fallback` and `--at-least`
  each time. The requests, refusals and outputs all matched a separate model. Also bad codes, and 22
  odd endings of GEOCODER_URL.
- 30,000 generated addresses in several scripts, each normalized again, recased and respaced, with
  no difference. Also about 60 that were written by hand, and two cells of 120 KB.
- Odd and invalid CSV, an output run as the input, a piped input, and an input edited during a run.
- Odd JSON, replies that stall, drip or break off, closed connections, and Retry-After in many forms
  and on many statuses.
- Signals during a wait, a suspended run, two runs at once, writes that fail, and outputs that link
  to the input or the checkpoint. A checkpoint that was cut short, doubled, or replaced or deleted
  while in use.
- 400,000 distinct addresses with a fallback and a country. Each was sent once, at an even speed,
  and a second run took 2 s and sent nothing.

### For the owner to decide

Each of these was seen. README.md or NOTES.md allows it, or leaves it open, but it could hurt a
user. Those that give a wrong answer with no warning come first.

1. **Changing `countrycodes` in GEOCODER_URL keeps the old country's places.** Run `75001` with
   `?countrycodes=fr`, and then with `?countrycodes=us`. The second run sends nothing, gives Paris
   and exits with 0. It falls under the limit on a changed GEOCODER_URL, but the same change made
   with `--country` is refused. Should this be refused too?
2. **Some ordinary addresses are garbled before they're sent.** What a real service makes of them
   wasn't tried, but its answer would be final. The first four are hard to mend while spacing
   beside punctuation has to make no difference.

   | Typed | Sent | What's lost |
   |-|-|-|
   | `Via Roma 12 - 00184 Roma` | `via roma 12-00184 roma` | The house number joins the postcode |
   | `Spui 70 's-Gravenhage` | `spui 70s gravenhage` | The house number takes the town's `'s` |
   | `123 Main St N. P.O. Box 5` | `123 main st npo box 5` | `N. PO Box` is a different lookup |
   | `New York, N.Y. U.S.A.` | `new york nyusa` | The state joins the country |
   | `West, TX` and `Terrace, BC` | `w tx` and `ter bc` | A town's whole name is shortened |
   | `-33.86, 151.2` and `33.86, -151.2` | `33 86 151 2`, once | Two places share an answer |

3. **A placeholder is looked up as an address.** `#N/A` is sent as `n a`, and `NULL` as `null`. If
   the service finds a place, every such row gets it. Should those be `empty_address`?
4. **A fault in the key can cost more than the ten addresses in README.md's limit.** With a 400 for
   every second request, as from one bad server of two, 50 of 100 good addresses were `rejected`
   for good, and the run exited with 0. A key that only began to work at the tenth request cost
   nine. There's no option to retry rejections.
5. **A wrong country is only found out from the output.** `--country sp`, a slip for `es`, is sent
   as it is, and exits with 0 when every row is `no_match`. A service that ignores `countrycodes`
   gives Paris for `--country us`. The ticket accepts both. Should a run that locates no row warn?
6. **Changing `--country` means looking everything up again.** The corrected run of case 5 is
   refused, and so is adding `ca` to `us` for a sheet that shares just one zip. A new checkpoint
   then repeats every lookup, which takes over two days for 200,000 addresses at the default rate.
   This is the open question in NOTES.md.
7. **Some waits are cut short.**
   - A new checkpoint knows nothing of the old one's wait, and sent 2 s into a wait of 30 s. That
     matters more now that the refusal of other countries says to use a new checkpoint.
   - A Retry-After that isn't standard is ignored without a word, and README.md's limits don't say
     so. After a 429 with a date 5 s ahead that ended in `UTC` or `+0000`, or was in ISO form, the
     next request came in 1 s.
   - As those limits do say, a wait is lost if the headers break off, if a redirect's body does, or
     if the run is killed while a 429's body is stalled. The next request came within about 2 s.
8. **Some runs can never finish.**
   - Add a row that gets a 400 to a finished sheet. Every run sends it again, exits with 1 and
     blames the key, and the row's fallback is never tried.
   - An address that always gets a 403, as from a firewall, ends each run that sends it, and stays
     `pending`. The next run does send the other addresses first.
   - `Retry-After: 1800000000`, a timestamp sent by mistake, holds up that checkpoint's lookups for
     57 years. The message doesn't say how to clear it.
9. **A Turkish heading doesn't match in the other case.** `--column il` doesn't find `İl`, and the
   run exits with 2. NOTES.md says that column names match whatever their case, and addresses do
   pair İ with i. Typing the heading's own İ works.

## 2027-01-07, a second review, of eb475da

**No bug found.** This one looked where the review above didn't, and its cases are numbered on from
that one's.

### What was tried

All of it ran the built program against a scripted server on the same machine. No real geocoder was
tried, and power cuts were only imitated.

- https: TLS 1.2 and 1.3, untrusted, expired and misnamed certificates, handshakes that stall or
  drop, idle connections that close, and 20,000 connections in one run. No message showed the key.
- About 40 ways to frame a reply, such as HTTP/1.0, chunks, a 103 first, huge headers or bodies, a
  reset and an extra reply. Also 58 odd ranks, names and coordinates, read back by a second run.
- Power cuts: the order of writes, syncs and requests in a trace, a failure and a kill at each sync,
  and 512 checkpoints whose last line was partly zeros. No recorded answer was lost or sent again.
- 400 runs over 60 checkpoints by https, mixing fallbacks, 400s, 401s, 500s, waits and kills. None
  sent an answered address, or sent during a wait. The outputs matched a separate model, but for two
  sheets that kept a 400 `pending`, as README.md's limits allow.
- Checkpoints written by three earlier builds, a closed or full standard error, `nohup`, and
  folders, pipes and devices as the output or the checkpoint.
- About 50 addresses by hand, rows that are split or shifted, and sheets as long or as wide as
  Excel's.

### For the owner to decide

Each of these was seen, and those that give a wrong answer with no warning come first.

10. **A row with no street is located by its town alone.** With `--column street --column city`, the
    row `,Paris` is sent as `paris`. Its coordinates look like a house's in the plain output, and
    with `--details` its `fallback` is 0. `--at-least` guards against it, but is off by default.
11. **A short row is looked up even if its cells have shifted.** Under `id,address,note`, an address
    with an unquoted line break makes the rows `1,12 Main St` and `Springfield,call first`. The run
    sends `12 main st`, without its town, and `call first`, and exits with 0. Yet `1 Main,123,`
    under `address,zip` is `extra_cells`, though its extra cell is empty. Should a run say how many
    rows were short or long?
12. **More addresses are garbled,** as in case 2. The first two can share another house's answer.

    | Typed | Sent |
    |-|-|
    | `12-14 High St`, if the dash is a soft hyphen (U+00AD) | `1214 high st` |
    | `12 3rd Ave`, if the first space has no width (U+200B) | `123rd ave` |
    | `New South Wales`, `South Africa`, `North Dakota` | `new s wales`, `s africa`, `n dakota` |
    | `Court Street`, `Av. Paulista` | `ct st`, `ave paulista` |
    | `75001.0`, a zip that was exported as a number | `75001 0` |

13. **A service that gives no `place_rank` makes every place `too_coarse`,** even for
    `--at-least region`. The run spends a lookup on every fallback, locates nothing and exits with
    0. README.md's example of what the service has to return has no rank. Should a run that sees
    none warn?
14. **A block of bad addresses holds up the good ones after it.** A new sheet had one good address,
    then 50 that get a 400, and then 100 good ones. Runs 2 to 5 each tried ten bad ones, gave up and
    blamed the key. Only run 6 reached the 100, and 30 of the 50 stayed `pending` in every later
    run.
15. **Resuming from another folder sends everything again.** The default checkpoint is in the
    current folder, and not beside the input or the output. So the same command with whole paths, as
    from cron, starts afresh, and doesn't say that it made a new checkpoint.
16. **Over https, a whole reply with no Content-Length can be thrown away.** That happens if it
    isn't chunked and the server closes without TLS's closing message, as a simple Python server
    does. Each address is sent five times and stays `pending`, and the message says only "its reply
    can't be read". The same reply works over http. Should whole JSON be taken?
17. **A wait is lost if a 429's headers are whole but invalid,** as with two different
    Content-Lengths, or `Transfer-Encoding: identity`. With `Retry-After: 5`, the next request came
    in 2 s. README.md's limit names only headers that break off.
18. **A private sheet's addresses end up readable by all.** With an input of mode 600 and the usual
    umask, the new output and checkpoint have mode 644. The checkpoint lists every answered address.
19. **A wide sheet needs far more memory than README.md's example.** 500,000 rows of 61 columns (231
    MB) took 3.5 GB. One address above a million empty rows of 21 columns (21 MB) took 1.7 GB.
20. **A bad output path is found only after the last lookup.** With a missing folder, the run looks
    everything up, which can take days, and then exits with 3. The answers are kept for the next
    run.

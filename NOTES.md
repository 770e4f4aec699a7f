# Notes

## Rules that must always hold

1. Normalizing an address that's already normalized changes nothing.
2. Addresses that differ only in case or spacing normalize the same.
3. An address whose answer was recorded is never sent again, in this run or a later one, however the
   options change between runs, the countries included.
4. Lookups stay within the rate, and after the service asks for a wait, nothing is sent until the
   wait ends, even by a resumed run.
5. Every input row is in the output exactly once, in its original order, with the coordinates of
   one of its own addresses or the reason that it has none.
6. An answer is safe in the checkpoint before any output shows it, and before the next lookup.
7. An address whose letters are joined across full stops ("P.O. Box") shares its lookup with the one
   that has them typed as a single word ("PO Box").
8. A run in which the service gives no coordinates and no "no match" never makes a 400 or 422 final.
9. No new column has the name of one of the input's, and the input's own headings never change.
10. A row has a fallback's coordinates only if each of its earlier addresses is empty, is taken for
    coordinates, or has a recorded answer that isn't good enough.
11. No row has coordinates less exact than `--at-least` asks for.
12. With `--country`, a row has coordinates only from a search that was limited to those countries.
13. `--country` never changes the address that's sent.
14. No row gets coordinates from a placeholder cell, or from an address that's taken for
    coordinates, even by an old checkpoint.
15. A run that exits with 2 has sent nothing.

## Other rules that a user would notice

Addresses
- The normalized address is what's sent. It's in lower case, keeps its accents, and has English
  street words shortened ("Street" is "st").
- A space inside a word or a number is a real difference, since "1 23rd St" and "12 3rd St" are
  different places. "Spacing" is the amount and kind of whitespace between words, and any whitespace
  at the ends or beside punctuation.
- Punctuation separates words, except that "&" is "and", "'s" joins its word, a dash or a slash
  between digits is kept, and single letters with full stops are joined, as README.md says.
- Those digits can be in any script, and are sent as they were typed. Any dash or minus sign between
  them is sent as "-", and any slash, full-width or a fraction's, as "/".
- Symbols count as punctuation. An accent or other mark that isn't on a letter or a number, such as
  the stroke of "≠", is dropped.
- An accent can be typed with its letter or after it, except on a Greek letter with an iota
  subscript, where the two can be different lookups.
- A single letter is one of A to Z, in either case, that is a word by itself, unlike the B of "12B"
  or the s of "King's". By rule 2, that takes in what differs from one only in case, such as the
  Turkish İ, and leaves out the S of "Lot 'S.W.'", which differs from "Lot's. W.'" only in spacing.
- Only one full stop and spacing may come between letters that are joined, so they're never joined
  across columns. Anything after the last stop is ordinary punctuation, so "P.J.'s" is "PJ's".
- A compass point beside a street type isn't shortened, so "North St" and "N St" are two lookups.
- A placeholder is matched by its words and punctuation, with spacing as above. So "# DIV / 0 !" is
  one, and "NU LL", "N.U.L.L.", "N A" and "#REF" are looked up.
- An address is taken for coordinates as a whole, so "40.7" and "-74.0" in two of its columns count.
  Its digits and letters can be in any script, "&" isn't a letter, and only "." is a full stop. So
  "1.2.3" is taken for coordinates too.

The sheet
- Column names match whatever their case, and any spaces at their ends. An address's or a fallback's
  column that's missing or repeated in the header stops the run before any lookup, as does invalid
  CSV or UTF-8, or a bad LEVEL.
- A blank line is a row. A short row is padded, and a long row's extra cells follow the new columns.
- The output keeps the input's cells, separator and byte-order mark, and its lines end in CR LF.
  Coordinates are rounded to seven places.
- The output is saved whole at the end of a run, so an interrupted run leaves the old one. It can't
  be the input or the checkpoint.
- An output that's a link is checked at the start by where it leads, and is refused if it leads to
  no file and can't be followed. Other faults, such as a folder that can't be written to, are found
  only by the save.

Details and fallbacks
- A rank is a whole number by its value, quoted or not, so 26.0 is 26 and 26.5 is `unknown`.
- A bad rank or name never costs the coordinates. A reply's bytes that aren't UTF-8 are read as
  U+FFFD, but one that's otherwise invalid JSON, or repeats a field, is still unreadable.
- A fallback keeps its number even if an earlier address of the row is skipped.
- An address is sent only once some row has reached it, and one run carries each row as far as it
  can. A row with extra cells has none of its addresses looked up.
- A run's first line counts the addresses that rows have reached so far, so fallbacks can add to the
  lookups that it announces.
- A fallback is an address like any other. It shares lookups and answers with all others, and has
  the same rate, waits, five tries a run, rule for a 400 or 422, and count for giving up.

Countries
- An answer of any kind serves only a run that names the same countries, and not one that names
  more, fewer or none. One from a run without `--country`, or from an earlier version, serves only
  runs without it.
- A run is refused before any lookup if some row might reach an address that was answered for other
  countries. A row might reach each of its addresses, up to the first whose recorded place is good
  enough.
- A `countrycodes` in GEOCODER_URL counts even if it has no value or its name is percent-encoded,
  but only in lower case.

The service
- It speaks Nominatim's search API.
- Throttling, a server error or a timeout isn't an answer, so that address is sent again.
  Coordinates, "no match" and a rejection of the address are answers.
- One request is in flight at a time, so a slow service is asked less often than `--rate` allows.
  Requests are evenly spaced, with a tenth added for delays on the way. Each gap counts from when
  the request left, so the time that it took to connect is no part of it.
- Throttling is a 429, or a 403 or 503 with Retry-After. It's retried without limit, after the
  longer of Retry-After and a pause that doubles from 1 s to 1 min. Retry-After is obeyed on any
  other reply too, even if its body breaks off, within README.md's limits.
- If a reply has several Retry-After values, the longest that can be read counts. An empty one can't
  be read, nor can a date whose zone is missing or is a name such as EST.
- A date counts from the reply's Date, which is read in the same forms, or else from the machine's.
- A 414 rejects the address at once. A 400 or 422 does so as README.md says, and until then that
  address isn't sent again in the same run. If a run is killed after its first coordinates or "no
  match" but before it has recorded those rejections, the addresses stay pending.
- Any other 5xx, a 408, an unreadable reply, a lost connection or 30 s with no reply is a failure.
  An address gets five tries in a run, 2, 4, 8 and 16 s apart.
- A run gives up after ten addresses in a row fail or get a 400, 414 or 422, and at once at any
  other status (such as 401, 404 or a redirect) or an untrusted certificate. It still writes every
  row.
- An address that failed in an earlier run, or was left pending by a 400 or 422, is sent only when
  no other is waiting, fallbacks included.

The checkpoint
- An address has one answer, which is kept with the countries that were searched. So the input can
  be edited between runs, and several inputs can share a checkpoint, even with different countries
  if they share no address.
- Every run keeps each place's rank and name, whatever its options. A place that was saved without
  them is `unknown`, with no name, and isn't sent again.
- A checkpoint from an earlier version still opens. An address whose normalized form has changed
  since then is looked up once under its new form, unless that form already has an answer.
- A checkpoint can be a link. If the file that it points to is missing, the run is refused and
  creates nothing.
- Only one run can use a checkpoint at a time.
- A reply that's in flight or not yet recorded at a kill is lost, with any wait that it asked for. A
  run whose disk can't record a wait sits it out before it exits.
- A torn or damaged last line is dropped. Any other damaged line stops the run, and deleting that
  line mends it.

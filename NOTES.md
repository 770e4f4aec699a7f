# Notes

## Open question

- Should the checkpoint survive a failed sync, a kill at that moment and a later power cut? Today
  the next run trusts the line whose sync failed. The power cut can then lose it and up to 4 KB
  after it, against rules 3 and 5. Copying the checkpoint at each start should mend that, at some
  cost in time.

## Rules that must always hold

1. Normalizing an address that's already normalized changes nothing.
2. Addresses normalize the same if they differ only in case, in spacing, or in whether letters are
   joined across full stops ("P.O. Box") or typed as one word ("PO Box").
3. An address whose answer was recorded is never sent again, in this run or a later one, whatever
   the options. That goes for an answer that an earlier version recorded too.
4. Lookups stay within the rate, and after the service asks for a wait, nothing is sent until the
   wait ends, even by a resumed run.
5. An answer is safe in the checkpoint before any output shows it, and before the next lookup.
6. A run in which the service gives no coordinates and no "no match" never makes a 400 or 422 final.
7. Every input row is in the output exactly once, in its original order, with the coordinates of
   one of its own addresses or the reason that it has none.
8. No new column has the name of one of the input's, and the input's own headings never change.
9. A row has a fallback's coordinates only if each of its earlier addresses is empty, is taken for
   coordinates, or has a recorded answer that isn't good enough.
10. No row has coordinates that are less exact than `--at-least` asks for, or that come from a
    placeholder cell or an address that's taken for coordinates, even by an old checkpoint.
11. With `--country`, a row has coordinates only from a search for its own address, unchanged, that
    was limited to those countries.
12. A run that exits with 2 has sent nothing.

## Other rules that a user would notice

Addresses
- The normalized address is what's sent. It's in lower case, keeps its accents, and has English
  street words shortened ("Street" is "st"). A compass point beside a street type isn't shortened,
  so "North St" and "N St" are two lookups.
- "Spacing" is the amount and kind of whitespace between words, and any whitespace at the ends or
  beside punctuation. A space inside a word or a number is a real difference, since "1 23rd St" and
  "12 3rd St" are different places.
- Punctuation and symbols separate words, except that "&" is "and", "'s" joins its word, and a dash
  or a slash between digits is kept. Those digits can be in any script, and are sent as they were
  typed. Any dash or minus sign between them is sent as "-", and any slash, full-width or a
  fraction's, as "/".
- An accent can be typed with its letter or after it, except on a Greek letter with an iota
  subscript, where the two can be different lookups. A mark that isn't on a letter or a number, such
  as the stroke of "≠", is dropped.
- A letter that can be joined across a full stop is one of A to Z, in either case, that is a word by
  itself, unlike the B of "12B" or the s of "King's". By rule 2, that takes in the Turkish İ, and
  leaves out the S of "Lot 'S.W.'", which differs from "Lot's. W.'" only in spacing.
- Only one full stop and spacing may come between letters that are joined, so they're never joined
  across columns. Anything after the last stop is ordinary punctuation, so "P.J.'s" is "PJ's".
- A placeholder is matched by its words and punctuation. So "# DIV / 0 !" is one, and "NU LL",
  "N.U.L.L.", "N A" and "#REF" are looked up.
- An address is taken for coordinates as a whole, so "40.7" and "-74.0" in two of its columns count,
  as does "1.2.3". Its digits and letters can be in any script, "&" isn't a letter, and only "." is
  a full stop.

The sheet
- Column names match whatever their case, and any spaces at their ends. An address's or a fallback's
  column that's missing or repeated in the header stops the run before any lookup, as does invalid
  CSV or UTF-8, or a bad LEVEL.
- A blank line is a row. A short row is padded. A long row has none of its addresses looked up, and
  its extra cells follow the new columns.
- The output keeps the input's cells, separator and byte-order mark, and its lines end in CR LF.
  Coordinates are rounded to seven places.
- The output is saved whole at the end of a run, so an interrupted run leaves the old one. It can't
  be the input or the checkpoint.
- An output that's a link is checked at the start by where it leads, and is refused if it leads to
  no file and can't be followed. Other faults, such as a folder that can't be written to, are found
  only by the save.

Details, fallbacks and countries
- Every run keeps each place's rank and name, whatever its options. A rank is a whole number by its
  value, quoted or not, so 26.0 is 26 and 26.5 is `unknown`.
- A bad rank or name never costs the coordinates. A reply's bytes that aren't UTF-8 are read as
  U+FFFD, but one that's otherwise invalid JSON, or repeats a field, is still unreadable.
- A fallback keeps its number even if an earlier address of the row is skipped.
- An address is sent only once some row has reached it, and one run carries each row as far as it
  can. A run's first line counts the addresses that have been reached so far, so fallbacks can add
  to the lookups that it announces.
- In deciding whether an answer from other countries stops a run, a row might need each of its
  addresses, up to the first whose recorded place is good enough. An answer from an earlier version
  counts as one from a run without `--country`.
- A `countrycodes` in GEOCODER_URL counts even if it has no value or its name is percent-encoded,
  but only in lower case.

The service
- One request is in flight at a time, so a slow service is asked less often than `--rate` allows.
  Requests are evenly spaced, with a tenth added for delays on the way. Each gap counts from when
  the request left, so the time that it took to connect is no part of it.
- Coordinates, "no match" and a rejection are answers. A 414 rejects the address at once.
- An address whose 400 or 422 isn't final yet isn't sent again in the same run. It stays pending if
  the run is killed after its first coordinates or "no match", but before recording the rejection.
- Throttling is a 429, or a 403 or 503 with Retry-After. It's retried without limit, after the
  longer of Retry-After and a pause that doubles from 1 s to 1 min. Retry-After is obeyed on any
  other reply too, even if its body breaks off, within README.md's limits.
- If a reply has several Retry-After values, the longest that can be read counts. An empty one can't
  be read, nor can a date whose zone is missing or is a name such as EST. A date counts from the
  reply's Date, which is read in the same forms, or else from the machine's.
- Any other 5xx, a 408, an unreadable reply, a lost connection or 30 s with no reply is a failure.
  An address gets five tries in a run, 2, 4, 8 and 16 s apart.
- A run gives up after ten addresses in a row, main or fallback, fail or get a 400, 414 or 422. It
  gives up at once at any other status (such as 401, 404 or a redirect) or an untrusted certificate.
  It still writes every row.
- An address that failed in an earlier run, or was left pending by a 400 or 422, is sent only when
  no other is waiting, fallbacks included.

The checkpoint
- Answers are kept by address, and not by row or column. So the input can be edited between runs,
  and several inputs can share a checkpoint, even with different countries if they share no address.
- A checkpoint from an earlier version opens. An address whose normalized form has changed since
  then is looked up once under its new form, unless that form already has an answer.
- If two checkpoints are joined, an address's later line replaces its earlier answer and countries.
- Only one run can use a checkpoint at a time.
- A checkpoint can be a link. If the file that it points to is missing, the run is refused and
  creates nothing.
- A reply that's in flight or not yet recorded at a kill is lost. A run whose disk can't record a
  wait sits it out before it exits.
- A torn or damaged last line is dropped. Any other damaged line stops the run, and deleting that
  line mends it.

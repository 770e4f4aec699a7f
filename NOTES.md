# Notes

## Open questions about the spec

- **Which service is it?** The spec names none, so the program speaks Nominatim's search API. Only
  src/geocoder.stet knows that.
- **Does "differ only in spacing" cover a space inside a word or a number?** It's taken not to, since
  "1 23rd St" and "12 3rd St" are different places. It covers the amount and kind of whitespace
  between words, and any whitespace at the ends or beside punctuation.
- **Is a throttling reply, a server error or a timeout an answer?** It's taken not to be, so that
  address is sent again. Coordinates, "no match" and a rejection of the address are answers.

## Rules that must always hold

1. Normalizing an address that's already normalized changes nothing.
2. Addresses that differ only in case or spacing normalize the same.
3. An address whose answer was recorded is never sent again, in this run or a later one.
4. Lookups stay within the rate, and after the service asks for a wait, nothing is sent until the
   wait ends, even by a resumed run.
5. Every input row is in the output exactly once, in its original order, with the coordinates of
   its own address or the reason that it has none.
6. An answer is safe in the checkpoint before any output shows it, and before the next lookup.

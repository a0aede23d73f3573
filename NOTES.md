# Notes

## Open questions
There are none.

## Rules that must always hold
1. A missing item is never priced at zero or dropped from the basket.
2. A borrowed price says where it's from, and is never borrowed again. No cost rests on one without the
   report saying so, in a district or for all districts.
3. A district with a missing price, or too many borrowed ones, gets no total.
4. Item costs add up to the total exactly, in fils, in each district and for all districts.
5. Visiting different shops never shows up as a real price change.
6. A shop counts once for an item in a month, and is never a duplicate of a shop in another market.
7. A likely unit mistake doesn't count at all. No price outside an item's range is used, and other
   shops never make one inside it a mistake.
8. No report is made from part of a survey, and no record is left out without a reason.
9. If the shops that are listed to revisit give their prices as supposed, the next report has just the
   totals and real changes that the outlook promised.
10. No listed shop is needless, and no other shop's owed prices would improve any outlook.
11. A supposed price never reaches a figure: the rest of the report is the same with or without
    `--revisit`.
12. The total for all districts is never below the lowest total that counts, or above the highest.
13. Every other figure is the same with or without `households`.
14. No real change leaves out a market without the report saying so.

## Other rules
These are the rules that neither SPEC.md nor README.md gives.

### Names and shops
- Names and shop codes are matched without case or surrounding spaces, with Arabic and Persian digits
  read as 0 to 9, and ignoring U+061C, U+200B to U+200F, U+202A to U+202E, U+2066 to U+2069 and U+FEFF.
  One that has nothing else is blank. Every other difference counts, so `2` and `02` are two shops.
- A `nearby` market has to be written exactly as its `name` is.
- One of our own codes may be in several pairs, but no pair can join shops in two markets, within a month
  or from one month to the next. A pair that matches nothing isn't reported.

### Records
- A price that's null, zero or negative is "no price", which means that the shop didn't have the item. So is
  a blank one from the partner. But our own record with a `fils` of `""`, or with a null size and unit, is
  unreadable.
- A size has three decimals at most. With more, our own record is unreadable, and the partner's is an
  unusable size. An amount also has to come to whole grams, milliliters or thousandths of a piece, and to
  at most 100,000 kilograms, liters or pieces. Weights, volumes and counts are never converted into each
  other.
- Package sizes, prices, dates and ids aren't matched as names are, so `٥ kg` is an unusable size.
- A price above 10,000 dinars, before or after it's converted, is a likely unit mistake, whatever the
  item's range. Like any other, it counts toward the warning about them, and makes its shop owe the item.
- A price is rounded up before it's compared with a range, so 399.2 fils is within one that starts at 400.
- A record only counts as from an unknown market if it's readable, is dated in the month and is of an item
  in the basket. A blank market is unknown too, and its warning names it as `""`.

### Costs and changes
- A shop that has run out still counts, at its last price that month.
- `nearby` goes one way: listing a market doesn't let its district borrow back. If two nearby markets are
  equally far, the one that's listed first lends.
- "Too many borrowed prices" is a count of items, so one can be borrowed even if it's most of the cost.
- A real change compares each shop's converted price, whatever the package. So a switch to another size can
  show as a real change, and so can which of a shop's packages was priced last.
- A real change's percentage is of the same shops' total for the month before, to the nearest tenth. If
  those shops give no total, the two months' totals are shown with no change.
- An item names the markets that its change leaves out even if its district has no real change. A change
  that's borrowed says that instead, and names none.
- For all districts, it's the running sum of the items' exact averages that's rounded up, in the basket's
  order. So an item's cost can move by a fils with that order, or between household sizes that need the
  same amount of it.
- A `households` of null is the same as none.

### Shops to revisit
- A "no price" record cancels what a shop owes for that item, whatever its date in the month, its
  package size or the shop's other records. If the shop is paired, it may be from either survey.
- A record that's unreadable or dated in another month neither makes nor cancels a debt.
- A shop is listed even if it only changes which market a gap names, on a tie.

### Reading the surveys
- A record that can't be read is set aside. But one with no id, an id that's repeated, or a total
  that changes between pages fails the run, since the survey can't then be shown to be whole.
- A call is tried up to four times, for up to 30 seconds each, if it's lost, broken off or late, or gets
  a 429, 500, 502, 503 or 504, however earlier calls went. A Retry-After is waited for, up to about two
  minutes for all of a call's tries together.
- A reply that has no length and isn't chunked counts as broken off if it's empty, or begins as a JSON
  object and isn't whole JSON.
- Any other bad reply fails the run at once. That includes HTML, a page of over 16 MB, and a page with one
  byte that isn't UTF-8. It also includes a whole page that begins with a byte order mark, if it has no
  length and isn't chunked.
- A failure for the month before also fails the run, but a month with no records doesn't.

### Wording
- A shop counts toward the warning about unit mistakes even if another of its prices was used.
- In a warning, a name is in quotes unless it's one plain ASCII word, and is cut off at 1,000 bytes.
- The text's tables run from left to right, even with Arabic names. For that, a cell that isn't plain
  ASCII has an invisible U+200E on each side and before each comma. Only the text has those marks.
- The notes on the row `All districts` and on markets that are left out always have plurals, as in
  `1 of 1 districts`.
- A district may itself be named `All districts`. The average is then the last row and table of that name.

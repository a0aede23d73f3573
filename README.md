# Cost of a Month's Basics
A command that reads an aid agency's price survey and a partner's, and reports what a standard basket
costs in each district, for each household size. It splits the change since the month before into a
real change, measured in the shops seen both times, and the part that comes from visiting other shops.

## Running it
Build it, and try it on two made-up surveys, which the demo serves for as long as the command runs:

    stet build
    python3 demo/surveys.py tmp/main demo/plan.json 2026-12

The report begins like this, and goes on to the changes, each district's items and the rules:

    Cost of the basket in 2026-12, in dinars
    District       1 person  4 people  7 people  Notes
    Irbid            20.800    61.705   102.612
    Ramtha           22.130    65.819   109.507
    Mafraq           21.758    64.371   106.985  1 of 8 borrowed
    North Badia           -         -         -  3 of 8 borrowed, so no total
    Ruwaished             -         -         -  1 of 8 missing, so no total
    All districts    21.363    63.348   105.335  3 of 5 districts, 18500 of 20000 households; 1 of 8 items borrowed somewhere

`--set-aside` lists each record that wasn't used, and why. `--json` prints everything as JSON, with
money in whole fils (1,000 to the dinar), and null for what isn't known. `--revisit` says
[which shops to revisit](#shops-to-revisit) before the month ends. They can be combined.

For real surveys, set `OWN_SURVEY_URL`, `OWN_SURVEY_TOKEN`, `PARTNER_SURVEY_URL` and
`PARTNER_SURVEY_KEY`, and run `tmp/main PLAN MONTH`. The URLs have to be https, or on this machine.

| Exit code | Meaning |
|-|-|
| 0 | Every district has a total for the month |
| 1 | The report was printed, but some district has no total |
| 2 | An argument, a setting or the plan is wrong |
| 3 | A survey couldn't be read in full, so there's no report |
| 4 | The report couldn't be printed in full |

Warnings go to standard error and into the report, and don't change the exit code. The text begins with
them under `Warnings`, if there are any, and the JSON always has the list `warnings`. For each of the
two months, there's one if:
- no price from one of the surveys was used
- any record was set aside as an unknown market. It names each such market once, as it's matched, with its
  number of records from both surveys, in the order of their characters. If one is a market of the plan
  that's spelled another way, add it to that market's `also_called`
- a price that's kept for an item is under 100 fils, so that rounding may overstate its cost
- `min_shops` or more shops of one market each had a price for one item set aside as a likely unit
  mistake. That may be a real shortage, or a range that's out of date

## The plan
[demo/plan.json](demo/plan.json) uses every field.

- `household_sizes`: the numbers of people to report on, from 1 to 30.
- `basket`: up to 250 items. Each has the size that it's `priced_per`, and a month's quantity
  `per_person`, `per_household` or both. Amounts are in g, kg, ml, l, m3, pieces or dozen, as in
  `900 g` or `6 x 1.5 l`. Prices are rounded up to a whole fils for `priced_per`, so choose a size that
  costs at least 100 fils, such as `1 m3` of water and not `1 l`.
- `plausible_fils`: an item's range, if it has one, such as `{"min": 400, "max": 6000}`. It's in whole
  fils for the item's `priced_per`, from 1 to 10,000,000. The report's rules state each range. In the
  JSON they're in `rules.plausible_fils`, by item, which is left out if no item has one.
- `districts`: each has its `markets`, and the other districts' markets that are `nearby`.
- `households`: a district's weight in [the cost for all districts](#all-districts), from 1 to
  10,000,000. Every district has to have it, or none.
- `also_called`: the surveys' other names for an item or a market.
- `same_shops`: the shops that both surveys visit, under each one's code. A pair with a `market`, written
  exactly as that market's `name`, holds only there. One without holds within each market. A partner's
  code can be in several pairs only if each names a different market.
- `rules`: the four thresholds below. Any that's left out has the value in brackets.

## How a cost is worked out
1. Each price is converted to the size that its item is priced per. Here and below, a part of a fils
   is rounded up.
2. Likely unit mistakes are set aside. If the item has a range, those are the prices below its `min`
   or above its `max`. Otherwise they're the ones that are `unit_mistake_factor` (4) or more times above
   or below its usual price that month. That's the middle one of all the shops in all markets, and if
   there are two in the middle, a price has to be near both.
3. A shop is known by its survey, its market and its code. It keeps one price for each item: the
   latest, then our own survey's, and then the cheapest.
4. A market with at least `min_shops` (3) shops has a median. A district's price is the median of its
   markets' medians.
5. If none of its markets has one, the district borrows from the nearest market within
   `max_borrow_km` (50) that has a median of its own. Otherwise the price is missing.
6. There's no total if a price is missing, or more than `max_borrowed_percent` (25) are borrowed.
7. Steps 4 to 6 are repeated for both months, with only the shops that priced the item in both. The
   change in that total is the real change. The rest of the change is put down to the shops visited.
   A shop is left out of this if it moved to another market, or if the months disagree about it: it
   fell back on another visit because a price was set aside as a mistake, and that price is within the
   factor of its price in the other month. That holds with or without a range.

**Give each item a range if you can.** Without one, the other shops decide what's believed. If most of
them share a unit mistake, it's reported, and the right prices are set aside. A real fourfold rise in
one district is set aside too, and can show as no change. There's a warning only if that sets aside
prices from enough shops of one market.

**A real change can leave out a market.** Where an item's price among the shops of step 7 is local, one of
the district's markets is **left out** if it has a median for the item in either month, but none among
those shops. Swapping one of three shops is enough. Whatever happened to prices there is then put down to
the shops visited, so a real rise can show as 0.0%. The records can't settle the true change, so the
figures stand, and are labeled:
- The item's `Source` ends like `; change without A1, A3`.
- If the district has a real change, its last note in the table of changes is like
  `a market left out for 1 of 8 items`.
- In the JSON, every district has `"left_out_of_change": [{"item": "rice", "markets": ["A1", "A3"]}]`, with
  only such items, so it may be empty. Items and markets are in the plan's order.

## All districts
If the plan has `households`, the report also gives this month's cost for all districts, for each
household size. That changes no other figure, nor the exit code.

The districts that **count** are those with a total this month, including any with borrowed prices. The
total is the average of their totals, weighted by households, and rounded up to a fils. Each item's cost
is the same average of its costs, rounded up or down so that the items add up to the total exactly. If no
district counts, there's no total and no item has a cost.

The text has the row `All districts` at the end of the first table, and a table of that name after the
districts' items. The JSON has this, with the districts that count and their households:

    "all_districts": {"districts": ["A", "B"], "households": 400,
      "household_sizes": [1, 4], "total_fils": [5850, 23400],
      "items": [{"name": "rice", "cost_fils": [3300, 13200], "borrowed_in": []},
                {"name": "sugar", "cost_fils": [2550, 10200], "borrowed_in": ["B"]}]}

An item's `borrowed_in` has the districts that count and borrowed it this month, in the plan's order. If any
item has one, the table has a last column `Source`, like `BORROWED in B, C`, and the row's note ends like
`; 1 of 8 items borrowed somewhere`.

**The figure speaks only for the districts that count,** which can differ from month to month. So it can
move when no price has, and the difference between two months' figures isn't a real change.

## Shops to revisit
`--revisit` lists the shops that are worth another visit, and what visiting them would achieve. It
changes nothing else in the report, nor the exit code.

A shop **owes** an item if it has no kept price for it this month, and either had one the month before,
or had a record of it set aside this month as a likely unit mistake or an unusable package size. It
doesn't owe an item for which it has a "no price" record this month.

A district's **outlook** supposes that some shops give every price they owe, as their latest visit, that
those prices are believed, and that no other price's standing changes. A shop that had a kept price the
month before is supposed to ask it again. By steps 4 to 7, the outlook says whether the district would
have a total, and whether it would have a real change. If it would have no total, each item that would be
missing or borrowed is a **gap**. A gap names the district's own market with the most shops for the item,
the first listed on a tie, and how many more it needs for a median.

The **list** is ordered by market as in the plan, then our own survey before the partner's, and then by
code as text, so `10` comes before `2`. Codes are shown as they're matched, such as `r1`, and a paired shop
goes by our own. The list begins with every shop that owes something. Each is considered once, those that
owe the fewest items first, and on a tie the later in the list. It's struck off if every district's outlook,
gaps included, is the same without it. The rest are listed with all that they owe.

The text has the sections `Shops to revisit` and `After these visits`, after the changes. The JSON has
this, where a gap's `market` and `more_shops` are null if the district has no markets:

    "revisit": {
      "shops": [{"market": "A", "survey": "own", "code": "3", "items": ["rice"]}],
      "districts": [{"name": "A", "total": false, "real_change": false, "gaps": [
        {"item": "rice", "source": "missing", "market": "A", "more_shops": 1}]}]}

**An outlook isn't a guarantee.** Shops may be shut or sold out, and for an item with no range, new prices
can change which ones are believed. Records have dates but no times, so a visit is only sure to be a
shop's latest if it's on a later day than the others.

## The surveys
Their APIs are made up, and each has a small module of its own, to be adapted to the real service.
Both are read for the month and the one before. The agency's own takes a bearer token, and is asked
for `/prices?month=2026-12`, and then with `&cursor=` and each `next` until that's null:

    {"total": 412, "next": "abc", "records": [
      {"id": "v1", "date": "2026-12-03", "market": "Ramtha", "shop": "R1", "item": "rice",
       "size": 5, "unit": "kg", "fils": 4250}]}

The partner's takes an `x-api-key` header, and is asked for
`/observations?from=2026-12-01&to=2026-12-31&page=1`, and so on:

    {"count": 390, "pages": 4, "results": [
      {"id": 7, "date": "2026-12-08", "market": "Ramtha", "outlet": "P1",
       "commodity": "Rice (medium grain)", "package": "900 g", "price": "1.150", "currency": "JOD"}]}

## What's proved, and what's tested
These are proved for every plan and all records, in any run that doesn't crash. The proofs start once the
plan and the surveys' replies have been decoded. They cover the JSON's figures, but not the text report.
The steps that they name are those of [How a cost is worked out](#how-a-cost-is-worked-out).
- **Whole surveys.** A report is only made after both surveys were read for the month and the one
  before. Each was read up to a page that says it's the last, and no page failed. Every record on
  those pages is passed on, no id is repeated, and there are as many as each page said.
- **Records.** Each one is used or listed as set aside, and the two counts add up to the number read.
  Duplicates and the unit mistakes of step 2 are listed as such. "Used" means kept as its shop's price,
  even if the market has too few shops for it to reach any figure.
- **Conversion.** A record of the month with a known item, market and shop gives a price just when
  its package has the item's measure and its price is from 1 fils to 10,000 dinars, before and after
  it's converted. That price is the exact one for the item's size, rounded up to a fils.
- **Cleaning.** Of those prices, the unit mistakes are exactly the ones of step 2. From the rest, each
  shop keeps just the one of step 3. A price is only a duplicate of one in the same market. If an item
  has a range, no price outside it is kept, and none inside it is a mistake, whatever other shops ask.
  With no range and the default factor, an item's kept prices for a month are less than 16 times apart,
  and none is a mistake if all of its prices are less than 4 times apart.
- **Prices.** A local price is the median of the medians of the district's markets that have enough
  shops. A price is borrowed only if there are none. It's then the median of the named market's own
  shops, so it was never borrowed before. That market is in the district's `nearby` list and within
  the limit, and no nearer one in that list has a median. A price is missing only if there's no such
  market either.
- **Costs.** Every district has a bill for every household size, with a line for every item. An item
  with no price has no cost, and any other costs its exact amount rounded up to a fils, which is never
  zero. There's a total just when no price is missing and few enough are borrowed, and it's the exact
  sum of the lines. Otherwise the report has the true reason.
- **All districts.** There's an average just when every district has `households`, and it's of just
  the districts with a total this month. Its total is their exact weighted average, rounded up to a fils,
  and is never below the lowest of their totals or above the highest. Every item has a cost, which is
  never zero and is less than a fils from its exact average, and those add up to the total. If no
  district counts, there's no total and no cost. Each item names just the districts that count and
  borrowed it.
- **Real changes.** They compare exactly the shops of step 7, each month at its own prices. If the
  shops seen both times have the same records in both months, day for day, or each asked one price
  throughout, no district has a real change other than zero, whichever other shops were visited. The
  two parts of a change add up to the whole. Once any price moves, only the rule of step 7 is proved.
  For an item with no range, other shops decide which prices are believed, so they can hide a steep
  rise or let it through.
- **Markets left out.** Where an item's price among the shops of step 7 is local, the district names just
  those of its markets that have a median in either month and none among those shops. Otherwise it names
  none.
- **Revisits.** A shop is only listed for items that it owes. Which shop and item a set-aside record
  counts for is only tested, and so is that the right shops are listed. Given how many shops each market
  would have, an outlook has a total just when steps 4 to 6 would give one, whatever those shops ask.
  Counting those shops, and putting the outlooks in the report, are only tested.
- **Output.** The JSON's prices, sources, costs, totals and changes in fils are the report's, with or
  without `--revisit`. Its `left_out_of_change` has just the items that name a market, with those markets,
  and its `all_districts` is that average, with its `borrowed_in`. Once a report is printed, the exit code
  is 0 if every district has every total for the month, and else 1.
- **No overflow.** No plan or records can stop a run with a sum that's too large or an index that's out
  of range. That doesn't cover Stet's libraries, or counters that go up by one. Seven more things are
  checked on every call, and stop the run if they fail. Only a bug can fail six of them. The seventh is
  that the households can be added up, which holds in any plan of under 900 billion districts.

These are only tested:
- reading the plan, the surveys' replies and package sizes, and matching names and shops, which
  includes pairs, digits, invisible marks and which market a shop is in
- which page is asked for, whether it's the last, that a whole survey is accepted, retries, and noticing
  that a reply was broken off
- the other reasons for setting a record aside, and which of two equally near markets lends
- percentages, the counts of records, the JSON's other fields and its encoding, the order of the items in
  `left_out_of_change`, and the text report, with its labels and notes
- that every other figure is the same with or without `households`
- the warnings, that the report has them all, and that without one, rounding adds no more than about
  2% and a fils to an item's cost
- the rest of `--revisit`: the list and its order, the gaps and the real changes. On random surveys, the
  next report has to be as promised once the listed shops give their prices. No listed shop may be
  needless, and no other may improve an outlook

The built program is compared with a separate model on 180 made-up surveys, where its text also has to
agree with its JSON, and on 60 more with `--revisit`. It's run on about half a million records, with and
without that option, and against a page that's cut off after each of its bytes. A survey's own count is
believed, so a record that it leaves out of that too can't be noticed. Nor can one that slips between the
partner's numbered pages, if another is deleted and a third is added during the run.

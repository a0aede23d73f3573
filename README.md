# Cost of a Month's Basics
An aid agency in Jordan sets its cash support by the cost of a standard basket of food and household
goods. This command reads the agency's price survey and a partner's, and reports what that basket costs in
each district, for each household size.

The surveys don't visit the same shops every month, so a cost can move when no price has. The report
therefore splits each change in two. The real change is measured in the shops that were seen both times,
and the rest comes from visiting other shops.

The first two sections are enough to run it. The rules come next, and the page ends with
[what's proved, and what's only tested](#whats-proved-and-whats-only-tested).

## Trying it
You need Stet and Python 3. From this folder, build the command, and run it on two made-up surveys. The
demo serves them on your own machine for as long as the command runs.

    stet build
    python3 demo/surveys.py tmp/main demo/plan.json 2026-12

The report begins like this, and goes on to the changes, each district's items and the rules:

    Cost of the basket in 2026-12, in dinars
    District       1 person  4 people  7 people  Notes
    Irbid            20.800    61.705   102.612
    Ramtha           22.130    65.819   109.507
    Mafraq           21.758    64.371   106.985  1 of 8 borrowed
    North Badia           -         -         -  3 of 8 borrowed, so no total
    Ruwaished             -         -         -  1 of 8 missing, so no total
    All districts    21.363    63.348   105.335  3 of 5 districts, 18500 of 20000 households; 1 of 8 items borrowed somewhere

**This example exits with 1, because two districts have no total.** North Badia had to borrow three of its
eight prices from a nearby market, and the plan only allows a quarter. Ruwaished has no price for chicken,
and no market near enough to borrow one from. Nothing has failed, and the whole report is printed.

## Running it on real surveys
1. Write a [plan](#the-plan), which lists the basket, the districts and the rules.
2. Set the environment variables `OWN_SURVEY_URL`, `OWN_SURVEY_TOKEN`, `PARTNER_SURVEY_URL` and
   `PARTNER_SURVEY_KEY`. The URLs have to be https, or on this machine, and the surveys have to answer
   [as described below](#the-surveys).
3. Run `tmp/main PLAN MONTH`, with a month such as `2026-12`.

There are three options, which can be combined:
- `--set-aside` lists each record that wasn't used, and why.
- `--json` prints everything as JSON, with money in whole fils (1,000 to the dinar), and null for what
  isn't known.
- `--revisit` says [which shops to revisit](#shops-to-revisit) before the month ends.

| Exit code | Meaning |
|-|-|
| 0 | Every district has a total for the month |
| 1 | The report was printed, but some district has no total |
| 2 | An argument, a setting or the plan is wrong |
| 3 | A survey couldn't be read in full, so there's no report |
| 4 | The report couldn't be printed in full |

Warnings go to standard error and into the report, and don't change the exit code. The text begins with
them under `Warnings`, if there are any, and the JSON always has the list `warnings`. For each of the
two months, there's a warning in each of these cases:
- No price from one of the surveys was used.
- A record was set aside as from an unknown market. The warning names each such market once, as it's
  matched, with its number of records from both surveys, in the order of their characters. If one is a market
  of the plan that's spelled another way, add it to that market's `also_called`.
- A price that's kept for an item is under 100 fils, so that rounding may overstate its cost.
- `min_shops` or more shops of one market each had a price for one item set aside as a likely unit
  mistake. That may be a real shortage, or a range that's out of date.

## The plan
The plan is a JSON file. [demo/plan.json](demo/plan.json) uses every field, and is a good one to copy.

- `household_sizes` lists the numbers of people to report on, from 1 to 30.
- `basket` has up to 250 items. Each has the size that it's `priced_per`, and a month's quantity
  `per_person`, `per_household` or both. Amounts are in g, kg, ml, l, m3, pieces or dozen, as in
  `900 g` or `6 x 1.5 l`. Prices are rounded up to a whole fils for `priced_per`, so choose a size that
  costs at least 100 fils, such as `1 m3` of water and not `1 l`.
- `plausible_fils` is an item's range, if it has one, such as `{"min": 400, "max": 6000}`. It's in whole
  fils for the item's `priced_per`, from 1 to 10,000,000. The report's rules state each range. In the
  JSON they're in `rules.plausible_fils`, by item, which is left out if no item has one.
- `districts` gives each district its `markets`, and the other districts' markets that are `nearby`.
- `households` is a district's weight in [the cost for all districts](#all-districts), from 1 to
  10,000,000. Every district has to have it, or none.
- `also_called` lists the surveys' other names for an item or a market.
- `same_shops` pairs the shops that both surveys visit, under each one's code. A pair with a `market`, written
  exactly as that market's `name`, holds only there. One without holds within each market. A partner's
  code can be in several pairs only if each names a different market.
- `rules` sets the four thresholds in the next section. Any that's left out has the value in brackets there.

## How a cost is worked out
1. Each price is converted to the size that its item is priced per. Here and below, a part of a fils
   is rounded up.
2. Likely unit mistakes are set aside. If the item has a range, those are the prices below its `min`
   or above its `max`. Otherwise they're the ones that are `unit_mistake_factor` (4) or more times above
   or below its usual price that month. That's the middle one of all the shops in all markets, and if
   there are two in the middle, a price has to be near both.
3. A shop is known by its survey, its market and its code. It keeps one price for each item: the
   latest, then our own survey's, and then the cheapest.
4. A market with at least `min_shops` (3) shops has a median. A district's price is the median of its
   markets' medians.
5. If none of its markets has one, the district borrows from the nearest market within
   `max_borrow_km` (50) that has a median of its own. Otherwise the price is missing.
6. There's no total if a price is missing, or more than `max_borrowed_percent` (25) are borrowed.
7. Steps 4 to 6 are repeated for both months, with only the shops that priced the item in both. The
   change in that total is the real change. The rest of the change is put down to the shops visited.
   A shop is left out of this if it moved to another market, or if the months disagree about it: it
   fell back on another visit because a price was set aside as a mistake, and that price is within the
   factor of its price in the other month. That holds with or without a range.

**Give each item a range if you can.** Without one, the other shops decide what's believed. If most of
them share a unit mistake, it's reported, and the right prices are set aside. A real fourfold rise in
one district is set aside too, and can show as no change. There's a warning only if that sets aside
prices from enough shops of one market.

**A real change can leave out a market.** Where an item's price among the shops of step 7 is local, one of
the district's markets is **left out** if it has a median for the item in either month, but none among
those shops. Swapping one of three shops is enough. Whatever happened to prices there is then put down to
the shops visited, so a real rise can show as 0.0%. The records can't settle the true change, so the
figures stand, and are labeled:
- The item's `Source` ends like `; change without A1, A3`.
- If the district has a real change, its last note in the table of changes is like
  `a market left out for 1 of 8 items`.
- In the JSON, every district has `"left_out_of_change": [{"item": "rice", "markets": ["A1", "A3"]}]`, with
  only such items, so it may be empty. Items and markets are in the plan's order.

## All districts
If the plan has `households`, the report also gives this month's cost for all districts, for each
household size. That changes no other figure, nor the exit code.

The districts that **count** are those with a total this month, including any with borrowed prices. The
total is the average of their totals, weighted by households, and rounded up to a fils. Each item's cost
is the same average of its costs, rounded up or down so that the items add up to the total exactly. If no
district counts, there's no total and no item has a cost.

The text has the row `All districts` at the end of the first table, and a table of that name after the
districts' items. The JSON has this, with the districts that count and their households:

    "all_districts": {"districts": ["A", "B"], "households": 400,
      "household_sizes": [1, 4], "total_fils": [5850, 23400],
      "items": [{"name": "rice", "cost_fils": [3300, 13200], "borrowed_in": []},
                {"name": "sugar", "cost_fils": [2550, 10200], "borrowed_in": ["B"]}]}

An item's `borrowed_in` has the districts that count and borrowed it this month, in the plan's order. If any
item has one, the table has a last column `Source`, like `BORROWED in B, C`, and the row's note ends like
`; 1 of 8 items borrowed somewhere`.

**The figure speaks only for the districts that count,** which can differ from month to month. So it can
move when no price has, and the difference between two months' figures isn't a real change.

## Shops to revisit
`--revisit` lists the shops that are worth another visit, and what visiting them would achieve. It
changes nothing else in the report, nor the exit code.

A shop **owes** an item if it has no kept price for it this month, and either had one the month before,
or had a record of it set aside this month as a likely unit mistake or an unusable package size. It
doesn't owe an item for which it has a "no price" record this month.

A district's **outlook** supposes that some shops give every price they owe, as their latest visit, that
those prices are believed, and that no other price's standing changes. A shop that had a kept price the
month before is supposed to ask it again. By steps 4 to 7, the outlook says whether the district would
have a total, and whether it would have a real change. If it would have no total, each item that would be
missing or borrowed is a **gap**. A gap names the district's own market with the most shops for the item,
the first listed on a tie, and how many more it needs for a median.

The **list** is ordered by market as in the plan, then our own survey before the partner's, and then by
code as text, so `10` comes before `2`. Codes are shown as they're matched, such as `r1`, and a paired shop
goes by our own. The list begins with every shop that owes something. Each is considered once, those that
owe the fewest items first, and on a tie the later in the list. It's struck off if every district's outlook,
gaps included, is the same without it. The rest are listed with all that they owe.

The text has the sections `Shops to revisit` and `After these visits`, after the changes. The JSON has
this, where a gap's `market` and `more_shops` are null if the district has no markets:

    "revisit": {
      "shops": [{"market": "A", "survey": "own", "code": "3", "items": ["rice"]}],
      "districts": [{"name": "A", "total": false, "real_change": false, "gaps": [
        {"item": "rice", "source": "missing", "market": "A", "more_shops": 1}]}]}

**An outlook isn't a guarantee.** Shops may be shut or sold out, and for an item with no range, new prices
can change which ones are believed. Records have dates but no times, so a visit is only sure to be a
shop's latest if it's on a later day than the others.

## The surveys
Their APIs are made up, and each has a small module of its own, to be adapted to the real service.
Both are read for the month and the one before. The agency's own takes a bearer token, and is asked
for `/prices?month=2026-12`, and then with `&cursor=` and each `next` until that's null:

    {"total": 412, "next": "abc", "records": [
      {"id": "v1", "date": "2026-12-03", "market": "Ramtha", "shop": "R1", "item": "rice",
       "size": 5, "unit": "kg", "fils": 4250}]}

The partner's takes an `x-api-key` header, and is asked for
`/observations?from=2026-12-01&to=2026-12-31&page=1`, and so on:

    {"count": 390, "pages": 4, "results": [
      {"id": 7, "date": "2026-12-08", "market": "Ramtha", "outlet": "P1",
       "commodity": "Rice (medium grain)", "package": "900 g", "price": "1.150", "currency": "JOD"}]}

## What's proved, and what's only tested
Something that's proved holds for every plan and all records, in any run that doesn't crash. Something
that's only tested has held on the examples that were tried. The proofs begin once the plan and the surveys'
replies have been decoded, and end at the figures in the JSON. The steps that they name are those of
[How a cost is worked out](#how-a-cost-is-worked-out).

### What's proved
- **No report is made from part of a survey.** Both surveys were read for both months, up to the last page,
  with no record twice and as many as the survey said it has.
- **No record is lost.** Each one is either kept as its shop's price or listed as set aside.
- **Prices are converted and cleaned by steps 1 to 3.** If an item has a range, no price outside it is used,
  whatever other shops ask. With no range and the default factor, the prices that are used for an item in a
  month are less than 16 times apart.
- **A district's price follows steps 4 and 5.** A borrowed price says which market it's from, and is never
  borrowed again.
- **A missing item is never priced at zero or dropped.** A district has a total just when step 6 allows one,
  and its items' costs add up to that total exactly.
- **Visiting other shops can't make a real change by itself.** If the shops that were seen both times have
  the same records in both months, day for day, no district has a real change other than zero. When prices do
  move, the real change follows step 7, and the two parts add up to the whole change.
- **A real change names just the markets that it leaves out.**
- **The cost for all districts is the weighted average of those that count.** It lies between their lowest
  and highest totals, its items add up to it exactly, and each item names the districts that borrowed it.
- **A shop is only listed to revisit for items that it owes.** Finding which shop and item a set-aside record
  is about is only tested. Given how many shops each market would have, an outlook promises a total just when
  there would be one. Counting those shops is only tested.
- **The JSON shows these prices, costs, totals and changes.** Once a report is printed, the exit code is 0
  if every district has a total, and otherwise 1.
- **No plan or records can crash the program with a sum that's too large or an index that's out of range.**
  That doesn't cover Stet's libraries, or counters that go up by one.

Seven assumptions aren't proved, but are checked on every call, and stop the run if they fail. One is that the
districts' households can be added up, which holds in any plan of under 900 billion districts. Only a bug could
break the other six:
- A district's shops can be added up.
- Every item has a cost if there's a total.
- A change can be put as a percentage.
- A change can be written as a JSON number.
- A price that's set aside is for an item of the basket.
- `--revisit` only strikes off shops and medians that it has counted.

### What's only tested
- Reading the plan, the surveys' replies and package sizes is only tested. So is matching the names of items,
  markets and shops.
- So are asking for the right pages, knowing the last one, accepting a whole survey, and trying again when a
  reply fails or is broken off.
- The text report and the warnings are only tested. That includes the rule that, with no warning, rounding adds
  no more than about 2% and a fils to an item's cost.
- So are percentages, the counts of records, the JSON's other fields and its encoding, and the order of the
  items in `left_out_of_change`.
- The reason that's given for setting a record aside is only tested, unless it's a duplicate or a mistake of
  step 2. So is which of two equally near markets lends.
- It's only tested that `households` and `--revisit` change nothing else in the report.
- The rest of `--revisit` is only tested: which shops are listed and in what order, the gaps, and whether there
  would be a real change.

The built program is also compared with a separate model on 240 made-up surveys. It's run on about half a
million records, and against a page that's cut off after each of its bytes.

### What can't be ruled out
- For an item with no range, other shops decide which prices are believed. So they can hide a steep rise, or
  let a mistake through.
- A survey's own count is believed, so a record that it leaves out of that too can't be noticed. Nor can one
  that slips between the partner's numbered pages, if another is deleted and a third is added during the run.

[NOTES.md](NOTES.md) has the finer rules and the other limits.

## Changing it
`stet prove --thorough` proves the claims, and `stet test --thorough --scripts` runs every test. Most modules
in `src/` have their tests beside them, and those in `src/end_to_end/` run the whole command on simulated
surveys. `src/samples.tests` makes small plans and visits for any of them.

The scripts in `test/` run the built program. If one that compares it with the model fails, it names a seed,
which you can run alone. That leaves the seed's plan in `tmp/plan.json`:

    stet build
    cd tmp && PROGRAM=./main ../test/matches_model.py 97

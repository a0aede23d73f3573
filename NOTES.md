# Notes

## Open questions
SPEC.md is a brief, so these were decided without the owner.

- **What do the two surveys' APIs look like?** The brief names neither, so both are made up. Each
  gets a small module of its own, to be adapted to the real service.
- **What are the basket and the thresholds?** They're the agency's policy, so they come from a plan
  file. The defaults are guesses: 3 shops for a median, 4 times off for a unit mistake, 50 km for
  "nearby", and more than 25% of the items for "too many".
- **Is "too many borrowed prices" a count or a share of the cost?** It's a count, so a district has
  a total for every household size or for none. One costly item can be borrowed without losing it.

## Rules that must always hold
1. A missing item is never priced at zero or dropped from the basket.
2. A borrowed price says where it's from, and is never borrowed again.
3. A district with a missing price, or too many borrowed ones, gets no total.
4. Item costs add up to the total exactly, in fils.
5. Visiting different shops never shows up as a real price change.
6. A shop counts once for an item in a month, and a likely unit mistake doesn't count at all.
7. No report is made from part of a survey, and no record is left out without a reason.

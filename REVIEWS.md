# Reviews

## 2027-01-09, of 5ed02f1
Two bugs, both in retries. Each loses the run with exit code 3. I found no figure that breaks the rules.

### What I tried
All of it was on the built program, with surveys served on the loopback address.
- The cost for all districts on 400 drawn plans, against exact fractions, with the largest weights, prices
  and basket. The text's row agreed with the JSON, and the rest of the JSON was the same without `households`.
- About 70 odd package sizes, prices and dates. Plans that were cut short or doubled, odd `households`,
  the first and last months, Arabic names, control codes, and names such as `Total` and `All districts`.
- Cursors with reserved characters, base URLs with a path or a query, gzip, a redirect, Retry-After, and
  replies that were late, dropped, cut short or busy.
- 300,000 records from one shop, from as many shops, and from 300 districts that are all near each other.
  Each run took about 3 s or less.

### Bugs
**1. A survey that's busy once for each page can't be read.**
- Input: our own survey has 150 pages for 2026-12. It answers the first request for each page with a 503
  and no Retry-After, and the second with the page. The partner's survey is empty.
- Right answer: the report. NOTES.md says that a call that gets a 503 is tried up to four times, and no
  page here needs more than two.
- What it did: in 6 runs of 6, it asked for some page just once, and exited with 3 after 30 to 61 s.
  With 60 pages, 2 runs of 3 failed. With a 503 on only every second page, a run passed.

      client: not retried, because a site keeps failing and its retry budget is used up (see Retry.budget)
      basics: can't read the own survey for 2026-12: the peer responded with 503

**2. One page that's broken off ends the run, if the survey sends no Content-Length.**
- Input: our own survey has three pages. The first reply for the second page is `HTTP/1.1 200 OK`,
  `Connection: close` and the first 20 bytes of the JSON, and then the connection closes. Any later
  request would get the whole page.
- Right answer: a second try, and the report. NOTES.md says that a call that's broken off is tried up to
  four times. Whole pages in this form are accepted, and the same break is retried if the reply has a
  Content-Length or is chunked.
- What it did: it asked once, and exited with 3.

      basics: can't read the own survey for 2026-12: the response only ended because the connection closed, so it may be incomplete

### For the owner to decide
Each of these follows README.md or NOTES.md, but could hurt someone. None gets a warning. The rules are
the default ones, and the totals are for one person who needs 3 kg of each item.
1. **A whole market can drop out over a spelling.** A district has the markets `إربد`, with rice at 2.000,
   and B, at 1.000. The survey writes `اربد`, without the hamza. The total is 3.000 and not 4.500, and the
   exit code is 0. The only sign is `unknown market  3` among the counts of records.
2. **An item that's sold out everywhere still has a price.** All three shops ask 1.000 on the 1st, and
   have no rice on the 28th. The district gets a total, and a real change of 0.0%.
3. **With no range, a steep rise in most of a small market shows as no change.** Two of A's three shops go
   from 1.000 to 4.000 late in the month, while ten shops elsewhere stay at 1.000. A's real change is 0.0%.
4. **Which package was priced last can look like a real change.** Three shops ask 1.000 for 1 kg and 4.000
   for 5 kg in both months. Both were priced on one day in November, and the 1 kg bag three days later in
   December. The real change is +25.0%, though no price moved.
5. **`All districts` doesn't show how much of it is borrowed** (the open question in NOTES.md). A district
   with 900 of 1,000 households borrows one item of four, which is 27.000 of its 27.900. The row and the
   table for all districts say nothing of it, though SPEC.md says that borrowed prices are labeled.
6. **A sold-out shop can be listed to revisit.** In our own survey, a record whose `fils`, `size` and `unit`
   are all null, or whose `fils` is `""`, is unreadable, and not "no price". So a shop that priced the item
   the month before is listed, and the outlook promises a total that depends on it. NOTES.md can be read
   either way, since it also says that a null or blank price means that the shop didn't have the item.
7. **A record can slip between the partner's pages.** Of five shops at 1.000, 1.000, 2.000, 2.000 and 2.000,
   in pages of two, the first is deleted after page 1 and another at 1.000 is added. The total is 3.000,
   where the survey gives 6.000 both before and after the edit.

## 2027-01-09, a second review, of 9280d04
I found no new bug. The code is the same as in the review above, so its two bugs are still open.

### What I tried
All of it was on the built program, with surveys served on the loopback address.
- `--revisit` on 575 drawn surveys, with ranges, pairs, borrowing and ties. Once the listed shops gave their
  prices, the totals, real changes and gaps were as promised, and no shop was left to revisit. With one
  visit left out, some shop always was. Sending every record twice, shuffled, changed no figure.
- https, with a good, an untrusted and a wrongly named certificate, and a dropped handshake. Replies that
  were cut in their headers or their gzip, trickled, doubled or over 16 MB. One survey failing while the
  other hung, rate limits, signals, and a reply that echoed the token, which wasn't printed.
- About 35 odd records, with repeated fields, deep nesting, half a surrogate pair and the like. A plan
  from a pipe or a link, a report given as the plan, and an output that was full or closed.
- 250 items for 30 household sizes in 100 districts, 5,000 markets with 50,000 pairs, 5,000 pages, and
  10,000 warnings. Each run took under 2 s. The one slow case was a server that drops the connection after
  every reply without saying that it will: 500 pages took 150 s, and were read in full.

### For the owner to decide
These go on from the list above, with the same rules and household. None of 8 to 10 gets a warning.

8. **Swapping one shop can turn a real rise into "shops visited", even with a range.** A district has the
   markets A1 and A2, each with three shops at 1.000 in November. In December, A1's shops 1 and 2 ask
   2.000, and so does shop 4, which is visited in place of shop 3. The total goes from 3.000 to 4.500, with
   a real change of 0.0% and +1.500 from the shops visited. Had shop 3 been visited at that price, it would
   be +50.0%. Nothing says that A1 was left out of the comparison, and `--revisit` lists no shop, since
   the district has a real change already. This is the one most likely to mislead in an ordinary month.
9. **One shop under two codes can make a median.** A market has two shops, at 1.000 and 3.000. The dear one
   is recorded as both `2` and `02`. The district gets a total of 9.000, where two shops should give none.
   The same happens if `same_shops` has `07` for the partner's `7`: a pair that matches nothing isn't
   reported. Codes that differ by an inner space, a tatweel or a vowel mark are different shops too.
10. **With no range, a shared unit mistake is reported as a real rise** (as README.md warns). Four shops ask
    1.000 for 1 kg in both months, but in December three are recorded as 100 g. The right price is set aside,
    the total is 30.000 and not 3.000, the real change is +900.0%, and the exit code is 0.
11. **One missed shop can nearly halve the cost for all districts** (the limit in README.md). A has 100
    households and a total of 3.000, and B has 900 and 6.000, which gives 5.700. If one of B's three shops
    is missed, it's 3.000. The note says `100 of 1000 households` and the exit code is 1, but there's no
    share below which the figure is withheld.
12. **One bad byte in one record stops the report.** A November record has a `note`, which the program
    doesn't use, that's cut in the middle of an Arabic letter. The run exits with 3 and "must be JSON in
    UTF-8", and doesn't say which page or record. NOTES.md can be read either way: a bad reply fails the
    run, but a record that can't be read is set aside.
13. **A size can't have four decimals, which no page says.** `0.0189 m3` is set aside, though it comes to
    whole milliliters and `18.9 l` is used. The surveys also differ. The partner's `0.4536 kg` is an unusable
    size, so its shop is listed to revisit. Ours is unreadable, so the shop isn't listed, and the outlook
    has no total.
14. **The two minutes for Retry-After are for all of a call's tries together.** One wait of 115 s is kept.
    But three 429s that each ask for 60 s end the run with exit code 3, without a fourth try.

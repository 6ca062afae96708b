# Reviews

## 2027-01-07, at 35fe19e

Each case below was seen in the built server. Unless it says otherwise, loads are garbage, weighed in
October 2026, and on trucks of their own. *The town* has neighborhoods a and b, each with ten loads of
400 bins of 240 liters, at 6,000 kg a load.

### Bugs

**1. A load with its own bin size passes at four times or a tenth of its usual weight, and skews others.**
- Input: the town, and load x, with 400 bins of 120 liters in a, at 12,000 kg. Then load m, with 40
  bins of 120 liters in b and 380 of 240 in a, at 6,000 kg.
- Right: x is `too_heavy` and out of the fit, by rule 6 in NOTES.md. It has four times the grams per
  liter of the 21 other loads, and the same liters and weight in 200 bins of 240 are flagged. m gives b
  300 kg, as it does when x weighs 3,000 kg.
- Seen: x is `allocated`, with no flag. Before m, its `expected_kg` is 11,637, a 120-liter bin is fitted
  at 29 kg beside 15 kg for a 240-liter one, and the month can be published. m gives b 914 kg. With x at
  300 kg there's no flag either, and m gives b 87 kg.
- README.md warns in general that a load helps to set its own `expected_kg`. But its examples are all
  of neighborhoods with few loads, and here a has ten good ones.

**2. Minor: street names don't ignore case in Turkish.**
- Input: map `Işık Sk` and `İpek Sk`, and lift bins on `IŞIK SK` and `ipek sk`.
- Right: they match, since NOTES.md says that street names ignore case.
- Seen: both loads are flagged `unknown_streets`.

### Gaps for the owner to decide

README.md or NOTES.md allows each of these, but each could hurt. The worst are first.

1. **A ticket with no lifts is never judged by weight.** Add one of 180,000 kg to the town. It has no
   flag and isn't in the queue, and the month is published at 300 t where its loads came to 120 t.
2. **A second weighing doesn't stop publishing.** A rejected load of 3,000 kg that's weighed again is
   `maybe_reweighed`, but is published as 6,000 kg with `in_review_kg` of 0. Nor does a load that's
   wholly off the map stop it.
3. **Mending a ticket undoes the review of its truck's next one.** A truck has tickets p and q, and q is
   set aside. Void p, and replace it with another weight. q has the same lifts as before, but it's now
   `allocated`, b is charged its 6,000 kg, and the queue is empty.
4. **A mended ticket can lose its rejection.** If the right ticket, with another time, is posted before
   the wrong one is voided, `replaces` gets 409. Posted without it, the rejected load counts as
   recycling. So does one that's mended to garbage and then back to recycling.
5. **One rejection can count for two loads.** A rejected ticket for T1 is voided, and replaced by one for
   T2 that names it. T1's real recycling ticket for the same time then counts as garbage too.
6. **An acceptance can cover a weight that nobody judged.** A load of 60,000 kg, ten times the usual, is
   only `unknown_streets` if one of its 400 bins is off the map, and accepting that clears it. A load of
   24,000 kg that's accepted with no flag stays out of the queue once it's `too_heavy`.
7. **Wrong loads vouch for each other.** A third neighborhood's only two loads both pass at 24,000 kg. So
   does one of 24,000 kg in a month whose only other load, in another neighborhood, is 6,000 kg.
8. **A period can count a load twice.** Publish October, and replace its 6,000 kg ticket with one in
   November. The two months have 12,000 kg, and only `outdated` warns of it.
9. **A row can show more in review than it has.** a has one load of 60,060 kg, in review, and b has one of
   6,070 kg. In tonnes, a has 60.0 of garbage, no recycling and 60.1 in review.
10. **Names that look the same can be two streets,** as with a no-break space, an ideographic space or
    a curly apostrophe. The load is flagged `unknown_streets`.

### Tried, with nothing wrong

- 3,000 random actions in six time zones, against a model of my own: lifts and tickets at the edges of
  months and of 96 hours, voids, replacements, rejections, moved streets, publishing and 60 kills. In
  tonnes, both reports added up, agreed with each other and were within a tenth of their kilograms.
- Each role and a stranger on 24 routes, a revoked key, repeats, and races to publish, post and replace.
- Odd values of `unit`, `live`, months, times and cursors, and street names with `/`, `%` and `?`.
- Two years of 200 trucks in 1,000 neighborhoods, with 17 million lifts and noisy weights. The trend took
  5 s in either unit, 7 s beside busy writers, and up to 18 s with nine at once. A month in which one
  truck posted all the lifts that it may, in a thousand sizes, took under 1 s.
- Three towns with known weights and four bin sizes. No good load was flagged, and each neighborhood's
  month was within about 5%.
- A second server on the same data is refused, and so is a journal that's cut short after a clean stop.
  If it's cut short after a kill, the store starts without those writes, and logs only a torn line.

## 2027-01-07, at c517737

This second review looked where the first didn't: at mixed loads, small loads, lost posts, old data and
a full disk. Each case was seen in the built server. Unless it says otherwise, bins are 240 liters, and
loads are weighed in October 2026 on trucks of their own. A usual load has 400 bins, and 6,000 kg of
garbage or 3,000 kg of recycling.

*The mixed town* has 20 usual loads of each stream. They lift 20, 40, 60 and 40 of their bins in b, in
turn, and the rest in a. It's reported rightly: a has 108,000 kg of garbage and 54,000 of recycling, b
has 12,000 and 6,000, and both rates are 33.3.

### Bugs

**1. A load of one bin moves tonnes between neighborhoods, with no flag.**
- Input: the mixed town, and recycling load x, with one bin in b, at 100 kg. That could be a trip for a
  missed bin, with the driver aboard for only one weighing.
- Right: b has about 6,100 kg of recycling, and both rates stay near 33.3. Twenty loads show that b's
  800 other bins weigh 7.5 kg each. By rule 6, one at 13 times that doesn't skew the typical weights.
- Seen: b has 31,000 kg and a rate of 72.1, and a has 29,100 kg and 21.2. Nothing is flagged, and the
  month is published. With x at just 20 kg, a step of a truck scale, b has 9,490 kg and 44.2. With x at
  121 kg, or set aside, the figures are right.
- It also reaches neighborhoods that x didn't visit. Twelve in a ring had 96 recycling loads, each in
  three that adjoin, with 7% noise. x took b from 25 t to 43 t, a from 20 t to 11 t, and k from 24 t to
  35 t, with no flag. Two other seeds gave much the same.
- It can flag the good loads instead. Post only x and eight usual recycling loads, each half in a and
  half in b. All eight are `too_light`, with an `expected_kg` of 40,000, and x has no flag. The weights
  are fitted to x alone, and publishing gets 409. With x at 40 kg nothing is flagged, and a has 1,656 kg
  in place of 12,000.

**2. A covering truck's load passes at three times or a tenth of its usual weight, and skews the rest.**
- Input: the mixed town, and garbage load x, with 400 bins in b, at 18,000 kg. It isn't lone, since the
  others lifted 800 there.
- Right: x is `too_heavy` and out of the fit, by rule 6, as it is at 24,000 kg. a keeps its 108,000 kg.
- Seen: x has no flag, and an `expected_kg` of 17,174. a, where x lifted nothing, falls to 86,540 kg. b
  has 51,460 in place of 30,000, and the month is published. At 600 kg there's no flag either, and b
  has 2,570 kg and a rate of 70.0, in place of 12,600 and 32.3.
- This is like the first review's bug 1, but needs no rare size. It's also none of the limits that
  README.md lists for lone loads: there's one wrong load, far outside the band, against 20 exact ones.

**3. Minor: a review sent with the ticket's null `flag` accepts unknown streets that nobody saw.**
- Input: a usual load has 399 bins on C St, in a, and one in b. It shows revision 1 and `"flag":null`.
  Delete C St, and then send `{"verdict":"accept","revision":1,"flag":null}`.
- Right: 409. README.md says to send the ticket's `revision` and `flag`, to get that if
  `unknown_streets` has come. NOTES.md excepts only a review that's sent without `flag`.
- Seen: 204. The load leaves the queue, and b is charged 6,000 kg where the supervisor saw 15.

**4. Minor: only publishing takes a null note.**
- Input: `"note":null` in a rejection, a void or a review.
- Right: it's taken, since NOTES.md says that a note that's null counts as missing. That line may have
  been meant only for publishing.
- Seen: each gets 400, "note: is null", and nothing is saved.

**5. Minor: a street with a control character can be added, but not deleted.**
- Input: add the street `"Oak\u001a"`, which ends as an old text export may. Then `DELETE /streets/Oak%1A`.
- Right: the name is refused, or the street is deleted.
- Seen: it's added, and deleting it gets 400 `odd_path`.

### Gaps for the owner to decide

The documents allow these, and the first review didn't list them. The worst are first.

1. **Nothing says when the loads can't tell neighborhoods apart.** Each of 20 loads a stream is half in
   a, whose true rate is 50, and half in b, whose true rate is 20. Both are reported at 35.0.
2. **A small neighborhood is pulled far toward the city's average.** Let b's recycling bins in the mixed
   town weigh 2.5 kg, with exact tickets. It's reported at 4,080 kg and 25.4, for a true 2,000 and 14.3.
   The only accuracy that README.md gives is 2%.
3. **A lost ticket doesn't show.** A month with 400 lifts that no ticket claims is published without a
   word. They're only in their own truck's list of lifts. If the truck is weighed again within four
   days, they join that load: 200 such bins in a took 2,028 kg of a usual load in b, with no flag.
4. **A rejected load counts as recycling if it's weighed again as recycling.** The second ticket has no
   flag. A month with only that load is published at 6,000 kg, with a rate of 50.0.
5. **One bin can be charged for a whole load, unseen.** A usual load has 398 bins on D St, one in b and
   one off the map, and is accepted. Delete D St. b goes from 15 kg to 6,000, and it stays accepted.
6. **One late lift undoes a `set_aside`.** The load is shared out again, and isn't put in the queue.
7. **A retried rejection undoes its withdrawal.** Nor does the ticket show that there was a withdrawal.
8. **Restarting without `TIME_ZONE` can count a load twice.** Publish October in Chicago, with a load at
   21:00 on the 31st, and restart without the setting. October to November has 12,000 kg for 6,000.
   October is `outdated`, but neither month lists a change.
9. **A query name that a route doesn't take is ignored.** `/reports/bin-weights?from=2026-10` gives the
   present month, and `/tickets?truck=g1` gives every truck's.

### Tried, with nothing wrong

- Data written by builds of e0066a2 and a061056, after a kill and after a clean stop. Keys, shares, voids
  and rejections were kept. A load that e0066a2 accepted with unknown streets goes back in the queue.
- A full disk, by a limit on file size. Writes got 507. After a kill, each batch that got 200 was there,
  and a refused one could be posted.
- Two years of 200 trucks at two loads each weekday, with 63 million lifts. The trend took 8 s, and up
  to 25 s with six at once. A batch of late lifts for 1,000 loads of 600 bins took 0.25 s.
- Every list in pages of 1, 7 and 1,000, with tied times, long names and tickets in over 40 months.
- One `Idempotency-Key` from several callers, repeats across a kill with nanoseconds or a leap second,
  the first and last months that are allowed, and odd edition numbers.

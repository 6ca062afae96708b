# Reviews

## 2027-01-07, at 35fe19e

Each case below was seen in the built server. Unless it says otherwise, loads are garbage, weighed in
October 2026, and on trucks of their own. *The town* has neighborhoods a and b, each with ten loads of
400 bins of 240 liters, at 6,000 kg a load.

### Bugs

**1. A load with its own bin size passes at four times or a tenth of its usual weight, and skews others.**
- Input: the town, and load x, with 400 bins of 120 liters in a, at 12,000 kg. Then load m, with 40
  bins of 120 liters in b and 380 of 240 in a, at 6,000 kg.
- Right: x is `too_heavy` and out of the fit, by rule 6 in NOTES.md. It has four times the grams per
  liter of the 21 other loads, and the same liters and weight in 200 bins of 240 are flagged. m gives b
  300 kg, as it does when x weighs 3,000 kg.
- Seen: x is `allocated`, with no flag. Before m, its `expected_kg` is 11,637, a 120-liter bin is fitted
  at 29 kg beside 15 kg for a 240-liter one, and the month can be published. m gives b 914 kg. With x at
  300 kg there's no flag either, and m gives b 87 kg.
- README.md warns in general that a load helps to set its own `expected_kg`. But its examples are all
  of neighborhoods with few loads, and here a has ten good ones.

**2. Minor: street names don't ignore case in Turkish.**
- Input: map `Işık Sk` and `İpek Sk`, and lift bins on `IŞIK SK` and `ipek sk`.
- Right: they match, since NOTES.md says that street names ignore case.
- Seen: both loads are flagged `unknown_streets`.

### Gaps for the owner to decide

README.md or NOTES.md allows each of these, but each could hurt. The worst are first.

1. **A ticket with no lifts is never judged by weight.** Add one of 180,000 kg to the town. It has no
   flag and isn't in the queue, and the month is published at 300 t where its loads came to 120 t.
2. **A second weighing doesn't stop publishing.** A rejected load of 3,000 kg that's weighed again is
   `maybe_reweighed`, but is published as 6,000 kg with `in_review_kg` of 0. Nor does a load that's
   wholly off the map stop it.
3. **Mending a ticket undoes the review of its truck's next one.** A truck has tickets p and q, and q is
   set aside. Void p, and replace it with another weight. q has the same lifts as before, but it's now
   `allocated`, b is charged its 6,000 kg, and the queue is empty.
4. **A mended ticket can lose its rejection.** If the right ticket, with another time, is posted before
   the wrong one is voided, `replaces` gets 409. Posted without it, the rejected load counts as
   recycling. So does one that's mended to garbage and then back to recycling.
5. **One rejection can count for two loads.** A rejected ticket for T1 is voided, and replaced by one for
   T2 that names it. T1's real recycling ticket for the same time then counts as garbage too.
6. **An acceptance can cover a weight that nobody judged.** A load of 60,000 kg, ten times the usual, is
   only `unknown_streets` if one of its 400 bins is off the map, and accepting that clears it. A load of
   24,000 kg that's accepted with no flag stays out of the queue once it's `too_heavy`.
7. **Wrong loads vouch for each other.** A third neighborhood's only two loads both pass at 24,000 kg. So
   does one of 24,000 kg in a month whose only other load, in another neighborhood, is 6,000 kg.
8. **A period can count a load twice.** Publish October, and replace its 6,000 kg ticket with one in
   November. The two months have 12,000 kg, and only `outdated` warns of it.
9. **A row can show more in review than it has.** a has one load of 60,060 kg, in review, and b has one of
   6,070 kg. In tonnes, a has 60.0 of garbage, no recycling and 60.1 in review.
10. **Names that look the same can be two streets,** as with a no-break space, an ideographic space or
    a curly apostrophe. The load is flagged `unknown_streets`.

### Tried, with nothing wrong

- 3,000 random actions in six time zones, against a model of my own: lifts and tickets at the edges of
  months and of 96 hours, voids, replacements, rejections, moved streets, publishing and 60 kills. In
  tonnes, both reports added up, agreed with each other and were within a tenth of their kilograms.
- Each role and a stranger on 24 routes, a revoked key, repeats, and races to publish, post and replace.
- Odd values of `unit`, `live`, months, times and cursors, and street names with `/`, `%` and `?`.
- Two years of 200 trucks in 1,000 neighborhoods, with 17 million lifts and noisy weights. The trend took
  5 s in either unit, 7 s beside busy writers, and up to 18 s with nine at once. A month in which one
  truck posted all the lifts that it may, in a thousand sizes, took under 1 s.
- Three towns with known weights and four bin sizes. No good load was flagged, and each neighborhood's
  month was within about 5%.
- A second server on the same data is refused, and so is a journal that's cut short after a clean stop.
  If it's cut short after a kill, the store starts without those writes, and logs only a torn line.

# Notes

## Open questions
None.

## Rules that must always hold
Rules 1 to 8 hold of the live figures, and of an edition as of its publishing.
1. A load's neighborhood shares add up exactly to its net kilograms, and none is negative.
2. A recycling load rejected at the plant counts as garbage. It does so through any chain of recycling
   tickets that name the one they replace, until a supervisor withdraws the rejection.
3. A ticket with no matching lifts stays unallocated and visible.
4. A neighborhood is only charged for a load that lifted its bins, whichever truck came.
5. No kilogram is lost or counted twice, however late, often or out of order things are posted. A load
   that's weighed twice has two tickets, and both count until one is voided.
6. An implausible load is put before a supervisor, and doesn't skew the typical bin weights. So one
   that's outside its band is flagged, and has no part in them, if it's lone or the other loads agree,
   whatever its neighborhoods and sizes.
7. A small load never changes another load's shares, expected weight or weight flag.
8. A flag never changes the city's kilograms of garbage or recycling.
9. Only a truck posts its lifts, only the scale house posts weights, and only a supervisor reviews.
10. An edition is exactly its month's live figures at one moment, and never changes or goes. Publishing
    it changes no live figure, and a report that uses it says whether it's outdated.
11. A month is never published while a suspected second weighing, or a load whose `set_aside` has
    lapsed, waits for a supervisor.
12. In every report, each month counts once, and the neighborhoods and unallocated add up to the city.
    They do so in tonnes as in kilograms.
13. Tonnes are only another way to show a report. Each figure is less than a tenth of a tonne from its
    kilograms, the same kilograms always give the same tonnes, and asking for them changes nothing else.

## Other rules
- A lift is known by its truck, its time and its id. The same lift or ticket again changes nothing,
  and one that differs gets 409. That includes a ticket whose `replaces` differs or is left out.
- A lift at the very time of a ticket is in that load. One with no ticket in the next 96 hours is in
  no load. A truck can't have two tickets at one time, unless one is void.
- Ids and truck names are 1 to 64 letters, digits, dashes or underscores, and their case counts.
- Street names ignore extra spaces, and ignore case except in Turkish, where `Işık` isn't `IŞIK`. A
  look-alike character, such as a no-break space or a curly apostrophe, makes another street.
- A time before 2000, or over an hour ahead of the server, is refused. So is an empty weight above the
  loaded one. A net weight of 0 is taken.
- A truck may post lifts from any time since 2000, and none is ever removed. So a truck's key can fill
  the disk, unless it's revoked in time.
- No truck carries garbage and recycling at once. A load is whatever its ticket says.
- A street can't be added or moved if its name has an ASCII control character, or a part that's `.` or
  `..` between `/`, `\` or `;`. That's judged once extra spaces are dropped, so `" .. "` is refused too.
  One that's already on the map stays there.
- A street is in one neighborhood, so one that runs through two needs a name for each stretch.
- Moving a street changes past months' live figures too, since they all go by today's map.
- A load is flagged `too_heavy` or `too_light` if it's under 5 or over 500 grams for each liter of its
  bins, or is more than 100 kg outside 2/3 to 3/2 of what they typically weigh. That's judged as the
  fit is refined, and a flag stays. So one that's near the line, or in a neighborhood with few loads,
  may not match the `expected_kg` that's shown.
- Bands are judged before the fit, by a median that counts the loads outside them and isn't rounded.
  It's the lower if two are in the middle.
- A load with a street that isn't on the map is flagged `unknown_streets`, and its weight isn't
  judged. All of it is shared among the streets that are on the map. With none, it's `unallocated`
  and not `in_review`. A ticket names the first 20 such streets, and `unknown_street_count` says how
  many there are.
- A flagged load counts before it's reviewed. Reports say how many kilograms are still in review.
- A load that's flagged for its weight or its streets is left out of the fit even after it's accepted.
  A month's stream with no usable loads is shared out by bin volume, and has no `expected_kg`.
- A load is in the month that it was weighed in. Months are never closed: each new ticket refits its
  month, which can move other loads' shares and flags, most of all early in the month.
- A review lapses if the load's lifts change, even if they then change back. A new review replaces the
  last.
- Accepting a load that has unknown streets covers only that flag, and accepting one that's all on the
  map covers only its weight. So a change to the map can put an accepted load back in the queue.
- A review whose `flag` is missing or null is taken to be about the load as it is when the review
  arrives, so a change to the map gets it no 409.
- Accepting a load that has no flag covers a later `too_heavy` or `too_light`.
- A rejected load is shared out by the recycling bins' weights.
- A recycling ticket with no `replaces` takes the rejection of the last recycling ticket to be voided
  with the same truck and time. That doesn't count as naming it.
- A garbage ticket is never rejected, so a recycling ticket that names one starts with no rejection.
- A ticket stays named even if its replacement is voided, so the next one names that replacement.
- A rejection gets 404 until its ticket is posted. One that's sent again after it was withdrawn counts.
- Voiding is final. A void ticket stays listed, counts for nothing, and its lifts go to the truck's
  next ticket.
- The recycling rate is recycling over recycling plus garbage, by weight, or null if both are 0. The
  city's figures include what's unallocated.
- If rows tie for a tenth of a tonne, it goes to unallocated first, and then in order of id.
- A row's `rejected_t` is never above its `garbage_t`. Where it would be, that tenth of rejected goes
  to a row with room for it. If there's none, the row takes a tenth of garbage from another.
- A fitted bin weight is kept between 5 and 500 grams a liter.
- The limits are 50,000 liters for a bin, 200,000 kg for a truck, 10,000 lifts for a truck on one UTC
  date, 1,000 neighborhoods, and 60 months for a report.
- A read has 30 s. It has to manage two years of trend for 200 trucks, and no more.
- Publishing has 30 s too, and has to manage a month of 200 trucks. Other writes wait while it works
  out the month, so that none comes between the figures and their saving. Reads go on.
- A load in review stops publishing even if it weighs nothing, and so does a suspected second weighing.
- Any review that stands lets a `maybe_reweighed` ticket be published, even one from before the flag.
- Only publishing takes a null note, which counts as missing. A review, a rejection or a void gets 400
  for one. A missing note shows as `""`.
- A body that can't be read, or a note of over 1,000 bytes, gets 400 before any of the 409s.
- A neighborhood that's deleted and added again with the same id is the same neighborhood.
- A ticket that changes and then changes back isn't listed among its month's changes.
- Editions keep their figures if `TIME_ZONE` is changed. A ticket that moves to another month is then
  listed only among that month's changes.

# Notes

## Open questions
None.

## Rules that must always hold
Rules 1 to 8 hold of the live figures, and of an edition as of its publishing.
1. A load's neighborhood shares add up exactly to its net kilograms, and none is negative.
2. A recycling load rejected at the plant counts as garbage. It does so through any chain of recycling
   tickets that name the one they replace, until a supervisor withdraws the rejection.
3. A ticket with no matching lifts stays unallocated and visible.
4. A neighborhood is only charged for a load that lifted its bins, whichever truck came.
5. No kilogram is lost or counted twice, however late, often or out of order things are posted. A load
   that's weighed twice has two tickets, and both count until one is voided.
6. An implausible load is put before a supervisor, and doesn't skew the typical bin weights. So one
   that's outside its band is flagged, and has no part in them, if it's lone or the other loads agree,
   whatever its neighborhoods and sizes.
7. A small load never changes another load's shares, expected weight or weight flag.
8. A flag never changes the city's kilograms of garbage or recycling.
9. Only a truck posts its lifts, only the scale house posts weights, and only a supervisor reviews.
10. An edition is exactly its month's live figures at one moment, and never changes or goes. Publishing
    it changes no live figure, and a report that uses it says whether it's outdated.
11. A month is never published while a suspected second weighing, or a load whose `set_aside` has
    lapsed, waits for a supervisor.
12. In every report, each month counts once, and the neighborhoods and unallocated add up to the city.
    They do so in tonnes as in kilograms.
13. Tonnes are only another way to show a report. Each figure is less than a tenth of a tonne from its
    kilograms, the same kilograms always give the same tonnes, and asking for them changes nothing else.

## Other rules

### Lifts and tickets
- A lift is known by its truck, its time and its id. The same lift or ticket again changes nothing,
  and one that differs gets 409. That includes a ticket whose `replaces` differs or is left out.
- A lift at the very time of a ticket is in that load, and so is one just 96 hours before. A truck
  can't have two tickets at one time, unless one is void.
- Ids and truck names are 1 to 64 letters, digits, dashes or underscores, and their case counts.
- A time before 2000, or over an hour ahead of the server, is refused. So is an empty weight above the
  loaded one, but not one that equals it.
- A load is all of the stream that its ticket says, and is in the month that it was weighed in.
- A void ticket is still listed, but counts for nothing, and is never a truck's previous ticket or
  `maybe_reweighed`. Its lifts go to the truck's next ticket.
- `replaces` gets 409 if that ticket doesn't exist, isn't void or was already named. It stays named even
  if its replacement is voided, so the next one names that replacement.
- A recycling ticket takes the rejection, or lack of one, of the ticket that it names. If it names none,
  it goes by the last recycling ticket to be voided with the same truck and time, which another may
  still name. A garbage ticket is never rejected, so it passes none on.
- A rejection gets 404 until its ticket is posted. One that's sent again after it was withdrawn counts.

### The map
- Street names ignore extra spaces, and ignore case except in Turkish, where `Işık` isn't `IŞIK`. A
  look-alike character, such as a no-break space or a curly apostrophe, makes another street.
- A street that couldn't be deleted can't be added or moved. That's one with an ASCII control character,
  or a part that's `.` or `..` between `/`, `\` or `;`, once extra spaces are dropped.
- A street is in one neighborhood, so one that runs through two needs a name for each stretch.
- Every month's live figures go by today's map, so moving a street changes past months too.
- A neighborhood that's deleted and added again with the same id is the same neighborhood.
- A load with unknown streets is all shared among the streets that are on the map. Its ticket names the
  first 20 that aren't, and `unknown_street_count` says how many there are.

### Weights and flags
- Each month's garbage and recycling are fitted apart, and a rejected load is fitted and shared out as
  recycling. Each new ticket refits its month, which can move other loads' shares and flags.
- A fitted bin weight is kept between 5 and 500 grams a liter. A stream with no loads to fit is shared
  out by volume, and has no `expected_kg`.
- A load that's flagged for its weight or its streets is left out of the fit even after it's accepted.
  One that's `lifts_changed` is fitted like any other.
- The median is of the grams per liter of a month's loads of one stream that are judged, aren't small
  and are within 5 to 500. It counts those outside their bands, isn't rounded, and is the lower of two.
- A load is lone if over half of its liters are in neighborhoods where it lifted more liters than all
  the others of those loads together.
- Bands are judged once, before the fit. So a flagged load still vouches for its neighbors, and one
  that's left by itself doesn't become lone. A flagged load's `expected_kg` is the fit's, not the median's.
- A load is compared with its expected weight as the fit is refined, and a flag stays. So one that's
  near the line, or in a neighborhood with few loads, may not match the `expected_kg` that's shown.
- A flagged load counts before it's reviewed, and `in_review_kg` says how much is waiting.

### Reviews
- A review lapses if the load's lifts change, even if they then change back. A new review replaces the
  last. It clears `lifts_changed`, but not `maybe_reweighed`.
- Accepting a load that has unknown streets covers only that flag. Accepting one that's all on the map
  covers only its weight, even if that's flagged later. So a change to the map can put an accepted load
  back in the queue.
- A review gets 409 if its `revision` is old, or if `unknown_streets` has come or gone since its `flag`.
  A missing or null `flag` gets no 409, and the review is about the load as it is when it arrives.
- Only publishing takes a null note, which counts as missing. A review, a rejection or a void gets 400
  for one. A missing note shows as `""`.
- A body that can't be read, or a note of over 1,000 bytes, gets 400 before any of the 409s.

### Reports
- The recycling rate is recycling over recycling plus garbage, by weight, or null if both are 0. The
  city's figures include what's unallocated.
- `month=` gets 400 with `from` or `to`, and so does a `unit` that isn't `kg` or `tonnes`.
- A report has a row for each of today's neighborhoods, under today's name. A deleted one keeps its row
  if it has kilograms in an edition that's used, under its name in the last such month.
- In tonnes, each `_kg` figure gives way to a `_t` with one decimal place, and the rate still comes from
  the kilograms. The tonnage converts its period's sum and the trend each month, so they may not agree.
- The city's tonnes go to the nearest tenth, with a half going up. Each row is rounded down, and the
  tenths that are left go to those that lost the most. In a tie, unallocated is first, and then the ids
  go in order. So 6,030 kg and 6,040 kg are 6.0 and 6.1, for a city of 12.1.
- A row's `rejected_t` is never above its `garbage_t`. Where it would be, that tenth of rejected goes
  to a row with room for it. If there's none, the row takes a tenth of garbage from another.
- `in_review_t` is rounded by itself, so it can be above garbage plus recycling.
- Within its 30 s, a read has to manage two years of trend for 200 trucks, and publishing a month of
  them. Reads go on while a month is published.

### Editions
- A load in review, or a suspected second weighing, stops publishing even if it weighs nothing. Any
  review that stands lets the second through, even one from before it was flagged.
- A month's `difference` is its live kilograms minus its latest edition's, for just the neighborhoods
  that differ, or null with no edition. There and for `outdated`, names don't matter, and a missing row
  counts as zeros.
- A ticket's `change` is the first of these that applies. It's `added` if it counts now and didn't then,
  `voided` for the reverse, and `rejection` if its `counted_as` differs. It's `bins` if its number of
  lifts differs, or the bins that it's shared by do, counted by neighborhood and size. A load that's set
  aside is shared by none.
- A ticket isn't listed as changed if its shares only moved with the fit, or if it has changed back. One
  that's listed may have moved no kilogram.
- A ticket that a new `TIME_ZONE` moves to another month is listed only among that month's changes.

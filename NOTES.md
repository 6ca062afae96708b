# Notes

## Open questions about the spec
- **Does an implausible load count before it's reviewed?** Here it does, since its weight is real.
  Reports say how many of each figure's kilograms are still in review.
- **Is a rejected load weighed again at the dump?** Here it's assumed not to be. If it is, the
  second ticket has no lifts and stays unallocated, and has to be voided or the city counts it twice.
- **What about a street that runs through two neighborhoods?** A lift has only a street, so a street
  belongs to one neighborhood. Such a street needs a name for each stretch.
- **Should moving a street change past figures?** Here it does, which suits mending a mistake. After
  a boundary is redrawn, past months are shown by the new boundary.
- **Does any truck carry garbage and recycling at once?** Here none does. A lift doesn't say which
  it is, so a load is whatever its ticket says.

## Rules that must always hold
1. A load's neighborhood shares add up exactly to its net kilograms, and none is negative.
2. A recycling load rejected at the plant counts as garbage.
3. A ticket with no matching lifts stays unallocated and visible.
4. A neighborhood is only charged for a load that lifted its bins, whichever truck came.
5. No kilogram is lost or counted twice, however late, often or out of order things are posted.
6. An implausible load is put before a supervisor, and doesn't skew the typical bin weights.
7. Only a truck posts its lifts, only the scale house posts weights, and only a supervisor reviews.

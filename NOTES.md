# Notes

## Open questions about the spec
- **Is "any one meter" a numbered meter, or any stretch a meter long?** Here it's any stretch, which
  is the stricter reading, and doesn't depend on the end that a roll is measured from. So faults at
  900 mm and 1,100 mm share one cap.
- **Which meter is a fault charged to?** The one where it begins as woven, so that reversing a roll
  keeps its grade. So faults of 300 mm at 0 and 500 mm at 900 get 4 points on a forward roll, but 8 on a
  backward one, though its inspector wrote both in the first meter.
- **How many is "several"?** The mill chooses. It's 4 at first, and never fewer than 3.
- **Does a new penalty table regrade old rolls?** Here it does, since otherwise they could be over
  the mill's cap. Old cloth is also compared with the rollers that its loom has today.
- **Whose rollers?** Only the loom's, so spacing is measured as woven. A regular spacing that matches
  none of them, as from a finishing machine, isn't reported.
- **Should the tolerance allow for rounding?** Here it doesn't. At 1%, a roller under 100 mm has to
  match to the millimeter, so after shrinkage its marks can be missed.
- **Should a roll that nobody has inspected have a grade?** Here it's graded on the faults posted so far,
  so it's of the first grade, and its cloth lowers its loom's points per 100 m.
- **Is a day long enough for a retry?** After that, a fault or an event is posted again, as it would be
  from a loom that lost a reply and was then offline for a weekend.
- **Should removing a manager end the keys that they issued?** Here it doesn't, since that would cut
  off the looms. Anyone who kept a copy can post as that loom until it's given a new key.
- **Does cloth shrink evenly?** It's taken to, since only the whole length is measured twice.

## Rules that must always hold
1. Penalty points are whole numbers, and no meter is charged more than the mill's cap.
2. A fault is never let off its points, except by that cap.
3. Cutting or reversing a roll never moves a fault to a different place in the original cloth.
4. Cutting or reversing a roll never changes its loom's total, and reversing it never changes its
   grade.
5. A repeat is reported only with at least the mill's number of marks that count, all of one kind and
   spaced by the roller's turns.
6. Only a manager changes the mill's standard or its looms, and a loom writes only about its own
   cloth.
7. Whatever the service has acknowledged is still there after a crash.
8. Every report goes by the mill's standard as it is now.
9. A likely event is within the mill's reach of the end of the fault that its `near` names.
10. No list answers as if it had applied a filter that it ignored.

## Other rules
- A cloth can't be finished before its loom has posted its length, or be longer than it was woven.
  The loom may correct that length until then.
- Events may come late and in any order, but not past the cloth's end.
- Labels are case-sensitive, and are unique among looms, among cloths and among rolls. A kind of fault
  is any label in lower case.
- A cut is measured as the roll is wound then, and both parts keep that winding. The old label can't
  be cut or rewound again, but still takes late faults and still has a report.
- A roll is charged for whatever part of a fault is on it. A loom is charged for each finished cloth
  as if it were uncut, so its total can differ from the sum of its rolls.
- Where faults share a cap, the one that was woven first is charged first, or at one place, the one
  that was posted first.
- A cloth that was started exactly at a period's `from` is in it, and one at its `before` isn't.
- A filter that's left blank, as in `?before=`, is the same as none. Only lists refuse a query name, and
  they name the first that they don't take.
- Points per 100 m are rounded up.
- A fault's likely events are the nearest stop and the nearest yarn change within reach of its
  `woven_from_mm`, on either side. For a kind that has none there, it's the nearest within reach of its
  `woven_to_mm`. Of two that are as near, it's the earlier, or at one place, the one that was posted
  first. They're listed nearest first, or the stop first if they're as near.
- A repeat is faults of one kind, anywhere in one cloth. Each gap is one turn of a roller or two, but
  never two twice running. The tolerance can be 1% to 10%, and is of one turn for either gap.
- The mark that follows a missed turn, as woven, is in the repeat and in its `occurrences`, and names the
  roller. It doesn't count toward `min_occurrences`.
- A repeat's `spacing_mm` is the distance from its first mark to its last, divided by the turns between
  them and rounded down.
- Two marks on one roller are two repeats, even side by side, and no fault is in both. The longest run
  is taken first, and then others until the faults that are left make none. The longest is the one with
  the most marks that count, and then with the most marks.
- Rollers of nearly the same size are all named. Faults that a roller under two thirds the size
  accounts for don't count toward a larger one's repeat. It accounts for each fault that could be in a
  repeat of its own, even one that the reported repeats leave out.
- Nobody gives a role above their own, or removes someone whose role isn't below it. A removed
  person's faults stay.
- Looms and cloths are never deleted.
- A loom's idempotency keys carry over when it's given a new bearer key, even after a revocation. If two
  managers replace its key at once, one of them may get 409 `already_replaced`.
- A loom has up to 20 rollers. A cloth is up to 10 km long, with up to 20,000 events, 2,000 roll
  labels, and 5,000 faults that add up to 100 km. A note is up to 500 bytes, a body 64 KiB, and a
  band's points or the cap 1,000.

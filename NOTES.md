# Notes

## Rules that must always hold
1. Penalty points are whole numbers, and no meter is charged more than the mill's cap, extra points
   included. Only that cap lets a fault off any of its points.
2. Cutting or rewinding a roll moves no fault and no tag in the original cloth, and a tag moves no fault
   on a roll. None of the three changes a loom's total, and neither a rewinding nor a tag changes a roll's
   points or grade.
3. Withdrawing a fault through a roll never changes the points of a separate roll.
4. Extra points change no fault's place, likely events or repeats.
5. A found tag maps exactly to where it was woven, and no two places on a cloth are ever merged, swapped
   or mapped outside it. The order in which tags were found makes no difference.
6. A likely event is within the mill's reach of the end of the fault that its `near` names.
7. A repeat is reported only with at least the mill's number of marks that count, all of one kind and
   spaced by the roller's turns. No two neighbors in it are both faults that a smaller roller accounts for.
8. Every report goes by the mill's standard as it is now.
9. No list answers as if it had applied a filter that it ignored.
10. Only a manager changes the mill's standard or its looms, and a loom writes only about its own cloth.
11. Only an admin removes an admin, and the mill always keeps one.
12. Whatever the service has acknowledged is still there after a crash.

## Other rules

### Cloths and rolls
- A cloth can't be finished before its loom has posted its length, or be longer than it was woven.
  The loom may correct that length until then.
- Events and tags may come late and in any order, but not past the cloth's end. A woven length that's
  short of both an event and a tag gets `event_past_the_end`.
- A fault may reach either end of its roll, and a tag may be found at either, but a cut has to leave
  cloth on both sides. A place that's too far along gets 422 `past_the_end`.
- Both parts of a cut have the roll's present winding, and `cut_into` lists the head first, even if it's
  now the inner part. The old label can't be cut or rewound again, but still takes late faults and
  readings, and still has a report.
- Labels are case-sensitive, and are unique among looms, among cloths, among rolls and among one cloth's
  tags. A kind of fault is any label in lower case.
- Looms and cloths are never deleted.

### Tags
- With no tag found, the kept ends are 0 and the woven length. Otherwise, the finished distance from an
  end to its nearest found tag is scaled by woven over finished length, between the two found tags nearest
  that end, or of the whole cloth if only one is found. The end is that far out from the tag's woven
  place, with the distance rounded down, but never outside the woven cloth.
- Of two tags that were woven at one place, only one can be found. A tag's own old reading doesn't count
  against its new one.
- A found tag is on every roll whose stretch of cloth has it, ends included, whichever roll it was read
  on. So one at a cut can be forgotten through either part, or through the old label.
- A tag that's refused for several reasons gets the first of `taken`, `past_the_end` and `too_many_tags`.
  Striking one out frees its label.

### Points and totals
- The cap is on any stretch a meter long, so faults at 900 mm and 1,100 mm share one.
- Where faults share a cap, the one that was woven first is charged first, or at one place, the one
  that was posted first.
- The same sheet can score differently by the winding that it was measured in. Faults of 300 mm at 0 and
  500 mm at 900 get 4 points on a forward roll, but 8 on a backward one.
- Extra points are due even if the table gives the fault none. What doesn't fit under the cap is let off,
  and isn't carried to the fault's later meters.
- A roll is charged for whatever part of a fault is on it. A loom is charged for each finished cloth
  as if it were uncut, so its total can differ from the sum of its rolls. A cloth that nobody has
  inspected lowers its loom's points per 100 m.
- Points per 100 m are rounded up.
- A cloth that was started exactly at a period's `from` is in it, and one at its `before` isn't.

### Likely events
- Of the events of one kind that are within reach, on either side, the likely one is the nearest. Of two
  that are as near, it's the earlier, or at one place, the one that was posted first.
- A fault's likely events are listed nearest first, or the stop first if they're as near.

### Repeats
- A repeat can be anywhere in one cloth, whichever rolls its faults are on.
- Only the loom's rollers are tried, with gaps measured as woven. A regular spacing that matches none of
  them, as from a finishing machine, isn't reported. Rollers of nearly the same size are all named.
- The tolerance can be 1% to 10%, and doesn't allow for rounding. At 1%, a roller under 100 mm has to match
  to the millimeter, so after shrinkage its marks can be missed.
- The mark that follows a missed turn, as woven, is in its repeat's `occurrences` and names the roller,
  though it doesn't count.
- A repeat's `spacing_mm` is the distance from its first mark to its last, divided by the turns between
  them and rounded down.
- Two marks on one roller are two repeats, and no fault is in both. The longest run is taken first, and
  then others until the faults that are left make none. The longest is the one with the most marks that
  count, and then with the most marks. If it has a second mark beside it on every turn, the earlier fault
  of each turn goes in one repeat, and the later in the other.
- A smaller roller accounts for a fault only if it's under two thirds the size of the larger. It accounts
  for each fault that could be in a repeat of its own, even one that the reported repeats leave out.

### People and keys
- Nobody gives a role above their own.
- A removed person's faults stay, and don't pass to a new person with the same name.
- An admin's ten minutes for removing another run from the start of the session that they use. A change of
  password starts a session, as a login does.
- A loom's idempotency keys carry over when it's given a new bearer key, even after a revocation. If two
  managers replace its key at once, one of them may get 409 `already_replaced`.

### Requests and limits
- A filter that's left blank, as in `?before=`, is the same as none. Only lists refuse a query name, and
  they name the first that they don't take.
- A loom has up to 20 rollers. A cloth is up to 10 km long, with up to 20,000 events, 1,000 tags,
  2,000 roll labels, and 5,000 faults that add up to 100 km. A note is up to 500 bytes, a body 64 KiB,
  and a band's points or the cap 1,000.

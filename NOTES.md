# Notes

## Open questions about the spec
- **Should adding an admin take a recent login too?** Removing one does, so that a stolen session isn't
  enough. But an admin's session of any age can still add an admin, whose holder can then log in and remove
  all the others. The ticket doesn't name `POST /people`, so that's unchanged, and README.md warns of it.

## Rules that must always hold
1. Penalty points are whole numbers, and no meter is charged more than the mill's cap, extra points
   included.
2. A fault is never let off its points, except by that cap.
3. Cutting or reversing a roll never moves a fault to a different place in the original cloth.
4. Cutting or reversing a roll never changes its loom's total, and reversing it never changes its
   grade.
5. A repeat is reported only with at least the mill's number of marks that count, all of one kind and
   spaced by the roller's turns.
6. Only a manager changes the mill's standard or its looms, and a loom writes only about its own
   cloth.
7. Whatever the service has acknowledged is still there after a crash.
8. Every report goes by the mill's standard as it is now.
9. A likely event is within the mill's reach of the end of the fault that its `near` names.
10. No list answers as if it had applied a filter that it ignored.
11. A found tag maps exactly to where it was woven, and no two places on a cloth are ever merged, swapped
    or mapped outside it.
12. Tags never change points, a grade, a loom's total or a fault's place on a roll.
13. Cutting or rewinding moves no tag, and the order in which tags were found makes no difference.
14. Extra points change no fault's place, likely events or repeats.
15. Cloth whose faults have no extra points is scored by the mill's table alone.
16. Withdrawing a fault through a roll never changes the points of a separate roll.
17. No repeat has, as neighbors, two faults that a smaller roller accounts for.
18. Only an admin removes an admin, and the mill always keeps one.

## Other rules
- A cloth can't be finished before its loom has posted its length, or be longer than it was woven.
  The loom may correct that length until then.
- Cloth is taken to shrink evenly between neighboring pins, and a place there is mapped in proportion,
  rounded down. The pins are the found tags, and the finished cloth's two ends at `kept_from_mm` and
  `kept_to_mm`.
- With no tag found, the kept ends are 0 and the woven length. Otherwise, the finished distance from an
  end to its nearest found tag is scaled by woven over finished length, between the two found tags nearest
  that end, or of the whole cloth if only one is found. The end is that far out from the tag's woven
  place, with the distance rounded down, but never outside the woven cloth.
- Events and tags may come late and in any order, but not past the cloth's end. A woven length that's
  short of both an event and a tag gets `event_past_the_end`.
- A reading is refused if it would put two found tags at one place or out of their woven order, or a tag
  farther from another, or from either end of the cloth, than it was woven. So of two tags that were woven
  at one place, only one can be found. A tag's own old reading doesn't count against its new one.
- A found tag is on every roll whose stretch of cloth has it, ends included, whichever roll it was read
  on. So one at a cut can be forgotten through either part, or through the old label.
- A tag that's refused for several reasons gets the first of `taken`, `past_the_end` and `too_many_tags`.
  Striking one out frees its label.
- Labels are case-sensitive, and are unique among looms, among cloths, among rolls and among one cloth's
  tags. A kind of fault is any label in lower case.
- A cut is measured in the `winding` that it gives, or else as the roll is wound when it's posted. Both
  parts have the roll's present winding, and `cut_into` lists the head first, even if it's now the inner
  part. The old label can't be cut or rewound again, but still takes late faults and readings, and still
  has a report.
- A roll is charged for whatever part of a fault is on it. A loom is charged for each finished cloth
  as if it were uncut, so its total can differ from the sum of its rolls.
- The cap is on any stretch a meter long, so faults at 900 mm and 1,100 mm share one.
- A fault is charged where it begins as woven. So faults of 300 mm at 0 and 500 mm at 900 get 4 points
  on a forward roll, but 8 on a backward one.
- Where faults share a cap, the one that was woven first is charged first, or at one place, the one
  that was posted first.
- A fault's extra points are due with its first meter as woven, even if the table gives that none. They
  share the cap like any others, so they can leave less for the next fault. What doesn't fit is let off,
  and isn't carried to the fault's later meters. `extra_points` still shows what was posted.
- If a cut runs through a fault, each roll is due all of its extra points, where its own part begins as
  woven. The loom is due them once.
- A roll is graded on the faults posted so far, so one that nobody has inspected is of the first grade,
  and its cloth lowers its loom's points per 100 m.
- A new standard regrades old rolls, and old cloth is compared with the rollers that its loom has today.
- A cloth that was started exactly at a period's `from` is in it, and one at its `before` isn't.
- A filter that's left blank, as in `?before=`, is the same as none. Only lists refuse a query name, and
  they name the first that they don't take.
- Points per 100 m are rounded up.
- A fault's likely events are the nearest stop and the nearest yarn change within reach of its
  `woven_from_mm`, on either side. For a kind that has none there, it's the nearest within reach of its
  `woven_to_mm`. Of two that are as near, it's the earlier, or at one place, the one that was posted
  first. They're listed nearest first, or the stop first if they're as near.
- A repeat is faults of one kind, anywhere in one cloth. Each gap is one turn of a roller or two, but
  never two twice running. The tolerance can be 1% to 10%, and is of one turn for either gap.
- The tolerance doesn't allow for rounding. At 1%, a roller under 100 mm has to match to the millimeter,
  so after shrinkage its marks can be missed.
- Only the loom's rollers are tried, with gaps measured as woven. A regular spacing that matches none of
  them, as from a finishing machine, isn't reported.
- The mill chooses `min_occurrences`. It's 4 at first, and never fewer than 3.
- The mark that follows a missed turn, as woven, is in the repeat and in its `occurrences`, and names the
  roller. It doesn't count toward `min_occurrences`.
- A repeat's `spacing_mm` is the distance from its first mark to its last, divided by the turns between
  them and rounded down.
- Two marks on one roller are two repeats, even side by side, and no fault is in both. The longest run
  is taken first, and then others until the faults that are left make none. The longest is the one with
  the most marks that count, and then with the most marks. If it has a second mark beside it on every turn,
  the earlier fault of each turn goes in one repeat, and the later in the other.
- Rollers of nearly the same size are all named. Faults that a roller under two thirds the size
  accounts for can be in a larger one's repeat one at a time, and don't count toward it. It accounts for
  each fault that could be in a repeat of its own, even one that the reported repeats leave out.
- Nobody gives a role above their own. A removed person's faults stay, and the loom keys that they issued
  still work.
- An admin's ten minutes for removing another run from the start of the session that they use. A change of
  password starts a session, as a login does.
- Looms and cloths are never deleted.
- An idempotency key lasts a day. A retry after that posts its fault or its event again.
- A loom's idempotency keys carry over when it's given a new bearer key, even after a revocation. If two
  managers replace its key at once, one of them may get 409 `already_replaced`.
- A loom has up to 20 rollers. A cloth is up to 10 km long, with up to 20,000 events, 1,000 tags,
  2,000 roll labels, and 5,000 faults that add up to 100 km. A note is up to 500 bytes, a body 64 KiB,
  and a band's points, a fault's extra points or the cap 1,000.

# Notes

## Open questions about the spec
- **Is "any one meter" a numbered meter, or any stretch a meter long?** Here it's any stretch, which
  is the stricter reading, and doesn't depend on the end that a roll is measured from. So faults at
  900 mm and 1,100 mm share one cap.
- **How many is "several"?** The mill chooses. It's 4 at first, and never fewer than 3.
- **Does a new penalty table regrade old rolls?** Here it does, since otherwise they could be over
  the mill's cap. Old cloth is also compared with the rollers that its loom has today.
- **Whose rollers?** Only the loom's, so spacing is measured as woven. A regular spacing that matches
  none of them, as from a finishing machine, isn't reported.
- **Does cloth shrink evenly?** It's taken to, since only the whole length is measured twice.

## Rules that must always hold
1. Penalty points are whole numbers, and no meter is charged more than the mill's cap.
2. A fault is never let off its points, except by that cap.
3. Cutting or reversing a roll never moves a fault to a different place in the original cloth.
4. Cutting or reversing a roll never changes its loom's total, and reversing it never changes its
   grade.
5. A repeating fault is reported only after several evenly spaced occurrences.
6. Only a manager changes the mill's standard or its looms, and a loom writes only about its own
   cloth.
7. Whatever the service has acknowledged is still there after a crash.

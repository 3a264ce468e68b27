# Reviews

## 2027-01-09, of a930e7b

One bug was found, and it's a small one. Unless a case says otherwise, it uses the first standard, a loom
with one roller of 500 mm, and a cloth that's woven and finished at 100,000 mm and wound forward.

### Bug: two marks side by side can be reported as one repeat

- **Input.** Post `oil` at 998, 1,497, 2,005 and 2,498 for one mark, and at 1,014, 1,505, 2,011 and 2,510
  for another. Then `GET /reports/rolls/:id`.
- **The right answer** is two repeats of 4, with all eight faults naming the roller. NOTES.md says "Two
  marks on one roller are two repeats, even side by side". Every gap is within 9 mm of a turn, where 15 are
  allowed, and either mark is reported if it's posted alone. Taking the longest run first doesn't rule that
  answer out, since no run here has more than 4.
- **What it did.** It gave one repeat, of 998, 1,505, 2,005 and 2,510, which is two faults from each mark.
  The other four have `"likely_rollers": []`. Posting them in the reverse order gave the same repeat.
- **How often.** Of 1,500 drawn cloths with two marks 5 to 20 mm apart, each measured to within 5 mm, 13 got
  one repeat, 11 got three, and 39 got two that left a fault out. The right roller was still named on every
  cloth, and points and grades don't depend on it.

### For the owner to decide

Each of these was tried. None breaks a written rule, but each could hurt a user.

1. **Extra points often count for nothing.** `oil` with 1,000 extra points is charged 4, and the roll is
   `first`. `oil` at 10,900 with 3 extra points is charged 0 if a 300 mm `bar` begins at 10,000. The ticket
   says "on top of", and SPEC.md has the cap. This is the open question in NOTES.md.
2. **A sound smaller roller can be named in place of the damaged one.** With rollers of 500 and 1,000 mm,
   six marks at 0, 1,000 … 5,000 and two stray spots at 1,500 and 3,500 name only the 500. With rollers of
   300 and 900 mm, two marks that are 300 mm apart on the 900 name only the 300, though every third turn of
   that is clean. README.md warns only of the opposite mistake, which also happens: marks of the 500 at 0,
   500, 1,000, 2,000, 3,000, 4,000 and 5,000 name only the 1,000.
3. **Nobody can remove an admin.** `DELETE /people/:id` gets 403 even from another admin, and no route
   resets a password, so an admin who leaves keeps their access. A removed manager's loom key also still
   starts cloths.
4. **The same inspection sheet scores differently by winding.** Faults of 300 mm at 0 and 500 mm at 900 get
   4 points on a forward roll, and 8 on a backward one, though both have an `at_mm` in the first meter.
5. **A roll that nobody has inspected is `first`,** and its report can't be told from a clean roll's.
6. **A wrong winding at finishing isn't put right by `PUT /rolls/:id/winding`.** That counts as a real
   rewinding, so the faults stay mirrored in the cloth and miss their events. They have to be withdrawn and
   posted again, and README.md doesn't say so.
7. **A small misreading of two close tags moves distant causes.** On a cloth finished at 90,000, tags woven
   at 50,000 and 51,000 are found at 45,000 and 45,900. Reading the second as 45,910 moves a fault at 9,000
   from 10,000 to 10,440 as woven, out of reach of its stop.
8. **Some real repeats aren't reported:** those in old cloth once the loom's rollers are changed, 20 marks
   700 mm apart that match no roller, and 20 marks of a 90 mm roller at 1% tolerance after 7% shrinkage.
9. **Any inspector can undo someone else's finishing and cuts,** if the cloth has no faults. A clean
   cloth's rolls and their grades are then gone.

### Tried, with nothing wrong

- 500 drawn cloths of 1 mm to 20 m against a separate model, with cuts, rewindings, tags, events, extra
  points, withdrawals, standards and restarts. Places, points, grades, likely events, totals and paging all
  agreed, in 2,256 reports.
- 1,500 drawn cloths against a search of every run. The longest was always reported, no repeat was left
  over, and no fault was in two. On 1,000 more, with four rollers and stray faults, the damaged roller was
  named, and a sound one too just once, where two strays lined up with its marks.
- The routes as a stranger, a loom, an inspector and a manager. Odd numbers, notes, names, times, filters and
  cursors. 260 keys for one loom. README.md's examples.
- Racing retries, cuts and undoings. Four kills under 16 writers, after which 12,000 retried faults were each
  stored once.
- A second server on the same data, which is refused, and data behind a link. A journal that's cut in half
  is refused after a clean stop. After a kill it's taken for a torn write, so the server logs that and starts
  with what's left. That's the store's way of starting.
- 26 cloths of 5,000 faults, with up to 20 rollers, and one with 20,000 events and the longest notes. The
  slowest report took under 2 s.

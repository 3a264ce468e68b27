# Reviews

## 2027-01-09, of a930e7b

One bug was found, and it's a small one. Unless a case says otherwise, it uses the first standard, a loom
with one roller of 500 mm, and a cloth that's woven and finished at 100,000 mm and wound forward.

### Bug: two marks side by side can be reported as one repeat

- **Input.** Post `oil` at 998, 1,497, 2,005 and 2,498 for one mark, and at 1,014, 1,505, 2,011 and 2,510
  for another. Then `GET /reports/rolls/:id`.
- **The right answer** is two repeats of 4, with all eight faults naming the roller. NOTES.md says "Two
  marks on one roller are two repeats, even side by side". Every gap is within 9 mm of a turn, where 15 are
  allowed, and either mark is reported if it's posted alone. Taking the longest run first doesn't rule that
  answer out, since no run here has more than 4.
- **What it did.** It gave one repeat, of 998, 1,505, 2,005 and 2,510, which is two faults from each mark.
  The other four have `"likely_rollers": []`. Posting them in the reverse order gave the same repeat.
- **How often.** Of 1,500 drawn cloths with two marks 5 to 20 mm apart, each measured to within 5 mm, 13 got
  one repeat, 11 got three, and 39 got two that left a fault out. The right roller was still named on every
  cloth, and points and grades don't depend on it.

### For the owner to decide

Each of these was tried. None breaks a written rule, but each could hurt a user.

1. **Extra points often count for nothing.** `oil` with 1,000 extra points is charged 4, and the roll is
   `first`. `oil` at 10,900 with 3 extra points is charged 0 if a 300 mm `bar` begins at 10,000. The ticket
   says "on top of", and SPEC.md has the cap. This is the open question in NOTES.md.
2. **A sound smaller roller can be named in place of the damaged one.** With rollers of 500 and 1,000 mm,
   six marks at 0, 1,000 … 5,000 and two stray spots at 1,500 and 3,500 name only the 500. With rollers of
   300 and 900 mm, two marks that are 300 mm apart on the 900 name only the 300, though every third turn of
   that is clean. README.md warns only of the opposite mistake, which also happens: marks of the 500 at 0,
   500, 1,000, 2,000, 3,000, 4,000 and 5,000 name only the 1,000.
3. **Nobody can remove an admin.** `DELETE /people/:id` gets 403 even from another admin, and no route
   resets a password, so an admin who leaves keeps their access. A removed manager's loom key also still
   starts cloths.
4. **The same inspection sheet scores differently by winding.** Faults of 300 mm at 0 and 500 mm at 900 get
   4 points on a forward roll, and 8 on a backward one, though both have an `at_mm` in the first meter.
5. **A roll that nobody has inspected is `first`,** and its report can't be told from a clean roll's.
6. **A wrong winding at finishing isn't put right by `PUT /rolls/:id/winding`.** That counts as a real
   rewinding, so the faults stay mirrored in the cloth and miss their events. They have to be withdrawn and
   posted again, and README.md doesn't say so.
7. **A small misreading of two close tags moves distant causes.** On a cloth finished at 90,000, tags woven
   at 50,000 and 51,000 are found at 45,000 and 45,900. Reading the second as 45,910 moves a fault at 9,000
   from 10,000 to 10,440 as woven, out of reach of its stop.
8. **Some real repeats aren't reported:** those in old cloth once the loom's rollers are changed, 20 marks
   700 mm apart that match no roller, and 20 marks of a 90 mm roller at 1% tolerance after 7% shrinkage.
9. **Any inspector can undo someone else's finishing and cuts,** if the cloth has no faults. A clean
   cloth's rolls and their grades are then gone.

### Tried, with nothing wrong

- 500 drawn cloths of 1 mm to 20 m against a separate model, with cuts, rewindings, tags, events, extra
  points, withdrawals, standards and restarts. Places, points, grades, likely events, totals and paging all
  agreed, in 2,256 reports.
- 1,500 drawn cloths against a search of every run. The longest was always reported, no repeat was left
  over, and no fault was in two. On 1,000 more, with four rollers and stray faults, the damaged roller was
  named, and a sound one too just once, where two strays lined up with its marks.
- The routes as a stranger, a loom, an inspector and a manager. Odd numbers, notes, names, times, filters and
  cursors. 260 keys for one loom. README.md's examples.
- Racing retries, cuts and undoings. Four kills under 16 writers, after which 12,000 retried faults were each
  stored once.
- A second server on the same data, which is refused, and data behind a link. A journal that's cut in half
  is refused after a clean stop. After a kill it's taken for a torn write, so the server logs that and starts
  with what's left. That's the store's way of starting.
- 26 cloths of 5,000 faults, with up to 20 rollers, and one with 20,000 events and the longest notes. The
  slowest report took under 2 s.

## 2027-01-09, of c5bbac9

No new bug was found. This review looked where the one above didn't, and its cases have the same defaults.
The code hasn't changed since, so that review's bug and its questions still stand.

### For the owner to decide

Each of these was tried. None breaks a written rule, but each could hurt a user.

1. **A few strays get a sound larger roller named, with a damaged one's marks as its evidence.** With rollers
   of 500 and 1,000 mm, post 200 marks at 0, 500 … 99,500, and strays at 10,020, 30,020, 50,020 and 70,020.
   The 500 is named, but so is the 1,000, with 100 `occurrences`. Only the four strays count, and the report
   doesn't show that. Misreading four of the marks by those 20 mm does the same. With a 2,000 mm roller too, 20
   random strays got a sound roller named on 9 of 200 such cloths, and 40 on 74. With no damaged roller, as
   many strays named one on 0 and 1 of 200.
2. **Withdrawing a cut fault and posting it again can clear the other roll.** README.md gives that as the way
   to change extra points. Post a `bar` of 6,000 mm at 30,000, and cut at 30,500. The head lists it as 500 mm
   long. Withdraw that and post it as listed, and the tail goes from 24 points and `second` to 0 and `first`,
   with no warning. To keep all of it, it has to be posted at its full length on the old label.
3. **A cut can't say how the roll was wound when it was measured,** though a fault and a reading can. With a
   `bar` of 6,000 mm at 5,000, a cut at 30,000 that's posted after a rewinding puts its 24 points on the tail,
   and the head that really has the bar is `first`. No cut can be undone until all the cloth's faults are
   withdrawn.
4. **A roller's marks can be missed on a backward roll if their lengths vary.** `oil` at 1,000, 1,500 … 3,500,
   by turns 10 and 40 mm long, is a repeat of 6 on a forward roll, and none on a backward one. Gaps are measured
   between the ends that were woven first, and NOTES.md doesn't say so.
5. **Nothing notices some slips.** An inspection sheet that's posted twice, without idempotency keys, doubles
   the points of its spots and shows each repeat twice. A `finished_mm` of 9,500 for a cloth of 100,000 is
   accepted, and maps a fault at 9,000 to 94,736.
6. **An inspector can raise a grade unseen.** Withdrawing their own 20 m `bar` took a roll from `reject` to
   `first`. No route shows that, or who posted a fault. The log says who withdrew one from that roll, but not
   what it was.
7. **Two managers who edit the standard at once lose one edit.** If both read it, and one saves a cap of 8 and
   the other a new reach, both get 200 and the cap is 4 again.
8. **`GET /healthz` answers 200 while writes fail,** as when the data can't grow or its folder was replaced.

### Tried, with nothing wrong

- Data from the builds of 218d0e2, ac2f413 and 4fa3a61, after a clean stop and after a kill. Places, points,
  grades, totals, sessions, loom keys and retries all carried over. Those builds refuse to start once extra
  points are stored.
- A mill of 50 looms, 150,000 cloths and 3 million faults, in about 320 MB. The looms' totals were exact and
  took 1.2 s, and 48 such requests at once all got them. It restarted in 3 s after a kill.
- 2,000 drawn cloths with two to four rollers, against a search of every run, for which rollers are named and
  which faults a smaller one accounts for. 24 crowded cloths of 5,000 faults and 20 rollers, under five
  settings for repeats, whose slowest report took 0.6 s.
- 3,000 faults and 3,000 stops at just 40 places, for who is charged or named first. Undoing a finishing with
  1,999 roll labels and 1,000 found tags.
- Misspelled, doubled and null fields in a fault or the standard, and doubled filters. A removed person's
  session, and a newcomer with their name. One idempotency key from two callers, and across a new password.
- A limit on file size, and too little memory. Writes got 507, and all that had been acknowledged was there
  after a kill. A copy of the data that was taken under load opened.
- The data's folder removed, moved or replaced while in use. Writes then got 503, but on some tries one more
  was acknowledged first, and was only in the folder that had been moved away. That's the store's doing.

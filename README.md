# Faults Along the Cloth

This is an HTTP service for a weaving mill. Its looms post their stops and yarn changes as they weave, and
its inspectors later post the faults that they find on finished rolls. By then the cloth has shrunk, and may
have been cut and wound backward. The service works out where each fault was woven and what probably caused
it, grades each roll, and recognizes faults that repeat with each turn of a roller.

This page shows [how to run it](#running-it), lists [the routes](#routes), explains [how it
works](#how-it-works) and [what to watch out for](#watch-out-for), and says [what's proved](#whats-proved)
and [what's only tested](#whats-only-tested). NOTES.md has the finer rules and the limits.

## Running it

Build the server and start it:

    stet build
    ADMIN_NAME=admin ADMIN_PASSWORD='a long password' tmp/main

That adds the first admin, and listens on 127.0.0.1:8080. `HOST` and `PORT` change the address,
`HOSTS` lists the names that it answers to, and `DATA` is the folder for its data (`data`). The
data also has to fit in memory, where 450,000 faults take about 70 MB. One server is one mill.

### From the loom to a report

Run this in a second terminal. It sets up a loom, weaves a cloth, finishes and cuts it, posts five faults,
and asks for the roll's report.

    call() { curl -sS -X "$2" "127.0.0.1:8080$3" -H "Authorization: Bearer $1" ${4:+--json "$4"}; }
    field() { sed "s/.*\"$1\":\"\([^\"]*\)\".*/\1/"; }

    me=$(curl -sS 127.0.0.1:8080/login --json '{"name":"admin","password":"a long password"}' | field token)
    call $me PUT /looms/L1 '{"rollers":[{"name":"take-up","circumference_mm":500}]}'
    loom=$(call $me POST /looms/L1/key | field key)

    call $loom POST /cloths '{"id":"C1"}'
    call $loom POST /cloths/C1/events '{"kind":"stop","at_mm":10000,"note":"weft break"}'
    call $loom PUT /cloths/C1/woven '{"woven_mm":100000}'

    call $me POST /cloths/C1/finishing '{"finished_mm":80000,"roll":"R1","winding":"backward"}'
    call $me POST /rolls/R1/cut '{"at_mm":30000,"head":"R1a","tail":"R1b"}'
    call $me POST /rolls/R1b/faults '{"kind":"bar","at_mm":41900,"length_mm":100}'
    for at in 1000 1400 1800 2200; do call $me POST /rolls/R1b/faults '{"kind":"oil","at_mm":'$at'}'; done
    call $me GET /reports/rolls/R1b

The report gives the roll 6 points and the first grade. It traces the bar to the stop at 10 m, and
the oil spots, which shrank to 400 mm apart, to the take-up roller.

### Giving a fault extra points

The penalty table goes only by kind and length, so an inspector can give a glaring fault extra points:

    call $me POST /rolls/R1b/faults '{"kind":"oil","at_mm":20000,"extra_points":2}'
    call $me GET /reports/rolls/R1b

That spot is charged 3 points instead of 1, and the roll now has 9.

### Tagging a cloth

Cloth loses its ends in finishing, and doesn't shrink evenly. So a loom can tag the selvedge, and
an inspector can say where each tag turned up:

    call $loom POST /cloths '{"id":"C2"}'
    call $loom POST /cloths/C2/tags '{"id":"T1","woven_mm":10000}'
    call $loom POST /cloths/C2/events '{"kind":"stop","at_mm":30000}'
    call $loom POST /cloths/C2/tags '{"id":"T2","woven_mm":50000}'
    call $loom PUT /cloths/C2/woven '{"woven_mm":100000}'

    call $me POST /cloths/C2/finishing '{"finished_mm":90000,"roll":"R2","winding":"forward"}'
    call $me POST /rolls/R2/faults '{"kind":"bar","at_mm":25200,"length_mm":100}'
    call $me PUT /rolls/R2/tags/T1 '{"at_mm":7200}'
    call $me PUT /rolls/R2/tags/T2 '{"at_mm":43200}'
    call $me GET /cloths/C2
    call $me GET /reports/rolls/R2

Until the tags are found, the bar seems to have been woven at 28 m, where nothing happened. With them,
the report traces it to the stop at 30 m, and the cloth's `kept_from_mm` says that about 2 m were
trimmed from its start.

## Routes

An admin may do all that a manager may, and a manager all that an inspector may. Lengths are whole
millimeters, and a field with a `?` may be left out.

| Who | Route | Body, or what it's for |
|-|-|-|
| Anyone | `POST /login` | `name`, `password`. Returns a bearer `token` |
| | `GET /healthz` | |
| A loom | `POST /cloths` | `id` |
| | `POST /cloths/:id/events` | `kind` (`stop` or `yarn_change`), `at_mm`, `note?` |
| | `POST /cloths/:id/tags` | `id`, `woven_mm` |
| | `PUT /cloths/:id/woven` | `woven_mm`, when the cloth comes off the loom |
| An inspector | `POST /cloths/:id/finishing` | `finished_mm` of the whole cloth, its first `roll`, `winding` |
| | `DELETE /cloths/:id/finishing` | Undoes that, any cuts and any readings of tags, if the cloth has no faults |
| | `POST /rolls/:id/cut` | `at_mm`, new labels for the `head` and the `tail`, and `winding?` as for a fault. The head is the part at the end that `at_mm` is measured from |
| | `PUT /rolls/:id/winding` | `winding` |
| | `POST /rolls/:id/faults` | `kind`, `at_mm`, `length_mm?` (1), `extra_points?` (0), `note?`, and `winding?` if the roll may have been rewound since it was measured |
| | `DELETE /rolls/:id/faults/:fault` | Withdraws their own, if all of it is on that roll. A manager can withdraw anyone's |
| | `PUT /rolls/:id/tags/:tag` | `at_mm` where it was found, and `winding?` as for a fault. Replaces any earlier reading |
| | `DELETE /rolls/:id/tags/:tag` | Forgets the reading of a tag that's on that roll, whoever made it |
| | `GET /looms`, `/standard`, `/cloths`, `/cloths/:id`, `/cloths/:id/events`, `/cloths/:id/tags`, `/cloths/:id/rolls`, `/rolls/:id`, `/rolls/:id/faults` | |
| | `PUT /password`, `POST /logout` | The first takes `old_password` and `new_password` |
| A manager | `GET /reports/rolls?loom=` | The grade of each uncut roll |
| | `GET /reports/rolls/:id` | Its grade, each fault's points and likely causes, and its repeats |
| | `GET /reports/looms?from=&before=` | Each loom's total, for cloths started between two optional RFC 3339 times |
| | `PUT /standard` | See below |
| | `PUT /looms/:id` | `rollers`, each with a `name` and a `circumference_mm` |
| | `POST`, `DELETE /looms/:id/key` | Issues or revokes the loom's bearer `key`. Ten minutes after login, issuing takes your `password` |
| | `DELETE /cloths/:id/events/:event` | Strikes out a wrong event |
| | `DELETE /cloths/:id/tags/:tag` | Strikes out a wrong tag, found or not |
| | `GET`, `POST /people`, `DELETE /people/:id` | `name`, `password`, `role` (`inspector`, `manager` or `admin`) |

### Lists, refusals and retries

A list is `{"items": […], "next": …}`. Pass `next` as `?cursor=`, and up to 200 as `?limit=`. A list
refuses a query name that it doesn't take, with 400 `bad_request` and that name in the message. A
refusal is `{"error": CODE, "message": …}`. Send an `Idempotency-Key` header with a fault or an
event, so that a retry within a day doesn't post it twice. A later retry posts it again.

### Removing people

A manager can remove an inspector, and an admin can remove anyone but themselves. Removing another admin works
only within ten minutes of logging in. Later it gets 403 `log_in_again`.

## How it works

### Places in the cloth

A cloth is one piece as the loom wove it. Finishing shrinks it and winds it as one roll, which can then be
cut into others. A loom measures the cloth as it's woven, and an inspector measures from a roll's outer end.
On a roll that's wound `forward`, that end was woven first, and on one that's wound `backward`, last. A fault, a
cut or a tag is measured in the `winding` that its request gives, or else as the roll is wound when it's posted.

A tag has an `id`, a `woven_mm`, and a `finished_mm` on the whole cloth's scale, which is null until it's
found. A cloth's `kept_from_mm` and `kept_to_mm` say where its two ends were woven, and are null until it's
finished. A place is mapped in proportion between the found tags or ends on either side of it, and every
woven place, likely event and repeat goes by the tags as they are now.

A reading, which says where a tag was found, gets 422 `doesnt_fit` if it would put two tags at one place or out
of order, or a tag farther from another, or from an end, than it was woven. The wrong reading may be an earlier
one, so check the neighbors too.

### Points and grades

The mill's standard says how faults are scored and traced. It starts as the four-point system:

    {
      "penalties": {
        "cap_per_meter": 4,
        "bands": [{"from_mm": 1, "points": 1}, {"from_mm": 76, "points": 2},
                  {"from_mm": 151, "points": 3}, {"from_mm": 231, "points": 4}],
        "bands_by_kind": {"hole": [{"from_mm": 1, "points": 2}, {"from_mm": 26, "points": 4}]}
      },
      "grade_limits": {"first": 20, "second": 40},
      "event_reach_mm": 200,
      "repeats": {"min_occurrences": 4, "tolerance_percent": 3}
    }

A fault is due the most points of any band that its length reaches, and a long one is scored a meter
at a time. It's charged what it's due, as far as the cap for that meter allows. A roll is `first`, `second`
or `reject`, by its points per 100 m.

A fault's `extra_points`, from 0 to 1,000, are due once, where it begins as woven, on top of whatever the
table gives it. If a cut runs through the fault, each roll is due them, and the loom only once. A fault
always shows them as they were posted, and its `points` in a report are what it's charged in all, within the
cap.

### Correcting a fault

A fault can't be edited, so to change it or its extra points, withdraw it and post it again.

If a cut runs through a fault, each roll lists only its own part, and withdrawing it through such a roll gets
409 `fault_is_cut` and changes nothing. The message names the newest label that has all of the fault. Withdraw
it there, and post it again there, as that label lists it. A roll with none of the fault gets 404, and an
inspector who didn't post it gets 403, before any 409.

### Likely events

A fault has up to one likely stop and one likely yarn change. Each is looked for within `event_reach_mm`
of where the fault starts as woven, and failing that, of where it ends. Its `near` says which, `start` or
`end`, and its `distance_mm` is measured from there.

### Repeats

A damaged roller marks the cloth once on each turn. A repeat is a run of at least `min_occurrences` faults of
one kind, whose gaps match one of the loom's rollers to within `tolerance_percent` of a turn. It can pass
over one missed turn, but not over two in a row, and not in two gaps running. The mark after a missed turn
doesn't count toward `min_occurrences`.

Every other mark of a 500 mm roller looks just like the marks of a 1,000 mm one. So a fault that a smaller
roller accounts for can be in a larger one's repeat, but doesn't count, and two such faults are never
neighbors in it.

Two marks that lie side by side on the same turns, with no other faults about, are two repeats that have all of
their faults, if each would be a repeat alone. Either of two close faults may go in either repeat.

## Watch out for

### In grades

- **A roll that nobody has inspected shows as first grade.** A grade goes by the faults posted so far.
- **Extra points stop at the cap.** With a cap of 4, an oil spot with 10 extra points is charged 4, and they
  add nothing to a fault that's already due 4.
- **A sheet that's posted twice without idempotency keys counts twice.** Nothing notices the copies.
- **Of two managers who edit the standard at once, the later overwrites the earlier.** Both get 200.

### In places

- **A rewinding doesn't put right a wrong winding at finishing.** It counts as a real one, so the faults
  that were already posted stay mirrored in the cloth. Withdraw them and post them again.
- **The kept ends are estimates.** Nothing measures what was trimmed. The cloth beyond the outermost tags is
  taken to have shrunk as it did between the nearest two, so places there are the least sure.
- **A misread tag that still fits shifts the causes around it,** as far as the next found tag on each side,
  and out to the cloth's end if it's one of the two nearest that end. Read it again, or forget the reading.

### In repeats

A roller that fits the marks may not be the one that made them.

- **A sound smaller roller can be named in place of a damaged larger one,** if strays lie between the larger
  one's marks, just where the smaller would have left its own.
- **If too many marks are missed, the report may name a larger roller, or none.** The cloth can't then settle
  which it was, so check the smaller one too.
- **Strays can get a sound larger roller named as well.** Strays or misread marks can pass for a repeat, with a
  damaged smaller roller's marks between them. That takes `min_occurrences` of them or more, each no more than
  about three turns of the larger roller from the next. So if both are named, check the smaller first.
- **Close marks can be grouped wrongly,** if they're found on different turns, if there are three, or if there
  are strays among them. The report may then have more repeats than there are marks, or fewer, and leave some
  faults out.
- **Marks of varying length can be missed on a backward roll.** A repeat's gaps are measured between the ends
  that were woven first, and on such a roll those are the faults' far ends.
- **Changing a loom's rollers changes the causes given for its old cloth.** Every report uses the
  rollers that the loom has today.

### In access

- **Removing a manager or an admin doesn't end the loom keys that they issued, so issue new ones.** Until
  then, anyone who kept a copy can post as that loom.
- **An admin's session can add another admin, however old it is.** So whoever steals one can log in as a new
  admin, and remove the others. If that happens, start the server with a new `ADMIN_NAME` and `ADMIN_PASSWORD`
  to get back in. After removing an admin, look in `GET /people` for any that they added.

## What's proved

`stet prove` shows that each of these holds, whatever the input. The proofs are about the calculations and the
stored rows, and they trust the store and sign-in.

### Points and grades

- **The cap.** The faults that begin in any one meter of a roll are charged whole points that add up to no
  more than the mill's cap, extra points included. A fault begins at the end that was woven first, which on
  a backward roll is its far end and not its `at_mm`. A long one begins again at each meter. So a roll has at
  most the cap for each meter of its length, rounded up.
- **Nothing is let off, or overcharged.** A roll is scored on just the stored faults that lie on it. Each
  meter of a fault is charged once, by the mill's bands for its kind, and only the cap can lower that charge.
- **Extra points** are due once on each roll that has any of the fault, with its first meter there, and they
  don't change its place.
- **A roll's grade** follows the mill's limits exactly, with no error from rounding, and the faults in its
  report add up to its points.
- **Reversing a roll keeps its grade.**
- **Withdrawing a fault through a roll** takes no fault, or part of one, from any cloth that's off that roll.
- **Tags change no points,** no grade and no fault's place on a roll.
- **A loom's total** isn't changed by a cut, a rewinding or a tag. It keeps to the cap, with up to a meter to
  spare for each cloth.

### Causes

- **A reported repeat is evenly spaced.** Its marks are faults of one kind. Each gap is one turn of the
  roller or two, and never two twice running. Each gap, and the `spacing_mm`, is off by no more than the
  mill's tolerance of one turn. It has at least `min_occurrences` marks, which is 3 or more, without
  counting any that follows a missed turn.
- **The search for a roller's repeats never makes neighbors** of two faults that were found to be a smaller
  roller's.
- **A likely event** is within `event_reach_mm` of the end of the fault that its `near` names, and
  `distance_mm` is how far it is from there.

### Places

- **Faults stay put.** Cutting or reversing a roll leaves each of its millimeters at the same place in the
  finished cloth, and converting to or from a roll's scale is exact. No route edits a stored fault, the
  stretch of cloth that a stored roll stands for, or the lengths of a finished cloth that has faults.
- **A cut** stores two parts that together are the whole roll. Every roll and every new fault lies
  within a finished cloth, and a cloth that has faults keeps its rolls.
- **Shrinkage** is undone in proportion between neighboring found tags and kept ends, rounding down, or
  over the whole cloth if no tag is found. A found tag maps exactly to where it was woven, and no two places
  are merged, swapped or mapped outside the woven cloth.
- **A tag's reading** is stored only if it fits the cloth's ends and its other found tags. Undoing a
  finishing forgets the cloth's readings. No cut or rewinding changes a tag, and no route edits where it
  was woven.

### Who may write

- **Only a manager** changes the standard or a loom's rollers, strikes out an event or a tag, or
  withdraws someone else's fault, by any route.
- **Only the key of a cloth's own loom** starts it, gives its woven length or posts its events and tags.
  Any manager can issue that key.
- **Removing someone sets aside the library's check of ranks** only for an admin who is removing someone else,
  and whose session was found to be at most ten minutes old.

## What's checked as it runs

The rules on stored rows, in src/state_rules.stet, are also checked on every write, and a write that would break
one saves nothing. There are two exceptions. That a loom's key changes no finishing, roll, fault or
reading is checked but isn't proved. That a roll lies within its cloth isn't checked, but is proved of a mill
that began empty. Which loom a key belongs to is checked on every call.

## What's only tested

`stet test --scripts` tries these on examples and on drawn cases, but nothing proves them.

- **Requests and replies.** Only tests show that a good request is accepted and doesn't panic, that a fault,
  cut, winding or reading is stored as it was sent, and that a reply shows what was worked out, such as each
  fault's own points, woven place and likely rollers. That applies to every proved rule above.
- **Some of the scoring.** Tests cover which of the faults that share a cap is charged first, and the
  `points_per_100m` that's shown. They also show that extra points never lower a roll's points, though they can
  leave less of the cap for another fault.
- **That a loom's total is right.** This includes which cloths it takes in, and that a cut fault's extra points
  count once.
- **Some of withdrawing.** Tests show that a separate roll's points stay the same, and that a refusal names the
  right label.
- **Finding the causes.** Tests show that a repeat or an event which is there gets reported, that it comes from
  the right cloth, and that extra points don't change it. They also cover which faults a smaller roller accounts
  for, how close marks are grouped, and which roller or event is named.
- **Some of the mapping.** Tests cover the estimate of the kept ends, and show that no event or tag lies past its
  cloth's end. They also show that the order in which tags were found makes no difference.
- **Who else may use each route.** This includes who issues keys, who adds and removes people, and the check of
  which loom a key belongs to. Tests also show that only an admin removes an admin, and that the mill keeps one,
  even if two remove each other at once.
- **That a list refuses a query name that it doesn't take.** A list that skips that check doesn't compile, but
  the check itself isn't proved.
- **The quotas, and that a roll's report comes within 10 seconds.** test/largest.stet asks for it on cloths that
  have the most faults allowed, laid out to be slow. The largest also has 1,000 found tags.
- **That acknowledged writes survive** crashes, power losses and disk faults. Tests also show that a retry within
  a day, with the same idempotency key, doesn't post twice.

The widest test is src/agreement.tests. It sends drawn cuts, rewindings, faults, withdrawals, extra points, events,
tags, readings, rollers and standards through the routes, and compares the reports with a plain model,
src/plain_mill.tests. Its looms have one roller each, so through the routes, several rollers, periods and paging
have only examples. src/repeat_search.tests draws marks for several rollers, with some of them missed, misread or
side by side, and with strays.

## Finding your way in the code

src/main.stet lists the modules that have routes, and each of those begins by saying what it's for. Most tests
stand beside the module that they're named for, and the helpers that they share are in src/scenes.tests.

| For | Read, in src/ |
|-|-|
| What's stored, and the rules on it | state.stet, state_rules.stet |
| Places on a roll and in the cloth | geometry.stet, scale.stet, measuring.stet |
| Points and grades | scoring.stet, scored_faults.stet, grading.stet |
| What a repeat is, and the search for one | repeats.stet, repeat_search.stet, run_search.stet |
| A fault's causes | likely_events.stet, likely_rollers.stet |
| The three reports | roll_grades.stet, roll_report.stet, loom_totals.stet |

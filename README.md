# Faults Along the Cloth

An HTTP service for a weaving mill. It maps the faults that inspectors find on finished rolls back
to what happened on the loom, grades each roll, and recognizes faults that repeat with a roller.

## Running it

    stet build
    ADMIN_NAME=admin ADMIN_PASSWORD='a long password' tmp/main

That adds the first admin, and listens on 127.0.0.1:8080. `HOST` and `PORT` change the address,
`HOSTS` lists the names that it answers to, and `DATA` is the folder for its data (`data`). The
data also has to fit in memory, where 450,000 faults take about 70 MB. One server is one mill.

This takes a cloth from the loom to its report:

    call() { curl -sS -X "$2" "127.0.0.1:8080$3" -H "Authorization: Bearer $1" ${4:+--json "$4"}; }
    field() { sed "s/.*\"$1\":\"\([^\"]*\)\".*/\1/"; }

    me=$(curl -sS 127.0.0.1:8080/login --json '{"name":"admin","password":"a long password"}' | field token)
    call $me PUT /looms/L1 '{"rollers":[{"name":"take-up","circumference_mm":500}]}'
    loom=$(call $me POST /looms/L1/key | field key)

    call $loom POST /cloths '{"id":"C1"}'
    call $loom POST /cloths/C1/events '{"kind":"stop","at_mm":10000,"note":"weft break"}'
    call $loom PUT /cloths/C1/woven '{"woven_mm":100000}'

    call $me POST /cloths/C1/finishing '{"finished_mm":80000,"roll":"R1","winding":"backward"}'
    call $me POST /rolls/R1/cut '{"at_mm":30000,"head":"R1a","tail":"R1b"}'
    call $me POST /rolls/R1b/faults '{"kind":"bar","at_mm":41900,"length_mm":100}'
    for at in 1000 1400 1800 2200; do call $me POST /rolls/R1b/faults '{"kind":"oil","at_mm":'$at'}'; done
    call $me GET /reports/rolls/R1b

The report gives the roll 6 points and the first grade. It traces the bar to the stop at 10 m, and
the oil spots, which shrank to 400 mm apart, to the take-up roller.

The table goes only by kind and length, so an inspector can give a glaring fault extra points:

    call $me POST /rolls/R1b/faults '{"kind":"oil","at_mm":20000,"extra_points":2}'
    call $me GET /reports/rolls/R1b

That spot is charged 3 points instead of 1, and the roll now has 9.

Cloth also loses its ends in finishing, and doesn't shrink evenly. So a loom can tag the selvedge, and
an inspector can say where each tag turned up:

    call $loom POST /cloths '{"id":"C2"}'
    call $loom POST /cloths/C2/tags '{"id":"T1","woven_mm":10000}'
    call $loom POST /cloths/C2/events '{"kind":"stop","at_mm":30000}'
    call $loom POST /cloths/C2/tags '{"id":"T2","woven_mm":50000}'
    call $loom PUT /cloths/C2/woven '{"woven_mm":100000}'

    call $me POST /cloths/C2/finishing '{"finished_mm":90000,"roll":"R2","winding":"forward"}'
    call $me POST /rolls/R2/faults '{"kind":"bar","at_mm":25200,"length_mm":100}'
    call $me PUT /rolls/R2/tags/T1 '{"at_mm":7200}'
    call $me PUT /rolls/R2/tags/T2 '{"at_mm":43200}'
    call $me GET /cloths/C2
    call $me GET /reports/rolls/R2

Until the tags are found, the bar seems to have been woven at 28 m, where nothing happened. With them,
the report traces it to the stop at 30 m, and the cloth's `kept_from_mm` says that about 2 m were
trimmed from its start.

## Routes

Lengths are whole millimeters. A loom measures the cloth as it's woven, and an inspector measures
from a roll's outer end. On a roll that's wound `forward`, that end was woven first, and on one
that's wound `backward`, last. An admin may do all that a manager may, and a manager all that an
inspector may. A field with a `?` may be left out.

| Who | Route | Body, or what it's for |
|-|-|-|
| Anyone | `POST /login` | `name`, `password`. Returns a bearer `token` |
| | `GET /healthz` | |
| A loom | `POST /cloths` | `id` |
| | `POST /cloths/:id/events` | `kind` (`stop` or `yarn_change`), `at_mm`, `note?` |
| | `POST /cloths/:id/tags` | `id`, `woven_mm` |
| | `PUT /cloths/:id/woven` | `woven_mm`, when the cloth comes off the loom |
| An inspector | `POST /cloths/:id/finishing` | `finished_mm` of the whole cloth, its first `roll`, `winding` |
| | `DELETE /cloths/:id/finishing` | Undoes that, any cuts and any readings of tags, if the cloth has no faults |
| | `POST /rolls/:id/cut` | `at_mm`, new labels for the `head` and the `tail`, and `winding?` as for a fault. The head is the part at the end that `at_mm` is measured from |
| | `PUT /rolls/:id/winding` | `winding` |
| | `POST /rolls/:id/faults` | `kind`, `at_mm`, `length_mm?` (1), `extra_points?` (0), `note?`, and `winding?` if the roll may have been rewound since it was measured |
| | `DELETE /rolls/:id/faults/:fault` | Withdraws their own, if all of it is on that roll. A manager can withdraw anyone's |
| | `PUT /rolls/:id/tags/:tag` | `at_mm` where it was found, and `winding?` as for a fault. Replaces any earlier reading |
| | `DELETE /rolls/:id/tags/:tag` | Forgets the reading of a tag that's on that roll, whoever made it |
| | `GET /looms`, `/standard`, `/cloths`, `/cloths/:id`, `/cloths/:id/events`, `/cloths/:id/tags`, `/cloths/:id/rolls`, `/rolls/:id`, `/rolls/:id/faults` | |
| | `PUT /password`, `POST /logout` | The first takes `old_password` and `new_password` |
| A manager | `GET /reports/rolls?loom=` | The grade of each uncut roll |
| | `GET /reports/rolls/:id` | Its grade, each fault's points and likely causes, and its repeats |
| | `GET /reports/looms?from=&before=` | Each loom's total, for cloths started between two optional RFC 3339 times |
| | `PUT /standard` | See below |
| | `PUT /looms/:id` | `rollers`, each with a `name` and a `circumference_mm` |
| | `POST`, `DELETE /looms/:id/key` | Issues or revokes the loom's bearer `key`. Ten minutes after login, issuing takes your `password` |
| | `DELETE /cloths/:id/events/:event` | Strikes out a wrong event |
| | `DELETE /cloths/:id/tags/:tag` | Strikes out a wrong tag, found or not |
| | `GET`, `POST /people`, `DELETE /people/:id` | `name`, `password`, `role` (`inspector`, `manager` or `admin`) |

A list is `{"items": […], "next": …}`. Pass `next` as `?cursor=`, and up to 200 as `?limit=`. A list
refuses a query name that it doesn't take, with 400 `bad_request` and that name in the message. A
refusal is `{"error": CODE, "message": …}`. Send an `Idempotency-Key` header with a fault or an
event, so that a retry within a day doesn't post it twice.

A manager can remove an inspector, and an admin can remove anyone but themselves. Removing another admin works
only within ten minutes of logging in. Later it gets 403 `log_in_again`.

The mill's standard starts as the four-point system:

    {
      "penalties": {
        "cap_per_meter": 4,
        "bands": [{"from_mm": 1, "points": 1}, {"from_mm": 76, "points": 2},
                  {"from_mm": 151, "points": 3}, {"from_mm": 231, "points": 4}],
        "bands_by_kind": {"hole": [{"from_mm": 1, "points": 2}, {"from_mm": 26, "points": 4}]}
      },
      "grade_limits": {"first": 20, "second": 40},
      "event_reach_mm": 200,
      "repeats": {"min_occurrences": 4, "tolerance_percent": 3}
    }

A fault is due the most points of any band that its length reaches, and a long one is scored a meter
at a time. A roll is `first`, `second` or `reject`, by its points per 100 m. NOTES.md has the finer
rules, and the limits.

A fault's `extra_points`, from 0 to 1,000, are due once, where it begins as woven, on top of whatever the
table gives it. If a cut runs through the fault, each roll is due them, and the loom only once. A fault
always shows them as they were posted, and its `points` in a report are what it's charged in all, within the
cap. To change them, withdraw the fault and post it again.

If a cut runs through a fault, each roll lists only its own part, and withdrawing it through such a roll gets
409 `fault_is_cut` and changes nothing. The message names the newest label that has all of the fault. Withdraw
it there, and post it again there, as that label lists it. A roll with none of the fault gets 404, and an
inspector who didn't post it gets 403, before any 409.

A tag has an `id`, a `woven_mm`, and a `finished_mm` on the whole cloth's scale, which is null until it's
found. A cloth's `kept_from_mm` and `kept_to_mm` say where its two ends were woven, and are null until it's
finished. A place is mapped in proportion between the found tags or ends on either side of it, and every
woven place, likely event and repeat goes by the tags as they are now. A reading gets 422 `doesnt_fit` if it
would put two tags at one place or out of order, or a tag farther from another, or from an end, than it was
woven. The wrong reading may be an earlier one, so check the neighbors too.

A fault has up to one likely stop and one likely yarn change. Each is looked for within `event_reach_mm`
of where the fault starts as woven, and failing that, of where it ends. Its `near` says which, `start` or
`end`, and its `distance_mm` is measured from there.

A repeat can pass over one missed turn of a roller, but not over two in a row, and not in two gaps
running. The mark after a missed turn doesn't count toward `min_occurrences`. Where more marks are missed,
the cloth can't settle which roller it was, since every other mark of a 500 mm roller looks just like the
marks of a 1,000 mm one. The report may then name the larger roller or none, so check the smaller one too.

Two marks that lie side by side on the same turns, with no other faults about, are two repeats that have all of
their faults, if each would be a repeat alone. Either of two close faults may go in either repeat. Where close
marks are found on different turns, the cloth can't settle the grouping, so the report may have more repeats
than there are marks, or fewer, and leave some faults out. The same goes for three close marks, or for two with
strays among them.

A fault that a smaller roller accounts for can be in a larger one's repeat, but doesn't count, and two such
faults are never neighbors in it. Strays or misread marks that lie close enough together can still pass for a
repeat, with a damaged smaller roller's marks between them. That takes `min_occurrences` of them or more, each
no more than about three turns of the larger roller from the next. So if both are named, check the smaller first.

## Watch out for

- **A roll that nobody has inspected shows as first grade.** A grade goes by the faults posted so far.
- **Extra points stop at the cap.** With a cap of 4, an oil spot with 10 extra points is charged 4, and they
  add nothing to a fault that's already due 4.
- **A sheet that's posted twice without idempotency keys counts twice.** Nothing notices the copies.
- **A rewinding doesn't put right a wrong winding at finishing.** It counts as a real one, so the faults
  that were already posted stay mirrored in the cloth. Withdraw them and post them again.
- **Of two managers who edit the standard at once, the later overwrites the earlier.** Both get 200.
- **Marks of varying length can be missed on a backward roll.** A repeat's gaps are measured between the ends
  that were woven first, and on such a roll those are the faults' far ends.
- **A sound smaller roller can be named in place of a damaged larger one,** if strays lie between the larger
  one's marks, just where the smaller would have left its own.
- **Changing a loom's rollers changes the causes given for its old cloth.** Every report uses the
  rollers that the loom has today.
- **The kept ends are estimates.** Nothing measures what was trimmed. The cloth beyond the outermost tags is
  taken to have shrunk as it did between the nearest two, so places there are the least sure.
- **A misread tag that still fits shifts the causes around it,** as far as the next found tag on each side,
  and out to the cloth's end if it's one of the two nearest that end. Read it again, or forget the reading.
- **Removing a manager or an admin doesn't end the loom keys that they issued, so issue new ones.** Until
  then, anyone who kept a copy can post as that loom.
- **An admin's session can add another admin, however old it is.** So whoever steals one can log in as a new
  admin, and remove the others. If that happens, start the server with a new `ADMIN_NAME` and `ADMIN_PASSWORD`
  to get back in. After removing an admin, look in `GET /people` for any that they added.

## What's proved

The proofs are about the calculations and the stored rows, and they trust the store and sign-in. For every
rule below, these are only tested:

- that a good request is accepted, and doesn't panic
- that a fault, cut, winding or reading is stored as it was sent
- that a reply shows what was worked out, such as each fault's own points, woven place and likely rollers

About points and grades:

- **The cap.** The faults that begin in any one meter of a roll are charged whole points that add up to no
  more than the mill's cap, extra points included. A fault begins at the end that was woven first, which on
  a backward roll is its far end and not its `at_mm`. A long one begins again at each meter. So a roll has at
  most the cap for each meter of its length, rounded up.
- **Nothing is let off, or overcharged.** A roll is scored on just the stored faults that lie on it. Each
  meter of a fault is charged once, by the mill's bands for its kind, and only the cap can lower that charge.
  Which of the faults that share a cap is charged first is only tested.
- **Extra points** are due once on each roll that has any of the fault, with its first meter there, and they
  don't change its place. That they change no likely event or repeat is only tested.
- **A roll's grade** follows the mill's limits exactly, with no error from rounding, and the faults in its
  report add up to its points. The `points_per_100m` that's shown is only tested.
- **Reversing a roll keeps its grade.**
- **Withdrawing a fault through a roll** takes no fault, or part of one, from any cloth that's off that roll.
  That a separate roll's points then stay the same is only tested, and so is the label that a refusal names.
- **Tags change no points,** no grade and no fault's place on a roll.
- **A loom's total** isn't changed by a cut, a rewinding or a tag. That the total is right is only tested,
  including which cloths it takes in, and that a cut fault's extra points count once. It keeps to the cap,
  but that's proved only with up to a meter to spare for each cloth.

About causes:

- **A reported repeat is evenly spaced.** Its marks are faults of one kind. Each gap is one turn of the
  roller or two, and never two twice running. Each gap, and the `spacing_mm`, is off by no more than the
  mill's tolerance of one turn. It has at least `min_occurrences` marks, which is 3 or more, without
  counting any that follows a missed turn.
- **The search for a roller's repeats never makes neighbors** of two faults that were found to be a smaller
  roller's. Finding which faults those are is only tested.
- **A likely event** is within `event_reach_mm` of the end of the fault that its `near` names, and
  `distance_mm` is how far it is from there.

Finding the causes is only tested: that a repeat or an event which is there gets reported, that it comes from
the right cloth, how close marks are grouped, and which roller or event is named. A roller that fits the marks may not be the one that made
them.

About places in the cloth:

- **Faults stay put.** Cutting or reversing a roll leaves each of its millimeters at the same place in the
  finished cloth, and converting to or from a roll's scale is exact. No route edits a stored fault, the
  stretch of cloth that a stored roll stands for, or the lengths of a finished cloth that has faults.
- **A cut** stores two parts that together are the whole roll. Every roll and every new fault lies
  within a finished cloth, and a cloth that has faults keeps its rolls.
- **Shrinkage** is undone in proportion between neighboring found tags and kept ends, rounding down, or
  over the whole cloth if no tag is found. A found tag maps exactly to where it was woven, and no two places
  are merged, swapped or mapped outside the woven cloth. The estimate of the kept ends is only tested.
- **A tag's reading** is stored only if it fits the cloth's ends and its other found tags. Undoing a
  finishing forgets the cloth's readings. No cut or rewinding changes a tag, and no route edits where it
  was woven.

About who may write, by any route:

- **Only a manager** changes the standard or a loom's rollers, strikes out an event or a tag, or
  withdraws someone else's fault.
- **Only the key of a cloth's own loom** starts it, gives its woven length or posts its events and tags.
  Any manager can issue that key. Which loom a key belongs to is checked on every call, and that check is
  only tested.

## What's checked as it runs

The rules on stored rows (`State.rules`) are also checked on every write, and a write that would break
one saves nothing. There are two exceptions. That a loom's key changes no finishing, roll, fault or
reading is only checked. That a roll lies within its cloth is only proved, of a mill that began empty.

## What's only tested

- **That the routes accept good requests, and send the right answers.** src/agreement.tests sends drawn
  cuts, rewindings, faults, withdrawals, extra points, events, tags, readings, rollers and standards through
  them. As it goes, it compares the reports with a plain model, src/plain_mill.tests. Its looms have one roller
  each, so through the routes, several rollers, periods and paging have only examples. src/repeats.tests draws
  marks for several rollers, with some of them missed, misread or side by side, and with strays.
- **That extra points never lower a roll's points,** though they can leave less of the cap for another fault.
- **That the order in which tags were found makes no difference.** No order is stored, and the plain model
  has none.
- **That a roll's report comes within 10 seconds.** test/largest.stet asks for it on cloths that have
  the most faults allowed, laid out to be slow. The largest also has 1,000 found tags.
- **That a list refuses a query name that it doesn't take.** A list that skips that check doesn't
  compile, but the check itself is only tested.
- **Who else may use each route,** including who issues keys, and who adds and removes people.
- **That only an admin removes an admin, and that the mill keeps one,** even if two remove each other at once.
  What's proved is that the route sets aside the library's check of ranks only for an admin who is removing
  someone else, and whose session was found to be at most ten minutes old.
- **That no event or tag lies past its cloth's end,** and the quotas.
- **That acknowledged writes survive** crashes, power losses and disk faults, and that a retry within a
  day, with the same idempotency key, doesn't post twice.

// The rules that every change to the stored data has to follow. `State.rules` lists them under four
// headings, and each has a function further down, in the same order. A new rule needs both, and a
// test in state.tests that breaks it on purpose. The functions are `inline` because the proofs of
// routes that edit rows in a loop fail otherwise.
part of state

pub State is saved_state.Stored {
  keeps_members = true

  // `keeps_rule` checks each change as it's made, and `proved require` shows that no route can fail
  // that check.
  fn rules(before: State, after: State, edit tx: Tx) {
    // A new table won't compile until it's listed here, as a reminder to give it rules.
    State { standards: _, looms: _, cloths: _, rolls: _, faults: _, events: _, tags: _ } = after

    // Who may write

    var kept = tx.keeps_rule(
      "only a manager changes a loom or the standard",
      only_managers_set_up(before, after, tx),
    )
    proved require kept

    kept = tx.keeps_rule(
      "only its own loom starts a cloth or gives its woven length",
      looms_write_their_own_cloths(before, after, tx),
    )
    proved require kept

    kept = tx.keeps_rule(
      "only its own loom posts a cloth's events",
      looms_post_their_own_events(before, after, tx),
    )
    proved require kept

    kept = tx.keeps_rule(
      "only a manager strikes out an event",
      only_managers_strike_out_events(before, after, tx),
    )
    proved require kept

    // This isn't proved. A route's options say whether it takes a key, and a proof can't see those.
    tx.guard_rule(
      "a loom changes no finishing, roll, fault or reading",
      looms_do_no_inspecting(before, after, tx),
    )

    kept = tx.keeps_rule(
      "an inspector posts and withdraws only their own faults",
      inspectors_write_their_own_faults(before, after, tx),
    )
    proved require kept

    // What stays fixed

    kept = tx.keeps_rule(
      "a cloth stays with the loom that wove it",
      cloths_keep_their_loom(before, after),
    )
    proved require kept

    kept = tx.keeps_rule(
      "a finished cloth that has faults keeps its lengths",
      faulty_cloths_keep_their_lengths(before, after),
    )
    proved require kept

    kept = tx.keeps_rule(
      "a cloth that has faults keeps its rolls",
      faulty_cloths_keep_their_rolls(before, after),
    )
    proved require kept

    kept = tx.keeps_rule(
      "a roll's label always means the same stretch of cloth",
      rolls_keep_their_stretch(before, after),
    )
    proved require kept

    kept = tx.keeps_rule(
      "a cut or a rewinding changes no cloth, fault, tag or standard",
      cuts_and_rewindings_change_only_rolls(before, after),
    )
    proved require kept

    kept = tx.keeps_rule("a fault is never edited", faults_are_never_edited(before, after))
    proved require kept

    // What fits

    kept = tx.keeps_rule(
      "a roll is cut once, into two parts that make it up",
      cuts_make_up_their_roll(before, after),
    )
    proved require kept

    // This is proved from a fact about the rolls that a change doesn't touch, which every change
    // keeps true.
    are_within = faults_lie_within_cloths(before, after)
    tx.guard_rule("a fault lies within a finished cloth", are_within)
    if not tx.skips_proof {
      proved require if before.has_rolls_within_cloths() { after.has_rolls_within_cloths() }
      proved require if before.has_rolls_within_cloths() { are_within }
    }

    // Tags and their readings

    kept = tx.keeps_rule(
      "only its own loom says where a cloth's tag was woven",
      looms_place_their_own_tags(before, after, tx),
    )
    proved require kept

    kept = tx.keeps_rule(
      "only a manager strikes out a tag",
      only_managers_strike_out_tags(before, after, tx),
    )
    proved require kept

    kept = tx.keeps_rule(
      "a tag changes no cloth, roll, fault or standard",
      tags_change_only_tags(before, after),
    )
    proved require kept

    kept = tx.keeps_rule("a reading fits its cloth and the other tags", readings_fit(before, after))
    proved require kept

    kept = tx.keeps_rule(
      "no reading outlasts its cloth's finishing",
      readings_end_with_the_finishing(before, after),
    )
    proved require kept
  }
}

// Who may write

inline fn only_managers_set_up(before: State, after: State, tx: Tx) -> Bool {
  after.looms.all_changes(before.looms, (_, _, _) => is_by_manager(tx))
    and after.standards.all_changes(before.standards, (_, _, _) => is_by_manager(tx))
}

// An inspector finishes a cloth, but the rest of its row is the loom's.
inline fn looms_write_their_own_cloths(before: State, after: State, tx: Tx) -> Bool {
  after.cloths.all_changes(before.cloths, (_, was, now) => {
    cloth = now else return true
    (was is some(earlier)
        and earlier.started_at == cloth.started_at
        and earlier.woven_mm() == cloth.woven_mm())
      or is_by_loom(tx, cloth.loom)
  })
}

inline fn looms_post_their_own_events(before: State, after: State, tx: Tx) -> Bool {
  after.events.all_changes(before.events, ((id, _), _, now) => {
    now is none or (after.cloths.get(id) is some(cloth) and is_by_loom(tx, cloth.loom))
  })
}

inline fn only_managers_strike_out_events(before: State, after: State, tx: Tx) -> Bool {
  after.events.all_changes(before.events, (_, was, _) => was is none or is_by_manager(tx))
}

inline fn looms_do_no_inspecting(before: State, after: State, tx: Tx) -> Bool {
  is_person = not tx.user_id.starts_with("key:")
  after.rolls.all_changes(before.rolls, (_, _, _) => is_person)
    and after.faults.all_changes(before.faults, (_, _, _) => is_person)
    and after.tags.all_changes(
      before.tags,
      (_, was, now) => is_person or was?.finished_mm == now?.finished_mm,
    )
    and after.cloths.all_changes(
      before.cloths,
      (_, was, now) => is_person or was?.shrinkage() == now?.shrinkage(),
    )
}

inline fn inspectors_write_their_own_faults(before: State, after: State, tx: Tx) -> Bool {
  after.faults.all_changes(before.faults, (_, was, now) => match (was, now) {
    (none, some(posted)) => posted.inspector == tx.user_id
    (some(withdrawn), none) => withdrawn.inspector == tx.user_id or is_by_manager(tx)
    else => true
  })
}

// What stays fixed

inline fn cloths_keep_their_loom(before: State, after: State) -> Bool {
  after.cloths.all_changes(before.cloths, (_, was, now) => was is none or now?.loom == was?.loom)
}

// A fault's woven place comes from its span, its finished cloth's two lengths and the found tags.
// With `faults_are_never_edited`, this leaves only the tags free to change it.
inline fn faulty_cloths_keep_their_lengths(before: State, after: State) -> Bool {
  after.cloths.all_changes(before.cloths, (id, was, now) => {
    was?.shrinkage() is none or was?.stage == now?.stage or after.faults.count_under(id) == 0
  })
}

inline fn faulty_cloths_keep_their_rolls(before: State, after: State) -> Bool {
  after.rolls.all_changes(before.rolls, (_, was, now) => match (was, now) {
    (some(removed), none) => after.faults.count_under(removed.cloth) == 0
    else => true
  })
}

inline fn rolls_keep_their_stretch(before: State, after: State) -> Bool {
  after.rolls.all_changes(before.rolls, (_, was, now) => match (was, now) {
    (some(a), some(b)) => a.cloth == b.cloth and a.piece.span == b.piece.span
    else => true
  })
}

inline fn cuts_and_rewindings_change_only_rolls(before: State, after: State) -> Bool {
  is_alone = keeps_cloths_faults_and_standard(before, after)
    and after.tags.all_changes(before.tags, (_, _, _) => false)
  after.rolls.all_changes(before.rolls, (_, was, now) => was is none or now is none or is_alone)
}

inline fn faults_are_never_edited(before: State, after: State) -> Bool {
  after.faults.all_changes(before.faults, (_, was, now) => was is none or now is none)
}

// What fits

inline fn cuts_make_up_their_roll(before: State, after: State) -> Bool {
  after.rolls.all_changes(before.rolls, (_, was, now) => {
    roll = now else return true
    if was is some(earlier) and earlier.is_cut() { return roll == earlier }
    [head, tail] = roll.cut_into else return not roll.is_cut()

    // The head is the inner part if the roll was rewound after the cut was measured.
    after.rolls.get(head) is some(a)
      and after.rolls.get(tail) is some(b)
      and a.cloth == roll.cloth
      and b.cloth == roll.cloth
      and (roll.piece.is_made_of(a.piece, b.piece) or roll.piece.is_made_of(b.piece, a.piece))
  })
}

inline fn faults_lie_within_cloths(before: State, after: State) -> Bool {
  after.faults.all_changes(before.faults, ((cloth, _), _, now) => {
    fault = now else return true
    after.cloths.get(cloth)?.shrinkage() is some(lengths) and fault.span.end <= lengths.finished_mm
  })
}

spec fn State.has_rolls_within_cloths(self) -> Bool {
  every id: Text {
    if @rolls.row(id) is some(roll) {
      @cloths.row(roll.cloth)?.stage is some(:finished(lengths))
        and roll.piece.span.end <= lengths.finished_mm
    }
  }
}

pub proof fn new_mill_has_rolls_within_cloths() { claim State {}.has_rolls_within_cloths() }

// Tags and their readings

inline fn looms_place_their_own_tags(before: State, after: State, tx: Tx) -> Bool {
  after.tags.all_changes(before.tags, ((id, _), was, now) => match (was, now) {
    (none, some(_)) => after.cloths.get(id) is some(cloth) and is_by_loom(tx, cloth.loom)
    (some(a), some(b)) => a.woven_mm == b.woven_mm
    else => true
  })
}

inline fn only_managers_strike_out_tags(before: State, after: State, tx: Tx) -> Bool {
  after.tags.all_changes(before.tags, (_, _, now) => now is not none or is_by_manager(tx))
}

// The exception is that undoing a finishing forgets its readings.
inline fn tags_change_only_tags(before: State, after: State) -> Bool {
  is_alone = keeps_cloths_faults_and_standard(before, after)
    and after.rolls.all_changes(before.rolls, (_, _, _) => false)
  after.tags.all_changes(before.tags, ((id, _), _, _) => {
    is_alone
      or (before.cloths.get(id)?.shrinkage() is not none
        and after.cloths.get(id)?.shrinkage() is none)
  })
}

inline fn readings_fit(before: State, after: State) -> Bool {
  after.tags.all_changes(before.tags, ((id, label), _, now) => {
    after.fits(id, label, now?.pin() else return true)
  })
}

inline fn readings_end_with_the_finishing(before: State, after: State) -> Bool {
  after.cloths.all_changes(before.cloths, (id, was, now) => {
    was?.shrinkage() is none or was?.stage == now?.stage or not after.has_readings(id)
  })
}

// What the rules ask about a change

fn is_by_manager(tx: Tx) -> Bool { tx.role >= Role.manager.rank }

inline fn keeps_cloths_faults_and_standard(before: State, after: State) -> Bool {
  after.cloths.all_changes(before.cloths, (_, _, _) => false)
    and after.faults.all_changes(before.faults, (_, _, _) => false)
    and after.standards.all_changes(before.standards, (_, _, _) => false)
}

fn State.has_readings(self, cloth: Str) -> Bool {
  claim result == any label: Text { @tags.row((cloth, label))?.finished_mm is not none }

  for row in @tags.all().under(cloth) {
    if row.value().finished_mm is none { continue }
    prove @tags.row((cloth, row.key().1))?.finished_mm is not none
    return true
  }

  false
}

// The rules that every change to the stored data has to follow. The store checks them all at every
// change, and those with a `proved require` are also proved of every route.
part of state

pub State is saved_state.Stored {
  keeps_members = true

  // Someone may be dismissed while a request of theirs is under way.
  fn check_caller(self, user: saved_state.AppUser, now: Moment) { @refuse_if_left(user.id, now) }

  fn rules(before: State, after: State, edit tx: Tx) {
    // A `proved require` has to stay in this function, or those in the functions below would have
    // to hold of any two states, and not just of each route's change.
    receiver_confirms = tx.keeps_rule(
      "a key's holder changes only when the receiver confirms",
      after.keys.all_new_values(before.keys, key => key.holder, holder => holder == tx.user_id),
    )
    proved require receiver_confirms

    staff_rules(before, after, edit tx)
    key_rules(before, after, edit tx)
    history_rules(before, after, edit tx)
    retirement_rules(before, after, edit tx)
    rota_rules(before, after, edit tx)
    alarm_code_rules(before, after, edit tx)
    quota_rules(before, after, edit tx)
  }
}

fn is_by_manager(tx: Tx) -> Bool { tx.role >= manager_role }

fn staff_rules(before: State, after: State, edit tx: Tx) {
  tx.guard_rule(
    "only a manager changes the staff list",
    after.people.all_changes(before.people, (_, _, _) => is_by_manager(tx)),
  )

  nobody_is_removed = tx.keeps_rule(
    "nobody is removed from the staff list",
    after.people.all_changes(before.people, (_, _, person) => person is not none),
  )
  proved require nobody_is_removed
}

fn key_rules(before: State, after: State, edit tx: Tx) {
  tx.guard_rule(
    "only a manager adds or retires a key",
    after.keys.all_changes(
      before.keys,
      (_, was, key) => is_by_manager(tx) or (was is none) == (key is none),
    ),
  )

  tx.guard_rule(
    "only a manager marks a key as kept, or as not kept",
    after.keys.all_changes(before.keys, (_, was, key) => {
      is_by_manager(tx) or was?.holder != key?.holder or was?.is_kept == key?.is_kept
    }),
  )

  mark_is_cleared = tx.keeps_rule(
    "a key isn't kept when it's new, or when its holder changes",
    after.keys.all_changes(before.keys, (_, was, key) => {
      key?.is_kept != true or was?.holder == key?.holder
    }),
  )
  proved require mark_is_cleared
}

fn history_rules(before: State, after: State, edit tx: Tx) {
  change_is_recorded = tx.keeps_rule(
    "each change of holder adds one handover to the key's history",
    after.keys.all_changes(before.keys, (label, was, key) => match (was, key) {
      (some(from), some(to)) if from.holder != to.holder => {
        after.history.count_under(label) == before.history.count_under(label) + 1
      }
      else => true
    }),
  )
  proved require change_is_recorded

  // With the other rules here, this makes each history one chain that ends with the holder.
  history_starts_empty = tx.keeps_rule(
    "a new key starts with no history",
    after.keys.all_changes(before.keys, (label, was, _) => {
      was is not none or after.history.count_under(label) == 0
    }),
  )
  proved require history_starts_empty

  handover_is_true = tx.keeps_rule(
    "a new handover is from the key's old holder to its new one, and is dated now",
    after.history.all_changes(before.history, ((label, _), _, added) => {
      confirmed = added else return true
      before.keys.get(label)?.holder == confirmed.giver
        and after.keys.get(label)?.holder == confirmed.receiver
        and confirmed.giver != confirmed.receiver
        and confirmed.at == tx.now
    }),
  )
  proved require handover_is_true

  receiver_is_trusted = tx.keeps_rule(
    "a key is handed over only to someone who is trusted, and hasn't left",
    after.history.all_new_values(
      before.history,
      confirmed => confirmed.receiver,
      receiver => {
        before.people.get(receiver) is some(person) and person.may_carry_key(tx.now)
      },
    ),
  )
  proved require receiver_is_trusted

  history_is_fixed = tx.keeps_rule(
    "a confirmed handover is never edited or removed",
    after.history.all_old_rows(before.history, _ => false),
  )
  proved require history_is_fixed
}

fn retirement_rules(before: State, after: State, edit tx: Tx) {
  removal_is_recorded = tx.keeps_rule(
    "each key that's removed is recorded as retired",
    after.keys.all_changes(before.keys, (label, was, key) => {
      was is none
        or key is not none
        or after.retirements.count_under(label) == before.retirements.count_under(label) + 1
    }),
  )
  proved require removal_is_recorded

  retirement_is_true = tx.keeps_rule(
    "a retirement names the key's last holder, is dated now, and is never edited or removed",
    after.retirements.all_changes(before.retirements, ((label, _), was, added) => {
      was is none
        and added is some(retired)
        and before.keys.get(label)?.holder == retired.holder
        and not after.keys.has(label)
        and retired.at == tx.now
    }),
  )
  proved require retirement_is_true
}

fn rota_rules(before: State, after: State, edit tx: Tx) {
  tx.guard_rule(
    "only a manager changes the rota",
    after.shifts.all_changes(before.shifts, (_, _, _) => is_by_manager(tx))
      and after.absences.all_changes(before.absences, (_, _, _) => is_by_manager(tx))
      and after.callouts.all_changes(before.callouts, (_, _, _) => is_by_manager(tx)),
  )
}

fn alarm_code_rules(before: State, after: State, edit tx: Tx) {
  tx.guard_rule(
    "only its owner sets an alarm code, though a manager may cancel one",
    after.alarm_codes.all_changes(before.alarm_codes, (owner, _, code) => {
      owner == tx.user_id or (is_by_manager(tx) and code is none)
    }),
  )
}

pub const max_callouts = 200

// These keep planning quick. A change that goes over one gets 409, with its message.
fn quota_rules(before: State, after: State, edit tx: Tx) {
  now = tx.now
  since = now - look_back.for_current_rows
  tx.guard_rule(
    "the quota of people",
    after.people.size() <= 2_000,
    message: "The staff list can have 2,000 people.",
  )

  tx.guard_rule(
    "the quota of trusted people",
    after.people.all_changes(before.people, (_, _, changed) => match changed {
      some(person) if person.may_carry_key(now) => after.carrier_count(now) <= 30
      else => true
    }),
    message: "At most 30 people can be trusted with a key.",
  )

  tx.guard_rule("the quota of keys", after.keys.size() <= 12, message: "There can be 12 keys.")

  tx.guard_rule(
    "the quota of shifts",
    after.shifts.size() <= before.shifts.size() or after.shifts_ending_from(since).size <= 1_000,
    message: "At most 1,000 shifts can be entered ahead.",
  )

  tx.guard_rule(
    "the quota of absences",
    after.absences.size() <= before.absences.size()
      or after.absences_ending_from(since).size <= 200,
    message: "At most 200 absences can be entered ahead.",
  )

  tx.guard_rule(
    "the quota of call-outs",
    after.callouts.size() <= before.callouts.size()
      or after.current_callouts(now).size <= max_callouts,
    message: "At most 200 call-outs can be booked ahead.",
  )
}

fn State.carrier_count(self, now: Moment) -> Int {
  @people.all().values().count(person => person.may_carry_key(now))
}

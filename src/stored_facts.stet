// Turns the stored rows into the facts that a plan is made from.
import ./callout
import ./deserted
import ./plan { Facts, KeyPlace, RecentHolder }
import ./rota { leeway, Rota }
import ./state { State }
import ./stored_rota { rota_at }

pub fn facts_at(state: State, now: Moment) -> Facts {
  claim result.now == now
  claim identical(result.rota, Rota {
    ..rota_at(state, now, since: now),
    visits: callout.visits(state, now),
  })

  claim result.deserted == deserted.duties(state, now)

  // Each key is there once, with its recorded holder and whether it's kept.
  claim result.keys.size == state.keys.entries().size
  claim every i, (label, key) in state.keys.entries() {
    result.keys[i].label == label
      and result.keys[i].holder == key.holder
      and result.keys[i].is_kept == key.is_kept
  }

  claim result.recent_holders == recent_givers(state, now) + recently_retired(state, now)

  keys = state.keys.all()
    .to_list()
    .map(((label, key)) => KeyPlace { label, holder: key.holder, is_kept: key.is_kept })

  Facts {
    now,
    rota: Rota { ..rota_at(state, now, since: now), visits: callout.visits(state, now) },
    keys,
    recent_holders: recent_givers(state, now) + recently_retired(state, now),
    deserted: deserted.duties(state, now),
  }
}

// The givers in the handovers that are dated within half an hour of now. None of them is taken to
// have the key any later than now.
fn recent_givers(state: State, now: Moment) -> List<RecentHolder> {
  claim every recent in result {
    now - 30m <= recent.until <= now and any ((label, _), receipt) in state.receipts.entries() {
      had_key_until(recent, label, receipt.giver, receipt.at, now)
    }
  }

  claim every id: (Text, Text) {
    if state.receipts.row(id) is some(receipt) and now - 30m <= receipt.at <= now + 30m {
      any recent in result { had_key_until(recent, id.0, receipt.giver, receipt.at, now) }
    }
  }

  // A handover may be dated after `now`, if it was confirmed since or the clock has been set back.
  receipts = state.receipts.all_by(it => it.at).from(now - leeway).through(now + leeway).to_list()
  prove every id: (Text, Text) {
    if state.receipts.row(id) is some(receipt) and now - 30m <= receipt.at <= now + 30m {
      receipts.has((id, receipt))
    }
  }

  givers = receipts.map((((key, _), receipt)) => {
    RecentHolder { person: receipt.giver, key, until: min(receipt.at, now) }
  })

  prove every i, ((label, _), receipt) in receipts {
    had_key_until(givers[i], label, receipt.giver, receipt.at, now)
  }

  prove every recent in givers { now - 30m <= recent.until <= now }
  givers
}

// Likewise for the last holders of the keys that were retired.
fn recently_retired(state: State, now: Moment) -> List<RecentHolder> {
  claim every recent in result {
    now - 30m <= recent.until <= now and any ((label, _), retired) in state.retirements.entries() {
      had_key_until(recent, label, retired.holder, retired.at, now)
    }
  }

  claim every id: (Text, Text) {
    if state.retirements.row(id) is some(retired) and now - 30m <= retired.at <= now + 30m {
      any recent in result { had_key_until(recent, id.0, retired.holder, retired.at, now) }
    }
  }

  rows = state.retirements.all_by(it => it.at).from(now - leeway).through(now + leeway).to_list()
  prove every id: (Text, Text) {
    if state.retirements.row(id) is some(retired) and now - 30m <= retired.at <= now + 30m {
      rows.has((id, retired))
    }
  }

  holders = rows.map((((key, _), retired)) => {
    RecentHolder { person: retired.holder, key, until: min(retired.at, now) }
  })

  prove every i, ((label, _), retired) in rows {
    had_key_until(holders[i], label, retired.holder, retired.at, now)
  }

  prove every recent in holders { now - 30m <= recent.until <= now }
  holders
}

spec fn had_key_until(
  recent: RecentHolder,
  label: Str,
  person: Str,
  at: Moment,
  now: Moment,
) -> Bool {
  recent.key == label
    and recent.person == person
    and recent.until == min(at, now)
    and at <= now + 30m
}

// Turns the stored rows into the facts that a plan is made from.
import server/store
import ./callout
import ./deserted
import ./journey { KeyPlace }
import ./look_back
import ./plan { Facts, RecentHolder }
import ./rota { leeway, Rota }
import ./state { Parting, State }
import ./stored_rota { rota_at }

pub fn facts_at(state: State, now: Moment) -> Facts {
  claim result.now == now
  claim identical(result.rota, Rota {
    ..rota_at(state, now, look_back.for_plan),
    callouts: callout.all_counted(state, now),
  })

  claim result.deserted == deserted.duties(state, now)

  // Each key is there once, with its recorded holder and whether it's kept.
  claim result.keys.size == state.keys.entries().size
  claim every i, (label, key) in state.keys.entries() {
    result.keys[i].label == label
      and result.keys[i].holder == key.holder
      and result.keys[i].is_kept == key.is_kept
  }

  claim result.recent_holders == recent_givers(state, now) + recently_retired(state, now)

  keys = state.keys.all()
    .to_list()
    .map(((label, key)) => KeyPlace { label, holder: key.holder, is_kept: key.is_kept })

  Facts {
    now,
    rota: Rota {
      ..rota_at(state, now, look_back.for_plan),
      callouts: callout.all_counted(state, now),
    },
    keys,
    recent_holders: recent_givers(state, now) + recently_retired(state, now),
    deserted: deserted.duties(state, now),
  }
}

fn recent_givers(state: State, now: Moment) -> List<RecentHolder> {
  recent_holders(state.history, it => it.at, now)
}

fn recently_retired(state: State, now: Moment) -> List<RecentHolder> {
  recent_holders(state.retirements, it => it.at, now)
}

// Those who parted with a key within half an hour of now. None of them is taken to have it any
// later than now.
fn recent_holders<Row: Parting + Copy + Owned + Equal, By: store.Indexes<(Text, Text), Row>>(
  table: store.Table<(Text, Text), Row, store.InMemory, By>,
  by_time: pure fn(By) -> store.Index<Moment>,
  now: Moment,
) -> List<RecentHolder> {
  claim every recent in result {
    now - 30m <= recent.until <= now and any ((label, _), row) in table.entries() {
      had_key_until(recent, label, row.last_holder(), row.time(), now)
    }
  }

  claim every id: (Text, Text) {
    if table.row(id) is some(row) and now - 30m <= row.time() <= now + 30m {
      any recent in result {
        had_key_until(recent, id.0, row.last_holder(), row.time(), now)
      }
    }
  }

  // A row may be dated after `now`, if it was saved since or the clock has been set back.
  rows = table.all_by(by_time).from(now - leeway).through(now + leeway).to_list()
  prove every id: (Text, Text) {
    if table.row(id) is some(row) and now - 30m <= row.time() <= now + 30m { rows.has((id, row)) }
  }

  holders = rows.map((((key, _), row)) => {
    RecentHolder { person: row.last_holder(), key, until: min(row.time(), now) }
  })

  prove every i, ((label, _), row) in rows {
    had_key_until(holders[i], label, row.last_holder(), row.time(), now)
  }

  prove every recent in holders { now - 30m <= recent.until <= now }
  holders
}

spec fn had_key_until(
  recent: RecentHolder,
  label: Str,
  person: Str,
  at: Moment,
  now: Moment,
) -> Bool {
  recent.key == label
    and recent.person == person
    and recent.until == min(at, now)
    and at <= now + 30m
}

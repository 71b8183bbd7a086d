// The routes for the keys, and for who has each one.
import error
import json { Json }
import server/http { Request, Response }
import server/rate
import server/saved_state { Tx }
import server/verbs { Verbs }
import ./access { Manager, Worker }
import ./state { ConfirmedHandover, database, DoorKey, Label, Retirement, State }

pub fn add_routes(edit router: http.Router<Text>) {
  router.read("GET /keys", list)
  router.write("POST /keys", add)
  router.write("DELETE /keys/:label", retire)
  router.write("PUT /keys/:label/kept", set_kept)
  router.read("GET /keys/:label/handovers", history)
  router.write("POST /keys/:label/handovers", confirm_handover)
}

pub data KeyView is Json { label: Text, holder: Text, kept: Bool }
pub data KeysView is Json { keys: List<KeyView> }

fn view(state: State, label: Str, key: DoorKey) -> KeyView {
  KeyView { label, holder: state.person(key.holder).name, kept: key.is_kept }
}

fn list(_: Worker, request: Request) -> KeysView { database.read(request, state => listing(state)) }

pub fn listing(state: State) -> KeysView {
  KeysView { keys: state.keys.all().to_list().map(((label, key)) => view(state, label, key)) }
}

data NewKey is Json { label: Label }

// A new key is with the manager who adds it, until someone else confirms that they have it.
fn add(manager: Manager, request: Request, new: NewKey) -> Response {
  database.write(request, manager, (state, tx) => {
    if is_in_use(state, new.label) {
      fail error.conflict("a key has that label, or a retired one's history does", code: "taken")
    }

    key = DoorKey { holder: tx.user_id }
    state.keys.insert(new.label, key)
    http.json_of(201, view(state, new.label, key))
  })
}

fn is_in_use(state: State, label: Str) -> Bool {
  state.keys.has(label) or state.history.count_under(label) > 0
}

// For a key that's lost or no longer fits. Its history is kept.
fn retire(manager: Manager, request: Request, label: Str) -> Response {
  database.write(request, manager, (state, tx) => {
    retired = Retirement { holder: error.found(state.keys.get(label)).holder, at: tx.now }
    state.keys.remove(label)
    state.retirements.insert((label, tx.new_id()), retired)
    http.empty(204)
  })
}

data Marking is Json { kept: Bool }

fn set_kept(manager: Manager, request: Request, label: Str, sent: Marking) -> Response {
  database.write(request, manager, (state, _) => {
    key = DoorKey { ..error.found(state.keys.get(label)), is_kept: sent.kept }
    state.keys.put(label, key)
    http.json_of(200, view(state, label, key))
  })
}

pub data ConfirmedView is Json { from: Text, to: Text, at: Moment }
pub data HistoryView { handovers: List<ConfirmedView>, next: Text? }
HistoryView is Json { writes_null = true }

data Paging is http.Query { cursor: Text = "" }

fn history(_: Worker, request: Request, label: Str, paging: Paging) -> HistoryView {
  database.read(request, state => history_page(state, label, paging.cursor))
}

pub fn history_page(state: State, label: Str, cursor: Str) -> HistoryView {
  if not is_in_use(state, label) { fail error.not_found() }

  page =
    state.history.all().under(label).reversed().page(cursor, 100, (_, confirmed) => copy confirmed)
  handovers = page.items.map(confirmed => {
    (giver, receiver) = (state.person(confirmed.giver), state.person(confirmed.receiver))
    ConfirmedView { from: giver.name, to: receiver.name, at: confirmed.at }
  })

  HistoryView { handovers, next: page.next }
}

data Confirmation is Json { from: Text }

// Every confirmation is kept for good, so one person mustn't be able to fill the store with them.
const confirmations = rate.Rate { name: "confirmations", n: 100, per: 1h, burst: 100 }

fn confirm_handover(
  receiver: Worker,
  request: Request,
  label: Str,
  sent: Confirmation,
) -> Response {
  rate.enforce(confirmations, receiver.id)
  database.write(request, receiver, (state, tx) => {
    receive(edit state, edit tx, label, sent.from)
    http.json_of(200, view(state, label, error.found(state.keys.get(label))))
  })
}

// Records that the caller has the key, whether or not that was planned. They have to name its
// recorded holder, so a confirmation that arrives late is refused if someone else has the key by
// then. The name is only compared with the holder's, since looking it up would tell anyone who is
// on the staff list.
fn receive(edit state: State, edit tx: Tx, label: Str, giver_name: Str) {
  claim if succeeds {
    state.keys.row(label) is some(key) and key.holder == tx.user_id
  }

  // It's accepted just if the caller has the key already, or is trusted and names its holder.
  claim succeeds
    == ((old state).keys.row(label) is some(key)
      and (key.holder == tx.user_id
        or (state.people.row(key.holder) is some(giver)
          and giver.is_named(giver_name)
          and state.people.row(tx.user_id) is some(person)
          and person.may_carry_key(tx.now))))

  // It's still kept just if it was, and the caller had it already.
  claim if succeeds {
    (old state).keys.row(label) is some(was)
      and state.keys.row(label)?.is_kept == (was.is_kept and was.holder == tx.user_id)
  }

  claim state.keys.differs_only_at((old state).keys, label)

  key = error.found(state.keys.get(label))
  if key.holder == tx.user_id { return }

  if not state.person(tx.user_id).may_carry_key(tx.now) {
    fail error.forbidden("you aren't trusted with a key", code: "not_trusted")
  }

  if not state.person(key.holder).is_named(giver_name) {
    fail error.conflict("that isn't the key's recorded holder", code: "wrong_holder")
  }

  confirmed = ConfirmedHandover { giver: key.holder, receiver: tx.user_id, at: tx.now }
  state.keys.put(label, DoorKey { holder: tx.user_id, is_kept: false })
  state.history.insert((label, tx.new_id()), confirmed)
}

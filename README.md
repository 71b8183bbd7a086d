# Who Has the Door Key

An HTTP service that plans how a restaurant's few door keys pass between staff on overlapping
shifts, so that whoever opens or locks up has one. The manager enters the shifts and says who is
trusted with a key. Staff confirm each key that they receive. The plan is worked out from those facts
whenever someone asks, so a sick call, a resignation or a missed handover changes it at once. One
server is for one restaurant.

## Running it

    stet build
    MANAGER_NAME=meg MANAGER_PASSWORD='a long password' \
      ALARM_PANELS=door:replace-this-with-a-random-token tmp/main

It listens on `HOST` and `PORT` (127.0.0.1:8080), and keeps its data in the folder `DATA` (data/).
The manager's account is made the first time that their name is given. `ALARM_PANELS` is an optional
list of `name:token` pairs, separated by commas.

In another shell, plan a day on which Meg opens and Ann locks up, with one key:

    api() { curl -s "127.0.0.1:8080$2" -H "Authorization: Bearer $1" ${3:+--json "$3"}; echo; }
    field() { sed "s/.*\"$1\":\"\([^\"]*\)\".*/\1/"; }

    meg=$(api '' /login '{"name":"meg","password":"a long password"}' | field token)
    invitation=$(api $meg /people '{"name":"ann","trusted":true}' | field invitation)
    api '' /join '{"invitation":"'$invitation'","password":"only Ann knows"}'
    ann=$(api '' /login '{"name":"ann","password":"only Ann knows"}' | field token)

    api $meg /keys '{"label":"red"}'
    api $meg /shifts '{"shifts":[
      {"person":"meg","starts":"2030-03-04T08:00:00Z","ends":"2030-03-04T16:00:00Z"},
      {"person":"ann","starts":"2030-03-04T14:00:00Z","ends":"2030-03-04T23:00:00Z"}]}'
    api $ann /plan

The plan, with its times shortened:

    {"uncovered":0, "to_collect":[],
     "handovers":[{"key":"red","from":"meg","to":"ann","earliest":"14:00","latest":"16:00"}],
     "duties":[{"duty":"opening","at":"08:00","uncovered":false,"person":"meg","key":"red"},
               {"duty":"closing","at":"23:00","uncovered":false,"person":"ann","key":"red"}]}

Ann confirms that she has the key, and gets an alarm code. The panel is told that it isn't active,
since it isn't within half an hour of her closing:

    api $ann /keys/red/handovers '{"from":"meg"}'
    code=$(api $ann /me/alarm '{}' | field code)
    api replace-this-with-a-random-token /alarm/check '{"code":"'$code'"}'

## Routes

Times are RFC 3339, with any offset, and come back in UTC. An error is `{"error", "message"}`.

| Route | Who | Body, or what it's for |
|-|-|-|
| `POST /join` | anyone | `invitation`, `password` |
| `POST /login` | anyone | `name`, `password`. Returns a bearer `token` |
| `GET /healthz` | anyone | Whether the server is up |
| `POST /logout`, `GET /me` | staff | |
| `GET /plan` | staff | The handovers, the duties, and the keys for the manager `to_collect` |
| `GET /keys`, `GET /shifts` | staff | Who has each key, and the shifts as they were entered |
| `POST /keys/:label/handovers` | the receiver | `from`, which is the key's recorded holder |
| `GET /keys/:label/handovers` | staff | Confirmed handovers, newest first. Pass `next` as `?cursor=` |
| `POST /me/alarm` | staff | Returns a new six-digit `code`, once |
| `GET /me/alarm` | staff | The times at which the caller's code will work |
| `POST /alarm/check` | a panel | `code`. Returns `active`, and if so the `person` |
| `GET`, `POST /people` | manager | `name`, `trusted`. Returns an `invitation`, good for a week |
| `POST /people/:name/invitation` | manager | Invites them again, as for a forgotten password |
| `PUT /people/:name/trust` | manager | `trusted` |
| `PUT`, `DELETE /people/:name/resignation` | manager | `leaves_at` |
| `POST /keys`, `DELETE /keys/:label` | manager | `label` |
| `POST /shifts`, `DELETE /shifts/:id` | manager | `shifts`, each with `person`, `starts`, `ends` |
| `GET`, `POST /absences`, `DELETE /absences/:id` | manager | A sick call: `person`, `from`, `until` |

There's room for 2,000 people, 30 of them trusted at a time, 12 keys, and 1,000 shifts and 200
absences ahead. Planning takes about a second at those limits, and about a millisecond for a week
with nine people and three keys.

## What's proved, and what's tested

**Proved**
- No request can make anyone but its own sender a key's holder, or alter a confirmed handover. A key
  has one field for its holder, so it has exactly one.
- Every opening and closing that's still to come is in the plan. It's either flagged as uncovered,
  or given to a trusted person who arrives or leaves just then, with a key that the plan has them
  holding. Working out who holds a key at that time is only tested.
- Nobody is planned to lock up at the end of their final shift. If a leaver has a key and no
  handover of it is planned, it's listed for the manager to collect.
- An alarm code is active only for a trusted person, within 30 minutes of the start or end of one of
  their shifts. A person's alarm times are exactly those around the duties that the plan gives them.
- The shifts that are planned with leave out every absence that's given to the planner.

**Checked on every plan,** by a check that's proved. If it failed, the request would get a 500.
- Each key's handovers start from its recorded holder, go only to trusted people, are still to come,
  and find both people at work.
- A key's handovers never end with a leaver, so a leaver who is given one passes it on at work.

**Only tested**
- That duties get covered at all, and with few handovers. Random rotas are compared with a slow model
  that tries everything. With up to three keys, and none to collect, no plan that gets keys back as
  promptly covers more duties, or as many with fewer handovers. With more keys, a plan may not be the
  best possible.
- A key is left to collect only if no handovers could get it back.
- Following a plan for three keys doesn't change the rest of it.
- The proofs about plans take the shifts, the keys, and who is trusted or leaving as given. Reading
  those from the store, finding a code's owner, and writing the replies are tested through the server.
- So are who may use each route, confirmations that race, and crashes. The store also checks at
  every change that only a manager edits the staff list or the rota.

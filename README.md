# Who Has the Door Key

An HTTP service that plans how a restaurant's few door keys pass between staff on overlapping
shifts, so that whoever opens or locks up has one. The manager enters the shifts and says who is
trusted with a key. Staff confirm each key that they receive. The plan is worked out from those facts
whenever someone asks, so a sick call, a resignation or a missed handover changes it at once. One
server is for one restaurant.

## Running it

    stet build
    MANAGER_NAME=meg MANAGER_PASSWORD='a long password' \
      ALARM_PANELS=door:replace-this-with-a-random-token tmp/main

It listens on `HOST` and `PORT` (127.0.0.1:8080), and keeps its data in the folder `DATA` (data/).
The manager's account is made the first time that their name is given. `ALARM_PANELS` is an optional
list of `name:token` pairs, separated by commas.

`MANAGER_PASSWORD` is only that account's first password. To change it, use `POST /me/password`. If
a manager has forgotten theirs, restart with a new `MANAGER_NAME` and `MANAGER_PASSWORD`, which adds
a second manager. As that one, confirm any keys that the old account has, and record its
resignation. A manager is added as trusted, so this needs one of the 30 trusted places to be free.
Keep one spare, since only a manager can free one.

In another shell, plan a day on which Meg opens and Ann locks up, with one key:

    api() { curl -s "127.0.0.1:8080$2" -H "Authorization: Bearer $1" ${3:+--json "$3"}; echo; }
    field() { sed "s/.*\"$1\":\"\([^\"]*\)\".*/\1/"; }

    meg=$(api '' /login '{"name":"meg","password":"a long password"}' | field token)
    invitation=$(api $meg /people '{"name":"ann","trusted":true}' | field invitation)
    api '' /join '{"invitation":"'$invitation'","password":"only Ann knows"}'
    ann=$(api '' /login '{"name":"ann","password":"only Ann knows"}' | field token)

    api $meg /keys '{"label":"red"}'
    api $meg /shifts '{"shifts":[
      {"person":"meg","starts":"2030-03-04T08:00:00Z","ends":"2030-03-04T16:00:00Z"},
      {"person":"ann","starts":"2030-03-04T14:00:00Z","ends":"2030-03-04T23:00:00Z"}]}'
    api $ann /plan

The plan, with its times shortened:

    {"uncovered":0, "to_collect":[], "callouts":[],
     "handovers":[{"key":"red","from":"meg","to":"ann","earliest":"14:00","latest":"16:00"}],
     "duties":[{"duty":"opening","at":"08:00","uncovered":false,"person":"meg","key":"red"},
               {"duty":"closing","at":"23:00","uncovered":false,"person":"ann","key":"red"}]}

Ann confirms that she has the key, and gets an alarm code. The panel is told that it isn't active,
since it isn't within half an hour of her closing:

    api $ann /keys/red/handovers '{"from":"meg"}'
    code=$(api $ann /me/alarm '{}' | field code)
    api replace-this-with-a-random-token /alarm/check '{"code":"'$code'"}'

## Routes

Times are RFC 3339, with any offset, and come back in UTC. An error is `{"error", "message"}`.
A client that may resend a confirmation should give it an `Idempotency-Key` header. Otherwise it
counts as a new one if the key has since gone back to the same giver.

| Route | Who | Body, or what it's for |
|-|-|-|
| `POST /join` | anyone | `invitation`, `password` |
| `POST /login` | anyone | `name`, `password`. Returns a bearer `token` |
| `GET /healthz` | anyone | Whether the server is up |
| `POST /logout`, `GET /me` | staff | |
| `POST /me/password` | staff | `old_password`, `password`. Ends the caller's sessions and alarm code, and returns a new `token` |
| `GET /plan` | staff | The handovers, the duties, the `callouts` that count, and the keys for the manager `to_collect` |
| `GET /keys`, `GET /shifts` | staff | Each key's `holder` and whether it's `kept`, and the shifts as they were entered, until 24 hours after each ends |
| `POST /keys/:label/handovers` | the receiver | `from`, which is the key's recorded holder |
| `GET /keys/:label/handovers` | staff | Confirmed handovers, newest first. Pass `next` as `?cursor=` |
| `POST /me/alarm` | staff | Returns a new six-digit `code`, once |
| `GET /me/alarm` | staff | The times at which the caller's code will work |
| `POST /alarm/check` | a panel | `code`. Returns `active`, and if so the `person` |
| `GET`, `POST /people` | manager | `name`, `trusted`. Returns an `invitation`, good for a week |
| `POST /people/:name/invitation` | manager | Invites them again, as for a forgotten password. A manager can't be invited again |
| `PUT /people/:name/trust` | manager | `trusted` |
| `PUT`, `DELETE /people/:name/resignation` | manager | `leaves_at`, and optionally `more_shifts` |
| `POST /keys`, `DELETE /keys/:label` | manager | `label` |
| `PUT /keys/:label/kept` | manager | `kept`, true or false. Returns the key |
| `POST /shifts`, `DELETE /shifts/:id` | manager | `shifts`, each with `person`, `starts`, `ends` |
| `GET`, `POST /absences`, `DELETE /absences/:id` | manager | A sick call: `person`, `from`, `until` |
| `POST /callouts` | manager | Books a call-out: `person`, `duty` (`opening` or `closing`), `at` |
| `GET /callouts`, `DELETE /callouts/:id` | manager | Each has those, an `id`, and whether it has `lapsed` |
| `GET /callouts/suggestions?at=TIME` | manager | Who to ring for the duty at that time. Send a `+` as `%2B` |

If someone is locking up more than 30 minutes late, their code is refused. The manager then finds
their shift in `GET /shifts`, deletes it, and enters it again with the time that they'll really
leave. The closing moves to that time, and their code works around it if they have a key.

A leaver's last entered shift counts as their final one, so the plan asks for their key by then. If
they have more shifts to come, send `"more_shifts": true` with the resignation, and they're planned
like someone who's staying. It's shown wherever `leaves_at` is, even after it stops counting.
That's once `leaves_at` is seven days or less after now, or after the end of anyone's entered shift,
worked or not. It's false if it's left out, even when a resignation is sent again, and withdrawing
the resignation clears it. The service takes the manager's word for it, so if the promised shifts
never come, a key may have to be collected.

The manager can mark a key as `kept`, so that it stays with its holder (rule 9 in NOTES.md).

When a duty has no key, the manager can call someone out just to open or lock up. For the 15 minutes
after the opening, or before the closing, they can also bring, leave or take a key. The suggestions
show who has each of the `keys` at that duty, and the `people` whose booking would cover it and
leave fewer duties uncovered. Each has the plan's `uncovered` and `handovers` if they're booked, and
`otherwise_at`, which is their arrival or departure that day that's nearest to the duty and still to
come. They're ordered by fewest `uncovered`, nearest `otherwise_at`, fewest `handovers` and name. A
call-out has `lapsed` while it doesn't count, as when its duty has moved, and a booking that
wouldn't count gets 409. NOTES.md has the rules.

Nobody can be promoted, so a new manager needs a new name. A name can't be used again, even after
its person has left. A handover's window can end with a shift, even if its person works on into
their next one.

There's room for 2,000 people, 30 of them trusted at a time, 12 keys, and 1,000 shifts, 200 absences
and 200 call-outs ahead. Planning takes a second or two at those limits, and about a millisecond for
a week with nine people and three keys. More than three keys can add about 30 ms. Staff take turns
for `GET /plan` and `GET /me/alarm`, two people at a time, and get 429 after waiting 25 seconds. The
alarm panel doesn't wait for a turn.

Suggestions make a plan for each person who could be booked. That takes under a tenth of a second
for four weeks with nine people and three keys, and 30 to 50 seconds at the limits, which
slow/suggestions.stet measures. They're worked out one at a time, apart from the staff's turns, and
get 429 after waiting 25 seconds.

## What's proved, and what's tested

The numbers are those of the rules in NOTES.md. The proofs run from the stored data to what a reply
says. They trust the store, and don't say that a request gets an answer. Who sent a request, what
it said, the time, matching names, hashing codes and writing JSON are only tested.

**Proved**
- *Holders (1).* Each key has exactly one holder. A request can make nobody but its sender the
  holder, though a manager can act as someone else by using their invitation. A trusted person who
  names the holder gets the key, within their hourly limit.
- *History (1).* A new key has no history. Each change of holder adds one handover to it, from the
  old holder to the new one, who is trusted. Nothing else adds to it, and nothing alters it. Who
  had a key when it was retired is recorded apart from its history, with the time.
- *What a plan starts from (5).* It uses what's stored: who has each key, which keys are kept, and
  who is trusted or leaving. Its shifts are the entered ones, less absences and any time after
  someone leaves. The reply shows the whole plan and nothing else, with the handovers in order of
  `earliest`. That it's the best plan is only tested.
- *Duties (2).* The plan lists each opening and closing of those shifts once, until 30 minutes after
  its time. It names someone whom the duty belongs to, and flags it just when there's nobody.
- *Whose duty it is (2, 8).* It belongs to each trusted person who arrives or leaves just then, or
  is called out for it, and who has a key. Until its time, that means the key that they'd have if
  every planned handover were made within its window. Afterward, they have to really hold a key, or
  have held one at or since its time, even if it's now retired.
- *Shifts.* `GET /shifts` lists each shift as it was entered, until 24 hours after its end, and no
  other.
- *Days that nobody works (2).* If everyone on a day's shifts is absent or has left, for the whole
  of them, its opening and closing stay in the plan, flagged. That no other day is flagged this way
  is only tested.
- *Leavers (3).* Someone who has resigned is planned as a leaver unless `more_shifts` counts, as
  described above. A leaver is never planned to lock up at the end of their final shift.
- *Keys to collect (3).* A key is listed to collect just when its holder is a leaver or isn't
  trusted, and the plan doesn't hand it over. It's due at the end of the leaver's final shift, or
  now if that's over or the holder isn't trusted.
- *Kept keys (9).* The plan shows no handover of a kept key. So if its holder is a leaver or
  isn't trusted, it's listed to collect. A new key isn't kept, and a key stops being kept when its
  holder changes. Confirming a key that's already yours leaves it kept.
- *Call-outs (10).* A call-out never changes the openings and closings. It counts just when
  NOTES.md says, and lasts for 15 minutes, or the whole day if that's shorter. The plan and the
  alarm codes use just the call-outs that count, and the plan lists just those.
- *Suggestions (11).* Each suggested person passes the checks that a booking makes. A trial booking
  of them, at that same moment, covers the duty, leaves fewer duties uncovered, and gives the
  promised counts. That a real booking gives the same plan as the trial is only tested.
- *Alarm codes (8).* The panel is told that a code is active just when it's within 30 minutes of a
  duty that belongs to its owner, whoever the plan names, or of one that they could do while they're
  a key's recorded holder. So before a duty, it works both for someone who is yet to be given the
  key, and for the person who still has it. A code that's out of its hours gets the same answer as a
  wrong one.
- *Secrets.* No GET's reply depends on anyone else's alarm code. Absences, and whether someone else
  is trusted or leaving, can show only in the plan, which all staff see, in the caller's alarm
  times, and in the manager's lists and suggestions. This covers the GETs that src/privacy.stet
  lists, which is all that read the stored data, but not how long a reply takes.

**Checked on every plan.** The check itself is proved, and a plan that failed it would give a 500.
What's said above about who has a key for a duty rests on it.
- Each key's handovers start from its recorded holder, go only to trusted people, and are still to
  come. Both people are at work or on a call-out for the whole window, and the restaurant doesn't
  shut partway through it (4).
- A leaver passes on every key that isn't to be collected by the end of their final shift, however
  late in its window each handover is made (3).
- A leaver's call-out ends before their final shift does (3).
- If a day is flagged because nobody works it, nobody is at work or called out at its opening or its
  closing, so no code works for those duties (2).

**Checked by the store at every change**
- Only a manager edits the staff list, the rota or the call-outs, or adds, retires or marks a key.
  Only its owner sets an alarm code. The quotas hold.

**Only tested**
- That a plan covers all that can be covered, with the fewest handovers (5), and that it passes the
  check above. Small random rotas with one to six keys, including kept keys and keys to collect, are
  compared with a slow model that tries everything, as are rotas with call-outs. No plan that gets
  keys back as promptly, and leaves those that are kept or to collect where they are, covers more
  duties, or as many with fewer handovers.
- That no other day is taken to have nobody left to work it (2). Random shifts, absences and
  resignations are compared with a slow model at every quarter of an hour.
- The times that `GET /me/alarm` lists (8), against the same model.
- That removing the lapsed call-outs leaves the very same plan and alarm times (10), which call-outs
  `GET /callouts` shows as lapsed, and the order of both lists, on random rotas.
- That the suggestions leave out nobody who would help, and their order, `otherwise_at` and `keys`.
  They're compared with booking each person in turn (11).
- Which bookings are refused.
- That marking a key saves the value that was sent and leaves its holder alone, so that it adds no
  history. That a key stays kept when its holder resigns, and that replies show the saved `kept`.
- With more than three keys, the search for the fewest handovers stops after about 30 ms, so even
  one week's plan may have some to spare (5). With up to twelve keys, it's tested that stopping
  early uncovers nothing.
- A key that isn't kept is left to collect only if no handovers could get it back.
- Each key's handovers are listed in the order that they're made.
- That with up to three keys, no equal plan hands over sooner (6), against the model that tries
  everything.
- That with up to three keys, waiting within a window, or making a handover at any time in it,
  doesn't change the rest of the plan's handovers (7).
- The replies of the other routes, who may use each route, confirmations that race, and crashes.
- A leaver's password and sessions stop working, and so do the invitations that they made.
- Changing a password ends the old one, and its owner's sessions and alarm code (12), even if
  they're in use just then or the power fails. Guessing the old one is limited.
- The time that a plan takes at the quotas, and that suggestions take for four weeks. A rush of
  reads by staff, or of suggestions, doesn't hold up the alarm panel.
- Others get the same replies, to reads and to writes, whether or not someone has an alarm code. So
  do staff, whether or not there's an absence, a resignation, a loss of trust or a new colleague
  that leaves the plan as it was.

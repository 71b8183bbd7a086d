# Who Has the Door Key

A restaurant has only a few door keys, and whoever opens or locks up needs one. This HTTP service
plans how the keys pass between staff on overlapping shifts, with as few handovers as it can. It
also tells the alarm panel to accept each person's code only around their own openings and closings,
which are called *duties*.

The manager enters the shifts and says who is trusted with a key, and staff confirm each key that
they receive. The plan is worked out afresh whenever someone asks, so a sick call, a resignation or
a missed handover changes it at once. One server is for one restaurant. NOTES.md has the exact
rules.

## Making a plan

Build the server, and start it with the first manager's name and password:

    stet build
    MANAGER_NAME=meg MANAGER_PASSWORD='a long password' \
      ALARM_PANELS=door:replace-this-with-a-random-token tmp/main

It listens on `HOST` and `PORT` (127.0.0.1:8080), and keeps its data in the folder `DATA` (data/).
`ALARM_PANELS` is an optional list of `name:token` pairs, separated by commas.

In another shell, log in as Meg and invite Ann, who uses the invitation to choose her password:

    api() { curl -s -X "$2" "127.0.0.1:8080$3" -H "Authorization: Bearer $1" ${4:+--json "$4"}; echo; }
    field() { sed "s/.*\"$1\":\"\([^\"]*\)\".*/\1/"; }

    meg=$(api '' POST /login '{"name":"meg","password":"a long password"}' | field token)
    invitation=$(api $meg POST /people '{"name":"ann","trusted":true}' | field invitation)
    api '' POST /join '{"invitation":"'$invitation'","password":"only Ann knows"}'
    ann=$(api '' POST /login '{"name":"ann","password":"only Ann knows"}' | field token)

Add a key, which starts with Meg. Then enter a day on which she opens and Ann locks up, and ask for
the plan:

    api $meg POST /keys '{"label":"red"}'
    api $meg POST /shifts '{"shifts":[
      {"person":"meg","starts":"2030-03-04T08:00:00Z","ends":"2030-03-04T16:00:00Z"},
      {"person":"ann","starts":"2030-03-04T14:00:00Z","ends":"2030-03-04T23:00:00Z"}]}'
    api $ann GET /plan

The plan has Meg give the key to Ann while they're both at work. Line breaks are added here.

```json
{"uncovered":0,"to_collect":[],
 "handovers":[{"key":"red","from":"meg","to":"ann",
   "earliest":"2030-03-04T14:00:00.000Z","latest":"2030-03-04T16:00:00.000Z"}],
 "duties":[
   {"duty":"opening","at":"2030-03-04T08:00:00.000Z","uncovered":false,"person":"meg","key":"red"},
   {"duty":"closing","at":"2030-03-04T23:00:00.000Z","uncovered":false,"person":"ann","key":"red"}],
 "callouts":[]}
```

When Ann has the key, she confirms it. She also asks for an alarm code. The panel is told that the
code isn't active, since her closing is more than half an hour away.

    api $ann POST /keys/red/handovers '{"from":"meg"}'
    code=$(api $ann POST /me/alarm | field code)
    api replace-this-with-a-random-token POST /alarm/check '{"code":"'$code'"}'

If a key should stay with its holder, the manager can mark it as `kept`, and the other keys are
planned around it.

## When something goes wrong

These commands carry on from the example.

### A duty is uncovered
The plan flags each duty that has no key. Ann took the key before the day began, so Meg's opening is
now one of those. Ask who to ring, and book a *call-out* for whoever agrees to come:

    api $meg GET '/callouts/suggestions?at=2030-03-04T08:00:00Z'
    api $meg POST /callouts '{"person":"ann","duty":"opening","at":"2030-03-04T08:00:00Z"}'

They come just to open or lock up, and can also bring, leave or take a key while they're there.

The suggestions show who has each of the `keys` at that duty, and the `people` whose booking would
cover it and leave fewer duties uncovered. Each person has the plan's `uncovered` and `handovers` if
they're booked, and `otherwise_at`, which is their arrival or departure that day that's nearest to
the duty and still to come. They're ordered by fewest `uncovered`, nearest `otherwise_at`, fewest
`handovers` and name. A call-out is listed as `lapsed` while it doesn't count, as when its duty has
moved, and a booking that wouldn't count gets 409.

### Someone calls in sick
Enter an absence, and leave their shifts as they are:

    api $meg POST /absences \
      '{"person":"ann","from":"2030-03-04T20:00:00Z","until":"2030-03-05T00:00:00Z"}'

Then read the plan again, since a duty may have moved or lost its key. Here the closing moves to
20:00. If the call was a mistake, delete the absence by its `id`.

### Someone is leaving
Record when they leave:

    api $meg PUT /people/ann/resignation '{"leaves_at":"2030-04-01T00:00:00Z"}'

Their last entered shift now counts as their final one, so the plan asks for their key by then. A
key that it can't get back is listed in `to_collect`. The manager then fetches that key, and
confirms it like anyone else. A kept key is listed there too, unless the manager unmarks it.

If they have more shifts to come, add `"more_shifts":true`, and they're planned like someone who's
staying. That stops counting once `leaves_at` is seven days or less after now, or after the end of
anyone's entered shift, worked or not. It's still shown wherever `leaves_at` is. It's false if it's
left out, even when a resignation is sent again, and withdrawing the resignation clears it. If the
promised shifts never come, a key may have to be collected.

### A key is lost
Retire it, and add any replacement under a new label:

    api $meg DELETE /keys/red
    api $meg POST /keys '{"label":"red-2"}'

A new key is with the manager who adds it, until someone else confirms it. The lost key's history
stays. If it was ever handed over, its label can't be used again, even if the key turns up.

### Someone is locking up late
Their code is refused once they're more than 30 minutes late. Find their shift in `GET /shifts`,
delete it by its `id`, and enter it again with the time that they'll really leave. The closing moves
to that time, and their code works around it if they have a key. Change the shift in the same way,
or enter an absence, for anyone else who comes or goes that far off their time.

### Someone has forgotten their password
Invite them again, and they choose a new password with `POST /join`:

    api $meg POST /people/ann/invitation

That ends their old password, sessions and alarm code.

A manager can't be invited again, and `MANAGER_PASSWORD` only sets an account's first password. So
if a manager has forgotten theirs, restart with a new `MANAGER_NAME` and `MANAGER_PASSWORD`, which
adds a second manager. As that one, confirm any keys that the old account has, and record its
resignation. A manager is added as trusted, so this needs one of the 30 trusted places to be free.
Keep one spare, since only a manager can free one.

## Routes

Times are RFC 3339, with any offset, and come back in UTC. An error is `{"error", "message"}`.
A client that may resend a confirmation should give it an `Idempotency-Key` header. Otherwise it
counts as a new one if the key has since gone back to the same giver.

| Route | Who | Body, or what it's for |
|-|-|-|
| `POST /join` | anyone | `invitation`, `password` |
| `POST /login` | anyone | `name`, `password`. Returns a bearer `token` |
| `GET /healthz` | anyone | Whether the server is up |
| `GET /me` | staff | The caller's entry on the staff list |
| `POST /logout` | staff | Ends just the session that sends it |
| `POST /me/password` | staff | `old_password`, `password`. Ends the caller's sessions and alarm code, and returns a new `token` |
| `GET /plan` | staff | The handovers, the duties, the `callouts` that count, and the keys for the manager `to_collect` |
| `GET /keys` | staff | Each key's `label` and `holder`, and whether it's `kept` |
| `GET /shifts` | staff | The shifts as they were entered, until 24 hours after each ends |
| `POST /keys/:label/handovers` | the receiver | `from`, which is the key's recorded holder |
| `GET /keys/:label/handovers` | staff | The key's history of confirmed handovers, newest first. Pass `next` as `?cursor=` |
| `POST /me/alarm` | staff | Returns a new six-digit `code`, once |
| `GET /me/alarm` | staff | The times at which the caller's code will work |
| `POST /alarm/check` | a panel | `code`. Returns `active`, and if so the `person` |
| `GET`, `POST /people` | manager | `name`, `trusted`. Returns an `invitation`, good for a week |
| `POST /people/:name/invitation` | manager | Invites them again |
| `PUT /people/:name/trust` | manager | `trusted` |
| `PUT`, `DELETE /people/:name/resignation` | manager | `leaves_at`, and optionally `more_shifts` |
| `POST /keys`, `DELETE /keys/:label` | manager | `label` |
| `PUT /keys/:label/kept` | manager | `kept`, true or false. Returns the key |
| `POST /shifts`, `DELETE /shifts/:id` | manager | `shifts`, each with `person`, `starts`, `ends` |
| `GET`, `POST /absences`, `DELETE /absences/:id` | manager | A sick call: `person`, `from`, `until` |
| `POST /callouts` | manager | Books a call-out: `person`, `duty` (`opening` or `closing`), `at` |
| `GET /callouts`, `DELETE /callouts/:id` | manager | Each has those, an `id`, and whether it has `lapsed` |
| `GET /callouts/suggestions?at=TIME` | manager | Who to ring for the duty at that time. Send a `+` as `%2B` |

## Limits

- There's room for 2,000 people, 30 of them trusted at a time, 12 keys, and 1,000 shifts, 200
  absences and 200 call-outs ahead.
- Nobody can be promoted, so a new manager needs a new name.
- A name can't be used again, even after its person has left.
- A handover's window can end with a shift, even if its person works on into their next one.
- A plan takes a few milliseconds for a week with nine people and three keys, and roughly a second
  at the limits. Suggestions take well under a second for four such weeks, and some tens of seconds
  at the limits. The times depend on the machine, and slow/suggestions.stet measures the longest.
- Staff take turns for `GET /plan` and `GET /me/alarm`, two people at a time. Suggestions take turns
  separately, one at a time. Either gets 429 after waiting 25 seconds. The alarm panel doesn't wait
  for a turn.

## What's proved, and what's only tested

`stet prove` checks the proofs, and `stet test --scripts` runs the tests. The proofs run from the
stored data to what a reply says. They trust the store, and don't say that a request gets an answer.
Who sent a request, what it said, the time, matching names, hashing codes and writing JSON are only
tested.

The search for handovers isn't proved. Its answer is *checked on every plan* by code that is, and a
plan that failed would give a 500. What's said below about who has a key for a duty rests on that
check. The numbers are those of the rules in NOTES.md.

1. **Holders.** It's proved that a request can make nobody but its sender a key's holder, though a
   manager can act as someone else by using their invitation. It's also proved that a trusted person
   who names the holder gets the key, within their hourly limit, and that each change of holder adds
   one true handover to the history, which nothing else alters.
2. **Duties.** It's proved that the plan lists each opening and closing once, and flags it just when
   nobody who could do it has a key. A day that nobody works is proved to stay in the plan, flagged.
   That no other day is taken for one of those is only tested.
3. **Leavers.** It's proved whose last shift counts as final, and that they aren't planned to lock
   up at the end of it. A key is proved to be listed to collect, with its time, just when a leaver
   or someone who isn't trusted has it and the plan doesn't hand it over. That a leaver passes on
   every other key by the end of their final shift is checked on every plan. That a key isn't left
   to collect needlessly is only tested.
4. **Handovers.** This rule is checked on every plan.
5. **The best plan.** It's proved that a plan starts from the stored keys, people, shifts and
   absences, and that the reply shows just that plan. That it's the best one is only tested, on
   small random rotas with up to six keys, against a slow model that tries everything. With more
   than three keys the search may stop early, and it's only tested that this costs no cover.
6. **Ties.** This rule is only tested, against the same model.
7. **A steady plan.** This rule is only tested, on random rotas.
8. **Alarm codes.** It's proved that the panel is told that a code is active just when this rule
   says, and that a code that's out of its hours gets the same answer as a wrong one. The times that
   `GET /me/alarm` lists are only tested.
9. **Kept keys.** It's proved that the plan shows no handover of a kept key, and that a key isn't
   kept when it's new or has just changed holder. That marking a key saves what was sent, and that
   the mark outlasts its holder's resignation, are only tested.
10. **Call-outs.** It's proved that a call-out changes no opening or closing, when it counts and how
    long it lasts, and that the plan and the codes use just those that count. That removing the
    lapsed ones leaves the very same plan is only tested, as are the manager's list and which
    bookings are refused.
11. **Suggestions.** It's proved that a trial booking of each suggested person covers the duty, and
    gives the promised counts. That a real booking does the same, that nobody who would help is left
    out, and their order, `otherwise_at` and `keys` are only tested.
12. **Passwords.** This rule is only tested, including races and power cuts.

It's also proved that `GET /shifts` lists just the shifts that it should, and that no GET's reply
depends on anyone else's alarm code. Absences, and whether someone else is trusted or leaving, are
proved to show in no GET but the plan, the caller's alarm times and the manager's own routes. That
covers the GETs that src/privacy.stet lists, but not how long a reply takes.

At every change, the store checks the limits on its size, that only its owner sets an alarm code,
and that only a manager edits the staff list or the rota, or adds, retires or marks a key.
Everything else is only tested, including who may use each route, the secrecy of replies to writes,
races, crashes and speed.

## Which file does what

These are in src/, where each x.tests has the tests of x.stet.

| File | What it does |
|-|-|
| main.stet, access.stet | Start the server, and say who is calling |
| *_routes.stet | Answer the requests, with a file for each subject |
| state.stet, state_rules.stet | Define the stored data, and the rules for changing it |
| stored_rota.stet, stored_facts.stet | Turn the stored rows into the facts that a plan starts from |
| look_back.stet | Says how far back those rows are read |
| rota.stet, absence.stet | Work out who is at work when, and so the duties |
| callout.stet, deserted.stet | Decide which call-outs count, and which days nobody works |
| plan.stet, journey.stet | Make the plan from the facts, and check each key's handovers |
| search.stet, day.stet, timing.stet | Search for the best handovers, and settle ties |
| many_keys.stet, flow.stet | Do that search for more than three keys |
| alarm.stet | Decides when a code works |
| privacy.stet | Proves that replies keep secrets |
| model.tests, search_model.tests | Compare the replies and the search with slow models |
| scene.tests, week.tests | Hold the helpers that the tests share |

The scripts in test/ and slow/ run the built server at its limits.

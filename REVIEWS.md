# Reviews

## 2027-01-09, at b3974de

Two bugs, both small and both in which handovers are chosen. I saw no lost data, no panic, no duty
left uncovered that could have been covered, and no handover of a kept key. Below, dates are in
March 2030, times are UTC, Meg is the manager, and everyone is trusted unless it says otherwise.

### Bugs

**1. Of two equal plans, it can take the one that hands over later, even with one key.**
- *Input.* Add Bo, and then Ann. Meg has red, the only key. On the 4th, Meg works 08:00 to 16:00,
  Ann 10:00 to 23:00, and Bo 16:00 to 23:00.
- *Right answer.* Red goes from Meg to Ann, between 10:00 and 16:00. Either of them would cover the
  closing with one handover, and NOTES.md says, for up to three keys: "Of two equal plans, it takes
  the one that hands over sooner".
- *What it did.* Red goes from Meg to Bo, with `earliest` and `latest` both 16:00. So six hours to
  pass the key become one instant, which is missed if Bo is late. If Ann is added to the staff
  before Bo, the answer is right.
- *With two keys.* Ann has red and works 08:00 to 16:00. Bo has blue and works 18:00 to 19:00. Meg
  works 10:00 to 23:00. It should ask for red, from 10:00. It asked for blue, from 18:00 to 19:00.

**2. An ordinary week with four keys can get a handover that isn't needed.**
- *Input.* Add ann, bo, cy, dee, ed, flo, gus, hal and ivy, in that order. Ann has `k0`, Bo `k1`,
  Cy `k2` and Dee `k3`, and none is kept. Send these shifts as one list, in this order:

      4th   8-14 ann bo dee | 14-23 gus | 16-23 cy ivy
      5th   8-16 bo ivy | 14-23 ann dee ed | 16-23 gus
      6th   8-14 dee | 8-16 ann | 14-23 bo | 16-23 gus
      7th   8-14 bo gus | 8-16 cy hal | 14-23 ann flo ivy | 16-23 dee
      8th   8-14 bo hal | 14-23 ed ivy | 16-23 cy
      9th   8-14 ann | 8-16 gus | 14-23 cy | 16-23 ed hal
      10th  8-14 ivy | 8-16 hal | 16-23 bo gus

- *Right answer.* Nothing uncovered, and one handover, such as `k3` from Dee to Ivy on the 5th. The
  program finds just that once `k1` is marked as kept. Rule 5 excuses spare handovers only for "a
  long rota", and this is the spec's own week with nine people.
- *What it did.* Two handovers: `k2` from Cy to Ivy on the 4th, and `k3` from Dee to Ed on the 5th.
  Of 2,287 random weeks with four keys, 9 had one or two to spare. The owner could instead decide
  that rule 5's exception covers any rota.

### For the owner to decide

These follow README.md or NOTES.md, but could hurt someone. I saw each of them.
- **Before a duty, the alarm goes by the plan, and not by who has the key.** Ann has red. She and Bo
  leave together, and red is planned to go to Bo by then, for tomorrow. Five minutes before the
  closing, with nothing confirmed, her code is refused and his works, though he has no key.
- **A leaver's kept key isn't passed on** (the open question in NOTES.md). Ann keeps red and works
  08:00 to 16:00 on the 4th. Bo works 14:00 to 23:00, and all of the 5th. Once her resignation is
  recorded, red is to be collected and three duties are uncovered. With `kept` false, none is.
  `to_collect` gives no hint that a handover would do.
- **A day that's worked for five minutes isn't flagged.** Ann alone works 08:00 to 23:00, and is
  absent from 08:05. The plan closes at 08:05, with `uncovered` 0.
- **A manager's password can't be changed.** Inviting a manager again gets 403 `outranked`, even from
  themselves, and a new `MANAGER_PASSWORD` is ignored. If it's forgotten or stolen, the way out is
  a second manager under a new name. README.md's route for forgotten passwords doesn't say so.
- **Retiring a key just after a duty stops its holder's code.** Ann's worked five minutes after her
  opening, and didn't once her only key was retired.
- **"The first day that it can" means from an opening to a closing.** The restaurant stays open from
  the 4th to the 7th. Cy has red, isn't trusted, and meets trusted people on both dates. The plan
  leaves red with him until the 7th, which saves one handover, and lists nothing to collect.
- **A mark that's sent late lands on the new holder.** Mark Ann's key, let Bo confirm it, and send
  the mark again with no `Idempotency-Key`. It's now kept with Bo.
- **Nothing slows guessing at the panel's route.** It answered 5,000 codes in a row.

### What I tried

All of it was against the built server.
- About 9,600 random small restaurants, compared with a separate model written from NOTES.md. They
  had one to five keys, kept keys, absences, leavers, lost trust, call-outs and shifts under way.
  The duties, the number of handovers, keys to collect, alarm times, the panel's answers and the
  suggestions all agreed. The model doesn't judge ties. Full weeks with more keys found bug 2.
- Odd names, bad bodies for `kept`, dates from the year 0 to 9999, and a leap second.
- Strangers, staff and the panel on routes that aren't theirs, and repeats with an idempotency key.
- Four people confirming one key while the manager marked it. The history was one unbroken chain,
  and survived `kill -9`. A second server on the same data, and a journal cut short, were refused.
- Seven shapes of rota with about 1,000 shifts, 30 trusted people, 12 keys, 200 absences and
  call-outs. A plan took up to 1.5 s, and suggestions up to 43 s, without holding up the panel.

## 2027-01-09, a second review, at 26186c2

I looked where the review above didn't, and found no new bug. The code hasn't changed since then, so
its two bugs are still open. Its bug 2 grows with the rota: of 1,345 random rotas of one to four
weeks, at least 52 had spare handovers, and one had four. All 52 had more than three keys, and all
but one were two or four weeks long, which rule 5 may excuse.

### For the owner to decide

No rule forbids these, but they could hurt someone. I saw each of them in the built server.
- **A shift that ended over 30 minutes ago can't be found, so it's hard to change.** Ann's shift
  ended 40 minutes ago, but she's still there to lock up, and her code is refused. NOTES.md says
  that the manager changes the shift. But `GET /shifts` no longer lists it, so there's no id to
  delete, and entering the longer shift gets 409 `overlap`. Adding a second shift from the end of
  the first does work. Neither README.md nor NOTES.md says that, or that the list drops old shifts.
- **One shift that's far ahead ends `more_shifts`.** Ann has red, works on 4 March, and leaves on 1
  May with `more_shifts`. Enter Bo for 25 December, and her closing on 4 March is uncovered and red
  is to be collected. `GET /people` still shows `more_shifts` true, so nothing says why.
- **A dismissed manager keeps any account that they joined as.** Max invites Zed as trusted, uses
  the invitation himself, and is dismissed. As Zed, he still reads the plan and confirms a key. The
  staff list doesn't show who invited whom, so Meg can't tell whom to invite again.
- **With 30 people trusted, a lost manager's password has no way out.** A second manager is refused,
  with a warning in the log, and only a manager can free a place.
- **Nobody can be promoted, and a name is taken for good.** Starting with `MANAGER_NAME=ann` leaves
  Ann as staff, with a warning in the log. A new Ann can't be added after the old one has left.
  Withdrawing the resignation to reuse the name gives the old Ann her session and alarm code back,
  until she's invited again.
- **A handover's window stops where a shift does, even if the person stays.** Meg has red and works
  08:00 to 16:00. Ann works 12:00 to 14:00, and 14:00 to 23:00. `latest` is 14:00, and not 16:00.

### What I tried

The first two ran the real `main` on a simulated clock and disk, and the rest used the built server.
- Living through 200 random weeks, with one to five keys, kept keys, sick calls and leavers, and
  confirming each handover early or late. Following the plan never lost cover, and at each covered
  duty the named person's code worked. Whoever locked up really had the key.
- Invitations just under and over a week old, inviting again after 400 days, a full disk, a power
  cut, and a restart with the clock two days back.
- Following 11,641 random plans for up to three keys, in any order and at any time in each window.
  The rest of the plan kept its keys, people and days.
- The 1,345 rotas above, with ten people and two to eight keys. With no key kept, each plan was the
  same as the one from the build before the ticket. With and without a kept key, cover matched a
  separate minimum-cost flow. For 1,076 uncovered duties, the suggestions matched real bookings.
- Upgrading the data of three earlier releases after `kill -9`. Sessions, codes, invitations and
  history all carried over, and `kept` was false. Once a key was kept, the older release refused to
  start.
- Accounts: 48 odd names, of which each that was accepted could join, log in and be named in a
  route, and `MANAGER_NAME` set to names in use. Inviting someone again while they logged in and
  drew codes left them no session or code. Of three who used one invitation at once, one got in.
- Times with fractions of a second, mistyped fields, paging a history while it grew and across a
  restart, and README.md's example. I found no code, token or password in the log.
- The data folder through a link, and swapped for a copy while in use. The server accepted one more
  write, which the copy didn't get, and 12 seconds later was refusing writes with 503.
- 30,000 past shifts, which didn't slow the plan. Four more shapes of rota at the quotas, with all
  12 keys held by people who aren't trusted. A plan took up to 1.9 s, and suggestions up to 46 s.
  Eight codes at once took up to 3.8 s each, and the server's memory peaked at 1.2 GB.

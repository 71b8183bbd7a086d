# Notes

## Open questions
None.

## Rules that must always hold
1. **Holders.** Each key has exactly one recorded holder, which changes only when the receiver
   confirms.
2. **Duties.** Every opening and closing has a planned key, or is flagged as uncovered. That
   includes those of a day that was entered, but that nobody is left to work.
3. **Leavers.** Once a leaver's last entered shift counts as final, no plan sends a key home with
   them after it.
4. **Handovers.** A handover is planned only for a time when both people are at work, on a shift or
   on a call-out that counts, and only to someone who is trusted with a key.
5. **The best plan.** A plan starts from where the keys really are, and moves none that's kept or is
   to be collected. It first gets the others back from leavers and from people who aren't trusted,
   the latter on the first day that it can. A day runs from an opening to a closing, so it may span
   several dates. Then it covers all that can be covered, with no more handovers than that takes.
   With more than three keys, any rota may have handovers to spare, but never less cover.
6. **Ties.** Of two plans that are equal by rule 5, it takes the one whose last handover can start
   sooner. If those tie, it goes by the one before, and so on. So no equal plan can start each
   handover as soon, and one sooner. A window that's already open counts from when it opened. With
   more than three keys, it may take either plan.
7. **A steady plan.** With up to three keys, following a plan, or waiting within a window, leaves
   the rest alone.
8. **Alarm codes.** Someone's code works from 30 minutes before a duty until 30 minutes after it, if
   they could do that duty and have a key, whoever the plan names. It works at no other time.
   - Until the duty's time, they have a key if the plan gets one to them for it. In the last 30
     minutes, being a key's recorded holder is enough too, even if the plan has them giving it away
     first or has the duty uncovered. Such a holder's alarm times list the duty only then.
   - Afterward, they have to really hold a key, or have held one at or since the duty's time, even
     if it's now retired. So the receiver of an unconfirmed handover is refused until they confirm.
9. **Kept keys.** The plan never asks for a kept key to be handed over, even if that leaves a duty
   uncovered or the key to be collected. Only a manager marks or unmarks a key, whoever has it, and
   that adds nothing to its history. Otherwise the mark goes just when the key's holder changes. A
   new key isn't kept.
10. **Call-outs.** A call-out never adds, moves or removes an opening or a closing. A lapsed one
    changes no plan, and makes no code work.
11. **Suggestions.** If a suggested person is booked straight away, that duty is covered, and the
    plan's counts are those promised.
12. **Passwords.** Once someone has changed their password, their old password, sessions and alarm
    code don't work.

## Other rules

### Shifts and duties
- A shift includes its first and last moments. So back-to-back shifts keep the restaurant open, and
  allow a handover at that moment. Any gap with nobody at work is a closing and an opening.
- A shift lasts at most 24 hours, and can't overlap another of the same person's. A list of shifts
  is entered whole or not at all.
- Whoever is first in opens, and whoever is last out locks up. If several arrive or leave together,
  the duty belongs to each of them who has a key, and the plan names one.
- A duty stays in the plan for 30 minutes after its time. It then belongs to those whose codes work
  for it by rule 8, and is uncovered if there's nobody.
- Entered shifts that overlap or touch make a *stretch*. If somebody works part of one, even a part
  that's over, its duties move to the first arrival and the last departure, which isn't flagged.
- If nobody works any part of a stretch, its duties stay at the entered times, uncovered and
  counted, until its shifts are deleted. They bring no handover and no working code.
- A shift or an absence counts towards its limit until 30 minutes after its end, and a call-out
  until 30 minutes after its duty. Absences and call-outs are listed for just that long.

### Keys
- Any trusted person can confirm that they have any key, at any time, planned or not. They have to
  name its recorded holder, and any other name gets the same refusal, whether or not it's on the
  staff list. Confirming a key that's already theirs changes nothing, whatever name they give.
- Each person may send 100 confirmations at once, and earns 100 more an hour. The same goes for
  asking for a new alarm code.
- One person may hold several keys.
- The plan lists handovers by `earliest`, and each key's in the order that they're made.
- A key is to be collected if its holder is a leaver or isn't trusted, and it's kept or no handovers
  can get it to someone who is trusted and staying. It's due when the leaver's final shift ends, or
  now if that's over or its holder isn't trusted. It stays put, even if another leaver could use it,
  and its holder can use it until it's due.

### Call-outs
- A call-out lasts for the 15 minutes after an opening or before a closing, or for the whole day if
  that's shorter. It doesn't resume if the restaurant opens again within those minutes. Its person
  can do that one duty, and not the day's other one, even if the call-out lasts until then.
- It counts just while the plan has that duty at that time, on a day that somebody works, and its
  person is trusted, hasn't left and isn't absent for any of it. An absence that only touches it
  doesn't matter. If their last entered shift counts as final, the call-out has to end before their
  final shift does, so such a leaver with no shift left can't be called out.
- Any other call-out has lapsed. It doesn't follow a duty that moves, and counts again if the facts
  change back. While it's listed, it stops its person from being booked for that duty again.
- Anyone whose call-out would count can be booked, even without a key, for a covered duty, or for
  one that they're at work for. Nobody is suggested while 200 call-outs are ahead, lapsed or not.
- `otherwise_at` goes by the shifts that will be worked, so coming back from an absence is an
  arrival, and going straight from one shift to the next isn't. Nor is another call-out.
- After a duty's time, the suggestions' `keys` shows who has each key now.
- Call-outs and suggestions that tie are in order of name, ignoring case, as the staff list is.

### People
- A leaver's shifts are cut off at `leaves_at`. If they're absent for the last, the one before it is
  final.
- From `leaves_at` on, a person can't log in or use a session or their alarm code. Withdrawing the
  resignation gives all of those back. A manager can't record their own resignation.
- A manager is fully trusted until they leave. One can use someone's invitation to act as them, and
  can withdraw their own resignation before it takes effect, even if another manager recorded it.
- Whoever holds an invitation can choose that person's password. It stops working when the manager
  who made it leaves.
- A wrong `old_password` gets 403 and changes nothing. Guesses are limited as at logging in, so
  after five they wait or get 429. The new password may be the same as the old. Changing it undoes
  nothing that was done with the old one, such as inviting someone.

### Secrets
- The plan, which all staff see, can show that someone is away, leaving or not trusted.
- The service puts no limit on a panel's tries, and takes longer over a real code than a wrong one,
  so the panel has to limit guessing and keep its token safe.
- Alarm codes are stored as hashes, but six digits are easily found from one, so the data folder has
  to stay private.

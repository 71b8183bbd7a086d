# Notes

## Open questions
None.

## Rules that must always hold
1. Each key has exactly one recorded holder, which changes only when the receiver confirms.
2. Every opening and closing has a planned key, or is flagged as uncovered.
3. Once a leaver's last entered shift counts as final, no plan sends a key home with them after it.
4. A handover is planned only for a time when both people are at work, on a shift or on a call-out
   that counts, and only to someone who is trusted with a key.
5. A plan starts from where the keys really are, covers all that can be covered without moving a key
   that's kept or is to be collected, and asks for no more handovers than that takes. With more than
   three keys, any rota may have handovers to spare, even one week's, but never less cover.
6. Someone's alarm code works around a duty just when they could do it, and either have a key for it
   or are a key's recorded holder, whoever the plan names. It works at no other time.
7. A day that was entered never leaves the plan unflagged because nobody is left to work it.
8. If a suggested person is booked straight away, that duty is covered, and the plan's counts are
   those promised.
9. A call-out never adds, moves or removes an opening or a closing.
10. A lapsed call-out changes no plan, and makes no code work.
11. The plan never asks for a kept key to be handed over, even if that leaves a duty uncovered.
12. Only a manager marks a key as kept, and it stops being kept when its holder changes.
13. Once someone has changed their password, their old password, sessions and alarm code don't work.
14. With up to three keys, no equal plan can start each handover as soon, and one sooner. Handing
    over sooner never costs cover or an extra handover.
15. With up to three keys, following a plan, or waiting within a window, leaves the rest alone.

## Other rules
- Whoever is first in opens, and whoever is last out locks up. If several arrive or leave together,
  one of them needs a key, and the plan names one. The duty belongs to each of them who has a key.
- Someone whose call-out counts can do that one duty too, if they have a key. They can't do the
  day's other duty, even if the call-out lasts until then. It doesn't change which shift is final.
- A call-out lasts for the 15 minutes after an opening or before a closing, or for the whole day if
  that's shorter. It doesn't resume if the restaurant opens again within those minutes.
- A call-out counts just while the plan has that duty at that time, on a day that somebody works,
  and its person is trusted, hasn't left and isn't absent for any of it. An absence that only
  touches it doesn't matter. If their last entered shift counts as final, the call-out has to end
  before their final shift does, so such a leaver with no shift left can't be called out.
- Any other call-out has lapsed. It doesn't follow a duty that moves, and counts again if the facts
  change back. Until 30 minutes after its duty it's still listed, takes one of the 200 places, and
  stops its person from being booked for that duty again.
- Anyone whose call-out would count can be booked, even without a key, for a covered duty, or for
  one that they're at work for. They're suggested only if booking them would leave that duty covered
  and fewer uncovered in all. Nobody is suggested while 200 call-outs are ahead.
- `otherwise_at` goes by the shifts that will be worked, so coming back from an absence is an
  arrival, and going straight from one shift to the next isn't. Nor is another call-out.
- After a duty's time, the suggestions' `keys` shows who has each key now.
- Call-outs and suggestions that tie are in order of name, ignoring case, as the staff list is.
- Entered shifts that overlap or touch make a *stretch*. If somebody works part of one, even a part
  that's over, its duties move to the first arrival and the last departure, which isn't flagged.
- If nobody works any part of a stretch, through absence or having left, its opening and closing
  stay in the plan at the entered times, uncovered and counted. They bring no handover and no
  working code. Deleting the shifts removes them.
- A shift includes its first and last moments. So back-to-back shifts keep the restaurant open, and
  allow a handover at that moment. Any gap with nobody at work is a closing and an opening.
- A shift lasts at most 24 hours, and can't overlap another of the same person's. A list of shifts
  is entered whole or not at all. A shift counts towards the 1,000 until 30 minutes after its end,
  though it's listed for longer.
- A plan first gets the keys that aren't kept back from leavers and from people who aren't trusted,
  the latter on the first day that it can. Then it covers duties, and then it saves handovers. One
  person may hold several keys.
- Of two equal plans, it takes the one whose last handover can start sooner. If those tie, it goes
  by the one before, and so on. A window that's already open counts from when it opened. With more
  than three keys, it may take either plan.
- The plan lists handovers by `earliest`, and each key's in the order that they're made.
- A leaver's last entered shift counts as their final one, unless their resignation has
  `more_shifts`. Shifts are cut off at `leaves_at`, and if they're absent for the last, the one
  before it is final.
- While `more_shifts` counts, the leaver is planned like someone who's staying. It stops counting,
  though it's still shown, when `leaves_at` is seven days or less after now, or seven days or less
  after the end of anyone's entered shift, worked or not. It's false if it's left out, even when a
  resignation is sent again, and withdrawing the resignation clears it.
- If a leaver has a key and meets nobody who may keep it, the manager is to collect it. A key that's
  to be collected stays put, even if another leaver could use it. Its holder can still use it until
  their final shift ends, if they're trusted.
- A kept key's holder uses it for their own duties and call-outs, and may carry other keys too.
- A key stays kept through its holder's absence, resignation or loss of trust. It's to be collected
  when a leaver's final shift ends, or now if that's over or its holder isn't trusted. That's so
  even if a handover could have got it back, and sending `kept` false lets the plan do that.
- Any key can be marked, whoever has it, and that adds nothing to its history. A new key isn't kept,
  and nor is one that comes back to someone who had kept it.
- Any trusted person can confirm that they have a key, at any time, planned or not, even a kept one.
  They have to name its recorded holder, and any other name gets the same refusal, whether or not
  it's on the staff list. Confirming a key that's already theirs changes nothing. Each person may
  send 100 confirmations at once, and earns 100 more an hour. The same goes for asking for a new
  alarm code.
- A new key is with the manager who adds it. A lost key is retired, and its history is kept. If it
  was ever handed over, its label can't be used again, even if the key turns up.
- A duty stays in the plan for 30 minutes after its time. Beforehand, having a key for it goes by
  the plan. Afterward, it means really having one, or having had one at or since its time,
  even one that's now retired. So an unconfirmed handover ends the receiver's alarm window until
  they confirm it.
- "Around" a duty is 30 minutes on each side. The panel asks the service about each code that's
  typed. The service puts no limit on a panel's tries, and takes longer over a real code than a
  wrong one, so the panel limits guessing and keeps its token safe.
- In the 30 minutes before a duty, a key's recorded holder who could do it has a working code, even
  if the plan has them giving the key away first, or has the duty uncovered. Their alarm times list
  it only then. No other code works for an uncovered duty.
- For someone who comes or goes more than 30 minutes off their time, the manager changes the shift
  or enters an absence.
- From `leaves_at` on, a person can't log in or use a session or their alarm code. Withdrawing the
  resignation gives all of those back. A manager can't record their own resignation.
- A manager is fully trusted until they leave. One can use someone's invitation to act as them, and
  can withdraw their own resignation before it takes effect, even if another manager recorded it.
- Whoever holds an invitation can choose that person's password. It stops working when the manager
  who made it leaves. Inviting someone again ends their password, sessions and alarm code.
- A wrong `old_password` gets 403 and changes nothing. Guesses are limited as at logging in, so
  after five they wait or get 429. The new password may be the same as the old, which just ends the
  sessions and the code. Changing it undoes nothing that was done with the old one, such as inviting
  someone.
- A manager is added as trusted, so a new one can't be added while 30 people already are.
- Absences, the staff list, suggestions and lapsed call-outs are for managers only. All staff see
  the shifts, the keys and the plan, which can show that someone is away, leaving or not trusted.
- Alarm codes are stored as hashes, but six digits are easily found from one, so the data folder has
  to stay private.

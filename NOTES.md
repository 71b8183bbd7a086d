# Notes

## Open questions
- **Who opens and who locks up?** The manager enters only shifts, so the service takes it that
  whoever is first in opens, and whoever is last out locks up. If several arrive or leave together,
  one of them needs a key. So if the opener calls in sick, the opening moves to the next arrival,
  and if nobody else works that day, the day drops out of the plan. Neither is flagged. The
  alternative is to enter opening hours too, and flag any that nobody is there for.
- **Which shift is someone's final one?** The service takes it to be the last entered shift of a
  person whose resignation is recorded, even if they leave a month later. So while someone works out
  their notice, a closing at the end of their last entered shift is flagged, and their code doesn't
  work for it. The alternative is to wait until the rota reaches their leaving date, which could
  send a key home for good. Everyone else is expected back, and may keep a key.
- **What if a leaver has a key, and meets nobody who may keep it?** No handover can mend that, so
  the plan tells the manager to collect the key by the end of that shift. It does so even if another
  leaver could use the key for days first, whose duties are then flagged. The alternative is to pass
  it on, and collect it from the last of them.
- **If two people open or lock up together, whose code works?** Only that of the one whom the plan
  names, even if both have keys. If the opener passes their key to the other within half an hour,
  the plan names the other from then on. The alternative is to let both codes work.
- **Which alarm panel is it, and how wide is "around"?** The spec names no panel, so the panel asks
  the service about each code that's typed. "Around" is 30 minutes on each side. The service puts no
  limit on a panel's tries, and takes longer over a real code than a wrong one, so the panel has to
  limit guessing and keep its token safe.
- **How far is a manager trusted?** Fully, until they leave. One can use someone's invitation to act
  as them, and can withdraw their own resignation before it takes effect, even if another manager
  recorded it. The alternative is to mail invitations, and to put one manager above the others.
- **With more than three keys, does a long rota need the very fewest handovers?** Rule 5 says so,
  and the spec asks only for few, with three keys. If several people could do the same duty, finding
  the fewest can take exponential time, and the alarm panel waits for the plan. So that search stops
  after about 30 ms. The plan then covers just as much, but may have handovers to spare. With nine
  people and four keys, a search 50 times as long improved none of 15 rotas for a week. It improved
  9 of 15 for four weeks, at most from 14 handovers to 9.

## Rules that must always hold
1. Each key has exactly one recorded holder, which changes only when the receiver confirms.
2. Every opening and closing has a planned key, or is flagged as uncovered.
3. No plan sends a key home with someone after their final shift.
4. A handover is planned only for a time when both people are at work, and only to someone who is
   trusted with a key.
5. A plan starts from where the keys really are, covers all that can be covered without moving a key
   that's to be collected, and asks for no more handovers than that takes.
6. Nobody's alarm code works except around their own duties.

## Other rules
- A shift includes its first and last moments. So back-to-back shifts keep the restaurant open, and
  allow a handover at that moment. Any gap with nobody at work is a closing and an opening.
- A shift lasts at most 24 hours, and can't overlap another of the same person's. A list of shifts
  is entered whole or not at all.
- A plan first gets keys back from leavers and from people who aren't trusted, the latter on the
  first day that it can. Then it covers duties, and then it saves handovers. Of two equal plans, it
  takes the one that hands over sooner, though with more than three keys it may take either. One
  person may hold several keys.
- Enter a leaver's remaining shifts along with their resignation. Until then, the last one that's
  entered counts as their final one. Shifts are cut off at `leaves_at`.
- A key that's to be collected is given no handovers. Its holder can still use it until their final
  shift ends, if they're trusted.
- Any trusted person can confirm that they have a key, at any time, planned or not. They have to
  name its recorded holder, and any other name gets the same refusal, whether or not it's on the
  staff list. Confirming a key that's already theirs changes nothing. Each person may send 100
  confirmations at once, and earns 100 more an hour. The same goes for asking for a new alarm code.
- A new key is with the manager who adds it. A lost key is retired, and its history is kept. If it
  was ever handed over, its label can't be used again, even if the key turns up.
- A duty stays in the plan for 30 minutes after its time. It's then covered only by someone who
  really has a key, or has had one since, so an unconfirmed handover ends the receiver's alarm
  window until they confirm it.
- Nobody's code works for an uncovered duty. For someone who comes or goes more than 30 minutes off
  their time, the manager changes the shift or enters an absence.
- From `leaves_at` on, a person can't log in or use a session or their alarm code. Withdrawing the
  resignation gives all of those back. A manager can't record their own resignation.
- Whoever holds an invitation can choose that person's password. It stops working when the manager
  who made it leaves. Inviting someone again ends their password, sessions and alarm code.
- A manager is added as trusted, so a new one can't be added while 30 people already are.
- Absences and the staff list are for managers only. All staff see the shifts, the keys and the
  plan, which can show that someone is away, leaving or not trusted.
- Alarm codes are stored as hashes, but six digits are easily found from one, so the data folder has
  to stay private.

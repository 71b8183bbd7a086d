# Notes

## Open questions
- **With more than three keys, does a long rota need the very fewest handovers?** Rule 5 says so,
  and the spec asks only for few, with three keys. If several people could do the same duty, finding
  the fewest can take exponential time, and the alarm panel waits for the plan. So that search stops
  after about 30 ms. The plan then still covers all that can be covered, but may have handovers to
  spare. In trials with nine people, it finished for a week, and often didn't for four weeks.
- **Who opens and who locks up?** The manager enters only shifts, so the service takes it that
  whoever is first in opens, and whoever is last out locks up. If several arrive or leave together,
  one of them needs a key.
- **Which shift is someone's final one?** The service takes it to be the last entered shift of a
  person whose resignation is recorded. Everyone else is expected back, and may keep a key.
- **What if a leaver has a key, and meets nobody who may keep it?** No handover can mend that, so
  the plan tells the manager to collect the key by the end of that shift.
- **Which alarm panel is it, and how wide is "around"?** The spec names no panel, so the panel asks
  the service about each code that's typed. "Around" is 30 minutes on each side.

## Rules that must always hold
1. Each key has exactly one recorded holder, which changes only when the receiver confirms.
2. Every opening and closing has a planned key, or is flagged as uncovered.
3. No plan sends a key home with someone after their final shift.
4. A handover is planned only for a time when both people are at work, and only to someone who is
   trusted with a key.
5. A plan starts from where the keys really are, covers all that can be covered, and asks for no
   more handovers than that takes.
6. Nobody's alarm code works except around their own duties.

## Other rules
- A shift includes its first and last moments. So back-to-back shifts keep the restaurant open, and
  allow a handover at that moment. Any gap with nobody at work is a closing and an opening.
- A shift lasts at most 24 hours, and can't overlap another of the same person's. A list of shifts
  is entered whole or not at all.
- A plan first gets keys back from leavers and from people who aren't trusted, the latter on the
  first day that it can. Then it covers duties, and then it saves handovers. Of two equal plans, it
  takes the one that hands over sooner, though with more than three keys it may take either. One
  person may hold several keys.
- Enter a leaver's remaining shifts along with their resignation. Until then, the last one that's
  entered counts as their final one. Shifts are cut off at `leaves_at`.
- A key that's to be collected is given no handovers. Its holder can still use it until their final
  shift ends, if they're trusted.
- Any trusted person can confirm that they have a key, at any time, planned or not. They have to
  name its recorded holder, and any other name gets the same refusal, whether or not it's on the
  staff list. Confirming a key that's already theirs changes nothing. Each person may send 100
  confirmations an hour, and ask for 100 new alarm codes.
- A new key is with the manager who adds it. A lost key is retired, and its history is kept. If it
  was ever handed over, its label can't be used again, even if the key turns up.
- A duty stays in the plan for 30 minutes after its time. It's then covered only by someone who
  really has a key, or has had one since, so an unconfirmed handover ends the receiver's alarm
  window until they confirm it.
- If two people could do a duty and both have keys, the plan names one, and only that one's code
  works.
- Nobody's code works for an uncovered duty. For someone who comes or goes more than 30 minutes off
  their time, the manager changes the shift or enters an absence.
- From `leaves_at` on, a person can't log in or use a session or their alarm code. Withdrawing the
  resignation gives all of those back. A manager can't record their own resignation.
- Whoever holds an invitation can choose that person's password, so a manager could act as one of
  their staff. Inviting someone again ends their password, sessions and alarm code, so they'd
  notice. An invitation stops working when the manager who made it leaves.
- Absences and the staff list are for managers only. All staff see the shifts, the keys and the
  plan, which can show that someone is away, leaving or not trusted.
- Alarm codes are stored as hashes, but six digits are easily found from one, so the data folder has
  to stay private.

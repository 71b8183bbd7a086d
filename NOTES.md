# Notes

## Open questions
- **Who opens and who locks up?** The manager enters only shifts, so the service takes it that
  whoever is first in opens, and whoever is last out locks up. If several arrive or leave together,
  one of them needs a key.
- **Which shift is someone's final one?** The service takes it to be the last entered shift of a
  person whose resignation is recorded. Everyone else is expected back, and may keep a key.
- **What if a leaver has a key, and meets nobody who may keep it?** No handover can mend that, so
  the plan tells the manager to collect the key by the end of that shift.
- **Which alarm panel is it, and how wide is "around"?** The spec names no panel, so the panel asks
  the service about each code that's typed. "Around" is 30 minutes on each side.

## Rules that must always hold
1. Each key has exactly one recorded holder, which changes only when the receiver confirms.
2. Every opening and closing has a planned key, or is flagged as uncovered.
3. No plan sends a key home with someone after their final shift.
4. A handover is planned only for a time when both people are at work, and only to someone who is
   trusted with a key.
5. A plan starts from where the keys really are, covers all that can be covered, and asks for no
   more handovers than that takes.
6. Nobody's alarm code works except around their own duties.

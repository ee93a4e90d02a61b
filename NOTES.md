# Notes

## Open questions
SPEC.md is a brief, so these were decided here. The owner may want them otherwise.

- **What do the registers' APIs look like?** The spec gives none, so this program defines one. Real
  registers need to offer it, or to have an adapter in front of them.
- **What are the office's eligibility rules?** The spec names none. The program knows minimum
  tenancy, arrears, crowding and spare rooms, and the office sets every number.
- **What if a register refuses for good after another change was confirmed?** Reservations expire,
  so a long outage allows this, and a confirmed tenancy can't be taken back. The ring stays "partly
  confirmed", with its households and homes kept out of other rings, until the register accepts.
- **May a household withdraw its consent?** Yes, until the decision is recorded, and not after.

## Rules that must always hold
1. Each household in a ring gives up exactly one home and receives exactly one.
2. The home that a household receives meets its stated needs, and the office's rules allow the move.
3. No household and no home is in two open rings at once.
4. Nothing is confirmed until every household has consented, every reservation is in hand and the
   decision is on disk.
5. A partly confirmed ring is never reported as complete or dissolved.
6. After a crash or an outage, running the command again finishes the job, and no tenancy is changed
   twice.

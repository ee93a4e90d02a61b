# Notes

## Open questions
- **May a late confirmation add to the rings that an outage leaves half done?** While a stopped ring is
  released, it can turn out to have a confirmation already. It's then partly confirmed whatever `commit`
  does, so it's reported and taken up as such, and isn't counted against rule 9.
- **What is a ring whose last confirmation couldn't be saved?** If the record has it as partly confirmed,
  `commit` prints it so and exits with 5, as `status` would show it, though every change was made. If the
  record has none of its confirmations, it isn't printed. The next run that can save completes it.

## Rules that must always hold
1. Each household in a ring gives up exactly one home and receives exactly one.
2. The home that a household receives meets its stated needs, and the office's rules allow the move.
3. No household and no home is in two open rings at once.
4. Nothing is confirmed until every household has consented, every reservation is in hand and the
   decision is on disk.
5. A partly confirmed ring is never reported as complete or dissolved.
6. After a crash or an outage, running the command again finishes the job, and no tenancy is changed
   twice.
7. A withdrawal that's waiting before its ring is taken up stops that ring.
8. Nothing that one command has recorded is lost by another.
9. One register's silence leaves at most one more ring decided but unfinished in a run.

## Other rules
- Each household in turn, by date of application and then by id, gets the shortest ring left for it. The
  longest wait is served first, even if another choice would move more households.
- A household may withdraw its consent until the decision is recorded, and not after.
- All of a ring's households move on one day. One whose `earliest_move` is later waits for a later ring.
- Dates are Vienna's, and a deadline includes its own day.
- One bad row, or a household or home that's listed twice, makes the whole sheet unreadable.
- Where no ring is on record, every command needs a readable sheet and rules, and otherwise exits with 2.
  So a run in the wrong folder isn't taken for an office with nothing to do.
- Before a decision, the ring is checked against today's sheet and rules. It dissolves if a household
  is gone or barred, its home's details have changed, or its new home no longer fits. So an export with
  only some of the rows loses the consents of every ready ring that it leaves out.
- A sheet or rules that can't be read hold up each undecided ring, with exit code 4.
- A decided ring is finished whatever the sheet, the rules or the deadline say. It dissolves only if
  nothing is confirmed yet, and a register refuses or the moving day has passed.
- If a register refuses after another change was confirmed, the ring stays partly confirmed, with its
  households and homes kept out of other rings, until the register accepts.
- A confirmation that this program never sent commits its ring, even one that a refusal had stopped. But a
  ring that was declined, canceled or overdue, or failed its last look, stays open and partly confirmed.
- Once a run leaves a ring decided or partly confirmed because a register gave no answer, it reserves and
  decides nothing for any undecided ring with a home in that register. Such a ring is printed as it stands
  and counts as unfinished, and standard error names the register and the ring that holds it up. It still
  dissolves if it's overdue or fails its last look, and `commit N` still tries it alone.
- When the record can't be saved, `commit` stops and gives the error. It first prints each ring that it took
  up or was to take up, and that's partly confirmed by the record or by this run's answers. It exits with 5
  if there's one, and otherwise with 2.
- A ring that has asked for reservations is "stopped", and not dissolved, until the registers have
  released them all. Until then its households aren't in any new ring.
- Reservations are asked for 15 minutes, and nothing is confirmed while one has under a minute left.
- The pause applies to the move that was declined, unanswered or refused, and to every move of a ring
  that the office canceled. A ring that dissolves for any other reason pauses nothing.
- After a completed ring, a household needs an application dated on or after its moving day.
- Commands that change the record take turns. A `consent`, `decline` or `cancel` waits for the ring that
  `commit` has in hand, and goes before its next. A `propose` or another `commit` may wait for the whole run.
- `commit` chooses its rings as it starts. One that ends meanwhile is reported as it then stands, and
  counts toward the exit code. One that becomes ready meanwhile is left for the next run.

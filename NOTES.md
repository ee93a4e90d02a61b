# Notes

## Rules that must always hold
Here and below, a chain counts as a ring, and its empty home as one of its homes.

1. Each household in a ring gives up exactly one home and receives exactly one.
2. The home that a household receives meets its stated needs, and the office's rules allow the move.
3. No household and no home is in two open rings at once.
4. Nothing is confirmed until every household has consented, every reservation is in hand and the
   decision is on disk.
5. A partly confirmed ring is never reported as complete or dissolved.
6. After a crash or an outage, running the command again finishes the job, and no tenancy is changed
   twice.
7. A withdrawal that's waiting before its ring is taken up stops that ring.
8. Nothing that one command has recorded is lost by another.
9. One register's silence leaves at most one more ring decided but unfinished in a run.
10. However a chain's commit is cut short, it never takes a household's old home away before its new one
    is confirmed.
11. A complete chain leaves each of its households with exactly one home, and exactly one home empty. A
    dissolved one has changed nothing.
12. No empty home is promised twice. Only after the day that it was let from can the list say that it's
    empty again.
13. Every change that this program confirms for a ring is for the same day.
14. Postponing never changes who gets which home, and never makes a move earlier.
15. A refused request changes nothing.
16. A home that a chain left empty is never offered for a day before that chain's moving day.
17. Nothing is confirmed for a day that a household hasn't consented to. The one exception is a ring that an
    earlier version postponed without a trace, which keeps its consents.
18. A record or a list that's out of reach is never taken for none.
19. A move that a household declined isn't proposed again during its pause.
20. No command's unread output holds up a `consent`, `decline`, `cancel` or `postpone`.

## Other rules
- Each household in turn, by date of application and then by id, gets the shortest ring left for it. The
  longest wait is served first, even if another choice would move more households.
- After the rings, each empty home in the list's order goes to the longest-waiting free household that may
  have it, and that one's home is passed on likewise, up to `max_ring_size` households. For a step-free
  home, those who need one come first.
- A household may decline any ring that's undecided, stopped or dissolved, unless it may have a
  confirmation. So one that was decided can be declined only once it has dissolved. A ring keeps its first
  obstacle, and a later ring that already has the same move stays as it is until it's declined too.
- All of a ring's households move on one day. One whose `earliest_move` is later waits for a later ring.
- Dates are Vienna's, and a deadline includes its own day.
- One bad row, or a household or home that's listed twice, makes the whole sheet unreadable. The
  same goes for the list of empty homes, which only `check`, `find`, `propose` and a chain's last look read.
- If several complete rings gave a listed home a tenant, the latest is the one with the latest moving day.
- A home that complete chains left empty is empty from the latest of their moving days, or from its
  `empty_from` if that's later. Whether it has been let since goes by today and the list's `empty_from`,
  and not by that day.
- If the sheet puts another household in a home that a chain is yet to leave empty, the sheet is believed.
  So rule 16 covers only offers from the list.
- A ring "may have a confirmation" if it's decided or partly confirmed, or if a register's refusal or its
  moving day has stopped it, since a late confirmation revives such a ring.
- `postpone` refuses a complete ring as "already decided" and a dissolved one as "given up", as `cancel`
  does. It has the same words for a ring that may have a confirmation, but only after its other reasons,
  and not if the day is the one that the ring has. Any other stopped ring takes the new day, and stays
  stopped.
- A ring that's postponed while it's being reserved has its reservations released by the next `commit`,
  unless an outage or an unreadable file holds it up, as they do any undecided ring. New ones are asked for,
  under new ids, only after that and with every consent. Once the old ones are released, `commit` passes it
  over while a consent is missing. If a register has confirmed an old one by itself, the ring is stopped,
  and stays partly confirmed with that change shown for the old day.
- A household that doesn't consent again by the deadline counts as not having answered, so its move is paused.
- Where no ring is on record, every command needs a readable sheet and rules, and otherwise exits with 2.
  So a run in the wrong folder isn't taken for an office with nothing to do.
- Before a decision, the ring is checked against today's sheet and rules. It dissolves if a household
  is gone or barred, its home's details have changed, or its new home no longer fits. So an export with
  only some of the rows loses the consents of every ready ring that it leaves out.
- That last look also dissolves a chain whose empty home is unlisted, has any of its six columns changed,
  or would be left out on the chain's own moving day for a reason other than this chain.
- If a last look finds several obstacles, it names the deadline, then the first household that can't take
  part, and then the empty home.
- A sheet or rules that can't be read hold up each undecided ring, with exit code 4, even an overdue one.
  A list that's missing or can't be read does the same to each undecided chain.
- A decided ring is finished whatever the sheet, the list, the rules or the deadline say. It dissolves only
  if nothing is confirmed yet, and a register refuses or the moving day has passed.
- A chain's changes are confirmed from its empty home onward, and the one that ends the last household's
  tenancy comes last. A chain that lacks only that one is still partly confirmed.
- If a register refuses after another change was confirmed, the ring stays partly confirmed, with its
  households and homes kept out of other rings, until the register accepts.
- A confirmation that this program never sent commits its ring, even one that a refusal had stopped. But a
  ring that was declined, canceled or overdue, or failed its last look, stays open and partly confirmed,
  as does one that has been postponed from that confirmation's day.
- Once a run leaves a ring decided or partly confirmed because a register gave no answer, it reserves and
  decides nothing for any undecided ring with a home in that register. Such a ring is printed as it stands
  and counts as unfinished, and standard error names the register and the ring that holds it up. It still
  dissolves if it's overdue or fails its last look, and `commit N` still tries it alone.
- A stopped ring that turns out to have a late confirmation is reported and taken up as partly confirmed,
  and isn't counted against rule 9.
- When the record can't be saved, `commit` stops and gives the error. It first prints each ring that it took
  up or was to take up, and that's partly confirmed by the record or by this run's answers. It exits with 5
  if there's one, and otherwise with 2.
- If a ring's last confirmation can't be saved, `commit` prints it as partly confirmed if the record has it
  so, and otherwise not at all. The next run that can save completes it.
- A ring that has asked for reservations is "stopped", and not dissolved, until the registers have
  released them all. Until then its households aren't in any new ring.
- Reservations are asked for 15 minutes, and nothing is confirmed while one has under a minute left.
- The pause applies to the move that was declined, unanswered or refused, and to every move of a ring
  that the office canceled. A refusal of a chain's last change pauses its last household's move. A ring
  that dissolves for any other reason pauses only the moves that are declined afterward. Every pause runs
  from its ring's deadline.
- After a completed ring, a household needs an application dated on or after its moving day.
- Commands that change the record take turns. A `consent`, `decline`, `cancel` or `postpone` waits for the
  ring that `commit` has in hand, and goes before its next. A `propose` or another `commit` may get in
  between two rings, or may wait for the whole run.
- `commit` chooses its rings as it starts. One that ends or is postponed meanwhile is reported as it then
  stands, and counts toward the exit code. One that becomes ready meanwhile is left for the next run.

# Notes
There's no open question about the spec. README.md explains the terms that are used here. A chain counts as a
ring, and its empty home as one of its homes.

## Rules that must always hold
1. Each household in a ring gives up exactly one home and receives exactly one. A complete chain leaves exactly
   one home empty, and a dissolved ring has changed nothing.
2. The home that a household receives meets its stated needs, and the office's rules allow the move.
3. No household and no home is in two open rings at once.
4. No empty home is promised twice, or offered from the list for a day before a chain leaves it empty. Only after
   the day that it was let from can the list say that it's empty again.
5. Nothing is confirmed until every household has consented to that moving day, every reservation is in hand and
   the decision is on disk. README.md's limits give the one exception, for rings that an earlier version postponed.
6. Every change that this program confirms for a ring is for the same day. Postponing never makes that day
   earlier, and never changes who gets which home.
7. However a chain's commit is cut short, it never takes a household's old home before its new one is confirmed.
8. A partly confirmed ring is never reported as complete or dissolved.
9. After a crash or an outage, running the command again finishes the job, and no tenancy is changed twice.
10. One register's silence leaves at most one more ring decided but unfinished in a run. That doesn't count a
    stopped ring that turns out to have a late confirmation.
11. A withdrawal that's waiting before its ring is taken up stops that ring. No command's unread output holds up
    a `consent`, `decline`, `cancel` or `postpone`.
12. A move that a household declined isn't proposed again during its pause.
13. Nothing that one command has recorded is lost by another, and a rejected request changes nothing.
14. A record or a list that's out of reach is never taken for none.

## Other rules
### Files and dates
- Dates are Vienna's, and a deadline includes its own day.
- One bad row, or a household or home that's listed twice, makes the whole sheet or list unreadable. Blank rows
  are skipped. Only `check`, `find`, `propose` and a chain's last look read the list.
- Where no ring is on record, every command needs a readable sheet and rules, and otherwise exits with 2. So a
  run in the wrong folder isn't taken for an office with nothing to do.

### Who is proposed
- Each household in turn, by date of application and then by id, gets the shortest ring left for it, even if
  another choice would move more households.
- After the rings, each empty home goes to the longest-waiting free household that may have it, and that one's
  home is passed on likewise. For a step-free home, those who need one come first.
- All of a ring's households move on one day. One whose `earliest_move` is later waits for a later ring.
- After a complete ring, a household needs an application dated on or after its moving day.
- If several complete rings let a home, or several chains left it empty, the latest moving day counts. Whether
  it has been let goes by today and the list's `empty_from`, and not by the day that a chain left it empty.
- The pause applies to each move that was declined, unanswered or refused, and to every move of a ring that the
  office canceled. A register's refusal of a chain's last change pauses its last household's move. A household
  that doesn't consent again after a postponement counts as not having answered.

### Declining and postponing
- A ring "may have a confirmation" if it's decided or partly confirmed, or if a register's refusal or its moving
  day has stopped it. Such a ring can be neither declined nor given a new day. Once it has dissolved, it can be
  declined.
- A ring keeps its first obstacle. Declining it leaves alone a later ring that already has the same move.
- `cancel` and `postpone` reject a complete ring as "already decided" and a dissolved one as "given up".
  `postpone` has the same words for a ring that may have a confirmation, but only after its other reasons. Any
  other stopped ring takes the new day, and stays stopped.
- A postponed ring's new reservations are asked for under new ids, once the old ones are released and it has
  every consent. An outage or an unreadable file holds up that release, as it does any undecided ring. After the
  release, `commit` passes the ring over while a consent is missing.

### The last look
- A ring dissolves if a household is gone or barred, its home's details have changed, or its new home no longer
  fits. So an export with only some of the rows loses the consents of every ready ring that it leaves out.
- A chain also dissolves if its empty home would be left out on the chain's own moving day, for a reason other
  than this chain.
- Of several obstacles, it names the deadline, then the first household that can't take part, and then the
  empty home.
- A sheet or rules that can't be read hold up each undecided ring, with exit code 4, even an overdue one. A list
  that can't be read does the same to each undecided chain. A decided ring is finished whatever the files or the
  deadline say.

### Committing
- `commit` chooses its rings as it starts. One that ends or is postponed meanwhile is reported as it then stands,
  and counts toward the exit code. One that becomes ready meanwhile is left for the next run.
- A `propose` or another `commit` may get in between two rings, or may wait for the whole run.
- A chain's changes are confirmed from its empty home onward, and the one that ends the last household's tenancy
  comes last. A chain that lacks only that one is still partly confirmed.
- If a register refuses after another change was confirmed, the ring stays partly confirmed until it accepts.
- A confirmation that's late, or that this program never sent, commits its ring, even one that a register's
  refusal or its moving day had stopped. README.md's limits say which rings it can't commit. In a postponed ring,
  that change is shown for the former day.
- A ring that an outage holds up is printed as it stands and counts as unfinished, and standard error names the
  register and the half-done ring. It still dissolves if it fails its last look, and `commit N` still tries it.
- When the record can't be saved, `commit` first prints each ring that it took up or was to take up, and that's
  partly confirmed by the record or by this run's answers. So a ring whose last confirmation can't be saved is
  printed as partly confirmed if the record has it so, and otherwise not at all. The next run completes it.

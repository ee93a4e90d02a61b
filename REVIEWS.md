# Reviews

## 2027-01-08, at 8d11b14
Tried on the built program, against the stand-in registers:
- The 22 given cases, and `postpone` with odd days and ring numbers, and during a slow `commit`.
- 600 random runs of `commit`, `postpone` and `decline`, with kills, late calls, lapsed holds and refusals.
  No ring was split over two days, reported wrongly or left with a hold, and no chain went out of order.
- Odd amounts, ids, dates and rules; files cut short, doubled or reached through a link; the program piped
  into itself; and sheets of up to 20,000 households.

### Bugs
**1. While the output of `propose` or `commit` waits to be read, nothing else can change the record.**
Take the sample's rules, and a sheet of 1,000 rows like this one, numbered 000 to 999, which make 500 rings:

    h000,2026-01-10,2,2019-05-01,0,municipal,M000,10,2,no,480,2,2,no,900,,

- `rings propose | while read w n _; do [ "$w" = Ring ] && rings postpone $n 2027-06-01; done` should
  postpone all 500, which takes under ten seconds when it's done after `propose`. It hung until it was killed
  a minute later, with none postponed, saying `waiting for the lock on records/`. A `consent` hangs too
  while the output is left unread, as a pager leaves it. It began between 140 and 229 rings.
- Give all 500 their consents, run `rings commit` into a pipe that isn't read yet, and enter
  `rings decline 500 h999`. README.md says that it "waits only for the ring in hand". Ring 257 was complete
  and 258 not begun, but the withdrawal was still waiting a minute later. It was recorded only once the
  output was read.

**2. If `records` is a link whose target is away, `status` says that there are no rings.** In the sample
office, leave ring 3 partly confirmed, move `records` elsewhere and link to it, which works. Then rename
the target, as when a share isn't mounted. `status` should exit with 2, as `commit` and `propose` do, since
the record can't be read. It printed `No ring has been proposed.` and exited with 0. `status 3` said
`there's no ring 3`, and `find` offered that chain's households and empty home again. Nothing is lost.

### For the owner to decide
Each of these was seen, and follows a ticket, README.md or NOTES.md.

1. **A mistyped year is granted unseen, and can't be taken back.** With every consent in,
   `postpone 3 2072-06-01` prints no moving day, and `postpone 3 2027-06-01` is then refused as earlier. The
   next `commit` confirms the changes for 2072, on consents given for April 2027, and bars the households
   until then. Before that commit, the only way out is `cancel`, which pauses the moves. Should the day
   always be printed, have a limit, or need new consents?
2. **A home is promised twice if its repairs slip after its chain is complete.** Chain 3 lets E1 to gruber
   from 2027-04-01, and can no longer be postponed. Staff correct E1's `empty_from` to 2027-04-20. Once new
   rings move on 2027-05-01, `propose` offers E1 to another household and asks for its consent, though
   gruber hasn't moved in yet. Only the register's refusal stops it. This is the rule for `it was let from`,
   but it goes against "No empty home is promised twice".
3. **A home that a chain leaves empty can be offered too soon through the sheet.** Chain 3 is complete for
   2027-09-01. With another household's row naming C3, `propose` offers C3 in a ring for 2027-04-01. Again
   only the register stops it. The ticket says that such a home is never offered before the chain's day.
4. **A cron `commit` can dissolve a chain before it's postponed.** If staff enter a later `empty_from`
   first, a chain with every consent is dissolved at the next run. They have to postpone first, and README.md
   doesn't say so. Likewise, a run that meets a sheet with only its header dissolves the ready rings.
5. **A decided ring can't be postponed,** though the ticket doesn't list that refusal. Refusing looks right.
6. **No command closes a postponed ring** in which a register has confirmed an old reservation by itself.
   It stays partly confirmed, and keeps its households out of other rings.
7. **Many overdue rings take minutes to dissolve,** with no register to call. With 20,000 varied households
   and the deadlines of their 4,910 rings set to yesterday, `commit` took five minutes on a busy machine.
   Committing 2,287 rings took two and a half.

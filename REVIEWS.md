# Reviews

## 2027-01-08, at 8d11b14
Tried on the built program, against the stand-in registers:
- The 22 given cases, and `postpone` with odd days and ring numbers, and during a slow `commit`.
- 600 random runs of `commit`, `postpone` and `decline`, with kills, late calls, lapsed holds and refusals.
  No ring was split over two days, reported wrongly or left with a hold, and no chain went out of order.
- Odd amounts, ids, dates and rules; files cut short, doubled or reached through a link; the program piped
  into itself; and sheets of up to 20,000 households.

### Bugs
**1. While the output of `propose` or `commit` waits to be read, nothing else can change the record.**
Take the sample's rules, and a sheet of 1,000 rows like this one, numbered 000 to 999, which make 500 rings:

    h000,2026-01-10,2,2019-05-01,0,municipal,M000,10,2,no,480,2,2,no,900,,

- `rings propose | while read w n _; do [ "$w" = Ring ] && rings postpone $n 2027-06-01; done` should
  postpone all 500, which takes under ten seconds when it's done after `propose`. It hung until it was killed
  a minute later, with none postponed, saying `waiting for the lock on records/`. A `consent` hangs too
  while the output is left unread, as a pager leaves it. It began between 140 and 229 rings.
- Give all 500 their consents, run `rings commit` into a pipe that isn't read yet, and enter
  `rings decline 500 h999`. README.md says that it "waits only for the ring in hand". Ring 257 was complete
  and 258 not begun, but the withdrawal was still waiting a minute later. It was recorded only once the
  output was read.

**2. If `records` is a link whose target is away, `status` says that there are no rings.** In the sample
office, leave ring 3 partly confirmed, move `records` elsewhere and link to it, which works. Then rename
the target, as when a share isn't mounted. `status` should exit with 2, as `commit` and `propose` do, since
the record can't be read. It printed `No ring has been proposed.` and exited with 0. `status 3` said
`there's no ring 3`, and `find` offered that chain's households and empty home again. Nothing is lost.

### For the owner to decide
Each of these was seen, and follows a ticket, README.md or NOTES.md.

1. **A mistyped year is granted unseen, and can't be taken back.** With every consent in,
   `postpone 3 2072-06-01` prints no moving day, and `postpone 3 2027-06-01` is then refused as earlier. The
   next `commit` confirms the changes for 2072, on consents given for April 2027, and bars the households
   until then. Before that commit, the only way out is `cancel`, which pauses the moves. Should the day
   always be printed, have a limit, or need new consents?
2. **A home is promised twice if its repairs slip after its chain is complete.** Chain 3 lets E1 to gruber
   from 2027-04-01, and can no longer be postponed. Staff correct E1's `empty_from` to 2027-04-20. Once new
   rings move on 2027-05-01, `propose` offers E1 to another household and asks for its consent, though
   gruber hasn't moved in yet. Only the register's refusal stops it. This is the rule for `it was let from`,
   but it goes against "No empty home is promised twice".
3. **A home that a chain leaves empty can be offered too soon through the sheet.** Chain 3 is complete for
   2027-09-01. With another household's row naming C3, `propose` offers C3 in a ring for 2027-04-01. Again
   only the register stops it. The ticket says that such a home is never offered before the chain's day.
4. **A cron `commit` can dissolve a chain before it's postponed.** If staff enter a later `empty_from`
   first, a chain with every consent is dissolved at the next run. They have to postpone first, and README.md
   doesn't say so. Likewise, a run that meets a sheet with only its header dissolves the ready rings.
5. **A decided ring can't be postponed,** though the ticket doesn't list that refusal. Refusing looks right.
6. **No command closes a postponed ring** in which a register has confirmed an old reservation by itself.
   It stays partly confirmed, and keeps its households out of other rings.
7. **Many overdue rings take minutes to dissolve,** with no register to call. With 20,000 varied households
   and the deadlines of their 4,910 rings set to yesterday, `commit` took five minutes on a busy machine.
   Committing 2,287 rings took two and a half.

## 2027-01-08, a second look, at a2793ad
The code is the same, so the two bugs above still stand. Tried on the built program, against stand-in registers:
- 200 random offices, each for twelve months of proposing, declining, postponing, moving and applying again,
  with about 2,100 rings and chains. Months passed by shifting the dates in the files and the record. Every
  proposal matched a separate model of the rules, and each household always ended with one home.
- 120 records that the builds at 6185f87 and a2925ea left, killed at each call or run to the end. Today's build
  printed each the same and ended it rightly, with and without a postponement.
- Three `commit`s at once, beside 20 withdrawals and postponements, 15 times over. Nothing was lost.
- HTTPS, redirects, chunked and odd replies, dropped connections, swapped URLs, and a register that hangs.
- Signals during a `commit`, a save that doesn't fit, lost output, sheets as spreadsheets export them (a
  byte-order mark, CRLF, semicolons, UTF-16, Windows-1252), and odd arguments and reasons.

### Bugs
None of a new kind, but bug 2 above has a second, smaller case.

**If `empty_homes.csv` is a link whose target is away, the list is ignored without a word.** In the sample
office, move the list to another folder and link to it, which works. Then rename that folder. `check`, `find`
and `propose` should exit with 2, since the office has a list and it can't be read. `check` just left out its
line on empty homes. `propose` recorded rings 1 and 2 and no chain, and a second one said
`No ring was found.` All exited with 0. Nothing is lost, and the chain is proposed once the list is back.

### For the owner to decide
Numbered on from above. Each was seen, except where it says otherwise.

8. **Only a ring's first refusal is recorded, so a household is offered the home that it has just refused.**
   Add this row to the sample, and propose:

       jung,2026-09-01,4,2019-05-01,0,municipal,M9,10,2,no,480.00,4,5,no,900,,

   After `decline 1 aigner`, `decline 1 berger` is refused as "given up". The next `propose` offers berger M2
   again, in a new ring with celik and jung. Should a second refusal pause its move too?
9. **A register that hangs costs 30 seconds for each of its homes, in every ring.** With 20 ready rings and a
   municipal register that takes connections and never answers, `commit` ran for nine and a half minutes. Ring
   20, wholly in the other register, waited that long. The rule on outages doesn't apply, since no ring gets
   as far as a decision. Should a run stop trying a register that gives no answer to reservations?
10. **A household whose withdrawal was refused as "given up" can still be moved.** A register refuses undecided
    ring 1, and the release gets no answer, so it's stopped. `decline 1 celik` exits with 1. If that refusal is
    lifted and a register confirms a change by itself, the next `commit` completes the ring. NOTES.md allows
    that, but also says that a household may withdraw until the decision. Should the withdrawal be recorded?
11. **One suspended command stops every `commit`.** Enter a `consent` during a commit, and suspend it while it
    waits, as Ctrl-Z does. That commit stops before its next ring, and a new one begins none, until the
    `consent` is ended or resumed. They say only that they're waiting for the lock on `records/waiting/`.
12. **An empty `records` folder is taken for a new office,** as when it's a mount point with nothing mounted.
    With ring 1 half confirmed in the real record, `commit` said `No ring is ready to commit.` and exited with
    0, and `propose` began a second record with a new ring 1. Mending bug 2 for links won't cover this.
13. **The last look misses two changes.** Ring 1, of three, was completed after `max_ring_size` was lowered to
    2. And as README.md warns, a need that's entered during the reservations comes too late: aigner was moved
    to a home with stairs, though the sheet asked for a step-free one before the decision.
14. **A household named `müller` makes the whole sheet unreadable,** with "must be letters, digits and the
    marks - _ . /". README.md doesn't say that ids are limited to ASCII, and the sample uses surnames.
15. **Do several machines or accounts share the folder?** README.md doesn't say whether they may. `records` is
    made private to the account that first runs the program. And by `stet doc io.lock`, a lock on a folder on
    NFS or SMB may keep out only this machine's programs, so two machines could lose each other's changes. I
    couldn't try that here.

// Has the runs that change the record take turns, so that none loses what another has recorded.
import io
import ./office
import ./record
import ./ring { Ring }

// The rings, with the right to change them during its turn. Other runs wait until that ends.
pub type Ledger {
  lock: io.Lock? = none,
  pub readonly rings: List<Ring> = [],
  // The file, as this run saved it with these rings. It's cleared before each save, since one that
  // fails may have left the old file or the new, and only a reload can tell which.
  last_saved: Text? = none,
}
  claim every at in 0..@rings.size { @rings[at].number == at + 1 }
  claim if @last_saved is some(contents) { record.spells(contents, @rings) }

// Whether these are the rings that were last loaded, and they've been saved again.
spec fn were_reloaded(rings: [Ring]) -> Bool {
  last record.load returned found
    and found == rings
    and last record.save(saved) returned _
    and saved == rings
}

// Whether the file was last found to hold just these rings, by a reload or by comparing its bytes.
spec fn Ledger.matches_file(self) -> Bool {
  were_reloaded(@rings)
    or (last io.read(_, _) returned contents and record.spells(contents, @rings))
}

// Whether each turn that this run has had has ended.
pub spec fn is_unlocked() -> Bool {
  after Ledger.take_turn returned _ { Ledger.end_turn called }
}

// ## Turns

pub fn open() -> Ledger {
  claim if succeeds { were_reloaded(result.rings) }

  var records = unopened()
  records.take_turn()
  records
}

// Like `open`, but goes ahead of a run that calls `give_way`.
pub fn open_promptly() -> Ledger {
  claim if succeeds { were_reloaded(result.rings) }

  var records = unopened()

  // A lock's waiters aren't served in order, so these make themselves known by sharing another.
  io.make_folders("records/waiting", durable: false)
  _waiting = io.lock("records/waiting/", shared: true)
  records.take_turn()
  records
}

fn unopened() -> Ledger {
  // A record is only begun in an office's folder.
  if not io.exists("records") { _ = office.load() }

  io.make_private_folders("records")
  Ledger {}
}

fn Ledger.take_turn(edit self) {
  // The rings are those that were on disk once it was this run's turn, and they're there to stay.
  claim before record.load { io.lock returned _ }
  claim before record.save(saved) { last record.load returned found and saved == found }
  claim before Ledger.can_skip_reload(_) { io.lock returned _ }
  claim if succeeds { @matches_file() }

  lock = io.lock("records/")
  if not @can_skip_reload() {
    found = record.load()

    // An earlier run may have died before its save reached the disk, and this one is about to rely
    // on it.
    self = Ledger { last_saved: record.save(found), rings: found }
  }

  @lock = lock
}

// Whether the file is as this run left it. That's much quicker to check than to load it, and
// `commit` takes a turn for each ring.
fn Ledger.can_skip_reload(self) -> Bool {
  claim if succeeds and result {
    last io.read(_, _) returned contents and record.spells(contents, @rings)
  }

  @last_saved is some(contents) and record.read_bytes() == contents.bytes
}

pub fn Ledger.end_turn(edit self) {
  claim @lock is none

  @lock = none
}

// Has the record again, once each run that's waiting in `open_promptly` has had its turn. Any other
// run may get in too, so a ring that was copied before this call may be stale after it.
pub fn Ledger.give_way(edit self) {
  // It ends with the record in hand and nobody waiting, even one who came while it was away.
  claim if succeeds {
    last is_anyone_waiting returned false
      and after Ledger.take_turn returned _ { is_anyone_waiting called }
  }

  // If anyone could get in, what they recorded has been read.
  claim if succeeds {
    (old @lock is not none and is_anyone_waiting never returned true) or @matches_file()
  }

  if @lock is none { @take_turn() }

  while is_anyone_waiting() {
    @end_turn()
    let_waiters_pass(forever)
    @take_turn()
  }
}

fn is_anyone_waiting() -> Bool {
  let_waiters_pass(0s) catch e {
    if e.reason is :busy { return true }
    if e.reason is :missing { return false }
    fail e
  }

  false
}

// Returns once each of them has got the record, and fails with `busy` if that takes longer.
fn let_waiters_pass(wait: Duration) { _nobody_waits = io.lock("records/waiting/", wait) }

// ## Changes

// If the save fails, `rings` keeps the new ones, since `propose` then ends without looking at it.
pub fn Ledger.add(edit self, take proposed: List<Ring>) {
  require @lock is not none
  claim @rings == old @rings + old proposed
  claim if succeeds { last record.save(saved) returned _ and saved == @rings }

  @last_saved = none
  @rings.append(proposed)
  @last_saved = record.save(@rings)
}

// If the save fails, the change is undone, since `commit` then reports from `rings` what the record
// is known to have.
pub fn Ledger.update(edit self, changed: Ring) {
  require @lock is not none

  // A stale copy of the ring mustn't undo what has been recorded since.
  require changed.follows(@rings[changed.number - 1])
  claim @rings.size == old @rings.size
    and every i in 0..@rings.size { i == changed.number - 1 or @rings[i] == (old @rings)[i] }

  claim if succeeds {
    @rings[changed.number - 1] == changed and last record.save(saved) returned _ and saved == @rings
  }

  claim if fails { @rings == old @rings }

  @last_saved = none
  was = replace(edit @rings[changed.number - 1], changed)
  @last_saved = record.save(@rings) catch e {
    @rings[changed.number - 1] = was
    fail e
  }
}

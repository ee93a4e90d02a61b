// The office's rules: who may exchange, into what, and by when.
import json { Json }
import time { Date }
import ./housing { Amount, Application, Count, Home }

pub type RingSize = Int where it >= 2
pub type Span = Int where it >= 0

// No rule has a default, so the program never applies one that the office didn't choose.
pub data Rules is Json {
  max_ring_size: RingSize,
  min_tenancy_months: Span,
  max_arrears: Amount,
  max_people_per_room: Count,
  max_spare_rooms: Span,  // rooms beyond one for each person
  consent_days: Span,     // from a proposal to its deadline
  notice_days: Span,      // at least, from the deadline to the move
  pause_days: Span,       // from the deadline, before a move that fell through is offered again
}

// The dates of a ring. All of its households move on one day, since each needs another's home.
pub data Schedule is Json { proposed: Date, deadline: Date, moving_day: Date }

// Tenancies begin on the first of a month. Returns none for dates beyond the end of the calendar.
pub fn Rules.schedule(self, today: Date) -> Schedule? {
  // Nobody has to answer before being asked, or to move before the deadline.
  claim if result is some(dates) {
    dates.proposed == today
      and today <= dates.deadline <= dates.moving_day
      and dates.moving_day.day == 1
  }

  deadline = try today.plus_days(@consent_days)
  soonest = try deadline.plus_days(@notice_days)
  moving_day = if soonest.day == 1 { soonest } else { try soonest.with_day(1).plus_months(1) }
  Schedule { proposed: today, deadline, moving_day }
}

pub table Bar   | reason: Str {
  postdated     | "its application is dated in the future"
  short_tenancy | "its tenancy is too recent"
  arrears       | "its arrears are over the limit"
  not_ready     | "it can't move that soon"
}

// Whether, on this day, the household may take part in a ring with this moving day.
pub spec fn Rules.admits(self, application: Application, today: Date, moving_day: Date) -> Bool {
  application.applied <= today
    and application.arrears <= @max_arrears.euros
    and application.tenant_since.plus_months(@min_tenancy_months) is some(qualified)
    and qualified <= today
    and (application.earliest_move else moving_day) <= moving_day
}

// Returns what keeps this household out of a ring with this moving day, if anything does today.
pub fn Rules.bar(self, application: Application, today: Date, moving_day: Date) -> Bar? {
  claim (result is none) == @admits(application, today, moving_day)

  if application.applied > today { return :postdated }

  qualifies_on =
    application.tenant_since.plus_months(@min_tenancy_months) else return :short_tenancy
  if qualifies_on > today { return :short_tenancy }

  if application.arrears > @max_arrears.euros { return :arrears }
  if application.earliest_move is some(day) and day > moving_day { return :not_ready }
  none
}

// Whether this household may be offered this home: it's what they asked for, and they'd neither
// crowd it nor leave too much of it empty.
pub fn Rules.allows(self, application: Application, home: Home) -> Bool {
  claim result
    == (home.meets(application.needs)
      and home.rooms <= application.people + @max_spare_rooms
      and application.people <= home.rooms * @max_people_per_room)

  home.meets(application.needs)
    and home.rooms - application.people <= @max_spare_rooms
    and i128(application.people) <= i128(home.rooms) * i128(@max_people_per_room)
}

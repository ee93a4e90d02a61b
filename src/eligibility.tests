import ./housing { Needs }
import ./samples { date, households, rules, schedule }

test "the move is on the first first of a month that gives full notice" {
  expect rules().schedule(date("2027-03-01")) == schedule()
  expect rules().schedule(date("2027-02-16"))?.moving_day == date("2027-05-01")
  expect rules().schedule(date("2027-02-17"))?.moving_day == date("2027-06-01")
  expect rules().schedule(date("2027-10-01"))?.moving_day == date("2028-01-01")
}

test "no rules give less notice than they promise" (any_rules: Rules, today: Date) {
  dates = any_rules.schedule(today) else return
  expect time.days_between(today, dates.deadline) == any_rules.consent_days
  expect 0 <= time.days_between(dates.deadline, dates.moving_day) - any_rules.notice_days < 31
  expect dates.moving_day.day == 1
}

fn bar_of(application: Application) -> Bar? {
  rules().bar(application, date("2027-03-01"), date("2027-06-01"))
}

test "each bar begins just past its limit" {
  aigner = households()[0]
  expect bar_of(Application { ..aigner, applied: date("2027-03-01") }) is none
  expect bar_of(Application { ..aigner, applied: date("2027-03-02") }) == :postdated
  expect bar_of(Application { ..aigner, tenant_since: date("2025-03-01") }) is none
  expect bar_of(Application { ..aigner, tenant_since: date("2025-03-02") }) == :short_tenancy
  expect bar_of(Application { ..aigner, tenant_since: date("9999-12-31") }) == :short_tenancy
  expect bar_of(Application { ..aigner, arrears: 0.01 }) == :arrears
  expect bar_of(Application { ..aigner, earliest_move: date("2027-06-01") }) is none
  expect bar_of(Application { ..aigner, earliest_move: date("2027-06-02") }) == :not_ready
}

test "a home may be neither crowded nor mostly empty" {
  aigner = households()[0]
  needs = Needs { ..aigner.needs, min_rooms: 1, max_rooms: 9 }
  five_people = Application { ..aigner, people: 5, needs }
  allowed = [1, 2, 3, 4, 5, 6, 7, 8].filter(rooms => rules()
    .allows(five_people, Home { ..aigner.home, rooms }))
  expect allowed == [3, 4, 5, 6]
}

test "no numbers make a rule panic" (any_rules: Rules, people: Count, rooms: Count) {
  aigner = households()[0]
  needs = Needs { ..aigner.needs, min_rooms: rooms, max_rooms: rooms }
  _ = any_rules.bar(aigner, date("2027-03-01"), date("2027-06-01"))
  _ = any_rules.allows(Application { ..aigner, people, needs }, Home { ..aigner.home, rooms })
}

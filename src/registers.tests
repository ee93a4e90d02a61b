import sim
import ./samples

fn change() -> Change {
  Change {
    id: "k-1",
    address: Address { register: :cooperative, apartment: "C1" },
    outgoing: "berger",
    incoming: "aigner",
    moving_day: samples.date("2027-06-01"),
  }
}

fn both() -> Registers {
  Registers {
    municipal: retrying(web.Client { site: web.site("https://municipal.example") }),
    cooperative: retrying(web.Client { site: web.site("https://cooperative.example") }),
  }
}

fn body(rest: Str) -> Text { `{"register":"cooperative","id":"k-1",` + rest + "\}" }

// What a reservation comes to if the register replies like this, or none if that's no answer.
fn answer_to(status: u16, reply: Str) -> Answer? {
  clients = both()
  with Http = web.FakeHttp { replies: [web.reply(status, reply)] } {
    return clients.reserve(change()) catch _ { none }
  }
}

test "each state is read" {
  before_call = Clock.monotonic()
  expect answer_to(201, body(`"state":"held","seconds_left":60`)) == :held(before_call + 60s)
  expect answer_to(200, body(`"state":"confirmed"`)) == :confirmed
  expect answer_to(200, body(`"state":"released"`)) == :released
  expect answer_to(410, body(`"state":"expired"`)) == :expired
  expect answer_to(409, body(`"state":"refused","reason":"sealed"`)) == :refused("sealed")
  for rest in [`"state":"refused"`, `"state":"refused","reason":null`] {
    expect answer_to(409, body(rest)) == :refused("no reason given")
  }
}

test "a confirmation counts even with a null reason, or a hold that has run out" {
  expect answer_to(200, body(`"state":"confirmed","reason":null`)) == :confirmed
  expect answer_to(200, body(`"state":"confirmed","seconds_left":-3600`)) == :confirmed
}

test "no field that a state doesn't need can change the answer" (number: Int, words: Text) {
  sim.set_max_delay(0ms)  // Equal holds then end at the same time.
  (status, needed) = each(
    (201, `"state":"held","seconds_left":60`),
    (200, `"state":"confirmed"`),
    (200, `"state":"released"`),
    (410, `"state":"expired"`),
    (409, `"state":"refused","reason":"sealed"`),
  )
  plain = answer_to(u16(status), body(needed))
  expect plain is not none
  for field in ["seconds_left", "reason", "other"].filter(name => not needed.contains(name)) {
    for value in ["null", "false", "-0.5", "[]", `{}`, "{number}", "{json.encode(words)}"] {
      expect answer_to(u16(status), body("{needed},\"{field}\":{value}")) == plain
    }
  }
}

test "a status alone, or a reply about something else, is no answer" {
  expect answer_to(200, "<html>Welcome</html>") is none
  expect answer_to(409, "") is none
  expect answer_to(404, body(`"state":"released"`)) is none
  expect answer_to(200, body(`"state":"held"`)) is none
  expect answer_to(200, body(`"state":"held","seconds_left":-1`)) is none
  expect answer_to(200, body(`"state":"released"`).replace("k-1", "k-2")) is none
  expect answer_to(200, body(`"state":"released"`).replace("cooperative", "municipal")) is none
}

test "a state only counts with its own status" {
  (state, statuses) = each(
    ("held", [200, 201]),
    ("confirmed", [200, 200]),
    ("released", [200, 200]),
    ("expired", [410, 410]),
    ("refused", [409, 409]),
  )
  for status in [200, 201, 202, 400, 404, 409, 410, 500] {
    answer = answer_to(u16(status), body("\"state\":\"{state}\",\"seconds_left\":60"))
    expect (answer is not none) == statuses.has(status)
  }
}

test "a change with nobody on one side says so with a null" {
  (sent, households) = each(
    (change(), `"outgoing":"berger","incoming":"aigner"`),
    (Change { ..change(), outgoing: none }, `"outgoing":null,"incoming":"aigner"`),
    (Change { ..change(), incoming: none }, `"outgoing":"berger","incoming":null`),
  )
  var http = web.FakeHttp { replies: [web.reply(200, body(`"state":"confirmed"`))] }
  with Http = edit http { expect both().reserve(sent) == :confirmed }
  expect http.sent[0].body
    == `{"apartment":"C1",` + households + `,"moving_day":"2027-06-01","hold_seconds":900}`
}

test "a confirmation is sent again after a 503" {
  var http = web.FakeHttp { replies: [web.reply(503), web.reply(200, body(`"state":"confirmed"`))] }
  with Http = edit http { expect both().confirm(change()) == :confirmed }
  expect http.sent.size == 2
}

type Seconds = Int where 0 <= it <= 120

test "however long a register asks it to wait, a confirmation is over within a minute" (
  first: Seconds,
  second: Seconds,
) {
  replies = [first, second].map(wait => web.reply(503, "", [("retry-after", "{wait}")]))
  started = Clock.monotonic()
  with Http = web.FakeHttp { replies } { expect both().confirm(change()) fails NoAnswer { .. } }
  expect Clock.monotonic() - started < 60s
}

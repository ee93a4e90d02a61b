// Both registers as REGISTERS.md describes them, holding the sample's three apartments at first.
import json
import server/scenarios { FakeResponse, PeerRequest, Peers }

pub const nobody = ""  // stands for a null household

pub data Hold { apartment: Text, outgoing: Text, incoming: Text, moving_day: Text, until: Moment }

pub shared type FakeRegisters {
  pub tenants: Map<Text, Text> =
    Map.of_pairs([("M1", "aigner"), ("C1", "berger"), ("M2", "celik")]),
  pub moving_days: Map<Text, Text> = Map(),  // by apartment, once its tenancy has changed
  pub refuses: Set<Text> = Set(),  // apartments that can't be reserved
  pub stalls: Set<Text> = Set(),  // apartments whose confirmations get a 500, and aren't made
  pub hangs: Set<Text> = Set(),  // the same, but the 500 takes an hour
  pub lapses: Set<Text> = Set(),  // apartments whose holds expire just as they're confirmed
  pub keeps_holds: Bool = false,  // whether a release is answered with "held"
  pub late: Text? = none,  // a reservation whose confirmation arrives just before its release
  pub max_hold: Duration = 15m,
  pub reserve_time: Duration = 0s,
  pub confirm_time: Duration = 0s,
  pub confirmed: Set<Text> = Set(),
  pub released: Set<Text> = Set(),
  pub ever_held: Set<Text> = Set(),
  pub first_asked: Map<Text, Moment> = Map(),  // when each apartment's first reservation came
  pub successors: Map<Text, Text> = Map(),     // who each household's home was ever held for
  pub holds: Map<Text, Hold> = Map(),
  pub days_asked: Map<Text, Text> = Map(),  // by reservation
}

pub FakeRegisters is Peers {
  fn respond(edit self, request: PeerRequest) -> FakeResponse {
    expect request.header("authorization") == "Bearer {request.peer}-placeholder"
    id = request.route[2]
    if request.route[0] == "DELETE" and @late == id { @hand_over(id) }
    if @confirmed.has(id) { return reply(request, 200, "confirmed") }
    if @released.has(id) { return reply(request, 200, "released") }

    match request.route {
      ["PUT", "reservations", _] => @reserve(id, request)
      ["POST", "reservations", _, "confirm"] => @confirm(id, request)
      ["DELETE", "reservations", _] if @keeps_holds => reply(request, 200, "held", @max_hold)
      ["DELETE", "reservations", _] => {
        _ = @holds.swap_remove(id)
        @released.add(id)
        reply(request, 200, "released")
      }
      else => panic("there's no such call")
    }
  }
}

fn FakeRegisters.reserve(edit self, id: Text, request: PeerRequest) -> FakeResponse {
  apartment = request.text_at("apartment")
  expect apartment.starts_with("M") == (request.peer == "municipal")
  if not @first_asked.has(apartment) { @first_asked[apartment] = request.at }

  // Calls may arrive in any order, so a reservation's day mustn't depend on which came last.
  moving_day = request.text_at("moving_day")
  expect @days_asked.get_or_insert(id, moving_day) == moving_day

  outgoing = household_at(request, "outgoing")
  incoming = household_at(request, "incoming")
  is_taken = @holds.any(
    (other, hold) => other != id and hold.apartment == apartment and hold.until > request.at
  )
  if is_taken or @refuses.has(apartment) or @tenants[apartment] != outgoing {
    return reply(request, 409, "refused")
  }

  length = min(Duration.from_seconds(request.int_at("hold_seconds")), @max_hold)
  @holds[id] = Hold { apartment, outgoing, incoming, moving_day, until: request.at + length }

  @ever_held.add(apartment)
  if outgoing != nobody { @successors[outgoing] = incoming }
  FakeResponse { ..reply(request, 201, "held", length), delay_ms: @reserve_time.ms() }
}

// The field has to be there, even if it's null.
fn household_at(request: PeerRequest, field: Str) -> Text {
  if request.body.contains("\"{field}\":null") { nobody } else { request.text_at(field) }
}

fn FakeRegisters.confirm(edit self, id: Text, request: PeerRequest) -> FakeResponse {
  hold = copy @holds.get(id) else panic("only what was reserved is confirmed")
  expect @is_whole_ring_reserved(hold.incoming) or @is_next_in_reserved_chain(hold)

  if @stalls.has(hold.apartment) { return FakeResponse { status: 500 } }
  if @hangs.has(hold.apartment) { return FakeResponse { status: 500, delay_ms: 3_600_000 } }
  if hold.until <= request.at or @lapses.has(hold.apartment) {
    return reply(request, 410, "expired")
  }

  @hand_over(id)
  FakeResponse { ..reply(request, 200, "confirmed"), delay_ms: @confirm_time.ms() }
}

// Whether the reservations lead from this household's home all the way round to it again.
fn FakeRegisters.is_whole_ring_reserved(self, first: Text) -> Bool {
  var household = copy first
  for _ in 0..@successors.size {
    household = @successors.get(household) else return false
    if household == first { return true }
  }

  false
}

// Whether any household that leaves by this change already has its new home, and the reservations
// lead on from it to a home that's left empty.
fn FakeRegisters.is_next_in_reserved_chain(self, hold: Hold) -> Bool {
  if hold.outgoing != nobody and @tenants.count((_, tenant) => tenant == hold.outgoing) != 2 {
    return false
  }

  var household = copy hold.incoming
  for _ in 0..=@successors.size {
    if household == nobody { return true }
    household = @successors.get(household) else return false
  }

  false
}

fn FakeRegisters.hand_over(edit self, id: Text) {
  hold = @holds.swap_remove(id) else panic("it's held")
  @tenants[hold.apartment] = hold.incoming
  @moving_days[hold.apartment] = hold.moving_day
  @confirmed.add(id)
}

fn reply(request: PeerRequest, status: Int, state: Str, left: Duration = 0s) -> FakeResponse {
  body = json.object()
    .put("register", request.peer)
    .put("id", request.route[2])
    .put("state", state)
    .put("seconds_left", left.seconds())
    .put("reason", "sealed for repairs")
  FakeResponse { status, body: body.finish() }
}

// The client of the two tenancy registers. REGISTERS.md describes their side.
import json { Json }
import time { Date }
import web
import ./housing { Address, Id, Register }

const hold_seconds = 900

pub type Registers { municipal: web.Client, cooperative: web.Client }

// One apartment passing from one household to another. `id` names its reservation. There's no
// `outgoing` if the apartment is empty, and no `incoming` if it's to be left so.
pub data Change { id: Text, address: Address, outgoing: Id?, incoming: Id?, moving_day: Date }

pub type Answer =
  | held(until: MonotonicTime)
  | confirmed
  | released
  | expired
  | refused(reason: Text)

// The call may or may not have taken effect, and may still do so.
pub data NoAnswer { register: Register, problem: Text }

pub NoAnswer is Shown {
  fn text(self) -> Text { "the {@register.name} register gave no answer ({@problem})" }
}

pub fn connect() -> Registers {
  Registers {
    municipal: retrying(web.from_env(url: "MUNICIPAL_URL", bearer: "MUNICIPAL_TOKEN")),
    cooperative: retrying(web.from_env(url: "COOPERATIVE_URL", bearer: "COOPERATIVE_TOKEN")),
  }
}

fn retrying(api: web.Client) -> web.Client {
  web.Client { ..api, timeout: 10s, retry: web.Retry { max_attempts: 3, keep_last_response: true } }
}

data Terms { apartment: Id, outgoing: Id?, incoming: Id?, moving_day: Date, hold_seconds: Int }

Terms is Json { writes_null = true }

// Places or renews the reservation.
pub fn Registers.reserve(self, change: Change) -> Answer {
  // It confirms nothing, and the body has the change's own terms.
  claim before Registers.ask(_, about, _, request) {
    about == change
      and request.method == "PUT"
      and request.body is :json(body)
      and json.try_decode<Terms>(body) is some(sent)
      and sent.apartment == change.address.apartment
      and sent.outgoing == change.outgoing
      and sent.incoming == change.incoming
      and sent.moving_day == change.moving_day
  }

  claim if succeeds { last Registers.ask returned answer and answer == result }

  terms = json.encode(Terms {
    apartment: change.address.apartment,
    outgoing: change.outgoing,
    incoming: change.incoming,
    moving_day: change.moving_day,
    hold_seconds,
  })

  @ask(change, "/reservations/{change.id}", web.Request { method: "PUT", body: :json(terms) })
}

pub fn Registers.confirm(self, change: Change) -> Answer {
  claim before Registers.ask(_, about, _, _) { about == change }

  @ask(change, "/reservations/{change.id}/confirm", web.Request {
    method: "POST",
    effect: :repeatable,
  })
}

pub fn Registers.release(self, change: Change) -> Answer {
  claim before Registers.ask(_, about, _, request) {
    about == change and request.method == "DELETE"
  }

  @ask(change, "/reservations/{change.id}", web.Request { method: "DELETE" })
}

type State = held | confirmed | released | expired | refused

data Reply is Json { register: Register, id: Text, state: State }

// Each of these is read only in its own state, so that it can't spoil a reply in another.
data HeldReply is Json { seconds_left: u32 }
data RefusedReply is Json { reason: Text? }

table goes_with(state: State, status: u16) -> Bool {
  :held                   | 200 or 201 => true
  :confirmed or :released | 200        => true
  :expired                | 410        => true
  :refused                | 409        => true
  _                       | _          => false
}

fn Registers.ask(self, change: Change, path: Url, request: web.Request) -> Answer fails NoAnswer {
  // The request goes, as it is, to the register that the home is in.
  claim before web.Client.send(api, to, call) {
    identical(api, if change.address.register is :municipal { @municipal } else { @cooperative })
      and identical(to, path)
      and identical(call, request)
  }

  // An answer is what that register said about this reservation. Nothing else is taken for one.
  claim if succeeds {
    last web.Client.send returned :response(response)
      and last json.decode<Reply>(body) returned reply
      and body == response.body
      and reply.register == change.address.register
      and reply.id == change.id
      and match result {
        :held(_) => reply.state is :held
        :confirmed => reply.state is :confirmed and response.status == 200
        :released => reply.state is :released and response.status == 200
        :expired => reply.state is :expired
        :refused(_) => reply.state is :refused
      }
  }

  claim if fails NoAnswer(silence) { silence.register == change.address.register }

  register = change.address.register
  api = match register {
    :municipal => @municipal
    :cooperative => @cooperative
  }

  // A hold is counted from before the call, on our own clock, so it never seems longer than it is.
  asked_at = Clock.monotonic()
  sent = api.send(path, request)
  :response(response) = sent else fail NoAnswer { register, problem: sent.describe() }

  unreadable = NoAnswer { register, problem: "status {response.status}, with no valid state" }
  reply = json.decode<Reply>(response.body) catch _ { fail unreadable }
  if not goes_with(reply.state, response.status) { fail unreadable }

  // A register releases any id that it doesn't know, so the wrong one mustn't be believed.
  if reply.register != register or reply.id != change.id {
    fail NoAnswer { register, problem: "the reply is for another register or reservation" }
  }

  match reply.state {
    :held => {
      hold = json.decode<HeldReply>(response.body) catch _ { fail unreadable }
      :held(asked_at + Duration.from_seconds(hold.seconds_left))
    }
    :confirmed => :confirmed
    :released => :released
    :expired => :expired
    :refused => {
      refusal = json.decode<RefusedReply>(response.body) catch _ { fail unreadable }
      :refused(refusal.reason else "no reason given")
    }
  }
}

# What a register has to offer
Both registers have the same three calls, each with `Authorization: Bearer TOKEN`. A reservation is
for one tenancy change: on a given day, one apartment passes from one household to another, or is let
after standing empty, or is left empty. The program chooses its id, and may repeat any call. A call may
also arrive late, after a newer one.

Every answer is a JSON object that names the register and the reservation, and gives its state:

    {"register": "municipal", "id": "…", "state": "held", "seconds_left": 900}

| State | Status | Meaning |
|-|-|-|
| `held` | 200 or 201 | For `seconds_left` more, a confirmation will succeed and nobody else can reserve the apartment |
| `confirmed` | 200 | The tenancy is changed. **Final:** every later call with this id gets this answer |
| `released` | 200 | It was given up. **Final:** every later call with this id gets this answer |
| `expired` | 410 | It isn't held, so it can't be confirmed |
| `refused` | 409 | It can't be held. `reason` says why, in words for staff |

`seconds_left` is a whole number, and a field that the state doesn't need is ignored.
The program takes anything else, such as a proxy's error page, as no answer at all.

## `PUT /reservations/ID`
    {"apartment": "C1", "outgoing": "berger", "incoming": "aigner", "moving_day": "2027-06-01", "hold_seconds": 900}

Places the reservation, renews it, or places it again if it has expired or was refused. The register
refuses if `outgoing` isn't the tenant or the apartment is held under another id, and may refuse for
reasons of its own.

Both households are always given, but in a chain of moves one of them may be `null`:
- `"outgoing": null` lets an empty apartment. The register refuses if it has a tenant.
- `"incoming": null` ends the tenancy of `outgoing`, and leaves the apartment empty.

## `POST /reservations/ID/confirm`
Changes the tenancy if the reservation is held. Otherwise it changes nothing.

## `DELETE /reservations/ID`
Releases the reservation unless it's confirmed. An unknown id is recorded as released too, so that a
late `PUT` can't place it.

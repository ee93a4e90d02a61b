// Homes, households and what they ask for.
import json { Json }
import time { Date }

// A household's or an apartment's number in its register.
pub type Id = Text where is_id(it), "must be letters, digits and the marks - _ . /"

fn is_id(text: Str) -> Bool {
  not text.is_empty()
    and text.bytes.all(byte => byte.is_letter() or byte.is_digit() or byte is '-' | '_' | '.' | '/')
}

pub type Register = municipal | cooperative
pub type District = Int where 1 <= it <= 23
pub type Count = Int where it >= 1
pub type Money = Decimal(2)
pub type Euros = Money where it >= 0

// An amount as staff write it. Euros alone would take 1.200, which is twelve hundred in Austria,
// for 1.20.
pub data Amount { euros: Euros }

pub Amount is Shown {
  fn text(self) -> Text { "{@euros}" }
}

pub Amount is FromText {
  is_number = true
  misfit = "must be an amount such as 1200 or 1200.50, with no mark between the thousands"

  fn read(text: Str) -> Amount? {
    if text.cut('.').1 is some(places) and places.size > 2 { return none }
    Amount { euros: try Euros.of(try Money.read(text)) }
  }
}

// The two registers number their apartments independently.
pub data Address is Json { register: Register, apartment: Id }

pub Address is Shown {
  fn text(self) -> Text { "{@register.name} {@apartment}" }
}

pub data Home is Json {
  address: Address,
  district: District,
  rooms: Count,
  is_step_free: Bool,
  rent: Euros,
}

pub data Needs is Json {
  min_rooms: Count,
  max_rooms: Count,
  step_free: Bool,
  max_rent: Euros,
  districts: List<District>,  // An empty list accepts every district.
}

pub fn Home.meets(self, needs: Needs) -> Bool {
  // Nobody gets stairs that they can't climb, a rent that they can't pay, or the wrong size or
  // place.
  claim if needs.step_free and not @is_step_free { not result }
  claim if @rent > needs.max_rent { not result }
  claim if @rooms < needs.min_rooms or @rooms > needs.max_rooms { not result }
  claim if needs.districts.size > 0 and needs.districts.all(each => each != @district) {
    not result
  }

  needs.min_rooms <= @rooms <= needs.max_rooms
    and @rent <= needs.max_rent
    and (@is_step_free or not needs.step_free)
    and (needs.districts.is_empty() or needs.districts.has(@district))
}

// A household's request to exchange the home that it has.
pub data Application {
  household: Id,
  applied: Date,
  people: Count,
  tenant_since: Date,
  arrears: Euros,
  earliest_move: Date?,
  home: Home,
  needs: Needs,
}

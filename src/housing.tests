const needs = Needs {
  min_rooms: 2,
  max_rooms: 3,
  step_free: true,
  max_rent: 700,
  districts: [2, 20],
}

const home = Home {
  address: Address { register: :municipal, apartment: "M1" },
  district: 20,
  rooms: 2,
  is_step_free: true,
  rent: 700,
}

test "a home at the edge of every need meets them" {
  expect home.meets(needs)
  expect Home { ..home, rooms: 3 }.meets(needs)
}

test "a home that misses any one need doesn't" {
  expect not Home { ..home, rooms: 1 }.meets(needs)
  expect not Home { ..home, rooms: 4 }.meets(needs)
  expect not Home { ..home, rent: 700.01 }.meets(needs)
  expect not Home { ..home, is_step_free: false }.meets(needs)
  expect not Home { ..home, district: 21 }.meets(needs)
}

test "a household that states no need for access or a district takes any" (is_step_free: Bool) {
  expect Home { ..home, is_step_free, district: 21 }.meets(Needs {
    ..needs,
    step_free: false,
    districts: [],
  })
}

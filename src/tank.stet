// What happens to the tank at one street. Amounts are in whole drums.

// The owner's limit. It's on the tank alone, so a street may want more.
pub const max_capacity = 100_000

pub type Drums = Size
pub type Capacity = Size where 1 <= it <= max_capacity

pub data Delivery {
  trips: Size,  // emergency trips to a filling point and back, while the street waits
  left: Drums,  // what the tank holds once the street is served
}

// These two say what `serve` returns, for claims about a whole round.
pub spec fn trips_for(capacity: Capacity, held: Int, demand: Int) -> Int {
  if demand <= held { 0 } else { (demand - held + capacity - 1) / capacity }
}

pub spec fn left_after(capacity: Capacity, held: Int, demand: Int) -> Int {
  claim if 0 <= held <= capacity and demand >= 0 { 0 <= result <= capacity }

  held + trips_for(capacity, held, demand) * capacity - demand
}

// The driver pours what the tank holds, and fetches a full tank for as long as more is wanted.
pub fn serve(capacity: Capacity, held: Drums, demand: Drums) -> Delivery {
  proved require held <= capacity

  // The street gets exactly its demand, out of what the tanker brought and fetched.
  claim held + result.trips * capacity - result.left == demand
  claim 0 <= result.left <= capacity

  // The street waits only if the tank can't cover its demand. Even the last trip is needed, so the
  // tank is empty before each one, and a full load fits.
  claim (result.trips > 0) == (demand > held)
  claim if result.trips > 0 { held + (result.trips - 1) * capacity < demand }

  claim result.trips == trips_for(capacity, held, demand)
  claim result.left == left_after(capacity, held, demand)

  if demand <= held { return Delivery { trips: 0, left: held - demand } }

  shortfall = demand - held
  trips = shortfall.ceil_div(capacity)
  Delivery { trips, left: trips * capacity - shortfall }
}

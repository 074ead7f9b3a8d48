// What happens to the tank at one street. Amounts are in whole drums.

pub type Drums = Size
pub type Capacity = Size where it >= 1

pub data Delivery {
  trips: Size,  // emergency trips to a filling point and back, while the street waits
  left: Drums,  // what the tank holds once the street is served
}

// The driver pours what the tank holds, and fetches a full tank for as long as more is wanted.
pub fn serve(capacity: Capacity, held: Drums, demand: Drums) -> Delivery {
  require held <= capacity

  // The street gets exactly its demand, out of what the tanker brought and fetched.
  claim held + result.trips * capacity - result.left == demand
  claim 0 <= result.left <= capacity

  // The street waits only if the tank can't cover its demand. Even the last trip is needed, so the
  // tank is empty before each one, and a full load fits.
  claim (result.trips > 0) == (demand > held)
  claim if result.trips > 0 { held + (result.trips - 1) * capacity < demand }

  if demand <= held { return Delivery { trips: 0, left: held - demand } }

  shortfall = demand - held
  trips = shortfall.ceil_div(capacity)
  Delivery { trips, left: trips * capacity - shortfall }
}

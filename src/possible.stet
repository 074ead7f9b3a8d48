// The amounts that can be left after each stop. They depend on no plan, request or `refill-up-to`.
import ./round { Demand, Stop }
import ./tank { Capacity }

// Whether the tanker may set out for stop `at` with `held` drums. It may have come to the stop
// before either full or with an amount that was possible there.
pub spec fn is_possible(capacity: Capacity, stops: [Stop], at: Int, held: Int) -> Bool {
  decreases at

  before = stops.get(at - 1) else return held == capacity
  any brought in 0..=capacity {
    (brought == capacity or is_possible(capacity, stops, at - 1, brought))
      and may_leave(capacity, before.odds.demands, brought, held)
  }
}

// Whether a demand that has some chance leaves this amount, out of what was brought.
spec fn may_leave(capacity: Capacity, demands: [Demand], brought: Int, left: Int) -> Bool {
  any demand in demands {
    demand.weight > 0 and tank.left_after(capacity, brought, demand.drums) == left
  }
}

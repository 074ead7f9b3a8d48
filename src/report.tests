import ./model { request_for, round_with, stop_with }
import ./round { Request, Stop }

test "the card and each column have their own plan, in a round where all three differ" {
  // Luz leaves 0, 1, 2 or 3 drums. Going straight to the clinic then averages 3, 2, 1 or 0 km,
  // where a refill costs 1.2. So the three plans refill below 3, 2 and 1 drums.
  demands = [(0, 1), (1, 1), (2, 1), (3, 1)]
  luz = Stop { ..stop_with(demands, 0, 0, 0), name: "Luz" }
  clinic = Stop { ..stop_with(demands, 0, 1200, 4000), name: "Clinic" }
  request = Request { ..request_for([1], 0, 1), street: "Clinic" }
  expect text(Round { ..round_with(3, [luz, clinic], 0), requests: [request] }, :rounded) == """
    DRIVER'S CARD

    Start at Depot with a full tank of 3 drums.
    Go straight to Luz.

    1. Luz
       If you run dry before the street is served, refill at Depot and come back.
       0 to 2 drums left:  REFILL at Depot, then go to Clinic.
       3 drums left:       Go straight to Clinic.

    2. Clinic
       If you run dry before the street is served, refill at Depot and come back.
       When the street is served, return to Depot.

    WHAT TO EXPECT                  With this card  Without protection  Refilling only when empty

    Expected distance                     0.900 km            0.850 km                   1.050 km

    Chance of waiting for a refill
    1. Luz                                      0%                  0%                         0%
    2. Clinic                                   0%                6.3%                      18.8%

    PROTECTION
    Clinic: granted, adds 0.050 km.

    """
}

test "a request that `refill-up-to` rules out is told the number that it needs" {
  stop = stop_with([(2, 1), (3, 1)], 1, 1, 1)
  requests = [request_for([1], 0, 1), Request { ..request_for([0, 1], 0, 1), street: none }]
  expect text(Round { ..round_with(4, [stop, stop], 0), requests, refill_up_to: 1 }, :rounded)
    .ends_with("""
      PROTECTION
      Street: NOT GRANTED, needs refill-up-to 2 or more.
      Every street: NOT GRANTED, needs refill-up-to 2 or more.

      """)
}

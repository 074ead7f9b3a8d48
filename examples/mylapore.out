DRIVER'S CARD

Start at Depot with a full tank of 12 drums.
Go straight to Luz Church Road.

1. Luz Church Road
   If you run dry before the street is served, refill at Depot and come back.
   0 to 12 drums left:  Go straight to Kutchery Road.

2. Kutchery Road
   If you run dry before the street is served, refill at Canal Bank and come back.
   0 to 1 drums left:   REFILL at Canal Bank, then go to Bazaar Road.
   2 to 12 drums left:  Go straight to Bazaar Road.

3. Bazaar Road
   If you run dry before the street is served, refill at Canal Bank and come back.
   0 to 3 drums left:   REFILL at Canal Bank, then go to Nochikuppam.
   4 to 12 drums left:  Go straight to Nochikuppam.

4. Nochikuppam
   If you run dry before the street is served, refill at Canal Bank and come back.
   When the street is served, return to Depot.

WHAT TO EXPECT                  With this card  Refilling only when empty

Expected distance                    11.686 km                  12.439 km

Chance of waiting for a refill
1. Luz Church Road                          0%                         0%
2. Kutchery Road                          7.5%                       7.5%
3. Bazaar Road                           39.2%                      54.2%
4. Nochikuppam                           17.0%                      39.8%

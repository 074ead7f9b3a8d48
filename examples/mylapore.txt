# A morning round in Mylapore. The distances and the odds are made up.
capacity 12
start Depot
fill Canal Bank

stop Luz Church Road: 3 at 25%, 4 at 50%, 6 at 25%
stop Kutchery Road: 2 at 30%, 4 at 40%, 7 at 30%
stop Bazaar Road: 3 at 1/3, 5 at 1/3, 6 at 1/3
stop Nochikuppam: 4 at 50%, 8 at 40%, 14 at 10%

# The round
distance Depot <-> Luz Church Road: 1.5
distance Luz Church Road <-> Kutchery Road: 1.1
distance Kutchery Road <-> Bazaar Road: 0.6
distance Bazaar Road <-> Nochikuppam: 1.4
distance Nochikuppam <-> Depot: 4.2

# Other ways to water
distance Depot <-> Kutchery Road: 2.4
distance Canal Bank <-> Kutchery Road: 0.9
distance Canal Bank <-> Bazaar Road: 1.2
distance Canal Bank -> Nochikuppam: 2.3
distance Nochikuppam -> Canal Bank: 2.6

# Eight soil moisture sensors above a ranger station, from late winter to fall.
set days 240

station ranger

#      name     capacity  charge
sensor meadow   120000
sensor creek    120000    38000  # Its battery wasn't changed this year.
sensor alder    120000
sensor cedar    120000
sensor maple    120000
sensor hemlock  120000
sensor camas    120000
sensor ridge    120000

season bare 1
link ranger meadow   95%
link ranger creek    95%
link ranger alder    80% 70%
link meadow alder    90%
link meadow cedar    70%
link creek  cedar    95%
link creek  maple    90%
link alder  maple    75%
link alder  camas    90%
link cedar  hemlock  90%
link maple  hemlock  85%
link maple  camas    85%
link hemlock ridge   85%
link camas  ridge    80% 60%

# Alder and maple leaves fill the gaps.
season leaf-out 60
link ranger alder    45% 35%
link creek  maple    50%
link alder  camas    55%

# Windfall cuts the three highest sensors off for three days.
season windfall 150
link cedar  hemlock  0%
link maple  hemlock  0%
link maple  camas    0%
link alder  camas    0%
link hemlock camas   70%

season cleared 153
link cedar  hemlock  90%
link maple  hemlock  85%
link maple  camas    85%
link alder  camas    55%

season leaf-fall 210
link ranger alder    80% 70%
link creek  maple    90%
link alder  camas    90%

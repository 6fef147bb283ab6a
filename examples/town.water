# Two districts on one day. Water reaches the south through the north.
threshold 2

meter works       = 1250 m3 ± 2%
meter link        = 400 m3 ± 40 m3    # an old meter between the districts
meter north_homes = 560 m3 ± 1.5%
meter brewery     = 215000 L ± 1%
meter south_homes = 340 m3 ± 2%

formula north_use = north_homes + brewery as m3

balance north = works - link - north_use
balance south = link - south_homes
balance town  = north + south

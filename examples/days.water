# Two districts, with their readings in days.csv.
threshold 2

meter works = register m3 ± 2%
meter link  = register m3 ± 40 m3
meter homes = logged m3 ± 15 m3

balance north = works - link
balance south = link - homes
balance town  = north + south

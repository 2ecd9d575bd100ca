# Both web servers move.
192.0.2.80 -> 198.51.100.80
192.0.2.81 -> 198.51.100.81

expect whole_units(41.73, 1000) == 41_730
expect whole_units(-0.26, 10) == -3
expect whole_units(0.0 / 0.0, 10) is none
expect whole_units(1e18, 10) is none

import ./samples { plain_policy }

fn heat_in(fuel: Fuel, quantity: FuelUnits) -> Kwh { useful(fuel, quantity, plain_policy) }

expect heat_in(:oil, 500.5) == 4_004
expect heat_in(:wood, 0.333) == 999
expect heat_in(:electricity, 750) == 750
expect heat_in(:wood, 1_000_000) == 3_000_000_000
expect heat_in(:wood, 1_000_000_000) == 3_000_000_000_000
expect expected(100, 20, plain_policy) == 100

expect spread(600, [10, 0, 50]) == [100, 0, 500]
expect spread(1, [0, 0, 0]) == [0.334, 0.333, 0.333]
expect spread(0, [5]) == [0]

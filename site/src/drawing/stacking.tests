fn box(middle: F64, weight: F64 = 1.0) -> Wish { Wish { middle, height: 10.0, weight } }

expect stack([box(20.0), box(70.0)], 2.0, 100.0) == [15.0, 65.0]
expect stack([box(50.0), box(50.0)], 2.0, 100.0) == [39.0, 51.0]
expect stack([box(50.0, weight: 3.0), box(50.0)], 2.0, 100.0) == [42.0, 54.0]
expect stack([box(-40.0), box(400.0)], 2.0, 100.0) == [2.0, 88.0]

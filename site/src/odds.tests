import ./colonies { Queens }
import ./flight { Lots, Sky }
import ./grounds { Sites }
import ./helpers { fly_to_lawn }

expect expected_nests(0, 0, 12, 40) == 0.0
expect expected_nests(12, 12, 12, 40) == 6.0

test "the odds are the average of real flights, over every pair of lots" (yours: Queens) {
  (others, free_sites) = (each(0, 7, 19), each(3, 40))
  sky = Sky { weather: :fine, appetite: 12, free_sites: Sites { lawn: free_sites } }
  var nests = 0, flights = 0
  for for_birds in 0..max(1, yours + others) {
    for for_sites in 0..max(1, yours + others - 12) {
      nests += fly_to_lawn([yours, others], sky, Lots {
        for_line: 0,
        for_birds,
        for_sites,
      }).settled[0]

      flights += 1
    }
  }

  expect expected_nests(yours, others, 12, free_sites).is_near(F64(nests) / F64(flights), 1e-9)
}

expect expected_points(0, 0, 12, 8, 4) == 0.0 and expected_points(12, 0, 12, 8, 4) == 0.0

// Half survive, so 6 of yours and 2 others come to the ground.
expect expected_points(12, 12, 12, 8, 4) == 24.0 and expected_points(12, 12, 12, 4, 3) == 9.0

// A third of 14 isn't rounded, so yours are 2 in a crowd of 6⅔.
expect expected_points(2, 14, 12, 1, 4) == 1.2

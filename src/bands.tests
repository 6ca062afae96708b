import ./fit { Lifted }
import ./samples { plain_load }

// The verdict on the first of the loads.
fn verdict(loads: [Sample]) -> Misfit? { (try yardstick(loads)).judge(loads[0]) }

fn usual_loads(count: Size) -> List<Sample> { List.filled(count, plain_load("a", 400, 6000)) }

// Each item is a neighborhood, a bin size and a count.
fn mixed_load(net_kg: Int, bins: [(Str, Int, Int)]) -> Sample {
  lifted = bins.map(((neighborhood, liters, count)) => Lifted { neighborhood, liters, count })
  Sample { net_kg, lifted }
}

test "the band is exact, and takes three loads" {
  (kg, misfit) = each(
    (12_101, some(Misfit.too_heavy)),
    (12_100, none),
    (2900, none),
    (2899, some(Misfit.too_light)),
  )

  expect verdict([plain_load("b", 400, kg)] + usual_loads(2)) == misfit
  expect verdict([plain_load("b", 400, kg)] + usual_loads(1)) is none
}

test "what the bins would weigh at the median isn't rounded" {
  // At 1,000 kg for 300 bins, 200 would weigh 666 and two thirds.
  others = List.filled(2, plain_load("a", 300, 1000))
  expect verdict([plain_load("b", 200, 1433)] + others) is none
  expect verdict([plain_load("b", 200, 1434)] + others) == :too_heavy
}

test "the median is by grams per liter, counts lone loads, and is the lower of two" {
  others = [plain_load("a", 100, 3000), plain_load("a", 800, 8000), plain_load("a", 200, 3000)]
  expect verdict([plain_load("b", 400, 12_101)] + others) == :too_heavy
  expect verdict([plain_load("b", 400, 12_100)] + others) is none

  heavy = [plain_load("b", 400, 24_000), plain_load("c", 400, 24_000)]
  expect verdict(heavy + usual_loads(1)) is none
}

test "a load is lone only where it lifted more than all the others together, in bins of any size" {
  wild = mixed_load(24_000, [("b", 120, 400), ("b", 240, 200)])
  others = usual_loads(2) + [plain_load("b", 200, 12_000)]
  expect verdict([wild, plain_load("b", 199, 3000)] + others) == :too_heavy
  expect verdict([wild, plain_load("b", 200, 3000)] + others) is none
}

test "over half of a lone load is in such neighborhoods, taken together" {
  in_c = each(100, 101)
  wild = mixed_load(24_000, [("a", 240, 200), ("b", 240, 100), ("c", 240, in_c)])
  others = usual_loads(2) + [plain_load("a", 400, 24_000)]
  expect (verdict([wild] + others) == :too_heavy) == (in_c == 101)
}

test "a load that isn't lone passes outside its band only with a neighbor on the same side" {
  (kg, opposite_kg, misfit) = each((24_000, 600, Misfit.too_heavy), (600, 24_000, Misfit.too_light))
  odd = mixed_load(kg, [("a", 240, 399), ("b", 240, 1)])
  others = usual_loads(3)
  expect verdict([odd, plain_load("b", 400, 6000)] + others) == misfit
  expect verdict([odd, plain_load("b", 400, opposite_kg)] + others) == misfit
  expect verdict([odd, plain_load("c", 400, kg)] + others) == misfit

  // One bin in common will do, even if the neighbor is lone, or is just the same in every way.
  expect verdict([odd, plain_load("b", 400, kg)] + others) is none
  expect verdict([odd, odd] + others) is none
}

test "a load's bins of another size aren't its neighbor" {
  odd = mixed_load(24_000, [("a", 120, 400), ("a", 240, 200)])
  expect verdict([odd] + usual_loads(2)) == :too_heavy
}

expect nearest(12_049) == 12.0 and nearest(12_050) == 12.1 and nearest(250) == 0.3
expect nearest(0) == 0.0 and nearest(49) == 0.0

expect parts([]).is_empty()
expect parts([0, 6010, 6070]) == [0.0, 6.0, 6.1]
expect parts([6030, 6040]) == [6.0, 6.1]
expect parts([6070, 6060]) == [6.1, 6.0]
expect parts([0, 6040, 6040]) == [0.0, 6.1, 6.0]
expect parts([50, 50, 50, 50]) == [0.1, 0.1, 0.0, 0.0]

// Splitting 10.1 by these weights would give it all to the first.
expect parts([10_000, 25, 25]) == [10.0, 0.1, 0.0]

type PartKg = Int where 0 <= it <= 1_000_000_000_000

test "parts add up, each is within a tenth, and those with the most left over go up" (
  drawn: List<PartKg>,
) {
  kgs = drawn.map(kg => Int(kg))
  shown = parts(kgs).map(part => part.units * 100)
  expect shown.sum() == (kgs.sum() + 50) / 100 * 100
  for at, kg in kgs {
    expect (shown[at] - kg).abs() < 100
    for other, other_kg in kgs {
      if shown[at] > kg and shown[other] < other_kg {
        expect (kg % 100, other) > (other_kg % 100, at)
      }
    }
  }
}

// The inner tenth goes to a part that has room. If none has, an outer tenth moves.
expect nested_parts([60, 70, 70], [60, 10, 0]) == ([0.0, 0.1, 0.1], [0.0, 0.1, 0.0])
expect nested_parts([60, 70, 70], [60, 0, 0]) == ([0.1, 0.1, 0.0], [0.1, 0.0, 0.0])

type FewKg = Int where 0 <= it <= 120

test "an inner part is never the larger, and a tenth only moves to prevent that" (
  drawn: List<(FewKg, FewKg)>,
) {
  outer_kgs = drawn.map(((inner_kg, rest_kg)) => inner_kg + rest_kg)
  inner_kgs = drawn.map(((inner_kg, _)) => Int(inner_kg))
  apart = (parts(outer_kgs), parts(inner_kgs))
  together = nested_parts(outer_kgs, inner_kgs)
  expect is_nested(together.0, together.1)
  if is_nested(apart.0, apart.1) { expect together == apart }
}

fn is_nested(outer: [Tonnes], inner: [Tonnes]) -> Bool {
  every at, part in inner { part <= outer[at] }
}

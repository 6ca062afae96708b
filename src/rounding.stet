// Rounds kilograms to tenths of a tonne, so that the parts of a whole still add up to it.

pub type Tonnes = Decimal(1)

const kg_per_tenth = 100

// A half goes up.
pub fn nearest(kg: Int) -> Tonnes { rounded_down(kg + kg_per_tenth / 2) }

fn rounded_down(kg: Int) -> Tonnes { Tonnes.units(kg.floor_div(kg_per_tenth)) }

fn left_over(kg: Int) -> Int { kg.floor_mod(kg_per_tenth) }

// Rounds each part up or down, so that they add up to the nearest tenth of their sum.
pub fn parts(kgs: [Int]) -> List<Tonnes> { parts_favoring(kgs, kgs.map(_ => false)) }

// The favored parts are the first to go up, then those with the most left over, and then the
// earliest. `split_by_weights` won't do, since it scales the parts and can miss one by over a
// tenth.
fn parts_favoring(kgs: [Int], is_favored: [Bool]) -> List<Tonnes> {
  require is_favored.size == kgs.size

  var rounded = kgs.map(kg => rounded_down(kg))
  missing = nearest(kgs.sum()).units - rounded.sum(part => part.units)
  uneven = List.filled_by(kgs.size, at => at).filter(at => left_over(kgs[at]) > 0)
  queue = uneven.sorted_by(at => (not is_favored[at], -left_over(kgs[at])))
  for at in queue[..missing] { rounded[at] += 0.1 }
  rounded
}

// Rounds two lists as `parts` does, where each inner part is some of the outer one. Rounded apart,
// an inner part could go up while its outer one goes down, and end up the larger.
pub fn nested_parts(outer_kgs: [Int], inner_kgs: [Int]) -> (List<Tonnes>, List<Tonnes>) {
  require outer_kgs.size == inner_kgs.size

  usual = parts(outer_kgs)
  has_room = List.filled_by(usual.size, at => rounded_down(inner_kgs[at]) < usual[at])
  inner = parts_favoring(inner_kgs, has_room)
  needs_room = List.filled_by(usual.size, at => rounded_down(outer_kgs[at]) < inner[at])
  (parts_favoring(outer_kgs, needs_room), inner)
}

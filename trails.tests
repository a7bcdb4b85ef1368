import random

fn square(x: Int, y: Int, side: Int, dx: Int = 0, dy: Int = 0) -> Trail {
  Trail.new(Rect { left: x, top: y, right: x + side, bottom: y + side }, Move { dx, dy })
}

fn tree_of(trails: [Trail]) -> Tree {
  Tree.new(List.filled_by(trails.size, index => Member { index, trail: trails[index] }))
}

test "trails meet only if they're in the same place at the same time" {
  across = square(0, 50, 2, dx: 100)
  expect across.may_meet(square(50, 0, 2, dy: 100))
  expect not across.may_meet(square(50, each(-10, 10), 2, dy: 100))
  expect not across.may_meet(square(2, 50, 2, dx: 100))
  expect not square(0, 0, 2, dx: 100, dy: 100).may_meet(square(each(46, 54), 50, 2))
}

test "a tree lists each pair that may meet once, and no other" (seed: u64) {
  var rng = random.new(seed)
  longest = [0, 10, 1_000_000_000][rng.below(3)]
  trails = List.filled_by([rng.below(10), 64, 65, rng.below(90)][rng.below(4)], _ => {
    (dx, dy) = (rng.below(2 * longest + 1) - longest, rng.below(2 * longest + 1) - longest)
    square(rng.below(100), rng.below(100), 1 + rng.below(20), dx, dy)
  })

  tree = tree_of(trails)
  expect tree.members.map(member => Int(member.index)).sorted()
    == List.filled_by(trails.size, i => i)

  for place, member in tree.members {
    later = List<Size>.filled_by(trails.size - place - 1, i => place + 1 + i)
    expect tree.later_places(place)
      == later.filter(other => member.trail.may_meet(tree.members[other].trail))
  }
}

// How many pairs of the lowest groups may meet, and so have their members compared.
fn meeting_groups(trails: [Trail]) -> Int {
  groups = tree_of(trails).levels[1]
  List.filled_by(groups.size, i => groups[..i].count(other => other.may_meet(groups[i]))).sum()
}

test "long moves don't make distant rectangles' groups meet" {
  (far, kind) = (1_000_000_000, each("together", "one", "half", "outward", "lanes"))
  var trails = List.filled_by(1024, i => {
    (x, y) = (i % 32 * 100, i / 32 * 100)
    match kind {
      "together" => square(x, y, 4, far, far)
      "one" => if i == 1 { square(x, y, 4, far, far) } else { square(x, y, 4) }
      "half" => if i % 2 == 0 { square(x, y, 4, far, far) } else { square(x, y, 4) }
      "outward" => square(x, y, 4, (x - 1600) * 500_000, (y - 1600) * 500_000)
      else => square(x, 10 * i, 4, dx: i * 7_654_321 % far)
    }
  })

  var rng = random.new(1)
  rng.shuffle(edit trails)

  // There are 8,128 pairs of groups. When half of them fly through the rest, some have to meet.
  expect meeting_groups(trails) < if kind == "half" { 1000 } else { 200 }
}

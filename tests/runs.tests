import random
import sprites { Run, Sprite, WrongSize }
import ./pictures { art, random_picture, random_team_picture }

test "each row becomes skip, copy and blend runs" {
  sprite = art([".......", "..+##+.", ".......", "###.#++", "......."]).prepare()
  expect sprite.runs(0) == [:skip(7)]
  expect sprite.runs(1) == [:skip(2), :blend(1), :copy(2), :blend(1), :skip(1)]
  expect sprite.runs(2) == [:skip(7)]
  expect sprite.runs(3) == [:copy(3), :skip(1), :copy(1), :blend(2)]
  expect sprite.runs(4) == [:skip(7)]
}

test "a run ends with its row" {
  sprite = art([".##", "##."]).prepare()
  expect sprite.runs(0) == [:skip(1), :copy(2)]
  expect sprite.runs(1) == [:copy(2), :skip(1)]
}

test "a run carries on from one tile into the next" {
  sprite = art([".".repeat(100) + "#".repeat(100) + "+".repeat(100)].repeat(130)).prepare()
  expect sprite.runs(each(0, 127, 128, 129)) == [:skip(100), :copy(100), :blend(100)]
}

test "a picture of the wrong size is refused" {
  size = each(0, 5, 7)
  expect Sprite.new(3, 2, List.filled(size, u32(0))) fails WrongSize {
    list: :pixels,
    expected: 6,
    ..,
  }
}

test "a team mask of the wrong size is refused" {
  _ = Sprite.new(2, 1, [0, 0], team_mask: [true]) catch e {
    expect "{e}" == "team_mask should have 2 items, but has 1"
    return
  }

  expect false
}

test "if both lists are the wrong size, the refusal names the pixels" {
  _ = Sprite.new(2, 2, [0, 0, 0], team_mask: [true]) catch e {
    expect "{e}" == "pixels should have 4 items, but has 3"
    return
  }

  expect false
}

test "a team mask splits blend runs, but not copy runs" {
  expect art(["#TT#+tt."]).prepare().runs(0) == [:copy(4), :blend(1), :blend(2), :skip(1)]
}

test "a picture may have no pixels" {
  expect Sprite.new(0, 2, []).runs(1) == []
  expect Sprite.new(2, 0, []).height == 0
}

test "the runs are the longest stretches of each kind of pixel" (seed: u64) {
  var rng = random.new(seed)
  picture = random_picture(edit rng, 1 + rng.below(40), rng.below(8))
  sprite = picture.prepare()
  for y in 0..picture.height {
    row = picture.pixels[y * picture.width..(y + 1) * picture.width]
    stretches = row.chunks_by(pixel => run_of(pixel, 1))
    expect sprite.runs(y) == stretches.map(stretch => run_of(stretch[0], stretch.size))
  }
}

test "across tiles too, a blend run also ends just where the team mask changes" (seed: u64) {
  var rng = random.new(seed)
  picture = random_team_picture(edit rng, 1 + rng.below(300), 1 + rng.below(3))
  sprite = picture.prepare()
  for y in 0..picture.height {
    row = List.filled_by(picture.width, x => {
      at = y * picture.width + x
      (picture.pixels[at], picture.team_mask[at] and run_of(picture.pixels[at], 1) is :blend(_))
    })

    stretches = row.chunks_by(((pixel, is_marked)) => (run_of(pixel, 1), is_marked))
    expect sprite.runs(y) == stretches.map(stretch => run_of(stretch[0].0, stretch.size))
  }
}

fn run_of(pixel: u32, length: Int) -> Run {
  match pixel >> 24 {
    0 => :skip(length)
    255 => :copy(length)
    else => :blend(length)
  }
}

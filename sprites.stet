// Prepares sprites as rows of skip, copy and blend runs, draws them, and tests them for collisions.

pub module

import ./bands
import ./color
import ./contacts
import ./counting { is_anywhere, is_exact }
import ./cuts { Kind, Picture }
import ./geometry { Frame, x_of, y_of }
import ./moving
import ./overlap { Figure }
import ./path
import ./scenes
import ./sliding
import ./spans { are_stretches, is_listed }
import ./tiles { Tiles }
import ./touches

// A color as 0xAARRGGBB, where an alpha of 0 is transparent and 255 is solid.
pub type Pixel = color.Pixel

// A width or a height, from 0 to 2^31 - 1.
pub type Length = geometry.Length

// A position from -2^60 to 2^60. x grows to the right and y grows downward.
pub type Coordinate = geometry.Coordinate

// `Rect { left, top, right, bottom }` holds the pixels with left <= x < right and top <= y <
// bottom.
pub type Rect = geometry.Rect

pub fn rgba(red: u8, green: u8, blue: u8, alpha: u8 = 255) -> Pixel {
  claim result == alpha * 0x100_0000 + red * 0x1_0000 + green * 0x100 + blue

  color.rgba(red, green, blue, alpha)
}

// A picture that has been prepared for drawing and collisions. Make it once, and use it for every
// object that looks like it.
pub type Sprite { pub readonly width: Length, pub readonly height: Length, tiles: Tiles }
  claim @tiles.picture.width == @width, @tiles.picture.height == @height

// The pixel (x, y) of the picture that it was made from, which is transparent outside that.
pub spec fn Sprite.pixel(self, x: Int, y: Int) -> Pixel { @tiles.picture.pixel(x, y) }

// Whether that pixel takes a team's color.
pub spec fn Sprite.is_marked(self, x: Int, y: Int) -> Bool { @tiles.picture.is_marked(x, y) }

// A list didn't have one item for each pixel of the picture.
pub data WrongSize { list: PictureList, expected: Int, found: Int }

pub type PictureList = pixels | team_mask

WrongSize is Shown {
  fn text(self) -> Text {
    "{@list.name} should have {@expected} items, but has {@found}"
  }
}

// Prepares a picture whose pixels are listed row by row from the top left. Their colors must not be
// multiplied by their alpha, and in a PNG file they aren't. `team_mask` is either empty, or says of
// each pixel whether it takes a team's color.
pub fn Sprite.new(width: Length, height: Length, pixels: [Pixel], team_mask: [Bool] = []) -> Sprite
    fails WrongSize {
  claim terminates
  claim succeeds
    == (pixels.size == width * height and (team_mask.size == 0 or team_mask.size == pixels.size))

  claim if succeeds { result.width == width and result.height == height }
  claim every x: Int, y: Int {
    if succeeds and 0 <= x < width and 0 <= y < height {
      pixels.get(y * width + x) == result.pixel(x, y)
        and (team_mask.get(y * width + x) == true) == result.is_marked(x, y)
    } else {
      fails or result.pixel(x, y) == 0
    }
  }

  expected = width * height
  if pixels.size != expected {
    fail WrongSize { list: :pixels, expected, found: pixels.size }
  }

  if not team_mask.is_empty() and team_mask.size != expected {
    fail WrongSize { list: :team_mask, expected, found: team_mask.size }
  }

  Sprite { width, height, tiles: Tiles.new(Picture { width, height, pixels, team_mask }) }
}

// So many transparent, solid or partly transparent pixels in a row.
pub type Run = skip(Int) | copy(Int) | blend(Int)

// Lists a row's runs from left to right, for tools that show what a sprite costs to draw. A blend
// run also ends where the team mask changes.
pub fn Sprite.runs(self, y: Int) -> List<Run> {
  require 0 <= y < @height
  claim terminates
  claim are_runs(result, range_list(0, @width).map(x => @kind(x, y)))

  kinds = @kinds(y)
  runs_of(kinds)
}

// The kind of run that the picture's pixel (x, y) belongs in.
spec fn Sprite.kind(self, x: Int, y: Int) -> Kind {
  match color.alpha(@pixel(x, y)) {
    0 => :transparent
    255 => :solid
    else => if @is_marked(x, y) { :team_partial } else { :partial }
  }
}

// Whether there's a run for each longest stretch of one kind, in order.
spec fn are_runs(runs: [Run], kinds: [Kind]) -> Bool {
  stretches = kinds.chunks_by(kind => kind)
  runs.size == stretches.size and every i, stretch in stretches {
    match runs[i] {
      :skip(length) => length == stretch.size and stretch[0] is :transparent
      :copy(length) => length == stretch.size and stretch[0] is :solid
      :blend(length) => length == stretch.size and stretch[0] is :partial | :team_partial
    }
  }
}

fn Sprite.kinds(self, y: Length) -> List<Kind> {
  claim result.size == @width, every x in 0..@width { result[x] == @kind(x, y) }

  var kinds = List<Kind>.filled(@width, :transparent)
  (frame, row) = (@at(0, 0).frame(), Rect { left: 0, top: y, right: @width, bottom: y + 1 })
  var parts = @tiles.parts_in(frame, row)
  while parts.next() is some(part) {
    decreases parts.remaining()
    invariant parts.is_over(@tiles, frame), kinds.size == @width
    invariant every x in 0..@width {
      kinds[x] == if parts.is_ahead(x, y) { :transparent } else { @kind(x, y) }
    }

    part.tile.art.label_row(y - part.frame.y, edit kinds[part.frame.x..])
  }

  kinds
}

fn runs_of(kinds: [Kind]) -> List<Run> {
  claim are_runs(result, kinds)

  kinds.chunks_by(kind => kind).map(run => match run[0] {
    :transparent => Run.skip(run.size)
    :solid => Run.copy(run.size)
    :partial | :team_partial => Run.blend(run.size)
  })
}

// A sprite at a position. It borrows the sprite, so it costs nothing to make one in each frame.
pub data Placed {
  sprite: read Sprite,
  x: Coordinate,
  y: Coordinate,
  mirror_x: Bool,
  mirror_y: Bool,
}

// The column and the row of its picture that lie on the screen's x and y.
pub spec fn Placed.column_at(self, x: Int) -> Int {
  if @mirror_x { @sprite.width - 1 - (x - @x) } else { x - @x }
}

pub spec fn Placed.row_at(self, y: Int) -> Int {
  if @mirror_y { @sprite.height - 1 - (y - @y) } else { y - @y }
}

pub spec fn Placed.pixel(self, x: Int, y: Int) -> Pixel { @sprite.pixel(@column_at(x), @row_at(y)) }

// What the formula for one pixel makes of `under`, at the screen's (x, y).
pub spec fn Placed.drawn(self, x: Int, y: Int, team: Pixel, under: Pixel) -> Pixel {
  color.drawn(@pixel(x, y), @sprite.is_marked(@column_at(x), @row_at(y)), team, under)
}

pub spec fn Placed.is_solid(self, x: Int, y: Int) -> Bool { color.alpha(@pixel(x, y)) == 255 }

// Whether the screen's pixel (x, y) is solid in both sprites.
pub spec fn Placed.meets_at(self, other: Placed, x: Int, y: Int) -> Bool {
  @is_solid(x, y) and other.is_solid(x, y)
}

// Puts the sprite's top left corner at (x, y). `mirror_x` swaps its left and right, and `mirror_y`
// turns it upside down, both within the same rectangle.
pub fn Sprite.at(
  self,
  x: Coordinate,
  y: Coordinate,
  mirror_x: Bool = false,
  mirror_y: Bool = false,
) -> Placed {
  claim identical(result.sprite, self), result.x == x, result.y == y
  claim result.mirror_x == mirror_x, result.mirror_y == mirror_y

  Placed { sprite: self, x, y, mirror_x, mirror_y }
}

inline fn Placed.frame(self) -> Frame {
  Frame {
    x: @x + Int(@mirror_x) * (@sprite.width - 1),
    y: @y + Int(@mirror_y) * (@sprite.height - 1),
    mirror_x: @mirror_x,
    mirror_y: @mirror_y,
  }
}

// Pixels to draw on, row by row from the top left. To use a buffer of your own, move it in with
// `Canvas { width, height, pixels }`. If it isn't opaque, its colors are multiplied by their alpha.
pub data Canvas { width: Length, height: Length, pixels: List<Pixel> }
  where pixels.size == width * height

pub fn Canvas.new(width: Length, height: Length, background: Pixel) -> Canvas {
  claim result.width == width, result.height == height
  claim every pixel in result.pixels { pixel == background }

  Canvas { width, height, pixels: List.filled(width * height, background) }
}

// Draws the part of a sprite that's inside both the canvas and `clip`. Its marked pixels are
// multiplied by `team`, whose alpha is ignored, so the default of white leaves them as they are.
pub fn Canvas.draw(
  edit self,
  placed: Placed,
  team: Pixel = color.white,
  clip: Rect = geometry.everywhere,
) {
  claim terminates
  claim @width == old @width, @height == old @height
  claim every at in 0..@pixels.size {
    (x, y, under) = (x_of(at, @width), y_of(at, @width), (old @pixels)[at])
    @pixels[at] == if clip.has(x, y) { placed.drawn(x, y, team, under) } else { under }
  }

  proof pixels_are_in_bounds(self)
  placed.sprite.tiles.first().art.prefetch()
  bands.draw_one(edit @pixels, @width, placed.figure(), team, @bounds().intersection(clip))
}

// Gives the same pixels as calling `draw` for each sprite in turn, but shares a large scene among
// the cores. `teams` is either empty, or has a color for each sprite.
pub fn Canvas.draw_all(
  edit self,
  scene: [Placed],
  teams: [Pixel] = [],
  clip: Rect = geometry.everywhere,
) {
  require teams.is_empty() or teams.size == scene.size
  claim @width == old @width, @height == old @height
  claim every at in 0..@pixels.size {
    (x, y, under) = (x_of(at, @width), y_of(at, @width), (old @pixels)[at])
    @pixels[at]
      == if clip.has(x, y) { drawn_in_turn(scene, teams, scene.size, x, y, under) } else { under }
  }

  bands.draw_all(edit @pixels, @width, @bounds().intersection(clip), scene, teams)
}

// What the first `count` sprites of a scene make of `under` at (x, y), one after the other.
pub spec fn drawn_in_turn(
  scene: [Placed],
  teams: [Pixel],
  count: Int,
  x: Int,
  y: Int,
  under: Pixel,
) -> Pixel {
  if not 0 < count <= scene.size { return under }

  scene[count - 1].drawn(
    x,
    y,
    teams.get(count - 1) else color.white,
    drawn_in_turn(scene, teams, count - 1, x, y, under),
  )
}

inline fn Canvas.bounds(self) -> Rect { Rect { left: 0, top: 0, right: @width, bottom: @height } }

proof fn pixels_are_in_bounds(canvas: Canvas) {
  claim every at in 0..canvas.pixels.size {
    0 <= x_of(at, canvas.width) < canvas.width and 0 <= y_of(at, canvas.width) < canvas.height
  }

  claim every bottom in 0..canvas.height + 1 { bottom * canvas.width <= canvas.pixels.size }
}

// `Contact { count, bounds }` says that `count` pixels are solid in both of two sprites, and that
// `bounds` is the smallest rectangle around those pixels.
pub type Contact = contacts.Contact

// Whether some pixel is solid in both sprites. It stops at the first, so it's quicker than
// `contact`.
pub fn Placed.touches(self, other: Placed) -> Bool {
  claim terminates
  claim result == is_anywhere((x, y) => @meets_at(other, x, y))

  overlap.touches(@figure(), other.figure())
}

// Returns how much two sprites overlap and where, or none if they don't touch.
pub fn Placed.contact(self, other: Placed) -> Contact? {
  claim terminates
  claim (result is not none) == is_anywhere((x, y) => @meets_at(other, x, y))
  claim if result is some(contact) {
    is_exact(contact.count, contact.bounds, (x, y) => @meets_at(other, x, y))
  }

  (a, b) = (@figure(), other.figure())
  found = overlap.contact(a, b)
  proof if found is some(contact) {
    counting.same_pixels_are_exact(
      contact.count,
      contact.bounds,
      (x, y) => overlap.are_solid(a, b, x, y),
      (x, y) => @meets_at(other, x, y),
    )
    counting.count_says_whether_any(contact.count, contact.bounds, (x, y) => @meets_at(other, x, y))
  }

  found
}

// Lists the very pixels that are solid in both sprites, in reading order, as rectangles that are
// one row high and as wide as they can be.
pub fn Placed.shared_pixels(self, other: Placed) -> List<Rect> {
  claim terminates
  claim every x: Int, y: Int { is_listed(result, x, y) == @meets_at(other, x, y) }
  claim are_stretches(result)

  overlap.stretches(@figure(), other.figure())
}

// The sprites at two indexes of a list touch. `first` is less than `second`.
pub type Collision = scenes.Collision

// Finds every pair of sprites that touch, in order of `first` and then of `second`. Sprites that
// are far apart are seldom compared.
pub fn collisions(scene: [Placed]) -> List<Collision> {
  claim scenes.are_collisions(result, scene)

  scenes.collisions(scene)
}

// One part of a move, from -1,000,000,000 to 1,000,000,000 pixels.
pub type Distance = path.Distance

// `Move { dx, dy }` takes from time 0 to time 1, in steps of one pixel that are never diagonal. Its
// k-th sideways step is at (2k - 1) / (2|dx|), and its k-th vertical one at (2k - 1) / (2|dy|). At
// equal times, sideways comes first. `Move {}` stands still.
pub type Move = path.Move

// Whether a move would end within the range of positions, as every move has to.
pub fn Placed.can_move(self, move: Move) -> Bool {
  Coordinate.of(@x + move.dx) is not none and Coordinate.of(@y + move.dy) is not none
}

// `left`, `right`, `up` or `down`.
pub type Direction = path.Direction

// `Fraction { numerator, denominator }` is a time during a move, in lowest terms. The start is 0/1.
pub type Fraction = path.Fraction

// `Point { x, y }` is where a sprite's top left corner is.
pub type Point = touches.Point

// `Touch { time, direction, first_at, second_at, contact }` says when two sprites first touch,
// where they then stand, and their contact there. `direction` is that of the first one's step,
// relative to the second, and is none if they touch at the start.
pub type Touch = touches.Touch

// Returns the first touch of two moving sprites, or none if they don't touch on the way. It holds
// `other` still, and takes this one along the path of `move` minus `other_move`.
pub fn Placed.first_touch(self, move: Move, other: Placed, other_move: Move = Move {}) -> Touch? {
  require @can_move(move), other.can_move(other_move)
  claim terminates
  claim (result is not none) == touches.touch_on_the_way(self, move, other, other_move)
  claim if result is some(touch) { touches.is_first_touch(touch, self, move, other, other_move) }

  touches.first_touch(self, move, other, other_move)
}

// `MovingCollision { first, second, touch }` says that the sprites at two indexes of a list touch
// on the way. `first` is less than `second`.
pub type MovingCollision = moving.MovingCollision

// Finds every pair of sprites that touch as each makes its move. A touch stops nobody. They're in
// order of time, with sideways touches before vertical ones, and then of `first` and of `second`.
pub fn moving_collisions(scene: [Placed], moves: [Move]) -> List<MovingCollision> {
  require moves.size == scene.size, every i in 0..scene.size { scene[i].can_move(moves[i]) }
  claim moving.are_collisions(result, scene, moves)

  moving.collisions(scene, moves)
}

// `Slide { x, y, blocked_sideways_by, blocked_vertically_by, stuck_in }` says where a slide ends.
// The others are the index of an obstacle, or none: the one that blocked the first dropped step of
// each kind, and the one that it collided with at the start. Of several, each is the lowest.
pub type Slide = sliding.Slide

// How high a sliding sprite can step up, from 0 to 64 pixels.
pub type Climb = path.Climb

// Takes the move's steps in order, and drops each that would make it collide with an obstacle. A
// sprite that starts in an obstacle doesn't move, so leave it out of its own list.
//
// If it's standing on an obstacle, it climbs instead of dropping a sideways step: it rises by the
// fewest pixels, up to `climb`, that free the step. It needs room overhead for that, and only the
// move's own vertical steps bring it back down.
pub fn Placed.slide(self, move: Move, obstacles: [Placed], climb: Climb = 0) -> Slide {
  spec route = path.Path { dx: move.dx, dy: move.dy }

  require @can_move(move)
  claim terminates
  claim sliding.is_slide(result, self, route, obstacles, climb)
  claim result.stuck_in is not none or sliding.stays_free(self, route, obstacles, climb)

  sliding.slide(self, move.path(), obstacles, climb)
}

internal inline fn Placed.figure(self) -> Figure {
  Figure { tiles: @sprite.tiles, frame: @frame() }
}

internal inline fn Placed.rect(self) -> Rect {
  Rect { left: @x, top: @y, right: @x + @sprite.width, bottom: @y + @sprite.height }
}

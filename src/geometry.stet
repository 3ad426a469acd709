// Shapes in whole millimeters, so that whether two of them meet is never a matter of rounding.
part proofs/geometry

// A span includes its start and not its end, so two that only touch have nothing in common.
pub data Span { start: Size, end: Size } where start < end

pub fn Span.between(one_end: Size, other_end: Size) -> Span? {
  if one_end == other_end { return none }
  Span { start: min(one_end, other_end), end: max(one_end, other_end) }
}

pub fn Span.length(self) -> Int { @end - @start }
pub fn Span.middle(self) -> F64 { F64(@start + @end) / 2.0 }
pub fn Span.has(self, at: Int) -> Bool { @start <= at < @end }

// Returns the first position that's in both spans.
fn Span.first_shared(self, other: Span) -> Int? {
  first = max(@start, other.start)
  if first < min(@end, other.end) { first } else { none }
}

fn Span.covers(self, other: Span) -> Bool { @start <= other.start and other.end <= @end }
fn Span.touches(self, other: Span) -> Bool { @start <= other.end and other.start <= @end }

fn Span.fraction_in(self, other: Span) -> F64 {
  F64(max(min(@end, other.end) - max(@start, other.start), 0)) / F64(@length())
}

// How far a position is from the nearest point of the span, which may be either of its ends.
fn Span.distance(self, at: Int) -> Int { max(max(@start - at, at - @end), 0) }

// One cubic millimeter of the wall.
pub data Spot { x: Int, y: Int, depth: Int }

// The square of the distance along the wall's face to the nearest point of that millimeter.
pub spec fn Spot.squared_distance(self, x: Int, y: Int) -> Int {
  across = if x <= @x { @x - x } else { x - (@x + 1) }
  up = if y <= @y { @y - y } else { y - (@y + 1) }
  across * across + up * up
}

pub data Block { x: Span, y: Span, depth: Span }

pub fn Block.has(self, spot: Spot) -> Bool {
  @x.has(spot.x) and @y.has(spot.y) and @depth.has(spot.depth)
}

// How much of this block lies within the other, from 0 to 1.
pub fn Block.fraction_in(self, other: Block) -> F64 {
  @x.fraction_in(other.x) * @y.fraction_in(other.y) * @depth.fraction_in(other.depth)
}

pub spec fn Block.near_corner(self) -> Spot {
  Spot { x: @x.start, y: @y.start, depth: @depth.start }
}

pub spec fn Block.far_corner(self) -> Spot {
  Spot { x: @x.end - 1, y: @y.end - 1, depth: @depth.end - 1 }
}

fn Block.shared_spot(self, other: Block) -> Spot? {
  claim if result is some(spot) { @has(spot) and other.has(spot) }
  claim if result is none {
    every spot: Spot { not (@has(spot) and other.has(spot)) }
  }

  Spot {
    x: try @x.first_shared(other.x),
    y: try @y.first_shared(other.y),
    depth: try @depth.first_shared(other.depth),
  }
}

fn Block.covers(self, other: Block) -> Bool {
  @x.covers(other.x) and @y.covers(other.y) and @depth.covers(other.depth)
}

pub spec fn Block.is_union_of(self, a: Block, b: Block) -> Bool {
  every spot: Spot { @has(spot) == (a.has(spot) or b.has(spot)) }
}

// Two blocks make one if either has the other in it, or if they're in line and touch.
pub fn Block.makes_one_with(self, other: Block) -> Bool {
  claim result == any whole: Block { whole.is_union_of(self, other) }

  is_one = @covers(other)
    or other.covers(self)
    or (@x.touches(other.x) and @y == other.y and @depth == other.depth)
    or (@x == other.x and @y.touches(other.y) and @depth == other.depth)
    or (@x == other.x and @y == other.y and @depth.touches(other.depth))
  prove if is_one { @hull(other).is_union_of(self, other) } else { has_hole(self, other) }
  proof a_hole_rules_out_a_union(self, other)
  is_one
}

fn Block.squared_distance(self, x: Int, y: Int) -> Int {
  claim any spot: Spot { @has(spot) and spot.squared_distance(x, y) == result }
  claim every spot: Spot {
    if @has(spot) { spot.squared_distance(x, y) >= result }
  }

  spec nearest = Spot {
    x: x.clamp(@x.start, @x.end - 1),
    y: y.clamp(@y.start, @y.end - 1),
    depth: @depth.start,
  }

  (across, up) = (@x.distance(x), @y.distance(y))
  prove @has(nearest) and nearest.squared_distance(x, y) == across * across + up * up
  across * across + up * up
}

// A shape's blocks may overlap, as they do where a pipe turns a corner.
pub data Shape { blocks: List<Block> }

pub fn Shape.has(self, spot: Spot) -> Bool { @blocks.any(block => block.has(spot)) }

pub fn Shape.shared_spot(self, other: Shape) -> Spot? {
  claim if result is some(spot) { @has(spot) and other.has(spot) }
  claim if result is none {
    every spot: Spot { not (@has(spot) and other.has(spot)) }
  }

  for mine in @blocks {
    for theirs in other.blocks {
      if mine.shared_spot(theirs) is some(spot) { return spot }
    }
  }

  none
}

// The square of the distance along the wall's face to the shape's nearest point, ignoring depth.
pub fn Shape.squared_distance(self, x: Int, y: Int) -> Int {
  claim any spot: Spot { @has(spot) and spot.squared_distance(x, y) == result }
  claim every spot: Spot {
    if @has(spot) { spot.squared_distance(x, y) >= result }
  }

  @blocks.map(block => block.squared_distance(x, y)).min() else panic("a shape has a block")
}

pub fn meters(mm: Int) -> F64 { F64(mm) / 1000.0 }

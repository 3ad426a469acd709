// Puts each feature in its place, and refuses a wall that couldn't be built.
import ./description { Description, Feature, Length, Pipe, Point, Position, Route, name_key }
import ./geometry { Block, Shape, Span, Spot }
import ./layout { fills, fills_bare, fits }

pub type Refusal =
  | clash(pipe: Text, cable: Text, spot: Spot)
  | repeated_name(Text)
  | sticks_out(Text)
  | lagging_sticks_out(Text)
  | no_such_layer(name: Text, layer: Int)
  | not_insulation(name: Text, layer: Int)
  | twins(kind: Text, first: Text, second: Text)

pub fn Refusal.message(self) -> Text {
  match self {
    :clash(pipe, cable, spot) => "pipe \"{pipe}\" and cable \"{cable}\" claim the same cell, "
      + "at x {spot.x}, y {spot.y}, depth {spot.depth} mm"
    :repeated_name(name) => "two features are named \"{name}\""
    :sticks_out(name) => "\"{name}\" sticks out of the wall"
    :lagging_sticks_out(name) => "the lagging of pipe \"{name}\" sticks out of the wall"
    :no_such_layer(name, layer) => "\"{name}\" is in layer {layer}, which the wall doesn't have"
    :not_insulation(name, layer) => "gap \"{name}\" is in layer {layer}, which isn't insulation"
    :twins(kind, first, second) =>
      "{kind}s \"{first}\" and \"{second}\" together make one rectangle, so describe them as one"
  }
}

// A feature, and the space that it takes up. The two shapes only differ for a lagged pipe, whose
// bare shape is its water.
pub type Placed {
  pub readonly feature: Feature,
  pub readonly shape: Shape,
  pub readonly bare: Shape,
}
  claim every spot: Spot {
    if @bare.has(spot) { @shape.has(spot) }
  }
  claim if @feature is :stud(_) | :gap(_) { @shape.blocks.size == 1 }

// Only a Wall can be solved or drawn, and only `Wall.new` makes one.
pub type Wall { pub readonly description: Description, pub readonly hidden: List<Placed> }
  // Nothing that the instructor described is dropped or doubled.
  claim @hidden.size == @description.features.size
  claim every i, placed in @hidden { identical(placed.feature, @description.features[i]) }
  claim every placed in @hidden { is_shape_of(placed.shape, placed.feature, @description) }
  claim every placed in @hidden { is_bare_shape_of(placed.bare, placed.feature, @description) }
  claim layout.has_no_clash(@description) and keeps_pipes_from_cables(@hidden)

  // A trainee is never asked to find two studs or gaps that might as well be one.
  claim layout.has_no_twins(@description)

// The shape isn't empty, and is just where the instructor put the feature.
pub spec fn is_shape_of(shape: Shape, feature: Feature, described: Description) -> Bool {
  shape.blocks.size > 0 and every spot: Spot { shape.has(spot) == fills(feature, described, spot) }
}

spec fn is_bare_shape_of(shape: Shape, feature: Feature, described: Description) -> Bool {
  shape.blocks.size > 0
    and every spot: Spot { shape.has(spot) == fills_bare(feature, described, spot) }
}

// No part of the wall is in both a pipe and a cable.
pub spec fn keeps_pipes_from_cables(hidden: [Placed]) -> Bool {
  every pipe in hidden {
    every cable in hidden {
      every spot: Spot { not shapes_clash(pipe, cable, spot) }
    }
  }
}

spec fn shapes_clash(pipe: Placed, cable: Placed, spot: Spot) -> Bool {
  pipe.feature is :pipe(_)
    and cable.feature is :cable(_)
    and pipe.shape.has(spot)
    and cable.shape.has(spot)
}

pub fn Wall.new(take described: Description) -> Wall {
  spec as_given = old described
  spec is_well_formed = has_distinct_names(as_given.features)
    and every feature in as_given.features { fits(feature, as_given) }

  claim if succeeds { identical(result.description, as_given) }

  // Every wall that could be built and has no twins is accepted, and no other.
  claim succeeds
    == (is_well_formed and layout.has_no_clash(as_given) and layout.has_no_twins(as_given))

  // A clash that's reported is real, and has the names of the pipe and the cable that meet there.
  claim if fails Refusal.clash(pipe, cable, spot) { layout.has_clash(as_given, pipe, cable, spot) }

  // Twins that are reported are real, and are all that's wrong.
  claim if fails Refusal.twins(_, first, second) {
    layout.has_twins(as_given, first, second) and is_well_formed and layout.has_no_clash(as_given)
  }

  // If a clash is all that's wrong, or all but twins, that's the reason given.
  claim if is_well_formed and not layout.has_no_clash(as_given) { fails Refusal.clash(_, _, _) }

  refuse_repeated_names(described.features)
  hidden = described.features.map(feature => place(feature, described))
  refuse_clashes(hidden)
  refuse_twins(hidden, described)
  Wall { description: described, hidden }
}

spec fn has_distinct_names(features: [Feature]) -> Bool {
  every i, feature in features {
    every j in 0..i { name_key(features[j].name()) != name_key(feature.name()) }
  }
}

// Two rows with one name would read as one feature listed twice.
fn refuse_repeated_names(features: [Feature]) {
  claim succeeds == has_distinct_names(features)
  claim never fails Refusal.clash(_, _, _)
  claim never fails Refusal.twins(_, _, _)

  var names = Set<Text>()
  for feature in features {
    if not names.add(name_key(feature.name())) { fail Refusal.repeated_name(feature.name()) }
  }
}

// The grid is cut along every face of every shape, so two shapes share a cell just if they share
// a spot, whatever the size of the cells.
fn refuse_clashes(hidden: [Placed]) {
  claim if succeeds { keeps_pipes_from_cables(hidden) }

  // It only refuses a real clash, and names the two that meet there.
  claim if fails { fails Refusal.clash(_, _, _) }
  claim if fails Refusal.clash(pipe_name, cable_name, spot) {
    any pipe in hidden {
      any cable in hidden {
        shapes_clash(pipe, cable, spot)
          and pipe.feature.name() == pipe_name
          and cable.feature.name() == cable_name
      }
    }
  }

  for pipe in hidden {
    if pipe.feature is not :pipe(_) { continue }
    for cable in hidden {
      if cable.feature is :cable(_) and pipe.shape.shared_spot(cable.shape) is some(spot) {
        fail Refusal.clash(pipe.feature.name(), cable.feature.name(), spot)
      }
    }
  }
}

// The picture can't show that such a pair is two, so a trainee would be marked down for seeing one.
fn refuse_twins(hidden: [Placed], described: Description) {
  proved require hidden.size == described.features.size
  proved require every i, placed in hidden {
    identical(placed.feature, described.features[i])
      and is_shape_of(placed.shape, placed.feature, described)
  }

  claim succeeds == layout.has_no_twins(described)
  claim if fails { fails Refusal.twins(_, _, _) }
  claim if fails Refusal.twins(_, first, second) { layout.has_twins(described, first, second) }

  for j, second in hidden {
    for first in hidden[..j] {
      if are_twins(first, second, described) {
        kind = if first.feature is :stud(_) { "stud" } else { "gap" }
        fail Refusal.twins(kind, first.feature.name(), second.feature.name())
      }
    }
  }
}

fn are_twins(first: Placed, second: Placed, described: Description) -> Bool {
  proved require is_shape_of(first.shape, first.feature, described)
  proved require is_shape_of(second.shape, second.feature, described)
  claim result == layout.are_one(first.feature, second.feature, described)

  is_alike = match (first.feature, second.feature) {
    (:stud(a), :stud(b)) => a.layer == b.layer and a.material == b.material
    (:gap(a), :gap(b)) => a.layer == b.layer
    else => false
  }

  is_alike and first.shape.blocks[0].makes_one_with(second.shape.blocks[0])
}

fn place(feature: Feature, described: Description) -> Placed {
  claim succeeds == fits(feature, described)
  claim never fails Refusal.clash(_, _, _)
  claim never fails Refusal.twins(_, _, _)
  claim if succeeds { identical(result.feature, feature) }
  claim if succeeds { is_shape_of(result.shape, feature, described) }
  claim if succeeds { is_bare_shape_of(result.bare, feature, described) }

  site = Site { described, name: feature.name() }
  bare = match feature {
    :stud(stud) =>
      site.patch(stud.layer, (stud.left_mm, stud.bottom_mm), stud.width_mm, stud.height_mm)
    :gap(gap) => {
      shape = site.patch(gap.layer, (gap.left_mm, gap.bottom_mm), gap.width_mm, gap.height_mm)
      if not described.layers[gap.layer - 1].material.is_insulation {
        fail Refusal.not_insulation(gap.name, gap.layer)
      }

      shape
    }
    :pipe(pipe) => site.run(pipe.route_mm, pipe.depth_mm, pipe.diameter_mm)
    :cable(cable) => site.run(cable.route_mm, cable.depth_mm, cable.diameter_mm)
  }

  Placed { feature, shape: if feature is :pipe(pipe) { site.lagged(pipe) } else { bare }, bare }
}

// The wall that a feature has to fit in, and the name to give if it doesn't.
type Site { described: read Description, name: Str }

// A rectangle that goes right through one layer.
fn Site.patch(self, layer: Int, corner: Point, width: Length, height: Length?) -> Shape {
  claim if succeeds { result.blocks.size == 1 }
  claim if succeeds {
    every spot: Spot {
      result.has(spot)
        == (layout.is_in_wall(@described, spot)
          and layout.is_in_layer(@described, layer, spot)
          and corner.0 <= spot.x < corner.0 + width
          and corner.1 <= spot.y < layout.top_of(@described, corner.1, height))
    }
  }

  if not (1 <= layer <= @described.layers.size) { fail Refusal.no_such_layer(@name, layer) }

  (left, bottom) = corner
  top = if height is some(mm) { bottom + mm } else { @described.height_mm }
  x = @span_within(left, left + width, @described.width_mm)
  y = @span_within(bottom, top, @described.height_mm)
  Shape { blocks: [Block { x, y, depth: @described.layer_depths()[layer - 1] }] }
}

// With its lagging, a pipe can be wider than any Length.
type Girth = Size where it > 0

// A pipe with its lagging is a thicker bar on the same route.
fn Site.lagged(self, pipe: Pipe) -> Shape {
  (near_side, girth) = (pipe.depth_mm - pipe.lagging_mm, pipe.diameter_mm + 2 * pipe.lagging_mm)
  if near_side < 0 or near_side + girth > @described.thickness_mm() {
    fail Refusal.lagging_sticks_out(@name)
  }

  @run(pipe.route_mm, near_side, girth)
}

// A bar with a square section, which follows a route. It has a block for each leg, in order.
fn Site.run(self, route: Route, near_side: Position, diameter: Girth) -> Shape {
  claim if succeeds { result.blocks.size > 0 }
  claim if succeeds {
    every spot: Spot {
      result.has(spot)
        == (layout.is_in_wall(@described, spot)
          and layout.is_on_route(route, near_side, diameter, spot))
    }
  }

  if route.any(((x, y)) => x > @described.width_mm or y > @described.height_mm) {
    fail Refusal.sticks_out(@name)
  }

  depth = @span_within(near_side, near_side + diameter, @described.thickness_mm())
  var blocks = List<Block>()
  for i in 1..route.size {
    (start, end) = (route[i - 1], route[i])
    x = thickened(start.0, end.0, diameter, @described.width_mm)
    y = thickened(start.1, end.1, diameter, @described.height_mm)
    blocks.push(Block { x, y, depth })
  }

  Shape { blocks }
}

fn Site.span_within(self, start: Size, end: Size, limit: Int) -> Span {
  if not (start < end <= limit) { fail Refusal.sticks_out(@name) }
  Span { start, end }
}

// Widens a stretch of center line to a diameter. A route may run right to the wall's edge, where
// it's cut off.
fn thickened(one_end: Position, other_end: Position, diameter: Girth, edge: Length) -> Span {
  claim every at: Int {
    result.has(at) == (0 <= at < edge and layout.is_in_reach(one_end, other_end, diameter, at))
  }

  start = min(one_end, other_end) - diameter / 2
  end = max(one_end, other_end) + diameter.ceil_div(2)
  Span { start: max(start, 0), end: min(end, edge) }
}

// What a description means, one cubic millimeter at a time, as README.md tells it to an instructor.
// Only claims use this. It shares no arithmetic with the code that they judge, so keep it that way.
import ./description { Description, Feature, Length, Pipe, Point }
import ./geometry { Block, Spot }

// A feature fills a spot if the instructor put it there. A pipe's lagging is part of the pipe.
pub spec fn fills(feature: Feature, described: Description, spot: Spot) -> Bool {
  match feature {
    :pipe(pipe) => is_in_wall(described, spot)
      and is_on_route(
        pipe.route_mm,
        pipe.depth_mm - pipe.lagging_mm,
        pipe.lagging_mm + pipe.diameter_mm + pipe.lagging_mm,
        spot,
      )
    else => fills_bare(feature, described, spot)
  }
}

// The same, but leaving out any lagging.
pub spec fn fills_bare(feature: Feature, described: Description, spot: Spot) -> Bool {
  is_in_wall(described, spot) and match feature {
    :stud(stud) => is_in_layer(described, stud.layer, spot)
      and stud.left_mm <= spot.x < stud.left_mm + stud.width_mm
      and stud.bottom_mm <= spot.y < top_of(described, stud.bottom_mm, stud.height_mm)
    :gap(gap) => is_in_layer(described, gap.layer, spot)
      and gap.left_mm <= spot.x < gap.left_mm + gap.width_mm
      and gap.bottom_mm <= spot.y < top_of(described, gap.bottom_mm, gap.height_mm)
    :pipe(pipe) => is_on_route(pipe.route_mm, pipe.depth_mm, pipe.diameter_mm, spot)
    :cable(cable) => is_on_route(cable.route_mm, cable.depth_mm, cable.diameter_mm, spot)
  }
}

pub spec fn is_in_wall(described: Description, spot: Spot) -> Bool {
  0 <= spot.x < described.width_mm
    and 0 <= spot.y < described.height_mm
    and 0 <= spot.depth < depth_behind(described, described.layers.size)
}

// How deep the far side of a layer is. Behind layer 0 is the inside face.
pub spec fn depth_behind(described: Description, layer: Int) -> Int {
  described.layers[..layer.clamp(0, described.layers.size)].sum(each => each.thickness_mm)
}

pub spec fn is_in_layer(described: Description, layer: Int, spot: Spot) -> Bool {
  depth_behind(described, layer - 1) <= spot.depth < depth_behind(described, layer)
}

pub spec fn top_of(described: Description, bottom: Int, height: Length?) -> Int {
  if height is some(mm) { bottom + mm } else { described.height_mm }
}

pub spec fn is_on_route(route: [Point], near_side: Int, diameter: Int, spot: Spot) -> Bool {
  near_side <= spot.depth < near_side + diameter and any i in 1..route.size {
    is_in_reach(route[i - 1].0, route[i].0, diameter, spot.x)
      and is_in_reach(route[i - 1].1, route[i].1, diameter, spot.y)
  }
}

// The middle of the millimeter at `at` is within half a diameter of a stretch of center line. All
// lengths are doubled, to keep them whole. Of two millimeters that tie, the higher is inside.
pub spec fn is_in_reach(one_end: Int, other_end: Int, diameter: Int, at: Int) -> Bool {
  2 * min(one_end, other_end) - diameter < 2 * at + 1 <= 2 * max(one_end, other_end) + diameter
}

// A pipe and a cable both fill this spot.
pub spec fn clash_at(pipe: Feature, cable: Feature, described: Description, spot: Spot) -> Bool {
  pipe is :pipe(_)
    and cable is :cable(_)
    and fills(pipe, described, spot)
    and fills(cable, described, spot)
}

pub spec fn has_no_clash(described: Description) -> Bool {
  every pipe in described.features {
    every cable in described.features {
      every spot: Spot { not clash_at(pipe, cable, described, spot) }
    }
  }
}

// The wall has a pipe and a cable by these names, and they do meet at this spot.
pub spec fn has_clash(described: Description, pipe_name: Str, cable_name: Str, spot: Spot) -> Bool {
  any pipe in described.features {
    any cable in described.features {
      clash_at(pipe, cable, described, spot)
        and pipe is :pipe(plumbing)
        and plumbing.name == pipe_name
        and cable is :cable(wiring)
        and wiring.name == cable_name
    }
  }
}

pub spec fn are_alike(first: Feature, second: Feature) -> Bool {
  match (first, second) {
    (:stud(a), :stud(b)) => a.layer == b.layer and a.material == b.material
    (:gap(a), :gap(b)) => a.layer == b.layer
    else => false
  }
}

// One stud or gap could take the place of both, and the wall would be just the same.
pub spec fn are_one(first: Feature, second: Feature, described: Description) -> Bool {
  are_alike(first, second) and any whole: Block {
    every spot: Spot {
      whole.has(spot) == (fills(first, described, spot) or fills(second, described, spot))
    }
  }
}

pub spec fn has_no_twins(described: Description) -> Bool {
  every j, second in described.features {
    every i in 0..j { not are_one(described.features[i], second, described) }
  }
}

// The wall has two features by these names, and they are twins.
pub spec fn has_twins(described: Description, first_name: Str, second_name: Str) -> Bool {
  any j, second in described.features {
    any i in 0..j {
      are_one(described.features[i], second, described)
        and described.features[i].name() == first_name
        and second.name() == second_name
    }
  }
}

// The feature is within the wall, and in a layer that can hold it.
pub spec fn fits(feature: Feature, described: Description) -> Bool {
  match feature {
    :stud(stud) => 1 <= stud.layer <= described.layers.size
      and stud.left_mm + stud.width_mm <= described.width_mm
      and stud.bottom_mm < top_of(described, stud.bottom_mm, stud.height_mm) <= described.height_mm
    :gap(gap) => 1 <= gap.layer <= described.layers.size
      and described.layers[gap.layer - 1].material.is_insulation
      and gap.left_mm + gap.width_mm <= described.width_mm
      and gap.bottom_mm < top_of(described, gap.bottom_mm, gap.height_mm) <= described.height_mm
    :pipe(pipe) => pipe.lagging_mm <= pipe.depth_mm
      and route_fits(described, pipe.route_mm, pipe.depth_mm + pipe.diameter_mm + pipe.lagging_mm)
    :cable(cable) => route_fits(described, cable.route_mm, cable.depth_mm + cable.diameter_mm)
  }
}

pub spec fn route_fits(described: Description, route: [Point], far_side: Int) -> Bool {
  far_side <= depth_behind(described, described.layers.size) and every point in route {
    point.0 <= described.width_mm and point.1 <= described.height_mm
  }
}

// Lagging is as thick on every side, with square corners: a pipe fills just the spots of the wall
// that are within that distance of its water, along each axis.
pub proof fn lagging_is_even(pipe: Pipe, described: Description, spot: Spot) {
  require fits(:pipe(pipe), described), is_in_wall(described, spot)
  claim fills(:pipe(pipe), described, spot)
    == any water: Spot { is_water_near(pipe, described, water, spot) }

  // If a leg's lagging has the spot, then that leg's nearest water is near enough.
  (route, girth) = (pipe.route_mm, pipe.diameter_mm + 2 * pipe.lagging_mm)
  prove every i in 1..route.size {
    (start, end) = (route[i - 1], route[i])
    if fills(:pipe(pipe), described, spot)
        and is_in_reach(start.0, end.0, girth, spot.x)
        and is_in_reach(start.1, end.1, girth, spot.y) {
      nearest = Spot {
        x: nearest_in_reach(start.0, end.0, pipe.diameter_mm, spot.x),
        y: nearest_in_reach(start.1, end.1, pipe.diameter_mm, spot.y),
        depth: spot.depth.clamp(pipe.depth_mm, pipe.depth_mm + pipe.diameter_mm - 1),
      }

      is_water_near(pipe, described, nearest, spot)
    }
  }
}

spec fn is_water_near(pipe: Pipe, described: Description, water: Spot, spot: Spot) -> Bool {
  fills_bare(:pipe(pipe), described, water)
    and (spot.x - water.x).abs() <= pipe.lagging_mm
    and (spot.y - water.y).abs() <= pipe.lagging_mm
    and (spot.depth - water.depth).abs() <= pipe.lagging_mm
}

spec fn nearest_in_reach(one_end: Int, other_end: Int, diameter: Int, at: Int) -> Int {
  max(min(one_end, other_end) - diameter / 2, min(at, max(one_end, other_end) + (diameter - 1) / 2))
}

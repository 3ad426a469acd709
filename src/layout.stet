// What a description means, one cubic millimeter at a time, as README.md tells it to an instructor.
// Only claims use this. It shares no arithmetic with the code that they judge, so keep it that way.
import ./description { Description, Feature, Length, Pipe, Point }
import ./geometry { Block, Spot }

// A feature fills a spot if the instructor put it there. A pipe's lagging is part of the pipe.
pub spec fn fills(feature: Feature, wall: Description, spot: Spot) -> Bool {
  match feature {
    :pipe(pipe) => is_in_wall(wall, spot)
      and is_on_route(
        pipe.route_mm,
        pipe.depth_mm - pipe.lagging_mm,
        pipe.lagging_mm + pipe.diameter_mm + pipe.lagging_mm,
        spot,
      )
    else => fills_bare(feature, wall, spot)
  }
}

// The same, but leaving out any lagging.
pub spec fn fills_bare(feature: Feature, wall: Description, spot: Spot) -> Bool {
  is_in_wall(wall, spot) and match feature {
    :stud(stud) => is_in_layer(wall, stud.layer, spot)
      and stud.left_mm <= spot.x < stud.left_mm + stud.width_mm
      and stud.bottom_mm <= spot.y < top_of(wall, stud.bottom_mm, stud.height_mm)
    :gap(gap) => is_in_layer(wall, gap.layer, spot)
      and gap.left_mm <= spot.x < gap.left_mm + gap.width_mm
      and gap.bottom_mm <= spot.y < top_of(wall, gap.bottom_mm, gap.height_mm)
    :pipe(pipe) => is_on_route(pipe.route_mm, pipe.depth_mm, pipe.diameter_mm, spot)
    :cable(cable) => is_on_route(cable.route_mm, cable.depth_mm, cable.diameter_mm, spot)
  }
}

pub spec fn is_in_wall(wall: Description, spot: Spot) -> Bool {
  0 <= spot.x < wall.width_mm
    and 0 <= spot.y < wall.height_mm
    and 0 <= spot.depth < depth_behind(wall, wall.layers.size)
}

// How deep the far side of a layer is. Behind layer 0 is the inside face.
pub spec fn depth_behind(wall: Description, layer: Int) -> Int {
  wall.layers[..layer.clamp(0, wall.layers.size)].sum(each => each.thickness_mm)
}

pub spec fn is_in_layer(wall: Description, layer: Int, spot: Spot) -> Bool {
  depth_behind(wall, layer - 1) <= spot.depth < depth_behind(wall, layer)
}

pub spec fn top_of(wall: Description, bottom: Int, height: Length?) -> Int {
  if height is some(mm) { bottom + mm } else { wall.height_mm }
}

pub spec fn is_on_route(route: [Point], near_side: Int, diameter: Int, spot: Spot) -> Bool {
  near_side <= spot.depth < near_side + diameter and any i in 1..route.size {
    is_in_reach(route[i - 1].0, route[i].0, diameter, spot.x)
      and is_in_reach(route[i - 1].1, route[i].1, diameter, spot.y)
  }
}

// The middle of the millimeter at `at` is within half a diameter of a stretch of center line. All
// lengths are doubled, to keep them whole. Of two millimeters that tie, the higher is inside.
pub spec fn is_in_reach(one_end: Int, other_end: Int, diameter: Int, at: Int) -> Bool {
  2 * min(one_end, other_end) - diameter < 2 * at + 1 <= 2 * max(one_end, other_end) + diameter
}

// A pipe and a cable both fill this spot.
pub spec fn clash_at(pipe: Feature, cable: Feature, wall: Description, spot: Spot) -> Bool {
  pipe is :pipe(_) and cable is :cable(_) and fills(pipe, wall, spot) and fills(cable, wall, spot)
}

pub spec fn has_no_clash(wall: Description) -> Bool {
  every pipe in wall.features {
    every cable in wall.features {
      every spot: Spot { not clash_at(pipe, cable, wall, spot) }
    }
  }
}

// The wall has a pipe and a cable by these names, and they do meet at this spot.
pub spec fn has_clash(wall: Description, pipe_name: Str, cable_name: Str, spot: Spot) -> Bool {
  any pipe in wall.features {
    any cable in wall.features {
      clash_at(pipe, cable, wall, spot)
        and pipe is :pipe(plumbing)
        and plumbing.name == pipe_name
        and cable is :cable(wiring)
        and wiring.name == cable_name
    }
  }
}

pub spec fn are_alike(first: Feature, second: Feature) -> Bool {
  match (first, second) {
    (:stud(a), :stud(b)) => a.layer == b.layer and a.material == b.material
    (:gap(a), :gap(b)) => a.layer == b.layer
    else => false
  }
}

// One stud or gap could take the place of both, and the wall would be just the same.
pub spec fn are_one(first: Feature, second: Feature, wall: Description) -> Bool {
  are_alike(first, second) and any whole: Block {
    every spot: Spot {
      whole.has(spot) == (fills(first, wall, spot) or fills(second, wall, spot))
    }
  }
}

pub spec fn has_no_twins(wall: Description) -> Bool {
  every j, second in wall.features {
    every i in 0..j { not are_one(wall.features[i], second, wall) }
  }
}

// The wall has two features by these names, and they are twins.
pub spec fn has_twins(wall: Description, first_name: Str, second_name: Str) -> Bool {
  any j, second in wall.features {
    any i in 0..j {
      are_one(wall.features[i], second, wall)
        and wall.features[i].name() == first_name
        and second.name() == second_name
    }
  }
}

// The feature is within the wall, and in a layer that can hold it.
pub spec fn fits(feature: Feature, wall: Description) -> Bool {
  match feature {
    :stud(stud) => 1 <= stud.layer <= wall.layers.size
      and stud.left_mm + stud.width_mm <= wall.width_mm
      and stud.bottom_mm < top_of(wall, stud.bottom_mm, stud.height_mm) <= wall.height_mm
    :gap(gap) => 1 <= gap.layer <= wall.layers.size
      and wall.layers[gap.layer - 1].material.is_insulation
      and gap.left_mm + gap.width_mm <= wall.width_mm
      and gap.bottom_mm < top_of(wall, gap.bottom_mm, gap.height_mm) <= wall.height_mm
    :pipe(pipe) => pipe.lagging_mm <= pipe.depth_mm
      and route_fits(wall, pipe.route_mm, pipe.depth_mm + pipe.diameter_mm + pipe.lagging_mm)
    :cable(cable) => route_fits(wall, cable.route_mm, cable.depth_mm + cable.diameter_mm)
  }
}

pub spec fn route_fits(wall: Description, route: [Point], far_side: Int) -> Bool {
  far_side <= depth_behind(wall, wall.layers.size)
    and every point in route { point.0 <= wall.width_mm and point.1 <= wall.height_mm }
}

// Lagging is as thick on every side, with square corners: a pipe fills just the spots of the wall
// that are within that distance of its water, along each axis.
pub proof fn lagging_is_even(pipe: Pipe, wall: Description, spot: Spot) {
  require fits(:pipe(pipe), wall), is_in_wall(wall, spot)
  claim fills(:pipe(pipe), wall, spot) == any water: Spot { is_water_near(pipe, wall, water, spot) }

  // If a leg's lagging has the spot, then that leg's nearest water is near enough.
  (route, girth) = (pipe.route_mm, pipe.diameter_mm + 2 * pipe.lagging_mm)
  prove every i in 1..route.size {
    (start, end) = (route[i - 1], route[i])
    if fills(:pipe(pipe), wall, spot)
        and is_in_reach(start.0, end.0, girth, spot.x)
        and is_in_reach(start.1, end.1, girth, spot.y) {
      nearest = Spot {
        x: nearest_in_reach(start.0, end.0, pipe.diameter_mm, spot.x),
        y: nearest_in_reach(start.1, end.1, pipe.diameter_mm, spot.y),
        depth: spot.depth.clamp(pipe.depth_mm, pipe.depth_mm + pipe.diameter_mm - 1),
      }

      is_water_near(pipe, wall, nearest, spot)
    }
  }
}

spec fn is_water_near(pipe: Pipe, wall: Description, water: Spot, spot: Spot) -> Bool {
  fills_bare(:pipe(pipe), wall, water)
    and (spot.x - water.x).abs() <= pipe.lagging_mm
    and (spot.y - water.y).abs() <= pipe.lagging_mm
    and (spot.depth - water.depth).abs() <= pipe.lagging_mm
}

spec fn nearest_in_reach(one_end: Int, other_end: Int, diameter: Int, at: Int) -> Int {
  max(min(one_end, other_end) - diameter / 2, min(at, max(one_end, other_end) + (diameter - 1) / 2))
}

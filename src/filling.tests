// heat.tests checks every cell's filling too, by the heat that it passes.
import ./description { Conductivity, Pipe, Stud }
import ./geometry { Spot }
import ./samples { CavityDepth, UpTo10Sketches, is_steel, winter_wall }
import ./wall { Wall }

test "in a tee, lagging leaves the other pipe's water alone, whichever is hotter or listed first" {
  main = Pipe {
    name: "Main",
    route_mm: [(0, 100), (200, 100)],
    depth_mm: 30,
    water_c: 60.0,
    lagging_mm: 13,
  }

  branch = Pipe {
    name: "Branch",
    route_mm: [(100, 100), (100, 200)],
    depth_mm: 30,
    water_c: each(50.0, 60.0, 70.0),
    lagging_mm: each(0, 20),
  }

  pipes: List<Feature> = [:pipe(main), :pipe(branch)]
  wall = Wall(winter_wall(each(pipes, pipes.reversed())))
  grid = Grid(wall)
  filling = Filling(wall.description, grid, wall.hidden)
  for y in 93..200 {
    cell = List
        .filled_by(grid.cell_count(), at => at)
        .first_where(at => grid.block(at).has(Spot { x: 100, y, depth: 30 }))
      else panic("no cell")
    expect filling.conductivity[cell] == 380.0
    expect filling.water_celsius.get(cell)
      == if y < 108 { max(60.0, branch.water_c) } else { branch.water_c }
  }
}

// A sketched wall whose middle layer is of anything, with two steel studs that overlap.
type SteelWall {
  sketches: UpTo10Sketches,
  material: materials.Material,
  thickness_mm: CavityDepth,
  conductivity: Conductivity?,
}

fn SteelWall.build(self) -> Wall {
  kept = @sketches.filter(sketch => sketch.kind != :gap or @material.is_insulation)
  var described = Description { ..samples.sketched_wall(samples.buildable(kept)), cell_mm: 200 }
  described.layers[1] = Layer {
    material: @material,
    thickness_mm: @thickness_mm,
    conductivity: @conductivity,
  }

  post = Stud { name: "Post", layer: 2, left_mm: 60, height_mm: 190, material: :steel }
  rail = Stud { ..post, name: "Rail", left_mm: 0, width_mm: 200, bottom_mm: 60, height_mm: 38 }
  described.features.extend([:stud(post), :stud(rail)])
  Wall(described)
}

test "a steel stud never makes any part of a wall conduct less" (drawn: SteelWall) {
  wall = drawn.build()
  grid = Grid(wall)
  whole = Filling(wall.description, grid, wall.hidden).conductivity
  for i, placed in wall.hidden {
    if not is_steel(placed.feature) { continue }

    without = Filling(wall.description, grid, wall.hidden[..i] + wall.hidden[i + 1..]).conductivity
    for cell, conductivity in whole { expect conductivity >= without[cell] }
  }
}

test "steel conducts 1.05 more than its place would with no studs, however many overlap" (
  drawn: SteelWall,
) {
  wall = drawn.build()
  grid = Grid(wall)
  no_studs = wall.hidden.filter(placed => placed.feature is not :stud(_))
  without = Filling(wall.description, grid, no_studs).conductivity
  for cell, conductivity in Filling(wall.description, grid, wall.hidden).conductivity {
    Block { x, y, depth } = grid.block(cell)
    corner = Spot { x: x.start, y: y.start, depth: depth.start }
    here = wall.hidden.filter(placed => placed.shape.has(corner)).map(placed => placed.feature)
    if not here.any(feature => is_steel(feature)) { continue }

    is_drilled = here.any(feature => feature is :pipe(_) | :cable(_))
    expect conductivity == without[cell] + if is_drilled { 0.0 } else { 1.05 }
  }
}

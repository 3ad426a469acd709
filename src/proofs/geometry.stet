// When two blocks make one, for the proof in geometry.stet.
part of geometry

spec fn Span.hull(self, other: Span) -> Span {
  Span { start: min(@start, other.start), end: max(@end, other.end) }
}

spec fn Block.hull(self, other: Block) -> Block {
  Block { x: @x.hull(other.x), y: @y.hull(other.y), depth: @depth.hull(other.depth) }
}

// A position between the two spans, or else one of this span's that the other lacks, if there is
// one.
spec fn Span.beyond(self, other: Span) -> Int {
  if not @touches(other) {
    min(@end, other.end)
  } else if @start < other.start {
    @start
  } else {
    @end - 1
  }
}

// One of these spots is in neither block, unless the two fill their hull.
spec fn has_hole(a: Block, b: Block) -> Bool {
  spot = Spot { x: b.x.beyond(a.x), y: b.y.beyond(a.y), depth: b.depth.beyond(a.depth) }
  is_hole(Spot { ..spot, x: a.x.beyond(b.x) }, a, b)
    or is_hole(Spot { ..spot, y: a.y.beyond(b.y) }, a, b)
    or is_hole(Spot { ..spot, depth: a.depth.beyond(b.depth) }, a, b)
}

spec fn is_hole(spot: Spot, a: Block, b: Block) -> Bool {
  a.hull(b).has(spot) and not a.has(spot) and not b.has(spot)
}

// A block that has the corners of both has all of their hull, and so any hole in it.
proof fn a_hole_rules_out_a_union(a: Block, b: Block) {
  claim every whole: Block {
    if whole.is_union_of(a, b) { not has_hole(a, b) }
  }

  prove every whole: Block {
    if whole.is_union_of(a, b) {
      whole.has(a.near_corner())
        and whole.has(a.far_corner())
        and whole.has(b.near_corner())
        and whole.has(b.far_corner())
        and whole.covers(a.hull(b))
    }
  }
}

// The hidden scene: what's solid, and which of its surfaces can send sound back.
import ./blocking { blocked_always_enters }
import ./geometry { FinePoint, Point, Triangle, distance, fineness, meter, passing_never_enters }

pub const lake_width = 100 * meter

// The ground is solid down to here, which is below the foot of the chart.
pub const bedrock = 46 * meter

pub type Material = mud | stone | metal

pub table Kind | material: Material {
  ground       | :mud
  wall         | :stone
  roof         | :stone
  bridge       | :stone
  vane         | :metal
  bell         | :metal
}

// One convex piece of the valley, whose outline runs clockwise.
pub data Part { kind: Kind, outline: List<Point> }

pub data Solid { shape: Triangle, material: Material }

// A face reflects sound as a mirror does light, wherever nothing else covers it.
pub data Face { from: FinePoint, to: FinePoint, material: Material }

// A place on a surface.
pub data Spot { point: FinePoint, material: Material }

pub data Scene {
  parts: List<Part> = [],
  solids: List<Solid> = [],
  faces: List<Face> = [],
  // A corner scatters sound in every direction.
  corners: List<Spot> = [],
}

// A smaller face is no mirror for sound.
const shortest_face = 3 * meter

pub fn Scene.add(edit self, kind: Kind, outline: [Point], corners: [Point]) {
  material = kind.material
  @parts.push(Part { kind, outline })
  points = outline.map(point => point.fine())
  for i in 2..points.size {
    @solids.push(Solid {
      shape: Triangle { a: points[0], b: points[i - 1], c: points[i] },
      material,
    })
  }

  for i, from in points {
    to = points[(i + 1) % points.size]
    is_hidden = to.x < from.x or max(from.y, to.y) == bedrock * fineness
    if not is_hidden and distance(from, to) >= shortest_face {
      @faces.push(Face { from, to, material })
    }
  }

  for point in corners { @corners.push(Spot { point: point.fine(), material }) }
}

// No point between the two is in anything solid, or on its surface.
pub spec fn Scene.is_open_water(self, from: FinePoint, to: FinePoint) -> Bool {
  every solid in @solids {
    every gone: Int {
      every left: Int { not solid.shape.has_between(from, to, gone, left) }
    }
  }
}

// Whether there's only water between two points.
pub fn Scene.is_clear(self, from: FinePoint, to: FinePoint) -> Bool {
  claim result == @is_open_water(from, to)

  prove every solid in @solids {
    every gone: Int {
      every left: Int {
        if solid.shape.lets_pass(from, to) { not solid.shape.has_between(from, to, gone, left) }
      }
    }
  } by {
    passing_never_enters(solid.shape, from, to, gone, left)
  }

  if @solids.first_where(solid => not solid.shape.lets_pass(from, to)) is some(blocker) {
    proof blocked_always_enters(blocker.shape, from, to)
    return false
  }

  true
}

pub fn Scene.is_solid_at(self, point: FinePoint) -> Bool {
  @solids.any(solid => solid.shape.has(point))
}

// Whether there really is something of the spot's material there.
pub fn Scene.has(self, spot: Spot) -> Bool {
  @solids.any(solid => solid.material == spot.material and solid.shape.has(spot.point))
}

// Plain floes, for any test.
import ./fracture { outline_through }

pub fn slab(width: F64, height: F64, position: Vec, angle: F64 = 0.0) -> Floe {
  corners = [vec(0, 0), vec(width, 0), vec(width, height), vec(0, height)]
  Floe(outline_through(corners), Motion { position, angle })
}

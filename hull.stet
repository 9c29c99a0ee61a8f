// Slices a stream of hull triangles at chosen planes.

import ./geometry

pub type Plane = geometry.Plane

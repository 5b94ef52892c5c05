// Where things are in the picture, which is scaled to fit the page.
import ../rules/vector { Vector }

pub const width = 720.0
pub const height = 740.0

// The water's surface is an ellipse, since it's seen from a little above.
pub const surface = Vector { x: 360.0, y: 548.0 }
pub const surface_radius = Vector { x: 284.0, y: 44.0 }

pub const rim = Vector { x: 360.0, y: 526.0 }
pub const rim_radius = Vector { x: 296.0, y: 47.0 }
pub const bowl_depth = 186.0

// A sculpture stands in this much room, with its lowest point at `floor`.
pub const room = Vector { x: 600.0, y: 450.0 }
pub const floor = 478.0

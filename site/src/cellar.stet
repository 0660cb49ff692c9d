// The water in the cellar, which is counted in drops.
import ./bellows { drops_per_pint }

// At this depth the water reaches the reeds.
pub const brim = 200 * drops_per_pint
pub const starting_depth = brim / 2

pub type Depth = Int where 0 <= it <= brim

// The pump can always draw from the sump, so even a dry cellar wastes none of a stroke.
pub fn depth_after(depth: Depth, leaked: Size, lifted: Size) -> Depth {
  (depth + leaked - lifted).clamp(0, brim)
}

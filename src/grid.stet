// Positions in the flattened frame. They're whole micrometres, so every test of them is exact, and
// rounding can't make two tests disagree.

// The bound leaves room for the product of two differences in an i128.
pub type Micrometres = Int where -(1 << 61) <= it <= 1 << 61

// As someone who faces the rock sees it, x is to the right, y is up the face, and depth is toward
// them. So a bulge has a positive depth, and a hollow a negative one.
pub data Spot { x: Micrometres, y: Micrometres, depth: Micrometres = 0 }

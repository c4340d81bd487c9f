import vectors

// Millimeters to the right and down, on the paper or on a slice's face.
pub type Point = vectors.Vec2<F64>

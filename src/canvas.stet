// The picture that a diagram is drawn in, measured in pixels.

pub const width = 640
pub const height = 440

// Measured from the picture's top left corner.
pub data Pixel { x: Int, y: Int }

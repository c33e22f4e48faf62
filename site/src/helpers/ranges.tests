// The ranges that several files' tests draw their inputs from.

// In degrees to starboard of astern.
pub type Aim = Int where -180 <= it <= 180

// In strokes a minute. A hand can go well beyond the slider.
pub type Tempo = Int where 10 <= it <= 400

pub type FrameRate = Int where 20 <= it <= 165

// The page counts no frame as longer than 50 ms, but one may take no time at all.
pub type FrameMicroseconds = Int where 0 <= it <= 50_000

// The times and angles that keep the picture moving.
import math { tau }

// An F32 that only went up would grow too coarse to count a frame, within days. This is about 52
// minutes, and a whole number of turns.
const period = F32(500.0 * tau)

pub type Phase = F32 where 0 <= it <= period

// It starts again at the end of its period, which makes the clouds and the waves skip once.
pub fn advance(from: Phase, by: F32) -> Phase {
  next = from + by
  if 0 <= next <= period { next } else { 0 }
}

expect advance(1, 0.5) == 1.5 and advance(period, 0.5) == 0

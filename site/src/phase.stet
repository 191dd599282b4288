// The times and angles that keep the picture moving.
import math { tau }

// An F32 that only went up would grow too coarse to count a frame, within days. This is about 52
// minutes, and a whole number of turns.
const period = F32(500.0 * tau)

pub type Phase = F32 where 0 <= it <= period

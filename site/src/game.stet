// The table that's being played.
import ./rules/samplers { Sampler }

pub var sampler = Sampler.nursery
pub live week = @sampler.monday()

// Builds a thesaurus from token sequences, by comparing the contexts in which tokens appear.

pub module

import ./counting

pub type Counts = counting.Counts
pub type Context = counting.Context
pub type Distance = counting.Distance
pub type Side = counting.Side
pub type DifferentWindows = counting.DifferentWindows

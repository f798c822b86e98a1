// Finds overlapping communities by clustering a graph's edges.

pub module

import ./src/edges

// Why a list of edges was refused.
pub type Problem = edges.Problem

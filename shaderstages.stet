// Splits a typed graph of vector expressions into matching vertex and pixel programs.

pub module

import ./stages/graphs
import ./stages/inputs
import ./stages/nodes
import ./stages/operations
import ./stages/problems
import ./stages/types

pub type Graph = graphs.Graph
pub type Value = graphs.Value
pub type Type = types.Type
pub type Rate = nodes.Rate
pub type Operation = operations.Operation
pub type Problem = problems.Problem
pub type Stage = problems.Stage
pub type Input = inputs.Input
pub type InputKind = inputs.InputKind
pub type Programs = graphs.Programs

// Splits a typed graph of vector expressions into matching vertex and pixel programs.

pub module

import ./stages/operations
import ./stages/types

pub type Type = types.Type
pub type Operation = operations.Operation

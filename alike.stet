// Finds items that play similar roles in a typed network, by counting the paths between them.

pub module

import ./src/patterns

pub type Relation = patterns.Relation
pub type Step = patterns.Step
pub type Pattern = patterns.Pattern
pub type PatternError = patterns.PatternError

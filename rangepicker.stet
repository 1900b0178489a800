// A calendar for choosing a first and last day, which shows ahead of each click which dates can
// still complete an allowed range.

pub module

import ./rules

pub type Rules = rules.Rules
pub type Period = rules.Period
pub type Weekday = rules.Weekday
pub type InvalidRules = rules.InvalidRules
pub type Reason = rules.Reason

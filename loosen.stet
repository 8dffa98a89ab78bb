// Takes a working sequence of steps, and finds the few orderings among them that really matter.

pub module

import ./core/plan as plans

pub type Plan = plans.Plan
pub type Step = plans.Step
pub type Condition = plans.Condition
pub type Refusal = plans.Refusal
pub type FailedStep = plans.FailedStep

// Folds nested policies into one verdict: accept, reject, not applicable or undetermined.

pub module

import ./combining
import ./conditions

pub type Effect = combining.Effect
pub type Doubt = combining.Doubt
pub type Verdict = combining.Verdict
pub type Method = combining.Method
pub type Condition<Fact: Key + Copy> = conditions.Condition<Fact>

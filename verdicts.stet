// Folds nested policies into one verdict: accept, reject, not applicable or undetermined.

pub module

import ./combining

pub type Effect = combining.Effect
pub type Doubt = combining.Doubt
pub type Verdict = combining.Verdict
pub type Method = combining.Method

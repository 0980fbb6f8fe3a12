// Values that follow changing targets on damped springs.

pub module

import ./tuning

pub type Tuning = tuning.Tuning
pub type TuningError = tuning.TuningError

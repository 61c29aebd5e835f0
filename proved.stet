// Rules that compare several calls. This module is only here for its proofs, and can't be imported.
// In each part, a `pub proof fn` is a rule, and the lemmas that it uses follow it.

part rules/tables, rules/loops, rules/surveys, rules/stations

// gravimeter.stet doesn't import this file, so its own `must be proved` doesn't reach these claims.
must be proved

import ./calibration {
  Allowance, Base, Calibration, Counter, Interval, end_of, end_passes, is_acceptable, is_sound,
  starts_rise, worked_out_base,
}
import ./gravimeter {
  Drift, KnownStation, Ledger, Observation, Survey, SurveyObservation, is_gravity, is_less_offset,
  can_reduce, can_reduce_survey, exact_corrected, exact_offset, is_control, is_stretch, reduce_loop,
  reduce_survey,
}
import ./milligals { Milligals, Places, is_rounded }

// Converts a gravimeter's counter readings to milligals, in exact fixed point.

pub module

must be proved
must not panic

import ./calibration
import ./milligals

pub type Milligals = milligals.Milligals
pub type Places = milligals.Places

pub type Counter = calibration.Counter
pub type Base = calibration.Base
pub type Factor = calibration.Factor
pub type Interval = calibration.Interval
pub type Calibration = calibration.Calibration
pub type TableError = calibration.TableError
pub type OutOfOrder = calibration.OutOfOrder
pub type BoundaryMismatch = calibration.BoundaryMismatch
pub type OutsideTable = calibration.OutsideTable

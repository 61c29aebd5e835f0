// Converts a gravimeter's counter readings to milligals, in exact fixed point.

pub module

must be proved
must not panic

import ./milligals

pub type Milligals = milligals.Milligals
pub type Places = milligals.Places

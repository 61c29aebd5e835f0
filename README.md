# gravimeter

A Stet package that converts a gravimeter's counter readings to milligals, in exact fixed point.

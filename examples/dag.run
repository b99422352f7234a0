punches 31 132 99 33

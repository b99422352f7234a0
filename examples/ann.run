loops B A          # the assigned order, with one line for each butterfly
punches 31 42 41 99 100 61 100 51 52 100

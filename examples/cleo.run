loops B A
punches 31 41 42 100 51 52 100 61 100    # She ran loop A first.

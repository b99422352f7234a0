loops A B
punches 31 41 42 100 51 52 100 100 61    # He didn't punch the center after his last loop.

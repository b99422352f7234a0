sequence 31 32 33
spare 132 for 32    # The unit at 32 failed, and one that records 132 was put out.

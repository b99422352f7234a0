sequence 31        # fixed order
any-order 41 42    # a free-order group
butterfly 100      # the center
  loop A 51 52     # a name, and then the controls, without the center
  loop B 61

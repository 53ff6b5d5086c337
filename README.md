# asbuilt
Checks that the splice sheets at the two ends of every sheath name the same fibers in the same positions, unless a roll is recorded.

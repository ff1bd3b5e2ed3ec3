# rangemap
A Stet package that folds noisy range readings into a scrolling grid of free, occupied and unknown cells.

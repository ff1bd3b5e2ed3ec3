// Folds noisy range readings into a scrolling grid of free, occupied and unknown cells.

pub module

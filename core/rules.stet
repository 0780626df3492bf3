// What it means for a labeling to be right.

pub type Label = accepted | defeated | undecided

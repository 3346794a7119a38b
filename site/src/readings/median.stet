// The lower of the middle two, if there are two.
pub fn median(sizes: [Size]) -> Size { sizes.sorted().get((sizes.size - 1) / 2) else 0 }

// chartfit recomposes one chart for many ad sizes.
fn main() {}

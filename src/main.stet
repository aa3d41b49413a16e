import ./counted

fn main() {}

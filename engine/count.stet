// The types that a search tree keeps its counts and indexes in. Most searches can do with the
// narrow one.

pub trait Count: Plain {
  from_int(number: Int) -> Self
  int(self) -> Int

  // The longest search whose counts and indexes all fit.
  most_playouts() -> Int
}

pub u32 is Count {
  fn from_int(number: Int) -> u32 { u32(number) }
  fn int(self) -> Int { self }

  // A playout adds at most 126 moves to the tree.
  fn most_playouts() -> Int { 1 << 24 }
}

pub Int is Count {
  fn from_int(number: Int) -> Int { number }
  fn int(self) -> Int { self }

  // A playout earns at most 2 points.
  fn most_playouts() -> Int { 1 << 61 }
}

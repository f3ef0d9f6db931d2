// The order of paths that tie, which a ranking and a survey share: by source, then what the source
// gave straight to its own room, and then by first junction.

// A path is named by its source and the first junction that its energy crossed, if any.
pub trait Tagged {
  spec tag(self) -> (Size, Size?)
}

pub spec fn wins_tie<T: Tagged>(a: T, b: T) -> Bool {
  (a_source, b_source) = (a.tag().0, b.tag().0)
  a_source < b_source or (a_source == b_source and junction_or_first(a) < junction_or_first(b))
}

pub spec fn junction_or_first<T: Tagged>(path: T) -> Int {
  if path.tag().1 is some(junction) { junction } else { -1 }
}

pub spec fn are_in_tie_order<T: Tagged>(paths: [T]) -> Bool {
  every later in 0..paths.size {
    every earlier in 0..later { wins_tie(paths[earlier], paths[later]) }
  }
}

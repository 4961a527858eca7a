// A count of things that happen at most once in a step.

pub type Count = Int where it >= 0

// This overflows after 2^63 steps. It's a function so that claims about panics can name it.
pub fn one_more(count: Count) -> Count { count + 1 }

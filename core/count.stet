// How many there are, of something that's never empty.
pub type Count = Int where it >= 1

// Types for generated tests. Each has few values, so that two steps often name the same one.

// These are the canteen's dishes.
pub type Dish = fish | pasta | soup
pub type Diner = ann | bob

pub type ShortRest = Int where 0 <= it <= 6
pub type TinyRest = Int where 0 <= it <= 3

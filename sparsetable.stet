// Packs a sparse two-dimensional table into flat arrays by row displacement.
//
// Each row's commonest value becomes its default, and its other entries slide into the gaps of one
// array that all the rows share. Looking up a cell takes constant time.

pub module

import ./packed

pub type Offset = packed.Offset

pub type Table<T: Owned> = packed.Table<T>

// What a Table's `owners` has for a slot that no row uses.
pub const no_owner: i32 = packed.no_owner

// An allocator that keeps hot blocks out of each other's cache sets, and confines bulk data to the
// sets that remain.

pub module

import ./layout/shape

pub type Width = shape.Width

pub type Shape = shape.Shape
pub type ShapeError = shape.ShapeError

// An allocator that keeps hot blocks out of each other's cache sets, and confines bulk data to the
// sets that remain.

pub module

import ./layout/division
import ./layout/shape

pub type Width = shape.Width

pub type Shape = shape.Shape
pub type ShapeError = shape.ShapeError
pub type Heat = division.Heat
pub type Group = division.Group
pub type GroupError = division.GroupError
pub type Colors = division.Colors

// Compresses radar power grids, and keeps exactly which cells a detector flags.

pub module

import ./src/detector
import ./src/grid
import ./src/scale

pub type Permille = scale.Permille

pub type Depth = detector.Depth

pub type Threshold = detector.Threshold

pub type Extent = grid.Extent

pub type Grid = grid.Grid
pub type Cell = grid.Cell
pub type BadShape = grid.BadShape
pub type Detector = detector.Detector
pub type Band = detector.Band
pub type Tolerance = scale.Tolerance

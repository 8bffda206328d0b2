// A pager that adjusts a program's stored pointers only when their page is first touched.

pub module

import ./src/chain
import ./src/image

pub type Image = image.Image
pub type Pointer = image.Pointer
pub type BuildError = image.BuildError
pub type OpenError = image.OpenError
pub type BaseTooHigh = image.BaseTooHigh
pub type BrokenChain = image.BrokenChain
pub type Flaw = chain.Flaw

// A pager that adjusts a program's stored pointers only when their page is first touched.

pub module

import ./src/image

pub type Image = image.Image
pub type Pointer = image.Pointer
pub type BuildError = image.BuildError
pub type OpenError = image.OpenError

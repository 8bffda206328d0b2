// A pager that adjusts a program's stored pointers only when their page is first touched.
//
// Build or open an Image, add it to a Pager as a library, and map that into processes at any
// addresses. Reading a process's memory fixes just the pages that are read. README.md has an
// example.

pub module

import ./src/chain
import ./src/image
import ./src/importing
import ./src/libraries
import ./src/pager
import ./src/process
import ./src/report
import ./src/symbols

pub type Image = image.Image
pub type Pointer = image.Pointer
pub type Export = symbols.Export
pub type Import = importing.Import
pub type BuildError = image.BuildError
pub type OpenError = image.OpenError
pub type BaseTooHigh = image.BaseTooHigh
pub type BrokenChain = image.BrokenChain
pub type MissingName = image.MissingName
pub type Flaw = chain.Flaw

pub type Pager = pager.Pager
pub type Library = libraries.Library
pub type LibraryId = libraries.LibraryId
pub type Process = process.Process
pub type ProcessId = process.ProcessId
pub type MapError = pager.MapError
pub type UnmapError = pager.UnmapError
pub type Fault = pager.Fault
pub type MissingImport = pager.MissingImport
pub type Usage = pager.Usage

pub type Report = report.Report
pub type LibraryReport = report.LibraryReport
pub type Run = report.Run
pub type User = report.User

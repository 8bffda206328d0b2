// Makes names safe to show in reports and messages, since they may come from files and hold
// anything.

import error

// Escapes whatever could start a new line or control a terminal, however long the name is.
pub fn printable(name: Str) -> Text { error.printable(name, Int.max_value()) }

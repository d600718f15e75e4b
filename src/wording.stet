// Wording that the library's errors and the command's refusals share.

// Names a run by its number, which counts from 1, and its label.
pub fn labeled_run(number: Int, label: Str) -> Text { "run {number}, \"{label}\"" }

expect labeled_run(2, "Tue") == `run 2, "Tue"`

// What the reader has to say about a place in a file.

// Rows and columns count from 0, from the top left of the file.
pub data Point { row: Int, column: Int }

// A remark is a warning if it's returned, and the reason for a refusal if it's a failure.
pub data Remark { at: Point, message: Text }

// In the form "LINE:COLUMN: message", counting from 1 as an editor does.
pub fn Remark.located(self) -> Text { "{@at.row + 1}:{@at.column + 1}: {@message}" }

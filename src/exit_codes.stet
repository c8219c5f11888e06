// What the program exits with. `wrong_input` and `not_written` match the codes that Stet itself
// gives a wrong command line and lost output.

pub const success: u8 = 0
pub const start_failed: u8 = 1
pub const wrong_input: u8 = 2  // That's an option, a list or a recording.
pub const goal_missed: u8 = 3
pub const not_written: u8 = 101  // That's the report or the recording.

// The codes that the program exits with, when it doesn't end by a signal.

pub const success: u8 = 0
pub const print_lost: u8 = 1
pub const no_terminal: u8 = 1

// The recipe or the print's file was refused. `cli.report` gives the same for a bad option.
pub const refused: u8 = 2

// The runtime gives the same if it finds that output was lost.
pub const output_lost: u8 = 101

// A drawing was interrupted or cut off. It's what a shell shows for SIGINT.
pub const interrupted: u8 = 130

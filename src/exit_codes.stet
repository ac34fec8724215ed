// The command's exit codes. Claims and tests write the numbers out, so that they check these too.
import cli

// A real run's verdict.
pub const safe: u8 = 0
pub const alarm: u8 = 1
pub const interrupted: u8 = 3

// The command line or the mill's file is wrong. `cli.report` gives the same code.
pub const refused: u8 = 2

// How a drill or a check came out.
pub const trial_passed: u8 = 4
pub const trial_failed: u8 = 5
pub const trial_output_lost: u8 = cli.io_error_code

// Why a run ends early.

// The code is 1 for a mistake in the tune or the comb, 2 for a wrong option or a file that can't be
// read, and 3 if the output couldn't be written.
pub data Failure { exit_code: u8, message: Text }

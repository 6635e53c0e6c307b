// A line may end in LF, CR LF, or the CR alone that spreadsheets on a Mac can write.

// Takes what the library calls a line, which only an LF ends, and returns the lines that are in it.
// Any CRs at its end belong to that LF, since text that was converted twice has CR CR LF.
pub fn split_at_returns(line: [u8]) -> List<[u8]> { line.trim_end_chars("\r").split('\r').list() }

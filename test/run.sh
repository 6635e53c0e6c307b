#!/bin/sh
# Tests the output and exit codes of the built program.
set -eu
. "$(dirname "$0")/helpers.sh"

cat > base.txt <<END
grid base origin 0 0 spacing 1000 1000 nodes 2 2
1,2 3,2
1,4 3,4
END
expect_exit 0 "$PROGRAM" build base.txt -o base.grid --byte-order big
expect_exit 0 "$PROGRAM" dump base.grid
diff base.txt out

expect_exit 2 "$PROGRAM" info missing
expect_text err 'no such file or folder'

expect_exit 0 "$PROGRAM" --help
expect_text out usage

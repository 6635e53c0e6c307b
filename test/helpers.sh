# What the scripts share. Each runs in an empty folder, with the built program in $PROGRAM.

# Runs a command, saves what it prints in the files out and err, and checks its exit code.
expect_exit() {
  expected_code=$1
  shift
  code=0
  "$@" > out 2> err || code=$?
  if [ "$code" != "$expected_code" ]; then
    echo "$*: expected exit code $expected_code, but got $code: $(cat err)"
    exit 1
  fi
}

expect_text() {
  grep -qF -- "$2" "$1" || { echo "expected '$2' in $1, but got: $(cat "$1")"; exit 1; }
}

# Reads the first line of each grid, and prints it with its rows. Takes an awk expression for a
# node's shift, which can use the node's column i and row j, and its easting x and northing y.
with_shifts() {
  awk '{
    print
    west = $4; south = $5; width = $7; height = $8; columns = $10; rows = $11
    for (j = 0; j < rows; j++) {
      for (i = 0; i < columns; i++) {
        x = west + i * width
        y = south + j * height
        printf "%s ", ('"$1"')
      }
      print ""
    }
  }'
}

# Prints one grid. Takes its first line, and then an expression as above.
print_grid() {
  echo "$1" | with_shifts "$2"
}

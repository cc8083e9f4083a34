# Shared by the scripts in this folder.

# Checks how many lines of the file out contain a text.
expect_count() {
  count=$(grep -cF -- "$2" out || true)
  [ "$count" = "$1" ] || { echo "expected $1 lines with $2, but got $count"; exit 1; }
}

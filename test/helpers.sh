# What several of these scripts share. It has no #!, so it isn't run as a test.

# Takes a name for what's checked, the expected text and the real one.
check() {
  [ "$2" = "$3" ] || { echo "$1: expected $2, but got $3"; exit 1; }
}

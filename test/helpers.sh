# What the scripts share. This has no #! line, so it isn't run as a test itself.

expect_equal() {
  [ "$1" = "$2" ] || { echo "expected '$2', but got '$1'"; exit 1; }
}

# What the shell scripts share. This isn't a test itself.

# Takes a file, and some text that it has to contain.
expect_text() {
  grep -qF -- "$2" "$1" || { echo "expected '$2' in $1, but got: $(cut -c 1-200 "$1")"; exit 1; }
}

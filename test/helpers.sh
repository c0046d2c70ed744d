# What the scripts share. They read it with `.`, and it isn't a test of its own.

# Prints the made-up site of NAME.awk, given NAME and then awk's options, such as `-v seed=1`.
made_up() {
  generator=$1
  shift
  awk "$@" -f "$(dirname "$0")/random.awk" -f "$(dirname "$0")/$generator.awk"
}

# Saves standard input in the file `site`, and remembers what to call it if a check fails.
given_site() {
  site_name=$1
  cat > site
}

fail() {
  echo "site $site_name: $1" >&2
  exit 1
}

# Runs the program with these arguments and with the site as its input. It has to succeed, and print
# just what's on this function's standard input.
expect_output() {
  "$PROGRAM" "$@" < site > printed || fail "\`$*\` exited with $?"
  diff - printed || fail "\`$*\` printed the lines marked > in place of those marked <"
}

# What the scripts share. They read it with `.`, and it isn't a test of its own.

# Prints the made-up site of NAME.awk, given NAME and then awk's options, such as `-v seed=1`.
made_up() {
  generator=$1
  shift
  awk "$@" -f "$(dirname "$0")/random.awk" -f "$(dirname "$0")/$generator.awk"
}

# What the scripts here and in slow/ share. Those here run in an empty folder, with the built
# program's path in $PROGRAM, and keep what it last printed in the files out and err.

levels=$(dirname "$0")/../levels

# Prints a map. Takes a seed, the rows, columns and colors, and the percentage of two-dip cells.
noise() { sh "$levels/noise.sh" "$@"; }

# Prints a corridor that fills the widest mask exactly, so no level takes more moves.
longest_corridor() { awk 'BEGIN { for (i = 0; i < 8192; i++) printf "ab" }'; }

# Takes supplies such as a=6 b=4, and adds them to the level on standard input.
with_supplies() {
  for supply in "$@"; do echo "dye ${supply%=*} ${supply#*=}"; done
  cat
}

# Fails the script, with a message and what the program printed.
complain() {
  echo "$1"
  for file in out err; do [ ! -f "$file" ] || cut -c 1-100 "$file"; done
  exit 1
}

# Takes an exit code, and a command that has to end with it.
expect_exit() {
  expected_code=$1
  shift
  code=0
  "$@" > out 2> err || code=$?
  [ "$code" = "$expected_code" ] || complain "expected exit code $expected_code, but got $code"
}

# Takes a pattern that some line has to match, and the file to look in, which is otherwise out.
expect_line() { grep -qE -- "$1" "${2:-out}" || complain "expected '$1' in ${2:-out}"; }

# Prints what follows a label in the report, such as par.
entry() { sed -n "s/^$1: *//p" out; }

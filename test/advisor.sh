# Helpers for the scripts that run the advisor on a copy of example/, and do things to its C module.
cp -R "$(dirname "$0")/../example/." .

start() {
  : >out
  "$PROGRAM" --layout layout.json --pressures pressures.csv --tables ratios "$@" >out 2>err &
  advisor=$!
  trap '{ kill $advisor && kill -CONT $advisor; } 2>/dev/null || true' EXIT
}

# Runs a command until it succeeds, for up to 30 seconds.
eventually() {
  for _ in $(seq 300); do
    if "$@"; then return; fi
    sleep 0.1
  done
  echo "never happened: $*"
  tail -n 20 out err
  exit 1
}

is_printed() { tail -n "+$(($1 + 1))" out | grep -q "$2"; }

# Waits for a line that's printed from now on.
await() { eventually is_printed "$(wc -l <out)" "$1"; }

# The advisor's child is only a launcher. The module's process is that one's child.
find_module() { launcher=$(pgrep -P $advisor) && module=$(pgrep -P "$launcher"); }

try_signal() { find_module && kill "-$1" "$module"; }
signal_module() { eventually try_signal "$1"; }

# Files are replaced whole, as a recorder or an editor would.
change() {
  sed "$2" "$1" >changed
  mv changed "$1"
}

# The module takes some tenths of a second to load this, though the layout doesn't use it.
add_long_table() { seq -f '%.0f 1.5' 3000000 >ratios/long.ratios; }

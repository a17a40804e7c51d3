#!/bin/sh
# Callers copy README.md's example of going backups, so this runs it as it's written there.
set -e
mkdir -p tmp
{
  cat <<'END'
import forecaster { Forecaster }
import /test/helpers { readme_backups }

fn main() {
  backups = readme_backups()
  for arg in Env.args() { example(backups, arg.to_int() else panic("not an amount")) }
}

fn example(backups: Forecaster, amount: Int) {
END
  sed -n '/^\/\/ With the same eight backups/,/^```/p' README.md | sed '$d; s/700/amount/; s/^/  /'
  echo '}'
} > tmp/readme_going.stet
stet build tmp/readme_going.stet --dev -o tmp/readme_going

expect() {
  printed=$(tmp/readme_going "$1" | paste -sd ';' -)
  [ "$printed" = "$2" ] || { echo "for $1 bytes, it printed '$printed' and not '$2'"; exit 1; }
}

expect 700 '4 to 6;frees 1400'
expect 2201 'only 2200 bytes can be freed;4 to 5;frees 0'

# Whatever is wanted, backups 4 and 5 are listed. Backup 3 is protected, so their run begins at 4.
listed=$(tmp/readme_going $(seq 0 2299) | grep -c '^4 to [56]$')
[ "$listed" = 2300 ] || { echo "only $listed of 2300 amounts list the going backups"; exit 1; }

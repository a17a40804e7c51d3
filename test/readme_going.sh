#!/bin/sh
# Callers copy README.md's first example, so this tries it with other amounts than its own.
set -e
mkdir -p tmp
{
  awk '/^```/ { if (blocks++) exit; next } blocks' README.md | sed '
    s|^import backup/|import |
    s|^fn main()|fn example(amount: Int)|
    s|wanted = 700|wanted = amount|
  '
  cat <<'END'

fn main() {
  for arg in Env.args() { example(arg.to_int() else panic("not an amount")) }
}
END
} > tmp/readme_going.stet
stet build tmp/readme_going.stet --dev -o tmp/readme_going

expect() {
  printed=$(tmp/readme_going "$1" | paste -sd ';' -)
  [ "$printed" = "$2" ] || { echo "for $1 bytes, it printed '$printed' and not '$2'"; exit 1; }
}

expect 700 '4 to 6;frees 1400'
expect 2201 'only 2200 bytes can be freed;4 to 5;frees 0'

# Whatever is wanted, backups 4 and 5 are listed. Backup 3 is protected, so their run begins at 4.
listed=$(tmp/readme_going $(seq 0 2299) | grep -c '^4 to [56]$')
[ "$listed" = 2300 ] || { echo "only $listed of 2300 amounts list the going backups"; exit 1; }

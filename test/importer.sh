#!/bin/sh
# Some things compile inside this package and not for its users, so this adds it as they would.
set -e
package=$PWD
project=$(mktemp -d)
trap 'rm -rf "$project"' EXIT
cd "$project"
cp "$package/package.stet" .

# Adding runs the prover on every core, and the scripts beside this one have time limits.
nice stet add "$package" backup/forecaster

# Each example in README.md is a whole program, and the block after it has what it prints.
awk '
  /^```stet/ { file = "example_" ++count ".stet"; next }
  /^```text/ { file = "example_" count ".txt"; next }
  /^```/ { file = "" }
  file { print > file }
' "$package/README.md"

for example in example_*.stet; do
  mv "$example" main.stet
  stet run main.stet > printed
  diff "${example%.stet}.txt" printed
done

sed 's|^import forecaster|import backup/forecaster|' "$package/test/helpers.stet" > helpers.stet
cat > main.stet <<'END'
import ./helpers { readme_backups }

fn main() {
  backups = readme_backups()
  kept = [0, 3, 7]
  plan = backups.plan(1000, kept, gap_limit: 2)
  Console.print("{plan}")
  if plan is :delete(deletion) { Console.print("{deletion}") }
  for wanted in [300, 0, 2201] { Console.print("{backups.plan(wanted, kept)}") }
  for wanted in [300, 0, 2201] { Console.print("{backups.suggest(wanted, kept)}") }
}
END

stet run main.stet > printed
diff - printed <<'END'
delete 1 to 2, 6 to 6, freeing 1200 bytes
delete 1 to 2, 6 to 6, freeing 1200 bytes
delete 1 to 1, freeing 300 bytes
nothing has to go
out of reach: at most 2200 bytes can be freed
delete(Run { first: 1, last: 1 })
not_needed
out_of_reach
END

# Every public type can be printed and logged, apart from the two that keep their fields private.
echo 'import backup/forecaster' > main.stet
for type in $(sed -nE 's/^pub (data|type) ([A-Za-z]+).*/\2/p' "$package/forecaster.stet"); do
  case $type in Builder | Forecaster) continue ;; esac
  cat >> main.stet <<END

pub fn show_$(echo "$type" | tr A-Z a-z)(value: forecaster.$type) {
  Console.print("{value}")
  Log.line("{value}")
}
END
done

stet check main.stet

#!/bin/sh
# Adds the package to a new project, and there runs this folder's tests and README.md's example.
# Some things, such as comparing a record with private fields, compile only inside the package.
set -eu

package=$PWD
project=$(mktemp -d)
trap 'rm -rf "$project"' EXIT
cd "$project"

# Prints README.md's code block in this language.
readme_block() {
  sed -n '/^```'"$1"'$/,/^```$/p' "$package/README.md" | grep -v '^```'
}

stet new orders tool empty
cd orders
stet add "$package" local/lull
for tests in importer.tests catching.tests; do
  sed 's|^import lull|import local/lull|' "$package/test/$tests" > "src/$tests"
done
readme_block stet > src/main.stet
stet test
stet run > printed
readme_block text | diff - printed

# With an order out of order, the example says what's wrong by a catch on the call of the replay.
cp src/main.stet example
for pattern in 'TimeError(e)' e; do
  sed -e 's/Settings, Ticks }/Settings, Ticks, TimeError }/' -e 's/2_700/3_700/' \
    -e '/replay\.run/,/^  })$/s/^  })$/  }) catch '"$pattern"' { Console.print("caught {e}"); return }/' \
    example > src/main.stet
  test "$(stet run)" = 'caught an order at tick 76300 follows one at 76900'
done

#!/bin/sh
# Adds the package to a new project, and there runs importer.tests and README.md's example. Some
# things, such as comparing a record with private fields, compile only inside the package.
set -eu

package=$PWD
project=$(mktemp -d)
trap 'rm -rf "$project"' EXIT
cd "$project"

stet new . tool empty
stet add "$package" local/lull
sed 's|^import lull|import local/lull|' "$package/test/importer.tests" > src/importer.tests
sed -n '/^```stet$/,/^```$/p' "$package/README.md" | grep -v '^```' > src/main.stet
stet test
stet run | grep '^order [0-9]* waited [0-9]* ticks$'

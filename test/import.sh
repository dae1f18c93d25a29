#!/bin/sh
# Adds the package to a new project, and runs importer.tests there. Some things, such as comparing
# a record with private fields, compile anywhere in this package and nowhere outside it.
set -eu

package=$PWD
project=$(mktemp -d)
trap 'rm -rf "$project"' EXIT
cd "$project"

stet new . tool empty
stet add "$package" local/lull
sed 's|^import lull|import local/lull|' "$package/test/importer.tests" > src/importer.tests
stet test

#!/bin/sh
# Adds the package to a new project, as README.md says to, and uses it from there. Code in this
# project can't stand in for that, since it may compare types that another package may not.
set -eu

roam=$PWD
project=$(mktemp -d)
trap 'rm -rf "$project"' EXIT
cd "$project"
cp "$roam/package.stet" .
stet add "$roam" you/roam

# An app can compare every value that the package gives it. A Server and a Client aren't values.
types=$(sed -n 's/^pub type \([A-Za-z0-9]*\).*/\1/p' "$roam/roam.stet" | grep -vx 'Server\|Client')
echo 'import you/roam' > values.stet
for type in $types; do
  echo "pub fn same_$(echo "$type" | tr A-Z a-z)(a: roam.$type, b: roam.$type) -> Bool { a == b }"
done >> values.stet
stet check values.stet

for file in "$roam"/test/app/*; do
  sed 's,^import roam,import you/roam,' "$file" > "${file##*/}"
done

stet test --thorough

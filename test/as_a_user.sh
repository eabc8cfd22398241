#!/bin/sh
# Adds the package to a new project, as README.md says to, and uses it from there. Code in this
# project can't stand in for that, since it may compare types that another package may not.
set -eu

roam=$PWD
project=$(mktemp -d)
trap 'rm -rf "$project"' EXIT
cd "$project"
cp "$roam/package.stet" .
stet add "$roam" you/roam

for file in "$roam"/test/app/*; do
  sed 's,^import roam,import you/roam,' "$file" > "${file##*/}"
done

stet test --thorough

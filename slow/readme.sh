#!/bin/sh
# Runs each of README's examples in a program that adds the package, and checks that it prints what
# its comment says. Run it from the project's top.
set -e
package=$PWD
work=$(mktemp -d)
trap 'rm -rf "$work"' EXIT
awk -v work="$work" '
  /^```stet/ { file = work "/example" ++count; next }
  /^```/ { file = "" }
  file { print > file }
' README.md

stet new "$work/program" tool empty > /dev/null
cd "$work/program"
stet add "$package" trading/heaps > /dev/null
for example in "$work"/example*; do
  cp "$example" src/main.stet
  expected=$(sed -n 's|.*// Prints ||p' src/main.stet)
  printed=$(stet run src/main.stet)
  echo "$printed"
  [ "$printed" = "$expected" ]
done

#!/usr/bin/env bash
# Plants a guard that can fail in each of the package's modules, and wants the prover to refuse each
# one. A module is only covered if the file that says `must only panic explicitly` imports it.
set -euo pipefail

work=$(mktemp -d)
trap 'rm -rf "$work"' EXIT
mkdir "$work/core"
cp ./*.stet "$work"
cp core/*.stet "$work/core"
cd "$work"

modules=$(ls ./*.stet core/*.stet | grep -v -x -e ./package.stet -e ./proved.stet)
for module in $modules; do
  printf '\npub fn planted(numbers: [Int]) -> Int { numbers[0] }\n' >> "$module"
done

status=0
stet prove -v planted > report 2>&1 || status=$?
cat report

# Exit code 3 means that the code compiles, but isn't ready to release.
(( status == 3 ))
for module in $modules; do
  if ! grep -q "^${module#./}:.*numbers\[0\].*has to be proved" report; then
    echo "an unproved guard in $module would pass the gate"
    exit 1
  fi
done

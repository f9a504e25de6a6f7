#!/bin/sh
# Builds the package for Python, and runs the example in hosts/ and the checks in test/python/.
set -e

scratch=$(mktemp -d)
trap 'rm -rf "$scratch"' EXIT
stet build --lib python cautious.stet -o "$scratch/python"
python3 -m zipfile -e "$scratch"/python/*.whl "$scratch/site-packages"
export PYTHONPATH="$scratch/site-packages"

printed=$(python3 -B hosts/example.py)
echo "$printed"
test "$printed" = "use 30, for 79 to 81"

python3 -B test/python/outlook.py
python3 -B test/python/strides.py
python3 -B test/python/rounding.py

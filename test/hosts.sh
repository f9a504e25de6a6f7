#!/bin/sh
# Builds the package for Python, and runs the programs in hosts/.
set -e

scratch=$(mktemp -d)
trap 'rm -rf "$scratch"' EXIT
stet build --lib python cautious.stet -o "$scratch/python"
python3 -m zipfile -e "$scratch"/python/*.whl "$scratch/site-packages"
printed=$(PYTHONPATH="$scratch/site-packages" python3 -B hosts/example.py)
echo "$printed"
test "$printed" = "use 30, for 79 to 81"
PYTHONPATH="$scratch/site-packages" python3 -B hosts/outlook.py
PYTHONPATH="$scratch/site-packages" python3 -B hosts/strides.py
PYTHONPATH="$scratch/site-packages" python3 -B hosts/rounding.py

#!/bin/sh
# Builds the package for Python, and runs the example there.
set -e

stet build --lib python cautious.stet -o dist/python
python3 -m zipfile -e dist/python/*.whl dist/site-packages
printed=$(PYTHONPATH=dist/site-packages python3 -B hosts/example.py)
echo "$printed"
test "$printed" = "use 30, for 79 to 81"

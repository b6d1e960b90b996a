#!/bin/sh
# Runs test/large_country.py with the most villages and problems that the server allows, and a million calls.
# Start it in an empty folder, with the program's path in PROGRAM and a free port in PORT.
set -e
"$(dirname "$0")/../test/large_country.py" 100000 1000000 1000

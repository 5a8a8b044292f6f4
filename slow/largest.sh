#!/bin/sh
# Runs test/limits.py with the largest girder: 16 sensors of 100,000 readings. It takes three minutes.
# Set PROGRAM to the built server's full path, and PORT to a free port.
set -e
script="$(cd "$(dirname "$0")/../test" && pwd)/limits.py"
folder="$(mktemp -d)"
trap 'rm -r "$folder"' EXIT
cd "$folder"
"$script" 16

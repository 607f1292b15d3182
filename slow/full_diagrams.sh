#!/bin/sh
# Runs test/full_size.py with every diagram full: four million duties. It takes a few minutes.
# PROGRAM is the built server's absolute path, and DATABASE_URL names an empty database.
set -e
script=$(cd "$(dirname "$0")/../test" && pwd)/full_size.py
folder=$(mktemp -d)
trap 'rm -r "$folder"' EXIT
cd "$folder"
PORT=${PORT:-8080} "$script" --full-diagrams

#!/bin/sh
# Runs deep.stet in an optimized build. The compiler inlines more there, so each level of a document
# takes a different amount of stack than in the build that scripts get.
set -eu

folder=$(mktemp -d)
trap 'rm -rf "$folder"' EXIT
stet build test/deep.stet -o "$folder/deep"
"$folder/deep"

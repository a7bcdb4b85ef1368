# The scripts here begin by reading this. It has no #! line, so it isn't run as one of them.
set -e
folder=$(mktemp -d)
trap 'rm -rf "$folder"' EXIT
program="$folder/program"

# Usage: build FILE [FLAGS]. It leaves the result in $program.
build() { stet build "$@" -o "$program"; }

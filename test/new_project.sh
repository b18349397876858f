# The scripts here source this, to see the package as a user does. It has no #! line, so it isn't
# run as a test itself.
#
# It moves to a new project that has added the package as hotel/bursts, and is removed on exit.
# $package is the package's folder, and added.txt has what `stet add` printed.

package=$PWD
project=$(mktemp -d)
trap 'rm -rf "$project"' EXIT
cd "$project"

stet new . tool empty > /dev/null
rm -f src/main.tests
stet add "$package" hotel/bursts > added.txt 2>&1 || { cat added.txt; exit 1; }

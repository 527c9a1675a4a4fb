#!/bin/sh
# Builds README.md's example in a new project, as a user would. It has to have no warnings, and
# print what README.md says.
set -e
package=$PWD
folder=$(mktemp -d)
trap 'rm -rf "$folder"' EXIT
block() { sed -n "/^\`\`\`$1\$/,/^\`\`\`\$/p" "$package/README.md" | sed '1d;$d'; }

stet new "$folder/user" tool empty
cd "$folder/user"
stet add "$package" local/netcenter
block stet > src/main.stet
block text > "$folder/expected"
rm -f src/main.tests
stet check > "$folder/check" 2>&1
if grep -i warning "$folder/check"; then exit 1; fi
stet run > "$folder/printed"
diff "$folder/expected" "$folder/printed"

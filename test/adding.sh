#!/bin/sh
# Adds the package to a new project, and releases the README's example there. A user mustn't have to
# repeat the package's proofs, as they would if bursts.stet had a `must` line, or a pub function had
# a `proved require`.
set -eu

. test/new_project.sh

readme_block() { sed -n "/^\`\`\`$1\$/,/^\`\`\`\$/p" "$package/README.md" | sed '1d;$d'; }

readme_block stet > src/main.stet
readme_block text > expected.txt

# proved.stet only covers guards. No handle or burst may end a user's program by a `panic` either.
cat added.txt
if grep 'of `panic`' added.txt; then exit 1; fi
grep -q 'has 20 unproved guards that could panic and 1 loop that may not' added.txt

stet release > released.txt 2>&1 || { cat released.txt; exit 1; }
if grep '^Proved' released.txt; then exit 1; fi
out/main | diff expected.txt -

# Callers copy the example, so it has to carry on when a guest is too slow for its limit.
readme_block stet | sed 's/54_000/1/' > src/main.stet
stet run src/main.stet > slow.txt
grep -q '^the next frame needs' slow.txt

# An id has no default, so that a user with two radios can't forget it.
readme_block stet | sed 's/, id: 1//' > src/main.stet
if stet check > forgot.txt 2>&1; then exit 1; fi
grep -q 'error: arg-count' forgot.txt

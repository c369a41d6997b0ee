#!/bin/sh
# Releases programs that use a little of the package, and one that uses all of it.
set -e
. test/users/project.sh

echo 0 | release_prints one_block "$(program one_block)"
echo 0 | release_prints one_claim "$(program one_claim)"

release_prints every_call "$(program every_call)" <<END
prices has 16 colors from 0, for 1024 bytes
a block at 0 had 18 accesses
a block at 0 grew to 300 bytes
log has 48 colors from 16, for 3072 bytes
a block at 1024 had 18 accesses
a block at 1024 grew to 300 bytes
prices has 3 pages, and the last has 2048 bytes
record 9 is at 144
the buffer had 129 accesses
log has 1024 pages, and the last has 1024 bytes
record 9 is at 7296
the buffer had 16385 accesses
END

#!/bin/sh
# Releases a program that uses the bytes of every kind of place, with all of its guards proved.
set -e
. test/users/project.sh

release_prints every_byte "$(program every_byte | strictly)" <<END
a block of 300 bytes starts with 7
page 0 has 4000 bytes of records
page 1 has 1000 bytes of records
END

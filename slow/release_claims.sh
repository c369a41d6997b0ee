#!/bin/sh
# Releases programs whose own claims rest on those of every call, and use every public spec
# function. It takes over a minute, so run it by hand, from the package's folder, after a change to
# a claim or a proof.
set -e
. test/users/project.sh

echo 0 | release_prints own_claims "$(program own_claims)"
echo 0 | release_prints every_term "$(program every_term)"

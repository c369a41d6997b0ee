#!/bin/sh
# Releases README.md's examples, as a user who pastes them into a new project would.
set -e
. test/users/project.sh

release_prints first_example "$(readme_example 1)" <<END
group   accesses  colored conflicts  plain conflicts
prices       160                  0              144
log          640                576              144
total        800                576              288
Simulated as a direct-mapped cache: one line in each set, whatever the ways.
END

release_prints second_example "$(readme_example 2)" <<END
log entry 9 is at 7296, in one of 1024 pages
END

release_prints third_example "$(readme_example 3)" <<END
128 bytes at 0, starting with 7
192 bytes at 256, starting with 7
320 bytes at 256, starting with 7
the block has more lines than its group has colors
320 bytes at 256, starting with 7
64 bytes at 256, starting with 7
END

release_prints fourth_example "$(readme_example 4)" <<END
the buffer didn't come from this arena
today's buffers start at 1024 and 9216
END

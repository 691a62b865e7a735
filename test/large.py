#!/usr/bin/env python3
# Runs the built program on a million documents, from the least memory to the default.
from runs import Run, pipes_give_the_last_output, try_collection
from samples import Uniform, mailboxes

try_collection(
    mailboxes,
    Uniform,
    1_000_000,
    Run(megabytes=32, cores=4, reads=46_600, writes=6_500),
    Run(megabytes=1, cores=4, reads=143_200, writes=64_000),
    Run(megabytes=4, cores=4, reads=46_700, writes=12_000),
    Run(megabytes=40, cores=8, reads=47_400, writes=6_900),
    Run(megabytes=256, cores=4, reads=46_600, writes=6_500),
    Run(megabytes=256, cores=8, reads=47_400, writes=6_900),
)
pipes_give_the_last_output()

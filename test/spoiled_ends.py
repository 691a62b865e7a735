#!/usr/bin/env python3
# The built program has to refuse large files whose ends are spoiled, within its memory.
from runs import try_spoiled_ends
from samples import Uniform, mailboxes

try_spoiled_ends(mailboxes, Uniform, 1_000_000, (20, 4))

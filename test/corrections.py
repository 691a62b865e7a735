#!/usr/bin/env python3
# Corrects large collections with the built program, from the least memory to the default.
from runs import try_corrections
from samples import Longest, Uniform, Varied, mailboxes, one_chain

try_corrections(mailboxes, Uniform, 1_000_000, (20, 4), (1, 4), (256, 8))
try_corrections(mailboxes, Varied, 200_000, (1, 4), (44, 8))
try_corrections(one_chain, Longest, 1000, (44, 8))

// Decodes a binary trace of storage commands, and bins their latencies by group.

pub module

# tracelat
Decodes a binary trace of storage commands against a record shape that you declare, and bins the latencies into histograms with exact bucket edges.

## The trace format
All numbers are little-endian. A trace starts with a header of 8 bytes.

| Bytes | What they hold |
|-|-|
| 0 to 3 | `CTRC` |
| 4 and 5 | The version, from 1 up |
| 6 and 7 | In version 1, the size of every record. Later versions reserve them, and they're ignored |

In version 1, the records follow back to back. From version 2 on, each has a 2-byte prefix with its length, which doesn't count the prefix.

# Notes

## Open questions
- **What are the simulator's exact bytes?** SPEC.md gives no layout, so this package defines one:
  an 8-byte header with a version, little-endian numbers, widths in whole bytes, and a 2-byte
  length prefix from version 2 on. It has never been compared with a real simulator's trace.
- **Do tick counters wrap?** SPEC.md doesn't say, so the user's own function works out each
  latency, and a record that it gives none for is reported as unreadable.

## Rules that must always hold
1. The fields that I declared decode to the same values, whether or not a newer writer appended more.
2. Decoding never reads past a record's declared length.
3. Every latency lands in exactly one bucket, whose bounds contain it.
4. Each group's bucket counts add up to the number of records decoded into it.
5. My grouping function can't alter the records that it inspects.
6. No record vanishes: each is either counted in a group or reported as unreadable.
7. A percentile's bucket holds the latency that I'd find by sorting them all.

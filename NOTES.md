# Notes

## Rules that must always hold
1. The fields that I declared decode to the same values, whether or not a newer writer appended more.
2. Decoding never reads past a record's declared length.
3. Every latency lands in exactly one bucket, whose bounds contain it.
4. Each group's bucket counts add up to the number of records decoded into it.
5. My grouping function can't alter the records that it inspects.
6. No record vanishes, whatever the limit on runs: each is counted either in one group or under one
   kind of problem, which is its own.
7. A percentile's bucket holds the latency that I'd find by sorting them all.
8. The limit on runs changes nothing in a report but how many runs are listed.
9. The memory that a chunked analysis takes doesn't grow with the number of unreadable records, once
   the limit is reached.
10. A pool's buckets and counts are those that one trace holding all its records would give at its
    precision, in whatever steps it was pooled.
11. A verdict of slower, faster or same is always the one that I'd reach by sorting the latencies
    themselves.
12. One slower percentile always makes the overall verdict slower.
13. The overall verdict doesn't depend on the order of the groups or of the percentiles.
14. The time for a summary or a comparison grows with its buckets plus its percentiles, not with
    their product.
15. Whatever the two precisions, the overall verdict is unsure only if latencies from the compared
    buckets could give two different overall verdicts.
16. My program can be released, whichever of the package's calls it makes, with no proofs or settings
    of my own.
17. The package only panics explicitly.

## Other rules
- The decoder never guesses at damage, since any bytes may be a real record, and the format gets no
  checksum, marker or record count.
- The package doesn't correct for ticks that wrap. That's up to the user's latency function.
- A record that's shorter than the shape is unreadable, and its missing fields get no defaults. To
  read an older trace, declare a shape with just the fields that it has.
- An array in a shape has at least one item, or the build stops.
- A shape's line can't give `width` or `min_width` unless it has a `load` of its own.
- A record that the trace's end cuts off is unreadable, even if all the shape's fields are there.
- Decoding carries on after an unreadable record, from where its declared length ends.
- A header is refused if it's incomplete, doesn't start with `CTRC`, has version 0, or has version 1
  and a record size of 0.
- An empty chunk doesn't end a trace. Only none does, and `next_chunk` isn't called after that.
- A `Decoder` can be pushed more before its records have been taken, but a push after `end` panics.
- Groups are listed in the order that they first appear, and one with no records isn't listed.
- The 0th percentile is the lowest bucket in use, and an empty histogram has no percentiles.
- A summary's line for more gives the kinds in the order too short, invalid value, cut off and no
  latency, and leaves out one that has no such records. There's no such line if every run is shown.
- A pool is refused if it would cover more than 2^56 records or traces, which is all that a count
  holds.
- A report that's given to a pool twice is counted twice.
- A run that's printed by itself doesn't name its trace. Only a summary of several traces does.
- A comparison has a row for each percentile that it's given, even a repeated one. Given none, it
  has only the counts.
- A comparison's change is given once only if its least and greatest are equal after rounding, and
  one that rounds up to zero is `+0.0%`.
- Two comparisons are equal if their counts, buckets and verdicts are, including the overall one,
  whatever their tolerances were.

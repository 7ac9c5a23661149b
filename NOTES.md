# Notes

## Rules that must always hold
1. The fields that I declared decode to the same values, whether or not a newer writer appended more.
2. Decoding never reads past a record's declared length.
3. Every latency lands in exactly one bucket, whose bounds contain it.
4. No record vanishes. Each is counted either in its group's buckets or under its own kind of
   problem, so a group's bucket counts add up to the number of records decoded into it.
5. My grouping function can't alter the records that it inspects.
6. A percentile's bucket holds the latency that I'd find by sorting them all.
7. The limit on runs changes nothing in a report but how many runs are listed. Once it's reached, the
   memory that a chunked analysis takes doesn't grow with the number of unreadable records.
8. A pool's buckets and counts are those that one trace holding all its records would give at its
   precision, in whatever steps it was pooled.
9. A verdict of slower, faster or same is always the one that I'd reach by sorting the latencies
   themselves.
10. The overall verdict is slower if even one percentile is, and doesn't depend on the order of the
    groups or of the percentiles. Whatever the two precisions, it's unsure only if latencies from the
    compared buckets could give two different overall verdicts.
11. The time for a summary or a comparison grows with its buckets plus its percentiles, not with
    their product.
12. My program can be released, whichever of the package's calls it makes, with no proofs or settings
    of my own.
13. The package only panics explicitly.

## Other rules
- A record that's shorter than the shape is unreadable, and its missing fields get no defaults. To
  read an older trace, declare a shape with just the fields that it has.
- A record that the trace's end cuts off is unreadable, even if all the shape's fields are there.
- An array in a shape has at least one item, or the build stops.
- A shape's line can't give `width` or `min_width` unless it has a `load` of its own.
- An empty chunk doesn't end a trace.
- A `Decoder` can be pushed more before its records have been taken. It can be ended twice, but a
  push after `end` panics.
- One trace's groups are listed in the order that they first appear.
- The 0th percentile is the lowest bucket in use, and `percentile` gives none for an empty histogram.
- A summary's line for more gives the kinds in the order too short, invalid value, cut off and no
  latency, and leaves out one that has no such records. There's no such line if every run is shown.
- A report that's given to a pool twice is counted twice.
- A run that's printed by itself doesn't name its trace.
- A comparison has a row for each percentile that it's given, even a repeated one. Given none, it
  has only the counts.
- A comparison's change is given once only if its least and greatest are equal after rounding, and
  one that rounds up to zero is `+0.0%`.
- Two comparisons are equal if their counts, buckets and verdicts are, including the overall one,
  whatever their tolerances were.

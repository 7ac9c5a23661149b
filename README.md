# tracelat
Decodes a binary trace of storage commands against a record shape that you declare, and bins the latencies into histograms with exact bucket edges.

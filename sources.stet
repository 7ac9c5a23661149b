// Claims can't name the calls of a function that was passed in, so this keeps a log of them. Only
// proofs have the log, and it takes no memory.

pub type Status = reading | finished | failed

pub type Source {
  // All the chunks so far, joined.
  pub readonly received: ProofOnly<List<u8>>,
  pub readonly status: ProofOnly<Status>,
}

pub fn Source.new() -> Source {
  claim result.received.size == 0 and result.status == :reading

  Source { received: proof_only([]), status: proof_only(:reading) }
}

// Returns just what next_chunk does. The log is only complete if nothing else calls next_chunk.
pub fn Source.next<E>(edit self, next_chunk: fn() -> List<u8>? fails E) -> List<u8>? fails E {
  claim if fails {
    @status == :failed
  } else if result is some(chunk) {
    @status == :reading and @received == old @received + chunk
  } else {
    @status == :finished and @received == old @received
  }

  // This stays if the call fails.
  @status = proof_only(:failed)
  next = next_chunk()
  @status = proof_only(if next is none { :finished } else { :reading })
  if next is some(chunk) { @received = proof_only(@received + chunk) }
  next
}

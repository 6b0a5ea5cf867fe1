part of log

proof fn joining_blocks(first: [NewBlock], second: [NewBlock], size: Int) {
  claim every at in 0..=size {
    logged_markers_at(first + second, at)
      == logged_markers_at(first, at) + logged_markers_at(second, at - logged_size(first))
  }

  if second.size > 0 { joining_blocks(first, second[..second.size - 1], size) }
}

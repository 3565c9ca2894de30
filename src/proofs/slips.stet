// A lemma for a reload that changes nothing, and so leaves each marker where it is.
part of slips

pub proof fn staying_is_no_slip(capture: Capture) {
  claim every target: Target { not may_be_slip(capture, target, capture, target) }
}

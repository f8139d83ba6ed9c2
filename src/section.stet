// The lines that are shown under one heading, in the full text or in an excerpt.
part proofs/section

import ./history { AttemptId }

pub data Section {
  owners: List<AttemptId>,  // The attempts that its heading names.
  lines: List<Size>,
  elsewhere: List<Size> = [],  // What else a lone owner may have written, in other sections.
}

pub spec fn in_order(all: [Section]) -> List<Int> {
  all.flat_map(section => section.lines.map(at => Int(at)))
}

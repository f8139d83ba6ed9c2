// The Go reader in legacy/, which this program replaces.
import ./history { Outcome }

// An attempt as the old reader sees it. Its lines are counted from 0, and the first is its marker.
pub data OldAttempt { name: List<u8>, is_retry: Bool, outcome: Outcome, lines: List<Size> }
  where not lines.is_empty()

pub port OldReader {
  read(report: [u8]) readonly -> List<OldAttempt>
}

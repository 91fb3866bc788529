// An innings as it stood at one revision.
import ./replay { Entry }
import ./setup { Setup }

pub data Revision {
  setup: Setup,
  number: Int,
  entries: List<Entry>,
  previous: List<Entry>,  // those of the revision before, or the same again for the earliest
}

// Which tests a NAME on the command line covers: the test with that name, and all that's below it.
import ./report { Name }

pub spec fn is_named_by(name: Name, wanted: Name) -> Bool {
  name == wanted or name.starts_with(wanted + "/")
}

// Returns those of the names that cover this test. Its own name and those above it are looked up,
// so that a long list of names costs no more than a short one.
pub fn covering(name: Name, names: Set<Name>) -> List<Name> {
  claim every wanted: Name {
    result.has(wanted) == (names.has(wanted) and is_named_by(name, wanted))
  }

  var found = List<Name>()
  for end in 0..name.size + 1 {
    invariant every wanted: Name {
      found.has(wanted) == (wanted.size < end and names.has(wanted) and is_named_by(name, wanted))
    }

    if (end == name.size or name[end] == '/') and names.has(name[..end]) { found.push(name[..end]) }
  }

  found
}

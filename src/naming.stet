// When two spellings are one name, for households and for buildings.
import unicode

// Two names are the same if their keys are. Turkish pairs I with ı and İ with i, and a name doesn't
// say which language it's in, so all four count as one letter.
pub fn name_key(name: Str) -> Text {
  dotted = "i\u{307}"  // This is Unicode's lower case of İ.
  key = unicode.name_key(name)
  if not key.contains("ı") and not key.contains(dotted) { return key }

  var plain = key.replace("ı", "i")
  while plain.contains(dotted) { plain = plain.replace(dotted, "i") }
  unicode.name_key(plain)  // An accent that follows may now join the i.
}

pub spec fn is_same_name(a: Str, b: Str) -> Bool { name_key(a) == name_key(b) }

pub spec fn are_different(names: [Text]) -> Bool {
  every later in 0..names.size {
    every earlier in 0..later { not is_same_name(names[earlier], names[later]) }
  }
}

// Returns the first name that's the same as an earlier one.
pub fn first_repeat(names: [Text]) -> Text? {
  claim (result is none) == are_different(names)

  var seen = Set<Text>()
  for at, name in names {
    invariant every key in seen {
      any earlier in 0..at { name_key(names[earlier]) == key }
    }

    if not seen.add(name_key(name)) { return name }
  }

  none
}

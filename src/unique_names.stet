// The handyman goes by a home's name and a check's, so two alike would send him to the wrong door
// or the wrong job.
import calls
import unicode
import ./state { Name }

// Refuses `name` for the `noun` with this id, if another has it. `saved` has each one's id and
// name.
pub fn check_is_free(noun: Str, id: Str, name: Str, saved: [(Text, Name)]) {
  wanted = unicode.name_key(name)
  if saved.any(((other, taken)) => other != id and unicode.name_key(taken) == wanted) {
    fail calls.invalid("Another {noun} has that name.", field: "name")
  }
}

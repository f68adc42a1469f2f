// Reads a folder label, to find the case that it belongs to.

import ./blur { blur }
import ./labels { Labeler, bare_label }
import ./lookalikes { Clue, Name, find_settings }
import ./originals { Originals }
import ./plan { BlurredPlan, Plan }
import ./setting { Setting }
import ./value { Value }

pub const max_bytes = 100

// This follows a comma. It can't be mistaken for a setting, since it has no equals sign.
pub const number_prefix = "case"

// There's a meaning for each blurred name that a label can have.
pub type FolderReader { plan: BlurredPlan, labeler: Frozen<Labeler>, meanings: Map<Text, Meaning> }

// The names that blur alike. If there's just one, its values can be looked up too.
type Meaning { names: List<Name> = [], originals: Originals? = none }

pub fn FolderReader.new(plan: Plan, labeler: Frozen<Labeler>) -> FolderReader {
  var meanings = Map<Text, Meaning>()
  for place, text in labeler.varying.keys() {
    edit meaning = meanings.get_or_insert(blur(text), Meaning {})
    meaning.originals = if meaning.names.is_empty() {
      Originals.of(plan.items_of(text))
    } else {
      none
    }

    meaning.names.push(Name { text, place })
  }

  FolderReader { plan: plan.blurred(labeler.varying), labeler, meanings }
}

// What a label says about which case it belongs to.
pub type Address = number(Int) | settings(List<Setting>)

// Returns the only case that could have this label, though the sweep may not have that case.
pub fn FolderReader.address_of(self, label: Str) -> Address? {
  if label.size > max_bytes { return none }
  if number_in(label) is some(number) { return :number(number) }
  :settings(try find_settings(@plan, try @clues(label), @labeler.fixed))
}

pub fn number_in(label: Str) -> Int? {
  (try (try label.cut_last(',').1).strip_prefix(number_prefix)).to_int()
}

fn FolderReader.clues(self, label: Str) -> List<Clue>? {
  from self

  var clues = List<Clue>()
  if label == bare_label { return clues }

  for part in label.split(',') {
    (name, word) = part.cut('=')
    meaning = try @meanings.get(name)
    blurred = Value.of_word(try word)
    clues.push(Clue { names: meaning.names, blurred, originals: meaning.originals })
  }

  clues
}

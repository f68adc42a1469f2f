// Reads a folder label, to find the case that it belongs to.

import ./blur { blur }
import ./labels { Labeler, bare_label }
import ./lookalikes { Clue, find_settings }
import ./originals { Originals }
import ./plan { BlurredPlan, Plan }
import ./setting { Setting }
import ./value { Value }

pub const max_bytes = 100

// This follows a comma. It can't be mistaken for a setting, since it has no equals sign.
pub const number_prefix = "case"

pub type FolderReader {
  plan: BlurredPlan,
  labeler: Frozen<Labeler>,
  names_by_blurred: Map<Text, List<Text>>,
  originals: Map<Text, Originals>,
}

pub fn FolderReader.new(plan: Plan, labeler: Frozen<Labeler>) -> FolderReader {
  var names_by_blurred = Map<Text, List<Text>>()
  for name in labeler.varying { names_by_blurred.get_or_insert(blur(name), []).push(name) }

  FolderReader {
    plan: plan.blurred(labeler.varying),
    labeler,
    names_by_blurred,
    originals: Map.of(labeler.varying.keys(), name => (name, Originals.of(plan.items_of(name)))),
  }
}

// What a label says about which case it belongs to.
pub type Address = number(Int) | settings(List<Setting>)

// Returns the only case that could have this label, though the sweep may not have that case. The
// plan is searched only if one of the label's parts could stand for several settings.
pub fn FolderReader.address_of(self, label: Str) -> Address? {
  if label.size > max_bytes { return none }
  if number_in(label) is some(number) { return :number(number) }

  clues = try @clues(label)
  sure = clues.filter_map(clue => @only_setting(clue))
  if sure.size < clues.size {
    return :settings(try find_settings(@plan, clues, @labeler.fixed, sure + @labeler.fixed))
  }

  if @are_in_order(sure) { :settings(sure + @labeler.fixed) } else { none }
}

fn FolderReader.only_setting(self, clue: Clue) -> Setting? {
  [name] = clue.names else return none
  Setting { name, value: try (try @originals.get(name)).only(clue.blurred) }
}

// Whether a label would list these settings in this order, and so has none of them twice.
fn FolderReader.are_in_order(self, settings: [Setting]) -> Bool {
  var positions = settings.filter_map(setting => @labeler.varying.position(setting.name))
  positions.dedup()
  positions.size == settings.size and positions.is_sorted()
}

pub fn number_in(label: Str) -> Int? {
  (try (try label.cut_last(',').1).strip_prefix(number_prefix)).to_int()
}

fn FolderReader.clues(self, label: Str) -> List<Clue>? {
  var clues = List<Clue>()
  if label == bare_label { return clues }

  for part in label.split(',') {
    (name, blurred) = part.cut('=')
    clues.push(Clue { names: try @names_by_blurred.get(name), blurred: Value.of_word(try blurred) })
  }

  clues
}

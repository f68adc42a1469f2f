// Labels that can name a folder, such as "size=2,mode=a". That form can be too long, and several
// cases can have the same one. So a case gets it only if it leads back to that case, and otherwise
// its label ends in a digest of its settings and its number.

part folder_lemmas

import codec
import xxh
import ./blur { blur, blur_value, is_safe }
import ./labels { Labeler, bare_label, spelled }
import ./originals { Originals }
import ./plan { Clue, Plan }
import ./setting { Setting, are_same, have_same_settings }
import ./value { Value }

const max_bytes = 100

// This follows a comma. It can't be mistaken for a setting, since it has no equals sign.
const number_prefix = "case"

pub type FolderLabeler {
  plan: Frozen<Plan>,
  blurred: Plan,
  varying: Set<Text>,
  names_by_look: Map<Text, List<Text>>,
  originals: Map<Text, Originals>,
  fixed: List<Setting>,
  fixed_looks: List<Setting>,
}

pub fn FolderLabeler.new(plan: Frozen<Plan>, labeler: Labeler) -> FolderLabeler {
  var names_by_look = Map<Text, List<Text>>()
  for name in labeler.varying { names_by_look.get_or_insert(blur(name), []).push(name) }

  FolderLabeler {
    plan,
    blurred: plan.blurred(),
    varying: labeler.varying,
    names_by_look,
    originals: Map.of(labeler.varying.keys(), name => (name, Originals.of(plan.items_of(name)))),
    fixed: labeler.fixed,
    fixed_looks: labeler.fixed.map(fixed => Setting { ..fixed, value: blur_value(fixed.value) }),
  }
}

pub fn FolderLabeler.label(self, number: Int, settings: [Setting]) -> Text {
  claim @leads_to(result, number, settings)
  claim is_folder_name(result)

  plain = @plain_label(settings)
  if @address_of(plain) is some(:settings(owner)) and have_same_settings(owner, settings) {
    return plain
  }

  numbered(plain, number, settings)
}

fn numbered(plain: Str, number: Int, settings: [Setting]) -> Text {
  claim number_in(result) == number
  claim 1 <= result.size <= max_bytes
  claim if is_safe(plain) { is_safe(result) }

  ending = ",{digest(settings)},{number_prefix}{number}"
  start = plain.first_bytes(max_bytes - ending.size)
  proof utf8_chars_cut(plain, start.size)
  proof ascii_is_safe(ending)
  "{start}{ending}"
}

// An edit can give a number to another case, so this stands for all of a case's settings, shown or
// not. Folders are named by it, so it has to stay the same from one release to the next.
fn digest(settings: [Setting]) -> Text {
  claim result.size == 16 and every byte in result { byte is '0'..='9' | 'a'..='f' }

  codec.hex(xxh.xxh64(settings.map(spelled).sorted().join(" ")).be_bytes())
}

fn FolderLabeler.plain_label(self, settings: [Setting]) -> Text {
  claim result.size >= 1 and is_safe(result)

  var parts = settings.filter_map(setting => (try @varying.position(setting.name), shown(setting)))
  parts.sort_by(((position, _)) => position)
  texts = parts.map(((_, text)) => text)
  proof ascii_is_safe(bare_label)
  proof join_is_safe(texts)
  if texts.is_empty() { bare_label } else { texts.join(",") }
}

fn shown(setting: Setting) -> Text {
  claim result.size >= 1 and is_safe(result)

  "{blur(setting.name)}={blur("{setting.value}")}"
}

// What a label says about which case it belongs to.
pub type Address = number(Int) | settings(List<Setting>)

// Returns the only case that could have this label, though the sweep may not have that case. The
// plan is searched only if one of the label's parts could stand for several settings.
pub fn FolderLabeler.address_of(self, label: Str) -> Address? {
  if label.size > max_bytes { return none }
  if number_in(label) is some(number) { return :number(number) }

  clues = try @clues(label)
  sure = clues.filter_map(clue => @only_setting(clue))
  if sure.size < clues.size {
    return :settings(try @plan.first_like(@blurred, clues, @fixed_looks, sure + @fixed))
  }

  if @are_in_order(sure) { :settings(sure + @fixed) } else { none }
}

fn FolderLabeler.only_setting(self, clue: Clue) -> Setting? {
  [name] = clue.names else return none
  Setting { name, value: try (try @originals.get(name)).only(clue.look) }
}

// Whether a label would list these settings in this order, and so has none of them twice.
fn FolderLabeler.are_in_order(self, settings: [Setting]) -> Bool {
  var positions = settings.filter_map(setting => @varying.position(setting.name))
  positions.dedup()
  positions.size == settings.size and positions.is_sorted()
}

fn number_in(label: Str) -> Int? {
  (try (try label.cut_last(',').1).strip_prefix(number_prefix)).to_int()
}

fn FolderLabeler.clues(self, label: Str) -> List<Clue>? {
  var clues = List<Clue>()
  if label == bare_label { return clues }

  for part in label.split(',') {
    (name, look) = part.cut('=')
    clues.push(Clue { names: try @names_by_look.get(name), look: Value.of_word(try look) })
  }

  clues
}

pub spec fn is_folder_name(label: [u8]) -> Bool { 1 <= label.size <= 100 and is_safe(label) }

// The label is read as this case's address, and so as no other's.
pub spec fn FolderLabeler.leads_to(self, label: Text, number: Int, settings: [Setting]) -> Bool {
  match @address_of(label) {
    some(:number(found)) => found == number
    some(:settings(found)) => are_same(found, settings)
    none => false
  }
}

// Writes labels that can name a folder, such as "size=2,mode=a". That form can be too long, and
// several cases can have the same one. So a case gets it only if it leads back to that case, and
// otherwise its label ends in a digest of its settings and its number.

part folder_lemmas

import codec
import xxh
import ./blur { blur, is_safe }
import ./folder_reader { FolderReader, max_bytes, number_in, number_prefix }
import ./labels { Labeler, bare_label, spelled }
import ./plan { Plan }
import ./setting { Setting, are_same, have_same_settings }

// It reads each label back as it makes it.
pub type FolderLabeler { labeler: Frozen<Labeler>, pub readonly reader: FolderReader }

pub fn FolderLabeler.new(plan: Plan, labeler: Frozen<Labeler>) -> FolderLabeler {
  FolderLabeler { labeler, reader: FolderReader.new(plan, labeler) }
}

pub fn FolderLabeler.label(self, number: Int, settings: [Setting]) -> Text {
  claim @leads_to(result, number, settings)
  claim is_folder_name(result)

  plain = @plain_label(settings)
  if @reader.address_of(plain) is some(:settings(owner)) and have_same_settings(owner, settings) {
    return plain
  }

  numbered(plain, number, settings)
}

fn numbered(plain: Str, number: Int, settings: [Setting]) -> Text {
  claim number_in(result) == number
  claim 1 <= result.size <= max_bytes
  claim if is_safe(plain) { is_safe(result) }

  ending = ",{digest(settings)},{number_prefix}{number}"
  start = plain.first_bytes(max_bytes - ending.size)
  proof utf8_chars_cut(plain, start.size)
  proof ascii_is_safe(ending)
  "{start}{ending}"
}

// An edit can give a number to another case, so this stands for all of a case's settings, shown or
// not. Folders are named by it, so it has to stay the same from one release to the next.
fn digest(settings: [Setting]) -> Text {
  claim result.size == 16 and every byte in result { byte is '0'..='9' | 'a'..='f' }

  codec.hex(xxh.xxh64(settings.map(spelled).sorted().join(" ")).be_bytes())
}

fn FolderLabeler.plain_label(self, settings: [Setting]) -> Text {
  claim result.size >= 1 and is_safe(result)

  parts = @labeler.parts(settings, blurred_part)
  proof ascii_is_safe(bare_label)
  proof join_is_safe(parts)
  if parts.is_empty() { bare_label } else { parts.join(",") }
}

fn blurred_part(setting: Setting) -> Text {
  claim result.size >= 1 and is_safe(result)

  "{blur(setting.name)}={blur("{setting.value}")}"
}

pub spec fn is_folder_name(label: [u8]) -> Bool { 1 <= label.size <= 100 and is_safe(label) }

// The label is read as this case's address, and so as no other's.
pub spec fn FolderLabeler.leads_to(self, label: Text, number: Int, settings: [Setting]) -> Bool {
  match @reader.address_of(label) {
    some(:number(found)) => found == number
    some(:settings(found)) => are_same(found, settings)
    none => false
  }
}

// A copy of the save that outlasts a killed browser.
//
// Tabs share the save through local storage, which reaches the disk up to a minute late. A file
// gets there at once. Each copy has a stamp, which is also noted in local storage, so a copy whose
// stamp is later than the note has changes that the save has lost.
import browser
import json { Json }

import ./family { Family }

const file_key = "backup"
const note_key = "backup.stamp"

data Backup { stamp: Int, family: Family }
Backup is Json { is_saved = true }

fn noted_stamp() -> Int { Storage.get(:local, note_key)?.to_int() else 0 }

// Returns whether the copy is on the disk. `is_saved` says whether local storage has this family.
pub fn keep(family: Family, is_saved: Bool) -> Bool {
  // Stamps go on rising even if the note has been lost, or the clock has been set back.
  stamp = max(Clock.now().ms(), noted_stamp() + 1)

  // If there's no room for the note, the next page just takes the copy.
  if is_saved { _ = Storage.set(:local, note_key, "{stamp}") }
  await Storage.set_file(file_key, File([json.encode(Backup { stamp, family })], file_key))
}

// The family as it last stood, if the save has fallen behind.
pub fn lost_family() -> Family? {
  :found(file) = await Storage.get_file(file_key) else return none
  backup = try json.try_decode<Backup>(try await Files.read_text(file))
  if backup.stamp > noted_stamp() { backup.family } else { none }
}

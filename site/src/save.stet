// Keeps the family in a save that tabs share, and in a backup that outlasts a killed browser.
//
// The save is in local storage, which reaches the disk up to a minute late. The backup is a file,
// which gets there at once. Each backup has a stamp, which is also noted in local storage, so one
// whose stamp is later than the note has changes that the save has lost.
//
// That's also why a forgotten family can't come back:
// - Forgetting is a change like any other, so `back_up` writes the new family over the old backup.
// - If a kill then undoes the save, it undoes the note too, so `recover` puts the new family back.
// - The page shows nothing until `is_open`, so the old one is never seen or played in between.
// - Only the functions here write to storage. app.stet claims that of the whole page, since Stet
//   takes such a claim only in the page's main file.
import browser
import json { Json }
import storage

import ./answer { Answer, Milliseconds }
import ./burrow { Generation }
import ./family { Family, Question }
import ./game
import ./pair { Kind }

const file_key = "backup"
const note_key = "backup.stamp"

data Backup { stamp: Int, family: Family }
Backup is Json { is_saved = true }

var first_family = new_family()

// If another tab plays on, the pair that's up here may belong to a generation that has passed.
live slot =
  storage.slot("family", @first_family, shows_notice: false, on.outside_change: game.rest())

pub live badgers = @slot.value

// Until its backup has been read, the save may lack answers, or be of a family that was forgotten.
pub var is_open = false

var backed_up = @badgers
var is_backup_kept = true

// The prompt tells of this, since Stet's own notice would float over the casts and the answers.
pub live has_failed = @slot.has_failed or not @is_backup_kept

fn new_family() -> Family { Family(u32(Random.below(1 << 32))) }

// These four go through Family's methods, which are proved to keep every answer.
pub fn deal() -> Question? { @slot.change(it => it.deal()) }

pub fn record(asked: Question, said: Kind, ms: Milliseconds) -> Answer? {
  @slot.change(it => it.record(asked, said, ms))
}

pub fn start_visit(generation: Generation) -> Bool { @slot.change(it => it.go_back(generation)) }

pub fn leave() { @slot.change(it => it.leave()) }

// This is called only once the player has agreed, which app.stet also claims.
pub fn forget_answers() { @slot.set(new_family()) }

task open {
  await recover()
  @is_open = true
}

// Puts the backup back if the save has fallen behind it.
fn recover() {
  if await read_backup() is some(backup) and backup.stamp > noted_stamp() {
    @slot.set(backup.family)
  }
}

fn read_backup() -> Backup? {
  :found(file) = await Storage.get_file(file_key) else return none
  json.try_decode<Backup>(try await Files.read_text(file))
}

// This follows the save itself, so it misses no change, whatever made it.
task back_up {
  restart on @badgers

  if @badgers == @backed_up { return }
  @backed_up = @badgers
  @is_backup_kept = await write_backup(@badgers, not @slot.has_failed)
}

// Returns whether the copy is on the disk. `is_saved` says whether local storage has this family.
fn write_backup(family: Family, is_saved: Bool) -> Bool {
  // Stamps go on rising even if the note has been lost, or the clock has been set back.
  stamp = max(Clock.now().ms(), noted_stamp() + 1)

  // If there's no room for the note, the next page just takes the copy.
  if is_saved { _ = Storage.set(:local, note_key, "{stamp}") }
  await Storage.set_file(file_key, File([json.encode(Backup { stamp, family })], file_key))
}

fn noted_stamp() -> Int { Storage.get(:local, note_key)?.to_int() else 0 }

// Saves a year, with all the rules for replacing a file. A year may be dealt again, but a slip on
// the command line mustn't destroy another year's or building's tallies, the earlier years that
// were carried into this one, an amended chart, or the building file.
import io
import json
import ./almanac { Year }
import ./building { Label }
import ./ledger { Ledger }
import ./messages { Failure }
import ./naming { is_same_name }
import ./planning { Original }

// `own` is the building's name, which only an older file's ledger can be without.
pub fn save(path: Path, saved: Ledger, own: Label, original: Original?) {
  proved require saved.building == own
  claim never uses files except [io.update, io.is_same_file]
  claim io.update.calls.size <= 1

  io.update(path, existing => {
    claim if succeeds { json.spells(result, saved) }
    claim if succeeds and existing is some(bytes) and not bytes.is_empty() {
      json.decode_strict<Ledger>(bytes) returns replaced and may_replace(replaced, saved, own)
    }

    if existing is some(bytes) and not bytes.is_empty() {
      check_replaceable(bytes, saved, own)
      if original is some(read) { check_unchanged(path, bytes, read) }
    }

    saved.to_text().into_bytes()
  }) catch failure {
    message: LogLine = match failure {
      Refusal(refusal) => "won't replace {path}, which {refusal}"
      io.Error(e) => "the tallies weren't saved: {e}"
    }

    fail Failure { message }
  }
}

spec fn may_replace(replaced: Ledger, saved: Ledger, own: Label) -> Bool {
  replaced.year == saved.year
    and (replaced.building is not some(owner) or is_same_name(owner, own))
    and (saved.is_carried or not replaced.is_carried)
    and (saved.is_amended() or not replaced.is_amended())
}

type Refusal =
  | not_tallies_of(Year)
  | other_building(owner: Label, own: Label)
  | amended
  | carried(is_amending: Bool)
  | changed_meanwhile

// Each of these follows "won't replace FILE, which".
Refusal is Shown {
  fn text(self) -> LogLine {
    match self {
      :not_tallies_of(year) => "isn't the tallies of {year}"
      :other_building(owner, own) => "was saved for {owner}: save {own} to another file"
      :amended => "has been amended: give --amend, or remove the file to start afresh"
      :carried(is_amending) => {
        remedy: LogLine = if is_amending { "amend that file" } else { "give --carry" }
        "was dealt with --carry: {remedy}, or remove the file to start afresh"
      }
      :changed_meanwhile => "changed meanwhile: amend it again"
    }
  }
}

fn check_replaceable(existing: [u8], saved: Ledger, own: Label) {
  replaced = ledger.read(existing, saved.year) catch _ { fail Refusal.not_tallies_of(saved.year) }
  if replaced.other_building(own) is some(owner) { fail Refusal.other_building(owner, own) }
  if replaced.is_amended() and not saved.is_amended() { fail Refusal.amended }
  if replaced.is_carried and not saved.is_carried { fail Refusal.carried(saved.is_amended()) }
}

// Another run may have put a newer chart on the door since this one read the file.
fn check_unchanged(path: Path, existing: [u8], original: Original) {
  if existing != original.source and io.is_same_file(path, original.file.path()) {
    fail Refusal.changed_meanwhile
  }
}

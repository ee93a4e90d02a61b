// The file that records every ring. Each save replaces it whole, so that a crash leaves either the
// old record or the new one. Any run may load it, but only a Ledger saves it, during its turn.
import io
import json { Json }
import ./office { BadFile }
import ./overlaps { are_apart, is_consistent }
import ./ring { Ring }

const path: Path = "records/rings.json"

data Saved { rings: List<Ring> }

Saved is Json { is_saved = true }

// Whether these contents are a record of just these rings.
pub spec fn spells(contents: [u8], rings: List<Ring>) -> Bool {
  json.spells(contents, Saved { rings })
}

// A command that only looks calls this directly, since it needn't wait for a turn.
pub fn load() -> List<Ring> {
  claim if succeeds { are_apart(result) }

  // A record that can't be read is never taken for an empty one.
  claim if succeeds { io.read never failed }

  // Any other folder has no rings either, so that's believed only beside the office's files.
  claim if succeeds and result.is_empty() { office.load returned _ }

  rings: List<Ring> = if exists() { parse(read_bytes()) } else { [] }
  if rings.is_empty() { _ = office.load() }
  rings
}

// A link exists even if its target is away, so that fails here or when the record is read.
fn exists() -> Bool {
  io.exists("records") and io.Folder.open_to_read("records").exists("rings.json")
}

pub fn read_bytes() -> List<u8> { io.read(path) }

fn parse(contents: [u8]) -> List<Ring> {
  var saved = json.decode_saved<Saved>(contents) catch e {
    fail BadFile { name: "{path}", problem: "{e}" }
  }

  for edit each in saved.rings { each.drop_outdated_consents() }
  if not is_consistent(saved.rings) {
    fail BadFile { name: "{path}", problem: "its rings overlap or are out of order" }
  }

  take saved.rings
}

// Returns what the file now holds.
pub fn save(rings: [Ring]) -> Text {
  claim before io.save(_, _, _) { is_consistent(rings) }
  claim before io.save(_, contents, durable) {
    are_apart(rings) and durable and spells(contents, copy rings)
  }

  claim if succeeds { io.save returned _ and spells(result, copy rings) }

  if not is_consistent(rings) {
    panic("only free households and homes are put in a new ring")
  }

  encoded = json.encode(Saved { rings: copy rings })
  io.save(path, encoded)
  encoded
}

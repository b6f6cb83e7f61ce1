// Keeps a tournament in one JSON file, which is replaced whole at each change.
import file_details
import io
import json
import ./damage
import ./tournament { Tournament }

pub data Damaged { reason: Text }

// Another desk or an editor has changed the file, which now holds `found`.
pub data Overtaken { found: Tournament }

// A file that isn't there yet holds an empty tournament.
pub fn load(path: Path) -> Tournament {
  found = decode(io.read(path) catch io.Error { reason: :missing, .. } { return Tournament.new() })
  make_durable(path)
  found
}

// When this returns, `after` will survive a power cut. It only replaces `before`, so that two desks
// on one file can't erase each other's results.
pub fn save(path: Path, before: Tournament, after: Tournament) {
  // A change is never refused for a file that holds just what it would have saved.
  claim never (fails Overtaken { found: after })

  replace_file(path, before, after) catch e {
    match e {
      Overtaken(other) => {
        make_durable(path)
        if other.found == after { return }
      }
      // The last sync comes after the new file is in place, so the change may have been made.
      io.Error(_) => if holds(path, after) { return }
      Damaged(_) => {}
    }

    fail e
  }
}

fn replace_file(path: Path, before: Tournament, after: Tournament) {
  io.update(path, wait: 2s, f: contents => {
    if contents is some(saved) {
      found = decode(saved)
      if found != before { fail Overtaken { found } }
    }

    encode(after)
  })
}

fn holds(path: Path, tournament: Tournament) -> Bool {
  (load(path) catch _ { return false }) == tournament
}

// Whoever wrote the file may have stopped before it reached the disk. The desk is about to show
// what it holds, so a power cut mustn't take that back.
fn make_durable(path: Path) {
  io.sync(path)
  io.sync_parent(file_details.resolve_link(path))
}

// Fails if the file is already there.
pub fn create(path: Path, tournament: Tournament) { io.save_new(path, encode(tournament)) }

fn encode(tournament: Tournament) -> List<u8> {
  concat([json.pretty(json.encode(tournament)), "\n"])
}

fn decode(contents: [u8]) -> Tournament {
  tournament = json.decode_saved<Tournament>(contents) catch e { fail Damaged { reason: "{e}" } }
  if damage.find(tournament) is some(reason) { fail Damaged { reason } }
  tournament
}

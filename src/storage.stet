// Keeps a tournament in one JSON file, which is replaced whole at each change.
import io
import json
import ./tournament { Tournament }

pub data Damaged { reason: Text }

// Another desk or an editor has changed the file, which now holds `found`.
pub data Overtaken { found: Tournament }

// A file that isn't there yet holds an empty tournament.
pub fn load(path: Path) -> Tournament {
  decode(io.read(path) catch io.Error { reason: :missing, .. } { return Tournament.new() })
}

// When this returns, `after` will survive a power cut. It only replaces `before`, so that two desks
// on one file can't erase each other's results.
pub fn save(path: Path, before: Tournament, after: Tournament) {
  io.update(path, wait: 2s, f: contents => {
    if contents is some(saved) {
      found = decode(saved)
      if found != before { fail Overtaken { found } }
    }

    encode(after)
  })
}

// Fails if the file is already there.
pub fn create(path: Path, tournament: Tournament) { io.save_new(path, encode(tournament)) }

fn encode(tournament: Tournament) -> List<u8> {
  concat([json.pretty(json.encode(tournament)), "\n"])
}

fn decode(contents: [u8]) -> Tournament {
  tournament = json.decode_saved<Tournament>(contents) catch e { fail Damaged { reason: "{e}" } }
  if tournament.damage() is some(reason) { fail Damaged { reason } }
  tournament
}

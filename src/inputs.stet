// Reads the tables that the command line names, and gathers the requests that a plan is for.
import io
import ./catalog { Patch, RequestLog, Tile }
import ./options { Goal, Options }
import ./report { Extras }

// Input that can't be used, which is found before anything is changed.
pub data BadInput { message: Text }

fn read_table<T: Owned, E: Shown>(path: Path, parse: fn(Str) -> T fails E) -> T {
  text = io.read_text(path) catch e { fail BadInput { message: e.unquoted() } }
  parse(text) catch e { fail BadInput { message: "{path}: {e}" } }
}

pub fn read_tiles(options: Options) -> List<Tile> {
  read_table(options.tiles.path(), text => catalog.read_tiles(text))
}

fn read_log(goal: Goal, tiles: [Tile]) -> RequestLog {
  claim before io.read_text(path, _) { goal.patches is some(log) and path == log.path() }

  file = goal.patches else return RequestLog {}
  widest = goal.widest else 180.0
  read_table(file.path(), text => catalog.read_log(text, tiles, widest))
}

fn assume_requests(goal: Goal, tiles: [Tile], logged: [Patch]) -> List<Patch> uses nothing {
  radius = goal.neighbors else return []
  catalog.assume_requests(tiles, radius, logged) catch e {
    fail BadInput { message: "--neighbors: {e}" }
  }
}

fn read_trial(goal: Goal, tiles: [Tile]) -> List<Patch>? {
  file = try goal.trial
  read_table(file.path(), text => catalog.read_trial(text, tiles))
}

// Returns the patches of the score, and apart from them what's only reported on.
pub fn read_requests(goal: Goal, tiles: [Tile]) -> (List<Patch>, Extras) {
  // Nothing of the trial log is in the score.
  claim if succeeds {
    any read_log(_, _) returned log {
      any assume_requests(_, _, _) returned guessed { result.0 == log.patches + guessed }
    }
  }

  RequestLog { patches: logged, too_wide, left_out } = take read_log(goal, tiles)
  assumed = assume_requests(goal, tiles, logged)
  extras = Extras {
    too_wide,
    left_out: goal.widest.map(_ => left_out),
    shows_logged: goal.neighbors is not none,
    trial: read_trial(goal, tiles),
  }

  (logged + assumed, extras)
}

pub spec fn is_score_of_run(patches: [Patch]) -> Bool {
  any read_requests(_, _) returned requests { patches == requests.0 }
}

// Another program changes a tile, its copy or its link during a move.
import file_details
import io
import system
import server/scenarios { read_file, remove_file, write_file }
import ./machine {
  bytes_on, disk_of, has_drafted_link, names_on, on_machine, overwrite_old_copy, replace_file,
  through_link,
}
import ./pauses { at_each_operation, disturb_a_move }
import ./surveys { apply_all, apply_one_move, small }

test "a file that appears at the tile's new name is never replaced or removed" with scenarios {
  disturb_a_move(
    () => {
      if read_file("b/r/w1") is not none { return false }
      write_file("b/r/w1", "mine")
      true
    },
    was_written => {
      _ = small.run(apply_all)
      small.expect_whole_tiles()
      if was_written { expect read_file("b/r/w1") == "mine" }
    },
  )
}

test "a tile that's edited during its move keeps the edit" with scenarios {
  disturb_a_move(
    () => on_machine(() => {
      io.open_to_write("sky/r/w1", create: false).add("!")
      true
    }),
    was_edited => {
      edited = "{small.contents_of("r/w1")}!"
      if was_edited {
        expect read_file("a/r/w1") == edited or read_file("b/r/w1") == edited
      }

      expect through_link("r/w1") is some(text) and text.starts_with(small.contents_of("r/w1"))
    },
  )
}

test "a file that's saved in place of the link during a copy is kept" with scenarios {
  disturb_a_move(
    () => {
      if has_drafted_link() { return false }
      replace_file("sky/r/w1", "mine")
      true
    },
    was_saved => {
      _ = small.run(apply_all)
      if was_saved { expect read_file("sky/r/w1") == "mine" }
    },
  )
}

// Counts the file operations of a move before which `meddle` goes unnoticed, so that the old copy
// is still removed. Those between the program's last look and the removal always are.
fn count_losses(meddle: concurrent fn()) -> Int {
  var losses = 0
  disturb_a_move(
    () => {
      had_both = read_file("a/r/w1") is not none and read_file("b/r/w1") is not none
      if had_both { meddle() }
      had_both
    },
    has_meddled => {
      if has_meddled and read_file("a/r/w1") is none { losses += 1 }
    },
  )

  losses
}

test "an old copy that's replaced during the comparison is kept" with scenarios {
  // The removal takes two operations: it opens the folder, and unlinks the name.
  expect count_losses(() => replace_file("a/r/w1", "new text!!")) == 2
}

test "an old copy is kept if the new one is removed during the comparison" with scenarios {
  // The last look at the old copy comes after the one at the new copy.
  expect count_losses(() => remove_file("b/r/w1")) == 3
}

test "an old copy that's overwritten during the comparison is kept" with scenarios {
  expect count_losses(overwrite_old_copy) == 2
}

test "the link isn't pointed at a copy that was overwritten as it was read" with scenarios {
  disturb_a_move(
    () => {
      if bytes_on("b") > 0 { return false }
      overwrite_old_copy()
      true
    },
    was_overwritten => {
      if was_overwritten { expect through_link("r/w1") == "new text!!" }
    },
  )
}

test "a version that's renamed over a tile during its copy stays the public one" with scenarios {
  disturb_a_move(
    () => {
      if read_file("b/r/.skyspread-draft") != "" { return false }
      replace_file("a/r/w1", "version two")
      true
    },
    was_replaced => {
      if was_replaced {
        expect through_link("r/w1") == "version two" and names_on("b") == ""
        expect small.run(apply_all).exit_code == 0 and through_link("r/w1") == "version two"
      }
    },
  )
}

type TileChange = replaced | overwritten | restored | extended | made_private | given_away | removed

fn change_old_copy(change: TileChange) {
  match change {
    :replaced => replace_file("a/r/w1", "new text!!")
    :overwritten => overwrite_old_copy()
    :restored => {
      // As with cp -p, the size and the time are what they were.
      was = on_machine(() => file_details.metadata("a/r/w1", false)) else panic("it's there")
      overwrite_old_copy()
      on_machine(() => file_details.set_times("a/r/w1", was.modified, was.accessed))
    }
    :extended => on_machine(() => io.open_to_write("a/r/w1", create: false).add("!"))
    :made_private => on_machine(() => file_details.chmod("a/r/w1", 0o600))
    :given_away => on_machine(() => file_details.chown("a/r/w1", none, 77))
    :removed => remove_file("a/r/w1")
  }
}

// The tile's text, mode and group, as a reader finds them.
fn as_published() -> (Text?, Int?, Int?) {
  details = on_machine(() => file_details.metadata(system.any_path("sky/r/w1"), true))
  (through_link("r/w1"), details?.mode, details?.group)
}

test "a move undoes no change that readers have seen" with scenarios {
  change = each(TileChange.all)
  at_each_operation(
    scene => small.after_link(scene),
    small.arguments(apply_one_move),
    () => {
      if has_drafted_link() or disk_of("r/w1") != "a" { return none }
      change_old_copy(change)
      some(as_published())
    },
    (_, paused) => {
      some(some(seen)) = paused else return
      expect as_published() == seen
      _ = small.run(apply_all)
      expect as_published() == seen
    },
  )
}

// Which folders can be a tree's disks, and what happens while one is offline.
import file_details
import io
import system
import server/scenarios { CommandResult, run_command, write_file }
import ./interruptions { with_half_a_swap }
import ./machine { on_machine }
import ./surveys { apply_all, only_recover, plan_all, small, small_report }

test "a disk belongs to one tree of links" with scenarios {
  small.before_link(() => {
    expect small.run("link").exit_code == 0
    on_machine(() => io.make_folders("other"))
    command = each("link", "check", plan_all, apply_all)
    expect run_command("{command} --tiles tiles.csv --links other --disk a --limit 1").stderr
      == "skyspread: the disk /here/a belongs to another tree of links, /here/sky\n"
  })
}

test "folders that overlap are refused" with scenarios {
  small.before_link(() => {
    (links, disk) = each(("sky", "./a"), ("sky", "a/r"), ("a/sky", "b"), (".", "b"))
    result = run_command(
      "link --tiles tiles.csv --links {links} --disk a --limit 1 --disk {disk} --limit 1"
    )
    expect result.exit_code == 1 and result.stderr.contains("have to be separate folders")
  })
}

test "a disk can't be listed twice, with another in between" with scenarios {
  small.after_link(() => {
    result = small.run("check --disk {each("b/", "b/.skyspread")} --limit 1")
    expect result.exit_code == 1 and result.stderr.contains("have to be separate folders")
  })
}

test "a tree over part of another's disk doesn't move that one's tiles" with scenarios {
  small.after_link(() => {
    write_file("part.csv", "name,ra,dec\nw1,359.5,0\ne1,0.5,0\n")
    on_machine(() => io.make_folders("c"))
    for command in ["link", apply_all] {
      _ = run_command(
        "{command} --tiles part.csv --links other --disk a/r --limit 99 --disk c --limit 99"
      )
    }

    small.expect_whole_tiles()
  })
}

test "two trees can have two disks just if neither is inside the other" with scenarios {
  small.before_link(() => {
    folders: List<Text> = ["d", "d/x", "d/x/y", "d/xy", "b"]
    (first, second) = (each(folders), each(folders))
    write_file("none.csv", "name,ra,dec\n")
    on_machine(() => {
      for folder in folders { io.make_folders(system.any_path(folder)) }
      file_details.make_symlink(system.any_path("/here/{second}"), "alias")
    })

    link_disk = "link --tiles none.csv --limit 1 --disk"
    expect run_command("{link_disk} {first} --links sky").exit_code == 0
    result = run_command("{link_disk} {each(second, "alias")} --links other")
    if "{first}/".starts_with("{second}/") or "{second}/".starts_with("{first}/") {
      expect result.exit_code == 1 and result.stderr.contains("/here/{first}")
      expect first == second or not on_machine(() => io.exists("alias/.skyspread"))
    } else {
      expect result.exit_code == 0
    }
  })
}

test "a tree that has been moved gets its disks back" with scenarios {
  small.after_link(() => {
    on_machine(() => {
      io.rename("sky", "moved")
      io.remove("a/.skyspread/owner")
      io.remove("b/.skyspread/owner")
    })

    expect run_command(small.arguments("link").replace("sky", "moved")).exit_code == 0
    expect run_command(small.arguments(apply_all).replace("sky", "moved")).stdout == small_report
  })
}

test "apply won't fill the empty mount point of a disk that's offline" with scenarios {
  small.after_link(() => {
    on_machine(() => io.remove_tree("b/.skyspread"))
    expect small.run(apply_all) == CommandResult {
      exit_code: 1,
      stderr: "skyspread: is /here/b mounted? If it's a new disk, run the link command first\n",
    }
  })
}

// Leaves an empty mount point in place of a disk, for the length of the scene.
fn with_disk_offline(disk: Str, scene: fn()) {
  on_machine(() => {
    io.rename(system.any_path(disk), "offline")
    io.make_folders(system.any_path(disk))
  })

  scene()
  on_machine(() => {
    io.remove_tree(system.any_path(disk))
    io.rename("offline", system.any_path(disk))
  })
}

test "link doesn't let a swap be finished into the mount point of an offline disk" with scenarios {
  with_half_a_swap(() => {
    with_disk_offline("b", () => {
      _ = small.run("link")
      _ = small.run(only_recover)
    })

    small.expect_whole_tiles()
  })
}

type Stage = nothing_moved | all_moved | half_a_swap

fn with_stage(stage: Stage, scene: fn()) {
  if stage is :half_a_swap { return with_half_a_swap(scene) }
  small.after_link(() => {
    if stage is :all_moved { expect small.run(apply_all).exit_code == 0 }
    scene()
  })
}

test "no command writes to the mount point of an offline disk" with scenarios {
  with_stage(each(Stage.all), () => {
    disk = each("a", "b")
    with_disk_offline(disk, () => {
      for _ in 0..2 {
        _ = small.run(each("link", "check", plan_all, apply_all))
        expect on_machine(() => io.list_names(system.any_path(disk))).is_empty()
      }
    })

    expect small.run("link").exit_code == 0 and small.run(apply_all).exit_code == 0
    small.expect_whole_tiles()
  })
}

test "link enrolls a disk at an old one's path once it has been told to" with scenarios {
  small.after_link(() => {
    on_machine(() => io.remove_tree("b/.skyspread"))
    expect small.run("link") == CommandResult {
      exit_code: 1,
      stderr: "skyspread: is /here/b mounted? "
        + "If it's a new disk in place of the old, make .skyspread in it\n",
    }

    on_machine(() => io.make_folders("b/.skyspread"))
    expect small.run("link").exit_code == 0
    expect small.run(apply_all) == CommandResult { stdout: small_report }
  })
}

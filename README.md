# skyspread

A sky survey is stored as many files, called *tiles*, each of which covers a small part of the sky.
Astronomers read it in *patches*, which are circles on the sky, and a patch loads slowly when its
tiles share one disk. skyspread moves tiles among your disks so that those which are read together
sit on different ones, and it copies no more bytes than you allow.

Astronomers read through the *tree*, a folder that has a symbolic link for each tile. Their paths
stay the same, and keep working, while the tiles move behind them. The program runs on Linux.

## Try it
First build the program, from the top of this project.

```sh
stet build
skyspread=$PWD/tmp/main
```

Then make a small survey in a new folder. It has four tiles around right ascension 0, all on the
disk `old`, and an empty disk, `new`. A *disk* is any folder that you list with `--disk`, and its
*limit* is the most that it may hold. The *log* says which patches were requested, and how often.

```sh
cd "$(mktemp -d)"
mkdir -p old/r new
for tile in w2 w1 e1 e2; do head -c 1000 /dev/urandom > old/r/$tile; done
printf '%s\n' name,ra,dec r/w2,358.5,0 r/w1,359.5,0 r/e1,0.5,0 r/e2,1.5,0 > tiles.csv
printf '%s\n' ra,dec,radius,count 0,0,2,1 0,0,1,5 > log.csv

survey() { "$skyspread" --tiles tiles.csv --links sky --disk old --limit 1M --disk new --limit 1M "$@"; }
survey link   # enroll the disks, and make the tree, with sky/r/w1 and the rest
```

Now spread the tiles over both disks. The *budget* is the most that a run may copy.

```sh
survey plan --patches log.csv --budget 5k   # print the moves, and change nothing
survey apply --patches log.csv --budget 5k  # make them
survey check                                # test every link and limit
```

`plan` and `apply` both print this report.

```text
move r/w1 from old to new (1,000 bytes, score 3)
move r/w2 from old to new (1,000 bytes, score 2)

disk  tiles  bytes      limit
old       2  2,000  1,000,000
new       2  2,000  1,000,000

steps: 2 moves, 0 swaps
bytes copied: 2,000 of 5,000
crowding score: 11 -> 2 (-81.8%)
reads from each request's busiest disk: 14 -> 7 (-50.0%)
```

- A *step* is either a *move*, which takes one tile to another disk, or a *swap*, in which two tiles
  trade disks by two moves. A *plan* is a list of steps, and the report has a line for each.
- The *crowding score* counts, for each request, the pairs of its tiles that share a disk. Every
  step lowers it. The search greedily takes the steps that lower it most for each byte copied.
- The *reads* add up each request's tiles on its busiest disk, which is roughly how long the
  requests take to load.

## Using it on your own survey
- The table of tiles is a CSV file with the columns `name`, `ra`, `dec` and, optionally, `radius`.
  The name is the tile's path below its disk, and below the tree. Angles are in degrees.
- The log is a CSV file with the columns `ra`, `dec`, `radius` and, optionally, `count`, the number
  of times that the patch was requested. A patch has every tile whose circle touches its own.
- Sizes are written as `4096`, `500G` (powers of 1,000) or `4TiB` (powers of 1,024). The first
  `--limit` is for the first `--disk`, and so on.
- To add a disk or some tiles, list them and run `link` again.
- `link` makes the tree's folders under your umask. With a umask of 077, only you can enter them.
- `apply` has to be able to write to the tiles' folders on both disks, since it makes a copy on one
  and removes the original from the other.
- The exit code is 0 for success, 2 for a bad command line or table, and 1 for anything else, such
  as a failed check.

Planning for 500,000 tiles and 500,000 requests on eight disks takes about 40 seconds and 750 MB.
It takes a few times as long if all the disks are nearly full, and longer for patches of hundreds of
tiles.

## Planning for the requests to come
A plan that only fits last month's log leaves together the neighbors that nobody asked for. `plan`
and `apply` have three options for that, which work alone or together. Angles are from 0 to 180.
- **`--neighbors DEGREES`** assumes one more request of that radius, centered on each tile. The
  score counts those with the logged ones, but the reads don't. No step may raise the *logged part*,
  which is what the logged requests add to the score. For a new survey, leave out `--patches`.
- **`--widest DEGREES`** leaves logged requests of a greater radius out of the score, so that a
  request for the whole sky doesn't take over the budget. They still count in the reads, which may
  then rise.
- **`--trial FILE`** is a second log, such as a month that you held back. All of it is reported on,
  and none of it changes the plan, so you can compare settings before you copy anything.

To try them, make the small survey again with the second block above, and then run these commands.

```sh
printf '%s\n' ra,dec,radius,count 359,0,0.6,2 1,0,0.6,1 > next.csv
survey plan --patches log.csv --neighbors 1 --widest 2 --trial next.csv --budget 5k
```

The report ends with these lines.

```text
bytes copied: 2,000 of 5,000
requests left out as too wide: 0
crowding score: 19 -> 4 (-78.9%)
of which logged: 11 -> 2 (-81.8%)
reads from each request's busiest disk: 14 -> 7 (-50.0%)
reads in the trial log: 6 -> 3 (-50.0%)
```

**For `--neighbors`, start at one and a half times the distance between neighboring tiles'
centers,** less the tiles' own radius if the table gives one. That reaches the six to eight tiles
around each. Then try a few radii with `plan --trial`. One that reaches no other tile does nothing.
A much larger one is slower, and lets the guesses outweigh the log when the plan picks its steps. An
assumed request of over 512 tiles is refused. Planning for 200,000 tiles of ten neighbors each and
200,000 requests takes 20 to 40 seconds.

**On a tight budget, `--neighbors` can serve next month worse than the log alone.** One measurement
found 8% more reads. So run `plan --trial` both with it and without it, and compare the reads.

## How a tile moves
`apply` first writes the step in the *record*, which is the file `.skyspread/step.json` in the tree.
It copies the tile to a *draft*, a file with a hidden name on the new disk. It syncs the draft,
gives it the tile's name, and replaces the link by one rename.

The original, which is now the *old copy*, stays for a while for readers who have just read the old
link. That wait is the *linger*. It's 100ms, unless you give another time with `--linger`. On NFS,
set it above the time for which clients cache links.

Meanwhile `apply` prints the step's line and goes on to the next move, so the waits overlap. Once an
old copy's linger is over, `apply` compares it with the new one and removes it, between two moves or
after the last. Until then it counts toward its disk's limit, and a move that needs its room waits
for it. So a run with room to spare waits about one linger in all, but one on nearly full disks may
wait at every move.

When all its old copies have gone, `apply` measures each disk that it copied to, and its table shows
those bytes. The other disks are shown as planned, and don't fail the run.

### Who can read a tile
A folder's *twin* is the folder of the same name on another disk. A tile goes to a disk only if that
disk's top folder, and each of the tile's folders that's already there, matches its twin on the
tile's present disk. That includes a folder that an earlier step makes. Two folders *match* if their
three search (x) bits are the same, and one of these holds:
- Everyone may enter them.
- Only the owner may enter, and they have the same owner.
- Their bits are any others, they have the same group, and both or neither has an ACL.

For each pair of disks with a mismatch, `plan` and `apply` name two of the folders on standard
error, and use the other disks as usual.

Only a POSIX access ACL counts as one, and not a default ACL. In the third case the owners aren't
compared, so a folder's owner who isn't in its group can gain or lose a tile. See "Limits" too.

### What a tile keeps
A tile moves only if its copy can have all of its extended attributes, and its owner too if root
moves it. An ordinary user's copy belongs to that user. **So an ordinary user's move can shut out a
former owner who isn't in the tile's group.**

Every attribute that the user who runs `apply` can list counts, a POSIX ACL too. Only root can list
those in `trusted.`, so an ordinary user's move loses them. A file capability is never copied, so a
tile that has one stays. The system puts some attributes on every file, and those don't count. They
are `security.selinux`, `security.SMACK64`, `security.ima`, `security.evm`, and a `system.nfs4_acl`
that names no user or group.

## After a failed run
It's safe to stop a run at any point, and the links still work. A run that's stopped or fails may
leave several old copies. **Mend what it names, if anything, and run `apply` again with the same
`--linger`.** That run begins with a *recovery*, which clears up all the old copies after one wait.
It waits only its own linger, so with a shorter one they may go while readers still hold their
links. To recover and make no new moves, give `--budget 0`.

A recovery also finishes a swap that's half made, whatever its budget and its other options, and
`apply` does nothing else until it has. It then prints a line such as
`finished an interrupted swap (1,000 bytes, outside the budget)`, and "bytes copied" leaves that
tile out. If the second tile no longer fits, its folders no longer match, or a copy of yours has its
new name, the swap is left half made. The run says why, and goes on.

In each of these cases, `apply` says what's wrong on standard error, and exits with 1.
- **Two copies of a tile differ.** It keeps both, and begins no further step. Either may be the
  newer, so look at both, put the one that you want where the link leads, and remove the other.
- **Access to an old copy is denied.** The tile has moved, but its old folder can't be written to.
  Make the folder writable, and the next `apply` removes the old copy.
- **A tile's copy can't have its attributes, its group or its owner,** or its attributes can't be
  read. The copy is removed, and the tile stays where it is. No plan goes around that tile. If it's
  the second of a swap, each later `apply` tries it again, until it can move or you abandon the
  step.
- **Folders have stopped matching since the plan was made.** The tile stays where it is, and the
  next plan allows for them.
- **The tree or a disk is no longer the folder at its path,** as when it has been renamed or a copy
  has been put in its place. `apply` neither changes that tile's link nor removes its old copy,
  though a change in the instant before either may go unseen. Run it again once the right folder is
  at that path.
- **Another program has taken a disk over its limit,** and the run copied to that disk. The steps
  have all been made, and the whole report is printed. Free some room, or raise the limit.

`apply` removes only the two files of a move, the original or the copy that it made. It knows them
by their inode numbers and their times of creation and modification. If any other file has one of
their names and the tile's bytes, it's kept and named once on standard error, and the run goes on.
That happens to an old copy that you've touched, and to those on a disk that you've replaced with a
copy. Such a file counts toward its disk's limit, so remove it yourself if it isn't yours.

To abandon the interrupted steps, remove the record. Every second copy that they've left then stays,
so first let `apply` clear up those that it can.

## Limits
- **What an ACL says isn't compared, nor are the folders above a disk,** nor the ACL of a folder
  whose mode lets everyone in. So a move can let in a user whom such an ACL shut out, or the
  reverse.
- **`check` keeps no sizes,** so it passes a tile that another program has cut short.
- **Measuring can take most of a run** with many disks and small tiles, since a whole disk may then
  be listed for each move. 4,000 moves among 500,000 tiles took 281 s on 16 disks, and 17 s on 4.
- **A `cp -p` of yours can pass for a file of an unfinished move,** and be removed, if you write it
  over that file. On a disk that keeps no time of creation, as NFS may not, it also can if it gets
  the inode number of a new copy that has gone, or of an original that had several hard links.
- **On such a disk, an old copy may be kept and named** if its permissions have changed, or if a
  power cut undid its removal.

## What's proved, and what's only tested
Stet's compiler proves these for every input, given what the program has read from its tables and
its disks.
- Every step of a plan lowers the crowding score, fits its disks, and stays between folders that
  match. The plan fits your budget, and the trial log has no part in it.
- `apply` makes that plan's steps. It points a link at a new copy only once that copy is whole and
  synced. It removes an old copy only after a linger, and after finding that it has the same bytes.
- `plan` and `check` change nothing.

The proofs don't say what a crash or another program does. So it's only tested that the links and
the limits hold through kills, power cuts and failing disks, and that a recovery clears up. Reading
the tables, finding a patch's tiles, how good a plan is, and the report are only tested too. The
rest of this section has the fine points.

### What's proved of a plan
These take as given the tiles in each patch, which patches are assumed, where the tiles are, their
sizes, each disk's room, and who may enter the folders that differ between disks.
- The score that the planner keeps is the number of crowded pairs, and its logged part is those of
  the logged requests.
- Each move or swap in a plan strictly lowers that score, and doesn't raise its logged part.
- Each copy in a plan fits its disk while the original still exists, in both halves of a swap too.
- A plan's bytes fit its budget.
- No step takes a tile between folders that don't match, counting those that earlier steps make.

### What's proved of a run
These are about the calls that a run makes, and stop at the library's file calls.
- The planner gets the patches read from `--patches` and those assumed, and none from the trial log.
  `apply` has them before it opens the tree.
- `apply` makes the steps of one such plan, in order, and all of them unless it fails. The plan is
  for your budget, and a disk's room is its limit less the bytes that were measured on it. To finish
  an interrupted swap, it may first copy one tile outside the plan and the budget.
- A step begins only when each of its tiles has been found where the plan has it, at its planned
  size. That the step is first written to the record, and stays there until its old copies have
  gone, is only tested.
- A tile is copied only to a disk that has room for it, going by the disk's last measurement and the
  run's own copies and removals since.
- The draft gets the original's bytes and no more, provided that the original doesn't change while
  it's read. It gets the tile's name only after a sync that follows its last write, and replaces
  nothing. The folders above it are synced too.
- The draft gets that name only if it was found to have each attribute that was read from the
  original, and the original's owner if you're root. Reading the attributes, and which ones count,
  are only tested.
- The link is then replaced, by one rename, with one to the disk that got the copy, and only once
  the tile's folders have been compared again. A recovery keeps the copy that the link already leads
  to.
- A link is replaced, or an old copy removed, only after the tree and both disks were found at their
  paths. For a removal, that look comes after the comparison.
- The old copy is removed only after a linger, counted from the change of its link. A recovery skips
  the wait only where it finds no second copy. That the linger is as long as your `--linger` is only
  tested.
- The old copy is removed only if it has the same bytes as the new one from start to end, provided
  that neither changes while they're compared.
- If `apply` succeeds, it has removed the old copy of each tile whose link it replaced, or found it
  gone, or found another file in its place.
- If `apply` succeeds, each disk that it copied to was measured after its last copy, and was then
  within its limit.
- Only old copies, their tiles' links, drafts and the record are ever removed or replaced. A copy is
  removed only if it was found to be a file of its move, and a draft is in the record before it gets
  its tile's name. Telling one file from another is only tested.
- `plan` and `check` only read and lock.
- The only paths that any command opens or looks at are its tables, its tree and its disks, and it
  reaches all else from inside those folders. The one exception is that `link` asks whether
  `.skyspread/owner` exists above a new disk. For that, package.stet has to allow any read, so the
  runtime doesn't enforce this.

### What's only tested
- Tests cover reading the tables, finding a patch's tiles and a tile's neighbors across the wrap and
  the poles, which requests are assumed or left out, the check for overflow, and the report.
- They cover listing a disk's files, how often that's done again, and turning a tile's name into a
  link and back.
- They cover reading who may enter a folder, finding the folders that differ and the tiles in them,
  and the warnings.
- Nothing proves that the search finds good steps, or any, and it doesn't promise the best layout.
  On small generated surveys it stops only when no move or swap is left, also where the logged part
  bars some.
- Tests show that a step which fits is carried out, and that a copy keeps its permissions and time.
- They show that the waits overlap, and that a move waits only for room. Small generated surveys are
  timed against a model, and a script times real runs.
- They show that `link` publishes the right copy, and refuses a disk that's offline or overlaps
  another.
- They cover writing and reading the record, that a recovery finds every old copy and nothing else,
  and which way an interrupted step is settled.
- They show that every link leads to a complete copy, and every disk is within its limit,
  throughout. They stop the program at each file operation, on a simulated machine with kills, power
  cuts, failing disks and another program that writes. A script also kills the real program while a
  reader uses the links.

### What's checked at run time
A run stops if one of these checks fails. None can see a change that comes just after it.
- Before a step, it checks that the tiles and the room are still as planned, and that neither tile
  is open for writing.
- Before a step, on both sides of a copy, and before a link is replaced, it checks that the tile's
  folders match.
- Before a step, after a copy, before a link is replaced, and on both sides of the comparison, it
  checks that the tree and both disks are still the folders at their paths.
- Before a link is replaced, it checks that the original is still the file that was copied, with no
  change to its bytes or permissions, and isn't open for writing. It also checks that nothing else
  has replaced the link.
- After the comparison, it checks that both copies are still there unchanged, that the old one isn't
  open for writing, and that the link is still the one that was made when the linger began.

Linux can only tell that a file is open for writing if it's on a local disk, and is yours or you're
root. Otherwise that check passes.

## Finding your way around the code
- src/main.stet starts the program, and has the claims about which files it may touch. The four
  commands are in src/commands.stet, which gets its options from options.stet and its tables from
  inputs.stet, and prints by report.stet.
- src/search.stet proposes steps, and src/plan.stet accepts those that keep the rules in rules.stet.
- src/mover.stet makes a plan's steps, with the old copies and the recovery in src/mover/. It moves
  each tile by the three stages in src/transfer/, and keeps the record by src/journal.stet.
  src/identity.stet tells one file from another.
- The tests in src/scenes/ run the whole program on a simulated machine, and have a file for each
  subject. Their helpers are in surveys.tests, machine.tests, pauses.tests and interruptions.tests.
  The scripts in test/ run the built program on real disks.

`stet prove --thorough` proves the claims, and `stet test --thorough --scripts` runs all the tests.

# skyspread

Moves a survey's sky tiles among storage folders, so that tiles that are read together sit on
different disks. Astronomers read through a tree of symbolic links, which stays the same while the
tiles move behind it. It runs on Linux.

## Try it
Build it with `stet build`, which writes tmp/main. This makes four tiles around right ascension 0,
all on one disk, and then spreads them over a new one.

```sh
skyspread=$PWD/tmp/main
cd "$(mktemp -d)"
mkdir -p old/r new
for tile in w2 w1 e1 e2; do head -c 1000 /dev/urandom > old/r/$tile; done
printf '%s\n' name,ra,dec r/w2,358.5,0 r/w1,359.5,0 r/e1,0.5,0 r/e2,1.5,0 > tiles.csv
printf '%s\n' ra,dec,radius,count 0,0,2,1 0,0,1,5 > log.csv

survey() { "$skyspread" --tiles tiles.csv --links sky --disk old --limit 1M --disk new --limit 1M "$@"; }
survey link                                 # enroll the disks, and make sky/r/w1 and the rest
survey plan --patches log.csv --budget 5k   # print the moves, and change nothing
survey apply --patches log.csv --budget 5k  # make them
survey check                                # test every link and limit
```

`plan` and `apply` both print:

```text
move r/w1 from old to new (1,000 bytes, score 3)
move r/w2 from old to new (1,000 bytes, score 2)

disk  tiles  bytes      limit
old       2  2,000  1,000,000
new       2  2,000  1,000,000

steps: 2 moves, 0 swaps
bytes copied: 2,000 of 5,000
crowding score: 11 -> 2 (-81.8%)
reads from each request's busiest disk: 14 -> 7 (-50.0%)
```

To add a disk or some tiles, list them and run `link` again. The exit code is 0 for success, 2 for
a bad command line or table, and 1 for anything else, such as a failed check.

## Planning for the requests to come
A plan that only fits last month's log leaves the neighbors that nobody asked for together. `plan`
and `apply` have three options for that, which work alone or together. Angles are from 0 to 180.
- **`--neighbors DEGREES`** assumes one more request of that radius, centered on each tile. The
  score counts those with the logged ones. No step may raise the *logged part*, which is what the
  logged requests add to it. For a new survey, leave out `--patches`.
- **`--widest DEGREES`** leaves logged requests of a greater radius out of the score, so that a
  request for the whole sky doesn't take over the budget. They still count in the reads, which may
  then rise.
- **`--trial FILE`** is a second log, such as a month that you held back. All of it is reported on,
  and none of it changes the plan, so you can compare settings before you copy anything.

In the example above, just after `link`:

```sh
printf '%s\n' ra,dec,radius,count 359,0,0.6,2 1,0,0.6,1 > next.csv
survey plan --patches log.csv --neighbors 1 --widest 2 --trial next.csv --budget 5k
```

The report ends with:

```text
bytes copied: 2,000 of 5,000
requests left out as too wide: 0
crowding score: 19 -> 4 (-78.9%)
of which logged: 11 -> 2 (-81.8%)
reads from each request's busiest disk: 14 -> 7 (-50.0%)
reads in the trial log: 6 -> 3 (-50.0%)
```

**For `--neighbors`, start at one and a half times the distance between neighboring tiles'
centers,** less the tiles' own radius if the table gives one. That reaches the six to eight tiles
around each. Then try a few radii with `plan --trial`. One that reaches no other tile does nothing.
A much larger one is slower, and lets the guesses outweigh the log when the plan picks its steps. An
assumed request of over 512 tiles is refused.

## Input
- **Tiles** are a CSV file with the columns `name`, `ra`, `dec` and, optionally, `radius`. The name
  is the tile's path below its disk, and below the tree of links. Angles are in degrees.
- **Patches** are a CSV file with `ra`, `dec`, `radius` and, optionally, `count`, the number of
  times it was requested. A patch has every tile whose circle touches its own.
- **Sizes** are written as `4096`, `500G` (powers of 1,000) or `4TiB` (powers of 1,024). The first
  `--limit` is for the first `--disk`, and so on.

## How it works
The **crowding score** counts, for each request, the pairs of its tiles that share a disk. The search
greedily takes the moves and swaps that lower it most for each byte copied. The report's lines of
reads add up each request's tiles on its busiest disk, which is roughly how long they take to load.
Assumed requests aren't in those.

A move copies the tile under a hidden name, syncs it, renames it, and replaces the link in one step.
The old copy then stays for `--linger` (100ms), for readers who have just read the old link. On NFS,
set `--linger` above the time that clients cache links.

Meanwhile `apply` prints the step's line and goes on to the next move, so the waits overlap. Once an
old copy's linger is over, `apply` compares it with the new one and removes it, between two moves or
after the last. Until then it counts toward its disk's limit, and a move that needs its room waits
for it. So a run with room to spare waits about one linger in all, but one on nearly full disks may
wait at every move.

When all its old copies have gone, `apply` measures each disk that it copied to, and its table shows
those bytes. If another program has taken one of them over its limit, `apply` prints the whole
report, says so on standard error, and exits with 1. The other disks are shown as planned, and don't
fail the run.

It's safe to stop a run at any point. One that's stopped or fails may leave several old copies, and
the next `apply` clears them all up after one wait, of its own `--linger`. If a run finds two copies
that differ, it keeps both, begins no further step, and exits with 1. Either may be the newer, so
look at both, put the one that you want where the link leads, and remove the other. To abandon the
interrupted steps instead, remove `.skyspread/step.json` from the tree. Every second copy that
they've left then stays, so first let `apply` clear up those that it can.

`apply` removes only the two files of a move, the original or the copy that it made. It knows them
by their inode numbers and their times of creation and modification. If any other file has one of
their names and the tile's bytes, it's kept and named on standard error, and the run goes on. That
includes the old copies on a disk that you've since replaced with a copy of it.

If the tree or either disk of a move is no longer the folder at its path, as when it has been
renamed or a copy put in its place, `apply` neither changes that tile's link nor removes its old
copy. It names the folder, and exits with 1. **A change in the instant before either may go
unseen.**

Half a swap is finished whatever the budget, and the run then begins with a line such as
`finished an interrupted swap (1,000 bytes, outside the budget)`. "bytes copied" counts only the
run's own plan.

Planning for 500,000 tiles and 500,000 requests on eight disks takes about 40 seconds and 750 MB.
It takes a few times as long if all the disks are nearly full, and longer for patches of hundreds of
tiles. With `--neighbors`, 200,000 tiles of ten neighbors each and 200,000 requests take 20 to 40
seconds.

## Who can read a tile
A tile goes to a disk only if that disk's top folder, and each of the tile's folders that's already
there, matches its twin on the tile's present disk. That includes a folder that an earlier step
makes. Two folders match if their three search (x) bits are the same, and:
- if everyone may enter, nothing more is needed;
- if only the owner may, they have the same owner;
- otherwise they have the same group, and both or neither has an ACL.

For each pair of disks with such a mismatch, `plan` and `apply` name two of the folders on standard
error, and use the other disks as usual. If folders stop matching after the plan is made, `apply`
stops, and the tile stays where it is. If the second half of an interrupted swap no longer matches,
the swap is left half made, and the run says why.

Only a POSIX access ACL counts as one, and not a default ACL. In the third case the owners aren't
compared, so a folder's owner who isn't in its group can gain or lose a tile. See "Limits" too.

## What a tile keeps
If a copy can't be given all of its tile's extended attributes, or they can't be read, the tile
stays where it is. So it does if root moves it, and the copy can't have the tile's owner. `apply`
removes the copy, names the tile, and exits with 1. The old copies of its earlier moves may be left
for the next `apply`. An ordinary user's copy belongs to that user.

Every attribute that the user who runs `apply` can list counts, a POSIX ACL too. Only root can list
those in `trusted.`, so an ordinary user's move loses them. A file capability is never copied, so a
tile that has one stays. These don't count, since the system puts them on every file:
- `security.selinux`, `security.SMACK64`, `security.ima` and `security.evm`;
- `system.nfs4_acl`, if it names no user or group.

## Limits
- **A recovery waits only its own `--linger`,** and not that of the run that was stopped. Give it
  the same one, or old copies may go while readers still hold their links.
- **What an ACL says isn't compared, nor are the folders above a disk,** nor the ACL of a folder
  whose mode lets everyone in. So a move can let in a user whom such an ACL shut out, or the
  reverse.
- **`check` keeps no sizes,** so it passes a tile that another program has cut short.
- **Measuring can take most of a run** with many disks and small tiles, since a whole disk may then
  be listed for each move. 4,000 moves among 500,000 tiles took 281 s on 16 disks, and 17 s on 4.
- **A `cp -p` of yours can pass for a file of an unfinished move,** and be removed, if you write it
  over that file. On a disk that keeps no time of creation, as NFS may not, it also can if it gets
  the inode number of a new copy that has gone, or of an original that had several hard links.
- **On such a disk, an old copy may be kept and named** if its permissions have changed, or if a
  power cut undid its removal.

## What's proved
Given the tiles in each patch, which patches are assumed, where the tiles are, their sizes, each
disk's room, and who may enter the folders that differ between disks:
- The score that the planner keeps is the number of crowded pairs, and its logged part is those of
  the logged requests.
- Each move or swap in a plan strictly lowers that score, and doesn't raise its logged part.
- Each copy in a plan fits its disk while the original still exists, in both halves of a swap too.
- A plan's bytes fit its budget.
- No step takes a tile between folders that don't match, counting those that earlier steps make.

Of a run, from the calls that it makes. The *draft* is a new copy under its hidden name, and the
*record* is `.skyspread/step.json`.
- The planner gets the patches read from `--patches` and those assumed, and none from the trial log.
  `apply` has them before it opens the tree.
- `apply` makes the steps of one such plan, in order, and all of them unless it fails. The plan is
  for your budget, and a disk's room is its limit less the bytes that were measured on it. To finish
  an interrupted swap, it may first copy one tile outside the plan and the budget.
- A step begins only when each of its tiles has been found where the plan has it, at its planned
  size. That the step is first written to the record, and stays there until its old copies have
  gone, is only tested.
- A tile is copied only to a disk that has room for it, going by the disk's last measurement and the
  run's own copies and removals since.
- The draft gets the original's bytes and no more, provided that the original doesn't change while
  it's read. It gets the tile's name only after a sync that follows its last write, and replaces
  nothing. The folders above it are synced too.
- The draft gets that name only if it was found to have each attribute that was read from the
  original, and the original's owner if you're root. Reading the attributes, and which ones count,
  are only tested.
- The link is then replaced, by one rename, with one to the disk that got the copy, and only once
  the tile's folders have been compared again. A recovery keeps the copy that the link already leads
  to.
- A link is replaced, or an old copy removed, only after the tree and both disks were found at their
  paths. For a removal, that look comes after the comparison.
- The old copy is removed only after a linger, counted from the change of its link. A recovery skips
  the wait only where it finds no second copy. That the linger is as long as your `--linger` is only
  tested.
- The old copy is removed only if it has the same bytes as the new one from start to end, provided
  that neither changes while they're compared.
- If `apply` succeeds, it has removed the old copy of each tile whose link it replaced, or found it
  gone, or found another file in its place.
- If `apply` succeeds, each disk that it copied to was measured after its last copy, and was then
  within its limit.
- Only old copies, their tiles' links, drafts and the record are ever removed or replaced. A copy is
  removed only if it was found to be a file of its move, and a draft is in the record before it gets
  its tile's name. Telling one file from another is only tested.
- `plan` and `check` only read and lock.
- The only paths that any command opens or looks at are its tables, its tree and its disks, and it
  reaches all else from inside those folders. The one exception is that `link` asks whether
  `.skyspread/owner` exists above a new disk. For that, package.stet has to allow any read, so the
  runtime doesn't enforce this.

These proofs stop at the library's file calls. They don't say what a crash or another program does.

## What's only tested
- Reading the tables, finding a patch's tiles and a tile's neighbors across the wrap and the poles,
  which requests are assumed or left out, the test for overflow, and the report.
- Listing a disk's files, how often that's done again, and turning a tile's name into a link and
  back.
- Reading who may enter a folder, finding the folders that differ and the tiles in them, and the
  warnings.
- That the search finds good steps, or any. On small generated surveys it stops only when no move or
  swap is left, also where the logged part bars some. It doesn't promise the best layout.
- That a step which fits is carried out, and a copy's permissions and time.
- That the waits overlap, and a move waits only for room. Small generated surveys are timed against
  a model, and a script times real runs.
- That `link` publishes the right copy, and refuses a disk that's offline or overlaps another.
- Writing and reading the record, that a recovery finds every old copy and nothing else, and which
  way an interrupted step is settled.
- That every link leads to a complete copy and every disk is within its limit throughout. The tests
  stop the program at each file operation, on a simulated machine with kills, power cuts, failing
  disks and another program that writes. A script also kills the real program while a reader uses
  the links.

## What's checked at run time
A run stops if one of these fails. None can see a change that comes just after it.
- Before a step: its tiles and the room are still as planned, and neither tile is open for writing.
- Before a step, on both sides of a copy, and before a link is replaced: the tile's folders match.
- Before a step, after a copy, before a link is replaced, and on both sides of the comparison: the
  tree and both disks are still the folders at their paths.
- Before a link is replaced: the original is still the file that was copied, with no change to its
  bytes or permissions, and isn't open for writing. Nothing else has replaced the link.
- After the comparison: both copies are still there unchanged, and the old one isn't open for
  writing. The link is still the one that was made when the linger began.

Linux can only tell that a file is open for writing if it's on a local disk, and is yours or you're
root. Otherwise that check passes.

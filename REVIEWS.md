# Reviews
Since these were written, both bugs have been fixed. So have the page from another copy, the pasted
script's commit, the names with unseen characters or U+02BC, and the line numbers of `new`.
README.md has the limits that remain for older files. The other points stand.

## 2027-01-06, of 0e2edb6
One minor bug. The last commit came back whole after every kill and failure that I tried.

### Bug: a backup that's copied in beside a journal can be changed without warning
Take a backup, make a wrong withdrawal, and kill the program while it takes that back. Then restore
the backup by copying it into the folder:

    printf '%s\n' Ann Bo Cy Di | draw cup new
    cp -R cup backup
    draw cup withdraw Bo
    strace -o /dev/null -e inject=pwrite64:signal=KILL:when=2 draw cup reinstate Bo
    cp backup/pages cup/
    draw cup show

- **Right answer:** exit 3, `the journal belongs to another copy of the draw`, and no file changed.
  README.md ("How it's stored") promises that for a backup copied into a folder that has a journal.
  It's what happens if the killed command is `withdraw Cy`.
- **What it did:** exit 0 with no warning, and `Ann has a walkover against Bo (withdrawn)`, which the
  backup doesn't have. It rewrote the restored page file and removed the journal. So the referee
  believes that the backup is in place, but has the withdrawal that they wanted to be rid of.
- **Likewise:** kill `new` at the same point, and copy in a backup of an unplayed draw with the same
  list. `show` cuts the restored file to zero bytes, and says that there's no draw.

It's minor, since the folder ends up at its own last commit, and the backup's folder is untouched.

### For the owner to decide
I saw each of these. They're documented or could be deliberate, but could hurt a user.
- **A page file that's cut to zero bytes** is "no draw", and `new` then takes the folder. Nothing
  tells the referee that a draw was lost.
- **A whole page from another copy can pass as sound.** With the text page of a copy that had
  `Ann beat Bo 7-6 7-6`, a draw that had `6-0 6-0` showed the other score, with exit 0. A copy over
  the page file that stops partway could leave such a mix.
- **A restore in the middle of a commit** (which I paused) goes unnoticed. If the folder is moved
  aside, the edit succeeds, but is only in the moved folder. If a backup is copied over the page
  file, the edit succeeded too, and the draw was then damaged.
- **Two apostrophes in a session's name vanish.** `rename Ann D'Arcy-O'Neil` stores `DArcy-ONeil`,
  as a shell would. The answer does show the name that was stored.
- **A single command reads options among a score's words.** `result Cy Di 6-4 -- ret` stores
  `6-4 ret`. `result Ann Bo 6-4 -h` prints the help, stores nothing and exits with 0.
- **Some names can't be typed as they look.** `ipek` doesn't find `İpek`, nor `IŞIK` `Işık`. Nor
  does the plain spelling find a pasted name that has a soft hyphen, a zero-width space or the
  apostrophe U+02BC, even to rename it. `rename` also takes a name that's just a zero-width space,
  and then the player is blank on the sheet.
- **A build from before `rename`** calls a draw with a renamed player damaged.
- **A replaced name stays in the page file,** which matters if it was changed for privacy.

### What I tried, and found right
- About 89,000 random edits on 800 draws, against a model written for this review: single commands
  and sessions, byes, nested savepoints, lookalike names, and names and scores that span pages. For
  2,000 refused corrections, taking back the listed entries in order cleared the way.
- Four signals and three errors at the file calls of a commit (469 runs), a kill or an error during
  the recovery after a kill (480 runs), and kills during `new`.
- A page file cut at each page and inside some, replaced or moved during a session, or reached by a
  link. A draw inside another, and other people's files named `pages` or `journal`.
- 128 edits and 128 `show`s at once, `show` piped into `new` and `session`, closed and full standard
  streams, CR LF, Ctrl-C at a terminal, and 3,000 session lines with odd quoting.
- 1,048,576 players: `new` took 1 s, a first round in one session 3 s, and recovering from a kill in
  that commit under 1 s.

I didn't try a power cut.

## 2027-01-06, second review, of bcad623
The code is the same as in the review above, and I looked where that one didn't. I found no new kind
of bug, but the one above has a worse form, which loses a committed result.

### Bug: a backup that's refreshed in place can lose a committed result
Back up after a crash, enter the lost result again, and back up to the same place. Each copy is of
the whole folder, while nobody is editing it, as README.md asks:

    printf '%s\n' Ann Bo Cy Di | draw cup new
    strace -o /dev/null -e inject=pwrite64:signal=KILL:when=2 draw cup result Ann Bo 6-4 6-3
    cp -R cup/. backup
    draw cup result Ann Bo 6-4 6-3
    cp -R cup/. backup
    rm -r cup
    cp -R backup cup
    draw cup show

- **Right answer:** `Ann beat Bo 6-4 6-3`, which was reported as stored before the last backup, and
  is in its page file. Or else exit 3, `the journal belongs to another copy of the draw`, and no
  file changed, since the first copy's journal is still in the backup. README.md promises that for a
  draw that's copied into a folder with a journal. It's what happens if `withdraw Cy` also comes
  before the second copy.
- **What it did:** exit 0 with no warning, and `Ann v Bo`. `draw backup show` did the same, and took
  the result out of the backup too, so no copy had it.

The review above calls this minor because the backup's folder is untouched, but here it isn't. It's
still rare: it takes a kill in mid-commit, a backup before the next command, and another backup when
just that edit has been made again.

### For the owner to decide
I saw each of these, and none is listed above. They're documented or could be deliberate.
- **A script that's pasted at a terminal goes on after a refusal.** I pasted `savepoint injury`,
  `withdraw Cy`, `rollback to Injury` and `commit`. The rollback was refused, the trial withdrawal
  was committed, and the session later exited with 0. A piped script stops at the refusal.
- **A full disk at `commit` ends a session at a terminal,** with exit 3. The last commit is safe,
  but the referee can't free some space and try again, and has to retype every edit since.
- **An edit can wait for the page file without a limit.** While another process held a reader's
  lock, as a suspended `show` could, `withdraw` said that it was waiting, and still was after 20 s.
  The five seconds in NOTES.md only cover waiting for another editor.
- **A copy made with hard links (`cp -al`) isn't a backup.** It changes with each edit, and doesn't
  get the journal. After a kill, it showed a withdrawal that was never committed.
- **The journal doesn't take the page file's permissions.** With `pages` at mode 600, a killed
  `rename` left a journal at 644, which had the old pages in it.
- **`show` can fail on a folder that can't be synced,** even with no journal. I only saw that with
  injected errors, such as EROFS, and didn't try a real read-only disk.
- **The messages of `new` can mislead.** For six names it says `fill it with lines that say bye`,
  but two at the end are then refused as a bye against a bye. Its line numbers skip blank lines, so
  a tab on a file's seventh line was reported as `line 4 has a control character`.
- **A name that's pasted with a direction mark** (U+200F, after a Hebrew name) gets the whole list
  refused for a control character that the referee can't see.
- **A draw from the first build can have a byte-order mark in a name,** if its list was joined from
  two files. The name as it looks doesn't find that player, even for `rename`.

### What I tried, and found right
- Power cuts, by a model and not on a real disk. I recorded the built program's file calls, and
  after each one made folders in which unsynced sectors were kept, lost or garbled, and unsynced
  changes of name were kept or lost. All 3,144 from `new` and commits, and 1,891 from recoveries,
  came back byte for byte as the last reported commit or the one under way.
- Real short writes, from 274 limits on the file's size during a commit that adds pages. Three kills
  in a row before the journal got its name left one temporary file, which the next commit removed.
- 4,000 page files with changed bytes. The 500 with stale checksums were all reported as damaged.
  The rest had their checksums made right again, and none caused a panic.
- Draws and journals left by the builds of 088bf82 and 104b08d: they recover, and can be corrected
  and renamed.
- `show` during 5,000 commits in a row, and edits among up to 32 loops of `show`. Neither kept the
  other out. The slowest edit took 1.6 s, with 1,048,576 players.
- About 40 odd folder paths, such as `show`, `.`, `..`, ones through links and one that isn't UTF-8.
  Players named `help`, `--` and `@f`, Greek and Persian names, and lists in UTF-16 or with bare CRs.
- A session fed a byte at a time, non-blocking pipes, and Ctrl-D, an arrow key and a hang-up at a
  terminal.
- 32,768 nested savepoints with a result under each (0.3 s, 273 MB), 200,000 rollbacks (0.7 s),
  65,536 renames rolled back (0.4 s), and a score of 300 MB.

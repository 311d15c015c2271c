# Reviews

## 2027-01-06, of 0e2edb6
One minor bug. The last commit came back whole after every kill and failure that I tried.

### Bug: a backup that's copied in beside a journal can be changed without warning
Take a backup, make a wrong withdrawal, and kill the program while it takes that back. Then restore
the backup by copying it into the folder:

    printf '%s\n' Ann Bo Cy Di | draw cup new
    cp -R cup backup
    draw cup withdraw Bo
    strace -o /dev/null -e inject=pwrite64:signal=KILL:when=2 draw cup reinstate Bo
    cp backup/pages cup/
    draw cup show

- **Right answer:** exit 3, `the journal belongs to another copy of the draw`, and no file changed.
  README.md ("How it's stored") promises that for a backup copied into a folder that has a journal.
  It's what happens if the killed command is `withdraw Cy`.
- **What it did:** exit 0 with no warning, and `Ann has a walkover against Bo (withdrawn)`, which the
  backup doesn't have. It rewrote the restored page file and removed the journal. So the referee
  believes that the backup is in place, but has the withdrawal that they wanted to be rid of.
- **Likewise:** kill `new` at the same point, and copy in a backup of an unplayed draw with the same
  list. `show` cuts the restored file to zero bytes, and says that there's no draw.

It's minor, since the folder ends up at its own last commit, and the backup's folder is untouched.

### For the owner to decide
I saw each of these. They're documented or could be deliberate, but could hurt a user.
- **A page file that's cut to zero bytes** is "no draw", and `new` then takes the folder. Nothing
  tells the referee that a draw was lost.
- **A whole page from another copy can pass as sound.** With the text page of a copy that had
  `Ann beat Bo 7-6 7-6`, a draw that had `6-0 6-0` showed the other score, with exit 0. A copy over
  the page file that stops partway could leave such a mix.
- **A restore in the middle of a commit** (which I paused) goes unnoticed. If the folder is moved
  aside, the edit succeeds, but is only in the moved folder. If a backup is copied over the page
  file, the edit succeeded too, and the draw was then damaged.
- **Two apostrophes in a session's name vanish.** `rename Ann D'Arcy-O'Neil` stores `DArcy-ONeil`,
  as a shell would. The answer does show the name that was stored.
- **A single command reads options among a score's words.** `result Cy Di 6-4 -- ret` stores
  `6-4 ret`. `result Ann Bo 6-4 -h` prints the help, stores nothing and exits with 0.
- **Some names can't be typed as they look.** `ipek` doesn't find `İpek`, nor `IŞIK` `Işık`. Nor
  does the plain spelling find a pasted name that has a soft hyphen, a zero-width space or the
  apostrophe U+02BC, even to rename it. `rename` also takes a name that's just a zero-width space,
  and then the player is blank on the sheet.
- **A build from before `rename`** calls a draw with a renamed player damaged.
- **A replaced name stays in the page file,** which matters if it was changed for privacy.

### What I tried, and found right
- About 89,000 random edits on 800 draws, against a model written for this review: single commands
  and sessions, byes, nested savepoints, lookalike names, and names and scores that span pages. For
  2,000 refused corrections, taking back the listed entries in order cleared the way.
- Four signals and three errors at the file calls of a commit (469 runs), a kill or an error during
  the recovery after a kill (480 runs), and kills during `new`.
- A page file cut at each page and inside some, replaced or moved during a session, or reached by a
  link. A draw inside another, and other people's files named `pages` or `journal`.
- 128 edits and 128 `show`s at once, `show` piped into `new` and `session`, closed and full standard
  streams, CR LF, Ctrl-C at a terminal, and 3,000 session lines with odd quoting.
- 1,048,576 players: `new` took 1 s, a first round in one session 3 s, and recovering from a kill in
  that commit under 1 s.

I didn't try a power cut.

# Draw journal

This program keeps the draw of a tennis tournament, which is the bracket that shows who plays whom.
The referee uses it to enter results and withdrawals, to try a change before keeping it, and to put
mistakes right. If the program is killed or the power fails, the draw comes back as it was last
stored.

The rules of the draw, going back to a savepoint, and the order in which a commit writes its files
are [proved](#whats-proved). Surviving a crash, commands that run at once, and the wording of what's
typed and printed are [only tested](#whats-only-tested).

## Running a tournament
Build the program with `stet build`, which writes tmp/main, and put that file on your PATH as
`draw`. The examples below follow on from each other, and start in an empty folder.

A draw lives in a folder of its own, which is `cup` here. Make one from a list of its lines, top to
bottom. There have to be 2, 4, 8, 16 … lines, and each is a player's name or the word `bye`.

    $ printf '%s\n' Ann bye Bo Cy Di Ed 'Flo Ray' Gus | draw cup new
    made a draw of 8 lines

Enter a result by naming the winner, the loser and the score, if you have it. It's only accepted if
both players have reached that match. When a player withdraws, the opponent advances. Each of these
commands stores its edit at once, and you can type a name in upper or lower case.

    $ draw cup result Bo Cy 6-4 6-3
    Bo beat Cy 6-4 6-3
    Bo is in the semifinals
    $ draw cup withdraw Ed
    Di has a walkover against Ed (withdrawn)
    Di is in the semifinals
    $ draw cup show
    quarterfinals:
      Ann has a bye
      Bo beat Cy 6-4 6-3
      Di has a walkover against Ed (withdrawn)
      Flo Ray v Gus
    semifinals:
      Ann v Bo
      Di v ?
    final:
      ? v ?
    champion: ?

### Trying a change first
In a session, nothing is stored until you `commit`. A *savepoint* is a named mark that you can go
back to, and you can set one inside another. Type the session's commands (`help` lists them), or
pipe them in. This session stores Ann's win, and tries a withdrawal without keeping it:

    $ draw cup session <<'END'
    result Ann Bo 7-5 7-5
    savepoint injury
    withdraw "Flo Ray"
    rollback to injury
    commit
    END
    Ann beat Bo 7-5 7-5
    Ann is in the final
    set savepoint injury
    Gus has a walkover against Flo Ray (withdrawn)
    Gus is in the semifinals
    back at savepoint injury: restored page 1
    committed

### Putting a mistake right
An *entry* is a result or a withdrawal. These three edits change one, whether or not it has been
committed, and they work both as commands and in a session.

| Edit | What it does |
|-|-|
| `correct WINNER LOSER [SCORE]` | It replaces the result between the two, and its score. With no score, the match has none. |
| `erase PLAYER PLAYER` | It takes back the result between the two, who can be named in either order. |
| `reinstate PLAYER` | It takes back a withdrawal, and leaves that match undecided. |

Each prints the lines of `show` that it changed, or `correct` says `nothing to correct`. Suppose
that it was really Bo who won the semifinal:

    $ draw cup correct Bo Ann 7-5 7-5
    semifinals: Ann beat Bo 7-5 7-5 -> Bo beat Ann 7-5 7-5
    final: Ann v ? -> Bo v ?

A player who no longer wins a match leaves the later rounds. The walkovers that they had there go to
the new winner, or wait for whoever comes through.

If a match's winner later played or withdrew, that entry rests on the match, and so does all that
rests on its own match. Then only the score can be corrected. Anything else is refused, with a list
of the entries to take back first, in order. So erasing Bo's win over Cy would now be refused with
`first take back: Bo beat Ann in the semifinals`.

### Mending a name
You can rename anyone in the draw, by a command or in a session:

    $ draw cup rename 'flo ray' 'Flo Rae'
    Flo Ray is now Flo Rae

From then on the new name is printed in every round, and it's the one to type. Nothing else changes,
not even a score that mentions the old name.

### Crashes and backups
After a crash, just run your next command. It first undoes any commit that was cut short, by using
the file `journal` in the draw's folder, so don't delete that file.

To back up a draw, copy its whole folder while nobody is editing it. To restore the backup, move the
folder aside and copy the backup to its name. A session that's still open then refuses to commit its
edits. If you copy the backup into a folder that has a journal, commands say that the journal
belongs to another copy, and change nothing. Only then delete the journal, to keep the backup.

## Fine points
### Names
A name matches whatever its case, and however its accents were typed. If that finds nobody, it's
compared again without its *unseen* characters, which are U+00AD, U+200B to U+200D, U+2060 and
U+FEFF. Spaces at its ends are then ignored, and so are these differences:
- The apostrophes `'`, `‘`, `’` and U+02BC count as the same.
- So do `-`, and the hyphens and dash U+2010, U+2011 and U+2013.
- Any run of Unicode white space counts as one space.

If that finds several players, the edit is refused and lists them. Names are always stored and
printed as the list had them, or as `rename` last gave them. But a line or a new name that's blank
or `bye`, apart from unseen characters and the spaces around it, counts as blank or `bye`.

A new name is read as a line of the list is, so the spaces around it don't count. If it's exactly
the stored name, the answer is `nothing to rename`. It's refused if it's empty, has a control
character, is `bye` or is another player's name.

### Scores and quoting
A score is free text, and isn't checked against the rules of tennis. The single `result` and
`correct` commands join its words with one space, and keep any quotes and spaces in them.

In a session, names and savepoints are quoted as in a shell. A score is the rest of the line after
the loser's name, such as `6-4 2-0 ret'd`, without the spaces and tabs at its ends. It's stored as
typed, except that each run of spaces and tabs becomes one space. But if it begins and ends with the
same quote mark, and has no other of that mark, exactly what's between the two is stored.

### Refusals in a session
A piped session stops at the first line that's refused, and keeps only its earlier commits. At a
terminal it goes on, even through lines that you pasted. So once a line whose first word is
`rollback` is refused, the next `commit` is refused with
`a rollback was refused: check with show, then commit again`. The edits and marks stay, and a second
`commit` works. A rollback that succeeds meanwhile lifts the refusal. Other refused lines don't
cause it, not even a misspelt `rolback` or `Rollback`.

### Several people at once
One editor has the draw at a time, and a session counts until it ends. Another editor waits five
seconds and then gives up. Meanwhile `show` works, and prints the last commit.

### Exit codes
| Exit code | Meaning |
|-|-|
| 1 | An edit or a list was refused, or a session ended with edits that weren't committed. |
| 2 | The command line is wrong, or the folder has no draw. |
| 3 | The draw is busy or damaged, it was moved or replaced during a session, or reading or writing failed. `show` tells whether a commit that was under way took effect. |

## Limits
These concern what you type:
- Turkish İ and ı don't match i and I. So type those letters as the list has them: `Işık` isn't
  found by `IŞIK`, nor `İpek` by `ipek`.
- In a session, two apostrophes in a name act as quotes, so `rename Ann D'Arcy-O'Neil` stores
  `DArcy-ONeil`. Put double quotes around such a name.
- A single command reads options among a score's words. It drops a `--`, and for `-h` it prints the
  help, stores nothing and exits with 0. Put `--` before a score that has such words.
- A direction mark such as U+200F, which can come with a pasted Hebrew name, counts as a control
  character. The whole list is refused, though you can't see the mark.
- `new` tells you to fill a short list with byes, but a bye can't meet a bye. So spread them through
  the list, and don't add them all at its end.

These concern disks and copies:
- A full disk at `commit` ends the session with exit code 3, even at a terminal. The last commit is
  safe, but you have to type the later edits again.
- An edit waits without a limit for a reader that holds the page file's lock, as a suspended `show`
  can. The five seconds only cover waiting for another editor.
- `show` can fail on a folder that can't be synced, even if there's no journal. That was seen with
  injected errors, and hasn't been tried on a real read-only disk.
- A page file that's cut to zero bytes looks like a `new` that never finished. It's reported as "no
  draw" and not as damage, and `new` may use the folder.
- A copy that's made with hard links (`cp -al`) is no backup. It changes with each edit and doesn't
  get the journal, so a crash can leave it with an edit that was never committed, or damaged.
- A copy that's taken during a commit has that commit's journal. If you refresh it in place when
  that's still the last commit, the copy goes back to the one before.
- A restore in the middle of a commit goes unnoticed, and the edit is reported as stored. If the
  folder was moved aside, the edit is only there. If the page file was copied over, the draw can be
  left damaged.

These concern privacy:
- A name or a score that's replaced or erased is never shown again, but stays in the page file.
- The journal has old pages in it, and doesn't take the page file's permissions. To keep a draw
  private, restrict its folder.

These concern older builds:
- A draw from a build before [seals](#how-its-stored) opens and recovers as it did, and gets a seal
  at its next commit. But among files that only those builds wrote, a mix of two copies can pass as
  sound, and a journal can undo another copy that has the same entries. The first builds' journals
  can undo any such copy. A seal that's added later doesn't reveal an earlier mix.
- Those builds report a draw that has a seal as damaged. A build from before `rename` says the same
  of any draw that has a renamed player.

## What's proved
- **Savepoints.** Going back to a savepoint makes every page what it was when that mark was set,
  however marks were nested or released. It lists exactly the pages that it put back, and drops any
  that were added since. You can still go back to an earlier mark. A plain `rollback` returns to the
  draw as it was loaded or last committed.
- **Loading.** The pages that are loaded are the file's bytes, and each matches its checksum, if
  nothing writes the file meanwhile. They're read under a lock, and only once the folder has been
  synced and any journal undone. That they match their seal's digest is checked on every load.
- **Commits.** A commit that succeeds has written every page that's new or different, each at its
  own position. The pages that it leaves have a seal that matches them, and are otherwise just the
  transaction's. Before it writes a page, it has:
  - seen that the folder's name still leads to the folder that was opened
  - locked the page file, and seen that it still holds the last commit
  - saved a journal from which that commit can be restored

  It removes the journal only after a sync that follows its last write.
- **Recovery.** It writes every page of the journal and no other, cuts the file to its old size and
  syncs it, all before it removes the journal.
- **Reports.** A session answers "committed" only when it has committed all its edits, and `new`
  reports a draw only once it's committed. A single edit is reported only after a commit has
  succeeded, but that this commit includes the edit is only tested.
- **Refused rollbacks.** After a rollback is refused, nothing is committed until a `commit` has been
  refused or a rollback has succeeded. That refusal keeps the edits and marks, and no other line
  causes it. Which lines count as a rollback is only tested.
- **Names.** A name that you type means the player who has it, or else the only player whose name is
  like it, or else nobody. So a player's own name always reaches them, and an edit never picks one
  of several lookalikes.
- **Results.** A result with a printable score is accepted exactly when the draw shows the two named
  players in the same undecided match, and neither has withdrawn. The winner advances, and the score
  is stored with that match.
- **Withdrawals.** A withdrawal is accepted exactly when the named player has a match left to play.
  The opponent advances, at once or on reaching that match. A player who has withdrawn or lost is in
  no later round.
- **Which corrections are accepted.** A correction is accepted exactly when the draw has that result
  or withdrawal, any new score is printable, and it doesn't take the match from a winner who has
  since played or withdrawn.
- **What a correction changes.** Afterward the match is undecided, or has the given winner and
  score. Every other result, score and withdrawal is as it was, and the byes and walkovers are what
  they'd have been without the mistake. A `correct` that gives the stored winner and score changes
  nothing.
- **Renames.** Giving a player the name that they have changes nothing. Any other name is accepted
  exactly when it's printable and isn't empty, `bye` or another player's. It's stored for that
  player, and every other name, line, result, score and withdrawal is as it was. A rollback gives
  back the names that it undoes.
- **Nothing else changes.** `result` and `withdraw` decide no match but their own, and the walkovers
  that its winner is then owed. They never change who won a decided match, or an earlier score. No
  edit but `rename` changes a name. A session's command that's refused changes no page, name or
  savepoint. `new` only writes a draw where the page file is missing or empty.
- **Sound draws.** In a sound draw each player starts on their own line, each match's winner came
  from that match and hadn't withdrawn there, and no bye or walkover is still owed. A new draw is
  sound, every edit and rollback keeps it so, and no other kind is committed. A stored draw is
  checked for this each time it's loaded, so no other kind is shown.

These rules share some gaps:
- The proofs about files cover which calls are made, with what, and in which order. They don't model
  a crash, a disk or another process. Nothing stops a program that ignores the locks from replacing
  the file or moving the folder in the middle of a commit.
- The proofs about names start from the names that were loaded. That a player who hasn't been
  renamed is loaded with the name from your list is only tested.
- So is what counts as printable, as blank, as `bye` or as a lookalike, and what's trimmed from a
  name.
- The proofs about the draw read the pages the same way as the program does, so they wouldn't notice
  a change of layout that made older files unreadable.

## What's checked at run time
Each command checks the draw as it loads it: the checksums, the seal, the header, the names, the
scores and that it's sound. Recovery checks the journal's checksum, and that the file's pages are
ones which the interrupted commit found or wrote. A failure is reported as damage. The checksums
have 32 bits and the digest 64, so they catch accidents, and not a forgery.

## What's only tested
Tests check each of these, but no proof does:
- A kill, a power cut or a failing disk leaves the last commit whole, even during recovery. A
  simulated disk fails at each file operation, and test/kill.sh kills the real program.
- The locks make commands which run at once take turns, and keep `show` from seeing half of a
  commit.
- Damaged files are reported, all that's committed loads again, and the page file's layout stays the
  same.
- Recovery tells the journal's own page file from any other commit's, and a mix of two commits is
  reported. Both are tried on generated histories of two copies, new and older.
- Draws and journals from older builds open and recover.
- A folder which was moved away and back again still commits.
- The list of players is read correctly.
- A session takes a score from its line as it was typed.
- The words of a command ask for the right edit or savepoint, and all that's printed is worded
  correctly, including the draw that `show` prints. Random sessions are compared with a model.
- A correction prints the lines that it changed. Its refusal lists the right entries, and taking
  those back in that order clears the way.
- A commit doesn't write a page whose change was rolled back, and many savepoints don't make a
  commit or a rollback slow, even with renames under them.

## How it's stored
The file `pages` has 4,096-byte pages, each with a checksum. A command loads and checks all of them,
which takes about 50 ms for a draw of 262,144 players. A transaction's edits and savepoints stay in
memory. A commit reads the file again to see that it hasn't changed. Then it saves the old contents
of the changed pages in `journal`, overwrites just those pages, syncs them, and removes the journal.
Any command that finds a journal first puts the old contents back.

Each commit also writes a *seal* in page 0, with a random stamp and a digest of all the other pages.
The stamp ties a journal to its own commit, so two draws with the same entries don't have the same
bytes. The digest shows a file that mixes two commits, as a copy that stops halfway does. An older
draw's first seal rewrites every page, with a checksum that tells it from an older copy's.

## Working on the code
Run `stet prove` to check the proofs, and `stet test --scripts` to run the tests. A module's own
tests are beside it, those of the whole command are in src/scenes/, and the scripts in test/ try the
built program. The modules in src/ divide the work like this:
- main.stet is the command line. request.stet and words.stet parse a session's line, and
  session.stet carries it out.
- draw.stet has the edits, and wording.stet describes what they did.
- bracket.stet and corrections.stet have the rules, whose lemmas are in src/proofs/.
- roster.stet finds a player by name, with the help of spelling.stet and lookalike_index.stet.
  player_list.stet parses the list, and renames.stet undoes renames at a rollback.
- sheet.stet lays a draw out in pages, and roster_pages.stet writes and reads its names there.
- pages.stet has the savepoints, and store.stet has the commit and recovery. page_file.stet,
  journal.stet and seal.stet have the formats that those use.

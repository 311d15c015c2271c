# Draw journal

Keeps a tennis draw in a file of fixed-size pages, with a rollback journal, nested savepoints and
recovery after a crash. Build it with `stet build`, which writes tmp/main, and put that on your PATH
as `draw`.

## Using it
A draw lives in a folder. Make one from its lines, top to bottom. There have to be 2, 4, 8, 16 … of
them, and a line that says `bye` is empty. Outside a session, each edit commits at once.

    printf '%s\n' Ann bye Bo Cy Di Ed 'Flo Ray' Gus | draw cup new
    draw cup result Bo Cy 6-4 6-3
    draw cup withdraw Ed
    draw cup show

A name matches whatever its case, and however its accents were typed. If that finds nobody, it's
compared again without its *unseen* characters, which are U+00AD, U+200B to U+200D, U+2060 and
U+FEFF. Spaces at its ends are then ignored, and these count as the same:
- `'`, `‘`, `’` and U+02BC
- `-`, and the hyphens and dash U+2010, U+2011 and U+2013
- one space, and any run of Unicode white space

If that finds several players, the edit is refused and lists them. Names are always stored and
printed as the list had them, or as `rename` last gave them. But a line or a new name that's blank or
`bye`, apart from unseen characters and the spaces around it, counts as blank or `bye`.

To try a change first, open a session. Type its commands (`help` lists them), or pipe them in:

    draw cup session <<'END'
    result Ann Bo 7-5 7-5
    savepoint injury
    withdraw "Flo Ray"
    show
    rollback to injury
    commit
    END

That stores Ann's win, and not the withdrawal. Nothing in a session is stored until `commit`.

A piped session stops at the first line that's refused. At a terminal it goes on, even through lines
that you pasted. So once a line whose first word is `rollback` is refused, the next `commit` is
refused with `a rollback was refused: check with show, then commit again`. The edits and marks stay,
and a second `commit` works. A rollback that succeeds meanwhile lifts the refusal. Other refused
lines don't cause it, not even a misspelt `rolback` or `Rollback`.

In a session, names and savepoints are quoted as in a shell. A score is the rest of the line after
the loser's name, such as `6-4 2-0 ret'd`, without the spaces and tabs at its ends. It's stored as
typed, except that each run of spaces and tabs becomes one space. But if it begins and ends with the
same quote mark, and has no other of that mark, exactly what's between the two is stored.

### Putting a mistake right
These three edits work as commands and in a session, whether or not the entry has been committed.

| Edit | What it does |
|-|-|
| `correct WINNER LOSER [SCORE]` | Replaces the result between the two, and its score. With no score, the match has none |
| `erase PLAYER PLAYER` | Takes back the result between the two, named in either order |
| `reinstate PLAYER` | Takes back a withdrawal, and leaves that match undecided |

Each prints the lines of `show` that it changed, or `correct` says `nothing to correct`:

    $ draw cup correct Cy Bo 6-4 6-3
    quarterfinals: Bo beat Cy 6-4 6-3 -> Cy beat Bo 6-4 6-3
    semifinals: Ann v Bo -> Ann v Cy

A player who no longer wins a match leaves the later rounds. The walkovers that they had there go to
the new winner, or wait for whoever comes through.

If a match's winner later played or withdrew, that entry rests on the match, and so does all that
rests on its own match. Then only the score can be corrected. Anything else is refused with the
entries to take back first, in order, as in
`first take back: Bo beat Ed in the final; Cy withdrew in the semifinals`.

### Mending a name
`rename PLAYER NAME` works as a command and in a session, on anyone in the draw:

    $ draw cup rename 'flo ray' 'Flo Rae'
    Flo Ray is now Flo Rae

From then on the new name is printed in every round, and it's the one to type. Nothing else changes,
not even a score that mentions the old name. NAME is read as a line of the list is, so the spaces
around it don't count. If it's exactly the stored name, the answer is `nothing to rename`. It's
refused if it's empty, has a control character, is `bye` or is another player's name.

### Exit codes
| Exit code | Meaning |
|-|-|
| 1 | An edit or a list was refused, or a session ended with edits that weren't committed |
| 2 | The command line is wrong, or the folder has no draw |
| 3 | The draw is busy or damaged, it was moved or replaced during a session, or reading or writing failed. `show` tells whether a commit that was under way took effect |

## Limits
- A page file that's cut to zero bytes looks like a `new` that never finished. It's reported as "no
  draw" and not as damage, and `new` may use the folder.
- Turkish İ and ı don't match i and I. So type those letters as the list has them: `Işık` isn't
  found by `IŞIK`, nor `İpek` by `ipek`.
- A draw from a build before seals (see below) opens and recovers as it did, and gets a seal at its
  next commit. But among files that only those builds wrote, a mix of two copies can pass as sound,
  and a journal can undo another copy that has the same entries. The first builds' journals can undo
  any such copy. A seal that's added later doesn't reveal an earlier mix.
- Those builds report a draw that has a seal as damaged.
- A copy that's taken during a commit has that commit's journal. If you refresh it in place when
  that's still the last commit, the copy goes back to the one before.

## How it's stored
`pages` has 4,096-byte pages, each with a checksum. A command loads and checks all of them, and a
transaction's edits and savepoints stay in memory. A commit reads the file again to see that it
hasn't changed. Then it saves the old contents of the changed pages in `journal`, overwrites just
those pages, syncs them, and removes the journal. Any command that finds a journal first puts the
old contents back. So don't delete a journal, and copy a draw as a whole folder, while nobody is
editing it.

Each commit also writes a *seal* in page 0, with a random stamp and a digest of all the other pages.
The stamp ties a journal to its own commit, so two draws with the same entries don't have the same
bytes. The digest shows a file that mixes two commits, as a copy that stops halfway does. An older
draw's first seal rewrites every page, with a checksum that tells it from an older copy's.

To restore a backup, move the folder aside and copy the backup to its name. A session that's still
open then refuses to commit its edits. If you copy the backup into a folder that has a journal,
commands say that the journal belongs to another copy, and change nothing. Only then delete the
journal, to keep the backup.

In src/, pages.stet has the savepoints, store.stet the commit and recovery, seal.stet the seal,
sheet.stet the layout, roster.stet and renames.stet the names, and bracket.stet and corrections.stet
the rules, whose lemmas are in src/proofs/. Loading a draw of 262,144 players takes about 50 ms.

## What's proved
- **Savepoints.** Going back to a savepoint makes every page what it was when that mark was set,
  however marks were nested or released. It lists exactly the pages that it put back, and drops any
  that were added since. You can still go back to an earlier mark. A plain `rollback` returns to the
  draw as it was loaded or last committed.
- **Loading.** The pages that are loaded are the file's bytes, and each matches its checksum, if
  nothing writes the file meanwhile. They're read under a lock, and only once the folder has been
  synced and any journal undone. That they match their seal's digest is checked on every load.
- **Commits.** A commit that succeeds has written every page that's new or different, each at its
  own position. The pages that it leaves have a seal that matches them, and are otherwise just the
  transaction's. Before it writes a page, it has:
  - seen that the folder's name still leads to the folder that was opened
  - locked the page file, and seen that it still holds the last commit
  - saved a journal from which that commit can be restored

  It removes the journal only after a sync that follows its last write.
- **Recovery.** It writes every page of the journal and no other, cuts the file to its old size and
  syncs it, all before it removes the journal.
- **Reports.** A session answers "committed" only when it has committed all its edits, and `new`
  reports a draw only once it's committed. A single edit is reported only after a commit has
  succeeded, but that this commit includes the edit is only tested.
- **Refused rollbacks.** After a rollback is refused, nothing is committed until a `commit` has been
  refused or a rollback has succeeded. That refusal keeps the edits and marks, and no other line
  causes it. Which lines count as a rollback is only tested.
- **Names.** A name that you type means the player who has it, or else the only player whose name is
  like it, or else nobody. So a player's own name always reaches them, and an edit never picks one
  of several lookalikes.
- **Results.** A result with a printable score is accepted exactly when the draw shows the two named
  players in the same undecided match, and neither has withdrawn. The winner advances, and the score
  is stored with that match.
- **Withdrawals.** A withdrawal is accepted exactly when the named player has a match left to play.
  The opponent advances, at once or on reaching that match. A player who has withdrawn or lost is in
  no later round.
- **Which corrections are accepted.** A correction is accepted exactly when the draw has that result
  or withdrawal, any new score is printable, and it doesn't take the match from a winner who has
  since played or withdrawn.
- **What a correction changes.** Afterward the match is undecided, or has the given winner and
  score. Every other result, score and withdrawal is as it was, and the byes and walkovers are what
  they'd have been without the mistake. A `correct` that gives the stored winner and score changes
  nothing.
- **Renames.** Giving a player the name that they have changes nothing. Any other name is accepted
  exactly when it's printable and isn't empty, `bye` or another player's. It's stored for that
  player, and every other name, line, result, score and withdrawal is as it was. A rollback gives
  back the names that it undoes.
- **Nothing else changes.** `result` and `withdraw` decide no match but their own, and the walkovers
  that its winner is then owed. They never change who won a decided match, or an earlier score. No
  edit but `rename` changes a name. A session's command that's refused changes no page, name or
  savepoint. `new` only writes a draw where the page file is missing or empty.
- **Sound draws.** In a sound draw each player starts on their own line, each match's winner came
  from that match and hadn't withdrawn there, and no bye or walkover is still owed. A new draw is
  sound, every edit and rollback keeps it so, and no other kind is committed. A stored draw is
  checked for this each time it's loaded, so no other kind is shown.

These rules share some gaps:
- The proofs about files cover which calls are made, with what, and in which order. They don't model
  a crash, a disk or another process. Nothing stops a program that ignores the locks from replacing
  the file or moving the folder in the middle of a commit.
- The proofs about names start from the names that were loaded. That a player who hasn't been
  renamed is loaded with the name from your list is only tested.
- So is what counts as printable, as blank, as `bye` or as a lookalike, and what's trimmed from a
  name.
- The proofs about the draw read the pages the same way as the program does, so they wouldn't notice
  a change of layout that made older files unreadable.

## What's checked at run time
Each command checks the draw as it loads it: the checksums, the seal, the header, the names, the
scores and that it's sound. Recovery checks the journal's checksum, and that the file's pages are
ones which the interrupted commit found or wrote. A failure is reported as damage. The checksums
have 32 bits and the digest 64, so they catch accidents, and not a forgery.

## What's only tested
- That a kill, a power cut or a failing disk leaves the last commit whole, even during recovery. A
  simulated disk fails at each file operation, and test/kill.sh kills the real program.
- That the locks make commands which run at once take turns, and keep `show` from seeing half of a
  commit.
- That damaged files are reported, that all that's committed loads again, and that the page file's
  layout stays the same.
- That recovery tells the journal's own page file from any other commit's, and that a mix of two
  commits is reported. Both are tried on generated histories of two copies, new and older.
- That draws and journals from older builds open and recover.
- That a folder which was moved away and back again still commits.
- Reading the list of players.
- That a session takes a score from its line as it was typed.
- Which edit or savepoint the words of a command ask for, and the wording of all that's printed,
  including the draw that `show` prints. Random sessions are compared with a model.
- Which lines a correction prints, which entries its refusal lists, and that taking those back in
  that order clears the way.
- That a commit doesn't write a page whose change was rolled back, and that many savepoints don't
  make a commit or a rollback slow, even with renames under them.

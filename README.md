# Draw journal

Keeps a tennis draw in a file of fixed-size pages, with a rollback journal, nested savepoints and
recovery after a crash. Build it with `stet build`, which writes tmp/main, and put that on your PATH
as `draw`.

## Using it
A draw lives in a folder. Make one from its lines, top to bottom. There have to be 2, 4, 8, 16 … of
them, and a line that says `bye` is empty. `result` and `withdraw` each commit at once.

    printf '%s\n' Ann bye Bo Cy Di Ed 'Flo Ray' Gus | draw cup new
    draw cup result Bo Cy 6-4 6-3
    draw cup withdraw Ed
    draw cup show

To try a change first, open a session. Type its commands (`help` lists them), or pipe them in:

    draw cup session <<'END'
    result Ann Bo 7-5 7-5
    savepoint injury
    withdraw "Flo Ray"
    show
    rollback to injury
    commit
    END

That stores Ann's win, and not the withdrawal. Nothing in a session is stored until `commit`.

| Exit code | Meaning |
|-|-|
| 1 | An edit or a list was refused, or a session ended with edits that weren't committed |
| 2 | The command line is wrong, or the folder has no draw |
| 3 | The draw is busy or damaged, or reading or writing failed. `show` tells whether a commit that was under way took effect |

## How it's stored
`pages` has 4,096-byte pages, each with a checksum. A command loads and checks all of them, and a
transaction's edits and savepoints stay in memory. A commit saves the old contents of the changed
pages in `journal`, overwrites just those pages, syncs them, and removes the journal. Any command
that finds a journal first puts the old contents back. So never delete a journal, and copy a draw as
a whole folder, while nobody is editing it.

In src/, pages.stet has the savepoints, store.stet the commit and recovery, sheet.stet the layout
and bracket.stet the rules. Loading a draw of 262,144 players takes about 50 ms.

## What's proved
- **Savepoints.** Going back to a savepoint makes every page what it was when that mark was set,
  however marks were nested or released. Earlier marks still stand for the same pages.
- **The journal.** What a commit puts in the journal leads back to the pages that the transaction
  began with, and decodes as it was encoded. A commit overwrites a page only after saving a journal
  that has it, and removes the journal only after a sync that follows its last write.
- **Results.** A result is accepted only if the pages show both players in the same undecided match,
  and neither has withdrawn. The winner then advances.
- **Withdrawals.** A withdrawal advances an opponent who's already in the match. After any result or
  withdrawal, each match's winner came from that match and hadn't withdrawn there, and no walkover
  is still owed. That's checked as a draw is loaded, and proved to be kept by each edit.
- **No overwriting.** No result or withdrawal changes who won a decided match, and a session's
  command that's refused changes no page.

## What's only tested
- That a kill, a power cut or a failing disk leaves the last commit whole, even during recovery. A
  simulated disk fails at each file operation, and test/kill.sh kills the real program.
- Making a draw, finding a player by name, finding their place and their match (so that every fair
  result is accepted), scores, and all that's printed. Random sessions are compared with a model.
- That a rollback rewrites no page but those changed since its mark.
- That commands which run at once take turns, and that damaged files are reported.

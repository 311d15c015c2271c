# Notes

## Open questions
None.

## Rules that must always hold
1. Going back to a savepoint puts every page back as it stood at that mark, and so every name, and
   keeps what I did before the mark.
2. Whenever the program is killed, even while it recovers, I get the last committed draw back whole.
   Once it has said that a commit is done, that commit is never lost.
3. No page of the draw's file changes until its old contents are safe in the journal.
4. A result is accepted only when the stored draw shows that both players have reached that match. A
   session's own edits count as part of the stored draw.
5. When a player withdraws, the opponent advances, and the player who withdrew never does, unless
   I reinstate them.
6. An edit that's refused changes nothing. Only the corrections (`correct`, `erase` and
   `reinstate`) can change a match that's been decided.
7. A damaged draw is reported, and never shown or edited as if it were sound. A stored draw that's
   shown or edited is, as a whole, one that was committed.
8. Neither a commit nor a recovery mixes its pages with those of another copy of the draw. A journal
   only undoes the commit that wrote it, and not another that made the same entries. README.md has
   the limits of this rule and rule 7, for files from older builds.
9. When it says "committed", the edits are in the draw that had the folder's name as the commit
   began.
10. A score is stored as I typed it, but for its spacing and one enclosing pair of quotes.
11. An edit never guesses between two players, and every player can be reached by their name: the
    one that the list gave, or else the one from their latest rename.
12. After a correction, the draw shows what it would if that one entry had been made rightly, or
    never made. Every other result, score and withdrawal stays as I entered it, and so do the byes.
13. A correction that would take away a match's winner is refused while any entry rests on that
    match. Taking back the entries that it lists, in that order, clears the way.
14. A rename changes that one player's name and nothing else. Every line, result, score and
    withdrawal stays, even a score that mentions the old name.
15. No other edit changes a name.

## Other rules
- Two players can't share a name, whatever its case and however its accents were typed, though they
  may differ just in their kinds of apostrophe, hyphen or space, or in unseen characters. Nobody can
  be named "bye". A name, a score or a savepoint can't have a control character.
- So `rename` refuses another player's name, and "bye", with exit 1. Two players swap names by way
  of a third name. A name that a rename has replaced is free for anyone.
- `rename` refuses a wrong player first, then a new name that's empty, has a control character, is
  "bye" or is taken.
- A name that could be several players is refused even if only one of them has a match to play.
- In the list of players, blank lines, byte-order marks and the spaces around a name don't count. A
  bye can't meet a bye. The program never reorders the list, or adds byes to it.
- A line number in a refusal of `new` counts every line of the list, even a blank one.
- A new name is read as a line is, so a tab or a line break around it doesn't count. One inside it
  is a control character.
- A player whom an older draw has as blank or "bye", but for unseen characters, is also found by
  `''` or `bye`. Renaming them to the name that they have is refused, as it is for anyone else.
- A score is optional free text, and isn't checked against the rules of tennis. The single
  `result` and `correct` commands join its words with one space, and keep any quotes and spaces in
  them.
- A correction doesn't ask whether its entry has been committed. One that's undone by another edit,
  and not by a rollback, still counts as an edit to commit. So does a rename that another undoes.
- A wrong name is refused first, then a score with a control character, then a pair who have no
  result or a player who hasn't withdrawn, and last a correction that later entries rest on.
- `correct` compares scores exactly as they're stored. A score that's replaced or erased is never
  shown again, nor is a name that's replaced, but its text stays in the page file.
- If a player withdraws before the opponent is known, that's recorded at once, and whoever reaches
  that match later gets a walkover.
- A player who has lost, has withdrawn or is the champion can't withdraw. If both players in a match
  drop out, the second has already advanced, and so withdraws from the next round.
- A savepoint's name is matched exactly. It may be used again, and then means the newest such mark.
- A piped session stops at the first line that's refused, and keeps only its earlier commits. At a
  terminal, the session goes on.
- After a refused rollback, the next `commit` is refused even if there's nothing to commit. A line
  such as `commit now` isn't a commit, and doesn't use up that refusal.
- One editor has the draw at a time, and a session counts until it ends. Another waits five seconds
  and then gives up. `show` works meanwhile, and prints the last commit.
- If the page file is replaced or damaged while a session is open, a commit that has edits is
  refused, and the session ends and leaves the file alone.
- So is one whose folder's name, as given on the command line, no longer leads to the folder that
  was opened, even if it leads to an identical copy or to nothing. Neither folder changes. A folder
  that was moved away and back, or that the name reaches by a link, commits as usual.
- A page file that has lost whole pages, or has gained some, is reported as a mix is: `its pages
  aren't those of one commit`.
- `new` never replaces a draw.

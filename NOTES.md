# Notes

## Open questions
None.

## Rules that must always hold
1. Going back to a savepoint puts every page back as it stood at that mark, and so every name, and
   keeps what I did before the mark.
2. Whenever the program is killed, even while it recovers, I get the last committed draw back whole.
3. Once it has said that a commit is done, that commit is never lost, and it's in the draw that had
   the folder's name as the commit began.
4. No page of the draw's file changes until its old contents are safe in the journal.
5. A draw that's shown or edited is, as a whole, one that was committed, and a damaged one is
   reported. Neither a commit nor a recovery mixes in the pages of another copy, and a journal only
   undoes the commit that wrote it, not another that made the same entries. README.md has the limits
   of this rule, for files from older builds.
6. A result is accepted only when the stored draw shows that both players have reached that match. A
   session's own edits count as part of the stored draw.
7. When a player withdraws, the opponent advances, and the player who withdrew never does, unless
   I reinstate them.
8. An edit that's refused changes nothing.
9. A score is stored as I typed it, but for its spacing and one enclosing pair of quotes.
10. An edit never guesses between two players, and every player can be reached by their name: the
    one that the list gave, or else the one from their latest rename.
11. Only the corrections (`correct`, `erase` and `reinstate`) can change a match that's been
    decided. After one, the draw shows what it would if that one entry had been made rightly, or
    never made. Every other result, score and withdrawal stays as I entered it, and so do the byes.
12. A correction that would take away a match's winner is refused while any entry rests on that
    match. Taking back the entries that it lists, in that order, clears the way.
13. Only a rename changes a name, and it changes that one player's name and nothing else. Every
    line, result, score and withdrawal stays, even a score that mentions the old name.

## Other rules
- A name, in the list or from `rename`, can't be "bye", have a control character or be another
  player's, whatever its case and however its accents were typed. Two names may differ just in their
  kinds of apostrophe, hyphen or space, or in unseen characters. Byte-order marks don't count, nor
  does white space around a name, but a tab or a line break inside one is a control character.
- A name that a rename has replaced is free for anyone, so two players swap names by way of a third.
- A name that could be several players is refused even if only one of them has a match to play.
- A player whom an older draw has as blank or "bye", but for unseen characters, is also found by
  `''` or `bye`. Giving them that name again is refused, and isn't `nothing to rename`.
- Blank lines in the list of players don't count, except in the line numbers of a refusal. The
  program never reorders the list, or adds byes to it.
- An edit refuses a wrong player first. `rename` then refuses a new name that's empty, has a control
  character, is "bye" or is taken, in that order. A correction refuses a score with a control
  character, then a pair who have no result or a player who hasn't withdrawn, and last a change that
  later entries rest on.
- `correct` compares scores exactly as they're stored.
- An edit that's undone by another edit, and not by a rollback, still counts as an edit to commit.
- If both players in a match drop out, the second has already advanced, and so withdraws from the
  next round.
- A savepoint's name can't be empty or have a control character, and is matched exactly. It may be
  used again, and then means the newest such mark.
- After a refused rollback, the next `commit` is refused even if there's nothing to commit. A line
  such as `commit now` isn't a commit, and doesn't use up that refusal.
- A commit that has edits is refused if the page file was replaced or damaged during the session, or
  if the folder's name, as given on the command line, no longer leads to the folder that was opened.
  That holds even if it leads to an identical copy. The session ends, and no file changes. A name
  that reaches the folder by a link commits as usual.
- A page file that has lost whole pages, or has gained some, is reported as a mix is: `its pages
  aren't those of one commit`.

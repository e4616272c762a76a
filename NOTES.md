# Notes

## Open questions
None.

## Rules that always hold
Who may see and do what:
- Anyone with an account can start a shortlist, up to 200 of them, and is its researcher for good.
- Only a shortlist's team can see or download it, and downloading changes nothing. Someone who is invited sees just its title and its researcher. Staff and admins manage accounts, and see no more of it than a stranger does.
- A shortlist shows addresses only to its current team. They see the sign-in address of the researcher, of each member and of everyone who has gone, as an invitation says before it's accepted. Only the researcher sees those that are just invited, and inviting doesn't tell whether an address has an account.
- Only the researcher edits a shortlist, scores its candidates, sets minimums, drops candidates and brings them back, invites people, moves it to another stage and records the choice.
- Members control only their own weights. The researcher has none.
- Weights are sealed until the reveal: while weighting is open, nobody sees anyone else's, on a screen or in a file, not even the researcher.

The team:
- Nobody is on a team unless they were invited, and accepted.
- Nobody whose weights are in can leave or be removed. From the opening of weighting, nobody else goes without the rest being able to see who.
- A team can change until its shortlist is decided or called off, and never after. Nobody is then invited, joins, leaves or is removed. Waiting invitations lapse: they leave the home screen, can't be accepted, declined or withdrawn, and are marked as lapsed for the researcher.

The decision:
- A shortlist goes from scoring to weighting to comparing to decided, and never back to scoring.
- Weighting first opens only when there are two criteria or more, every score is in, and two candidates or more are in the running. From then on, nobody changes the title, the background, the scores, the criteria, their minimums or the candidates, or deletes the shortlist.
- A member's weights are whole points, one number for each criterion, and add up to one hundred. They change only while weighting is open, and someone's are in at the reveal.
- The round goes up by one each time weighting opens, and at no other time.
- Nobody is counted as having weighed in a round unless they saved in it, and the count never tells whether their points changed.
- A candidate's total is the sum of its scores times the weights. Equal totals are shown as ties.
- Everyone whose favorite loses has a criterion named for them, and the team can see that before the choice is recorded.
- The choice is one of the candidates, and is final. It may go against the weights, but then it has a reason.
- Every score, weight, total and favorite in a downloaded file is the same as the app's own.

The running:
- A candidate that's out is never ranked, part of a tie or an explanation, a favorite, a winner or the choice. From the opening of weighting, at least one is in the running.
- After the lock, who is in the running changes only by the researcher's drop or return, which the team can always see, and never once the shortlist is closed.
- Minimums, drops and returns never change a score, a weight, a total, the stage or the round.

Text:
- Gaps and direction controls never pass for a reason, make a new name or turn the app's words around.
- No two rows of weights have the same label.

## Other rules
Scoring:
- A shortlist has up to 8 criteria and 12 candidates, and up to 20 members, counting those who are invited. Scores are whole numbers.
- A criterion may have a minimum, a whole number from 1 to 10. A candidate that scores below any minimum is ruled out. An equal score passes, and a missing one rules nobody out. The team sees the minimums beside the scores and the sliders, with each failing score marked in words.
- Unsaved points, and what's typed in a dialog, stay on the device until they're saved, canceled or discarded, or the person signs out. Escape and a click beside a dialog only close it.
- The question before the lock says that unsaved typing won't count, and names each part of that shortlist that has some in any tab on this device: a candidate, a criterion, a new one of either, or the title or background. The researcher can still lock, and canceling keeps the typing.

Names and other texts:
- A title, a name or a needed reason can't be blank, and no two candidates or criteria can have the same name. Names are the same if they differ only in case, in the width of their gaps or in invisible characters, with a Braille blank counting as a gap. A blank or matching text that an earlier release saved stays, and doesn't block an edit that leaves it alone.
- Direction controls (U+202A to U+202E, and U+2066 to U+2069) are accepted in any text, and left out wherever it's shown or downloaded, whichever release saved it. They don't count toward its limit on length, up to that many of them. They're left out of an address that's pasted into an invitation too.
- A person's address goes beside their name if it's the same as another on the Team tab, present or gone, is the same as "Combined", or has both "(" and "@" in it. That's done in the results, the record of the choice, the download, and the reveal's question for those who are carried over.

Joining and going:
- An invitation is for an email address, and waits on the home screen of whoever signs in with it. The app doesn't mail it.
- Any address that can have an account can be invited. Two spellings are the same address just when sign-in treats them so: case doesn't count, nor how an accent is encoded, but the accent does. Addresses are shown in lower case.
- The Team tab lists everyone who has gone since weighting first opened, with whether they left or were removed, and the round. The results name those who were removed. Each has one line, which goes only if that same account rejoins. They aren't counted, and use up no place. Those who went before the app kept this list aren't on it.

Rounds:
- The researcher can reveal the weights as soon as one member's are in, and can reopen weighting for another round until the choice is recorded, even with one candidate in the running.
- Weights from an earlier round are still in, but are "carried over" until their member saves in this one, even the same points. The count gives them apart, as in "Weights are in from 1 of 3, with 2 carried over." The Team tab marks the member "Carried over", even after the reveal. While weighting is open, their home screen reminds them, and their form says that saving keeps the points. The question before the reveal names them, and says that their earlier weights will count. Any that an earlier release saved count as saved in the shortlist's current round.
- Revealing or calling off is refused as out of date if who has weighed in has changed since the screen showed it, which includes a first save of weights that were carried over. Only recording the choice is refused for a drop or return that the screen missed, and it is even if the same candidates are in the running again.
- From the opening of weighting until the choice, the researcher can call a shortlist off. That's final, and hides the weights.
- To correct a locked score, the researcher starts again from a copy. It keeps the minimums and every candidate, and has no weights, drops or list of those who have gone. It invites the members afresh, and each address whose invitation is waiting or has lapsed.

Drops and returns:
- While weighting or comparing, the researcher can drop a candidate that's in the running, with a reason of up to 200 characters, and can bring a dropped one back. The results follow at once. The refusal to drop the last one suggests calling the shortlist off. A shortlist allows 24 drops in all, and returns don't count.
- The Scores tab lists every drop and return for good, oldest first, with the candidate, the time, the round and a drop's reason. It marks those made once any weights had been revealed, in any round. The record of the choice names each candidate that stands dropped, with the reason.

The results:
- The combined weights are everyone's points added together, so nothing is rounded. Each member whose weights are in is counted, even if their account is disabled, and nobody else is.
- The criterion that's named is the one with the favorite's largest lead over the winner: weight × (favorite's score − winner's score). If criteria tie for that, all of them are named.
- Someone with tied favorites hasn't lost if one of them wins. Otherwise each pair of favorite and winner is explained.
- In the team's ranking and a member's own, candidates that are out come last, highest total first, muted, with their totals and every minimum missed or the drop's reason. The table of totals marks them as out. If only one is left in the running, the results say so.
- Beside the winner, the results name each candidate that's out and would have led or tied, and by how much it would have led. Each member's card does the same against their own favorite, and that alone isn't losing.

The download:
- The Download button by the title works at every stage. It saves a CSV file of what's saved at that moment, without notes or evidence. The file has up to three blocks, with an empty row between them:
  1. "Shortlist" and the title, "Stage" as the home screen words it, and once decided, "Choice", the candidate and any reason.
  2. "Candidate", each criterion as the Scores tab heads it, and "Standing". Each candidate follows in that tab's order, with its scores, and "In the running" or the app's words for why it's out. A missing score is an empty cell.
  3. "Weights", each criterion's name, each candidate's name, with " (out)" if it's out, and "Favorite". Each member who has saved weights follows, named and ordered as in the results, and then "Combined", each with the points, every total and the favorite. Tied favorites are joined by " / ", in the candidates' order. While weighting is open, the only row is the downloader's own, with no "Combined", from which the others' could be worked out. Once called off there's none, not even their own. With no rows, the block is left out.
- The file is named for the title, cut to 230 bytes, and a title of nothing but dots gives Shortlist.csv. The browser replaces characters that the device doesn't allow.
- In the file, numbers are plain digits. Commas, quotes, line breaks and accents survive in a spreadsheet. Text that it would run as a formula or change as a number, such as =1+1 or 007, gets an apostrophe in front. So does a formula's sign straight after a comma, a semicolon, a tab or a line break, since some spreadsheets start a new cell there. NULs and the spaces around a text, which could hide such a sign, are left out.

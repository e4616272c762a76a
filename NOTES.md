# Notes

## Open questions
None.

## Rules that always hold
Who may see and do what:
- Anyone with an account can start a shortlist, up to 200 of them, and is its researcher for good. Nobody takes over, even if that account is disabled.
- Only a shortlist's team can see it. Someone who is invited sees just its title and its researcher. The site's staff and admins manage accounts, and see no more of a shortlist than a stranger does.
- Only a shortlist's team can download it, and downloading changes nothing.
- A shortlist shows addresses only to its current team, and those that are only invited to its researcher alone.
- Only the researcher edits a shortlist, scores its candidates, sets minimums, drops candidates and brings them back, invites people, moves it to another stage and records the choice.
- Nobody is on a team unless they were invited, and accepted.
- From the opening of weighting, nobody drops off a team without the rest being able to see who.
- A decided or called-off shortlist's team never changes: nobody is invited, joins, leaves or is removed.
- Members control only their own weights. The researcher has none.
- Weights are sealed until the reveal: while weighting is open, nobody sees anyone else's, on a screen or in a file, not even the researcher.

The decision:
- A shortlist goes from scoring to weighting to comparing to decided, and never back to scoring.
- Weighting first opens only when there are two criteria or more, every score is in, and two candidates or more are in the running.
- Once weighting has opened, nobody changes the scores, the criteria, their minimums or the candidates.
- A member's weights are whole points, one number for each criterion, and add up to one hundred.
- Weights change only while weighting is open, and someone's are in at the reveal.
- The round goes up by one each time weighting opens, and at no other time.
- Nobody is counted as having weighed in a round unless they saved in it, and the count never tells whether their points changed.
- Nobody whose weights are in can be taken off the team.
- A candidate's total is the sum of its scores times the weights. Equal totals are shown as ties.
- Everyone whose favorite loses has a criterion named for them, and the team can see that before the choice is recorded.
- The choice is one of the candidates, and is final. It may go against the weights, but then it has a reason.
- Every score, weight, total and favorite in a downloaded file is the same as the app's own.

The running:
- A candidate that's out is never a favorite, a winner or the choice, and from the opening of weighting at least one is in the running.
- After the lock, who is in the running changes only by the researcher's drop or return, which the team can always see, and never once the shortlist is closed.
- Minimums, drops and returns never change a score, a weight or a total.

Text:
- Gaps and direction controls never pass for a reason, make a new name or turn the app's words around.
- No two rows of weights have the same label.

## Other rules
- Anyone can make an account, unless the host has made joining by invitation only.
- A score is a whole number from 0 to 10, and higher is always better, so a cheap supplier scores high on price.
- A shortlist has up to 8 criteria and 12 candidates, each with its own name, and up to 20 members, counting those who are invited. Names that differ only in case, in the width of their gaps or in invisible characters are the same name.
- The Braille blank, U+2800, counts as a space wherever the app asks whether a text is blank, or two names are the same. Real Braille is text. A title, a name or a needed reason that has only gaps and invisible characters is refused. One that an earlier release saved stays, and an edit that leaves it alone isn't refused for it.
- Direction controls (U+202A to U+202E, and U+2066 to U+2069) are accepted in any text, and left out wherever it's shown or downloaded, whichever release saved it. They don't count toward its limit on length, up to that many of them. They're left out of an address that's pasted into an invitation too. Hebrew and Arabic are drawn in their own direction.
- A criterion may have a minimum, a whole number from 1 to 10. A candidate that scores below any minimum is ruled out. An equal score passes, and a missing one rules nobody out. The team sees the minimums beside the scores and the sliders, with each failing score marked in words.
- While weighting or comparing, the researcher can drop a candidate that's in the running, with a visible reason of up to 200 characters, and can bring a dropped one back. Neither changes the stage or the round, and the results follow at once. The last one in the running can't be dropped, and the refusal suggests calling the shortlist off. A shortlist allows 24 drops in all, and returns don't count.
- The Scores tab lists every drop and return for good, oldest first, with the candidate, the time, the round and a drop's reason. It marks those made once any weights had been revealed, in any round.
- Ranks, favorites, winners, ties and explanations count only candidates in the running, as does a member's own ranking. If only one is left, the results say so. Those that are out come last, highest total first, muted and unranked, with their totals and every minimum missed or the drop's reason. The table of totals marks them as out.
- Beside the winner, the results name each candidate that's out and would have led or tied, and by how much it would have led. Each member's card does the same against their own favorite, and that alone isn't losing.
- Recording the choice from a screen that missed a drop or return is refused as out of date, even if the same candidates are in the running again. No other move is refused for that. The record of the choice names each candidate that stands dropped, with the reason.
- The combined weights are everyone's points added together, so nothing is rounded. A member who saved no weights isn't counted.
- The criterion that's named is the one with the favorite's largest lead over the winner: weight × (favorite's score − winner's score).
- Someone with tied favorites hasn't lost if one of them wins.
- If criteria tie as the reason, all of them are named. If favorites or winners tie, each pair is explained.
- The reveal needn't wait for everyone. The researcher can reveal the weights as soon as one member's are in, and can reopen weighting for another round until the choice is recorded, even with one candidate in the running.
- Weights from an earlier round are "carried over" until their member saves in this one, even the same points. The count gives them apart, as in "Weights are in from 1 of 3, with 2 carried over." The Team tab marks the member "Carried over", even after the reveal. While weighting is open, their home screen reminds them, and their form says that saving keeps the points. The question before the reveal names them, and says that their earlier weights will count. For every other rule, those weights are in. Any that an earlier release saved count as saved in the shortlist's current round.
- Revealing or calling off is refused as out of date if who has weighed in has changed since the screen showed it. That includes a first save of weights that were carried over.
- An invitation is for an email address, and waits on the home screen of whoever signs in with it. The app doesn't mail it. It says, before it's accepted, that the team will see that address.
- The Team tab gives the sign-in address of the researcher, of each member and of everyone who has gone. Addresses are shown in lower case.
- Any address that can have an account can be invited, and inviting doesn't tell whether it has one. Two spellings are the same address just when sign-in treats them so: case doesn't count, nor how an accent is encoded, but the accent does.
- People can join and go until the shortlist is decided or called off, even while comparing. Someone who joins sees what the rest of the team does.
- The Team tab lists everyone who has gone since weighting first opened, with whether they left or were removed, and the round. Each has one line, which goes only if that same account rejoins. They aren't counted, use up no place, see nothing of the shortlist, and aren't carried into a copy. Those who went before the app kept this list aren't on it.
- Where two people on the Team tab, present or gone, have the same name by the rule for candidates' names, the results and the record of the choice give the address beside that name. So do the download, and the reveal's question for those who are carried over. The same goes for a name that's the same as "Combined", or has both "(" and "@" in it. The results also name anyone who is listed as removed.
- When a shortlist is decided or called off, waiting invitations lapse. They leave the home screen, can't be accepted, declined or withdrawn, and are marked as lapsed for the researcher. A copy still invites those addresses.
- A shortlist can be renamed or deleted only during scoring. After that it can be called off, unless a choice has been recorded. Calling it off is final, and hides the weights. To correct a locked score, the researcher starts again from a copy, which keeps the minimums and every candidate, has no weights or drops, and invites the team afresh.
- Everyone on the team has a Download button by the title, at every stage. It saves a CSV file, named for the title, of what's saved at that moment, without notes or evidence. The file has up to three blocks, with an empty row between them:
  1. "Shortlist" and the title, "Stage" as the home screen words it, and once decided, "Choice", the candidate and any reason.
  2. "Candidate", each criterion as the Scores tab heads it, and "Standing". Each candidate follows in that tab's order, with its scores, and "In the running" or the app's words for why it's out. A missing score is an empty cell.
  3. "Weights", each criterion's name, each candidate's name, with " (out)" if it's out, and "Favorite". Each member who has saved weights follows, named and ordered as in the results, and then "Combined", each with the points, every total and the favorite. Tied favorites are joined by " / ", in the candidates' order. While weighting is open, the only row is the downloader's own, with no "Combined", from which the others' could be worked out. Once called off there's none, not even their own. With no rows, the block is left out.
- A title that's too long for a file's name is cut to 230 bytes there, and one of nothing but dots gives Shortlist.csv. The browser replaces characters that the device doesn't allow.
- In the file, numbers are plain digits. Commas, quotes, line breaks and accents survive in a spreadsheet. Text that it would run as a formula or change as a number, such as =1+1 or 007, gets an apostrophe in front. So does a formula's sign straight after a comma, a semicolon, a tab or a line break, since some spreadsheets start a new cell there. NULs and the spaces around a text, which could hide such a sign, are left out.
- The weights of someone whose account is disabled still count.
- Unsaved points, and what's typed in a dialog, stay on the device until they're saved, canceled or discarded, or the person signs out. Escape and a click beside a dialog only close it.
- The question before the lock names each of that shortlist's candidates and criteria that has unsaved typing on this device, in any tab, and says that it won't count. It also mentions a new one that was begun, and the title or background, which lock too. The researcher can still lock, and canceling keeps the typing.

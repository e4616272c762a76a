# Same Facts, Different Priorities

A web app for a small team that's choosing a supplier. A researcher scores the candidates, and then locks the scores. Everyone else spreads 100 points over the criteria, in private. The app then shows each person's favorite, the team's, and the criterion behind each favorite that loses, and the researcher records the choice. A candidate can be out of the running, because it misses a minimum or the researcher has dropped it, and the results then show what that cost. Anyone on the team can download the numbers as a CSV file, for a spreadsheet. NOTES.md has the rules.

    stet run --watch    # serves it at http://127.0.0.1:8081, and needs Node 22.15 or later
    stet prove --thorough && stet test --thorough --scripts

Create an account with the code that it prints, start a shortlist, and invite people on its Team tab. No admin is needed. If you add one (see below), they can invite and disable accounts and give roles, and admins can demote or disable each other.

## What's proved
**No request to the server can break these** (`State.rules` in src/state.stet, with src/rules.stet):
- Only the researcher changes a shortlist or its scores. Weighting first opens only with every score in and two candidates that meet the minimums. The scores, the minimums, the title and the background never change after that.
- Nobody starts a shortlist, or copies one, if they already have 200.
- An edit keeps each score in its criterion's column, and a shortlist within 8 criteria and 12 candidates. That a new shortlist starts out so is only tested.
- A member's weights are changed only by that member, and only while weighting is open. They have a number for each criterion, and add up to 100. Nobody whose weights are in is taken off the team.
- Opening a round marks all the weights that are in as carried over, and nothing else marks any. Only that member takes the mark off, while weighting is open. Saving always does, even with the same points. That they can't do it except by saving or taking their weights back is only tested.
- The stages go in order. The round goes up by one each time weighting opens, and at no other time. Someone's weights are in at the reveal.
- From the opening of weighting, at least one candidate is in the running. Who is in it then changes only by the researcher's drop or return, while weighting or comparing. Each is logged for good, with the true time, the round and whether it follows a reveal. It changes no score, weight, stage or round.
- A drop is of a candidate in the running, and has a reason that isn't blank. A return is of a dropped one. A shortlist has at most 24 drops.
- The choice comes after the reveal, is a candidate in the running, and is final. If another in the running has a higher total under the combined weights, it has a reason that isn't blank.
- Only the researcher invites, and joining takes an invitation to your address.
- Whoever starts or joins a team has their account's address saved, and never any other.
- Once weighting has opened, whoever goes is recorded, with the round and whether they left or were removed. Nobody else is. The record never changes, and is removed only if that account rejoins.
- Once a shortlist is decided or called off, its members and its invitations never change.

Two things that these rely on are only tested: looking up an account's address, and telling whether a text is blank.

**The results that the server sends are right for the saved scores and weights** (`get` in src/board.stet, with src/results.stet, share/running.stet and share/tally.stet). A *board* is all that the server sends one person about one shortlist. Its texts have their direction controls taken out. That this changes no score, minimum, drop or return is proved, but that it leaves the rest of each text alone is only tested.
- A board has the saved scores, stage and round, and the reader's own weights. It has results just when the weights are revealed, and a choice just when one is recorded. Each member who has saved weights is counted once, under their own name, and nobody else is.
- A board lists the researcher, each member and everyone who is recorded as gone, each once, with their own name and saved address. It marks just the members whose weights are in, and just those whose weights are carried over.
- A board has the whole log of drops and returns, at every stage. A candidate is out exactly when it misses a minimum, or was dropped and hasn't been brought back. The board then gives just the minimums that it missed, or that drop's reason.
- A total is the sum of the scores times the weights, whether or not the candidate is out, and the combined weights are the sum of everyone's. The winners, and each member's favorites, are exactly the candidates with the highest total of those in the running, ties included.
- Beside the winners, and beside each member's favorites, the results name exactly the candidates that are out and have at least that total, each with its lead.
- A candidate never wins if everyone who's counted prefers the same other one in the running.
- Someone gets an explanation exactly when none of their favorites wins, and then one for each pair of favorite and winner. It gives each criterion's lead, and names exactly those with the largest. They gave points to each one that's named, and their favorite beats the winner on it.
- A choice that's shown has the saved candidate and reason, and is said to follow the weights exactly when it's a winner.

The rest of a board is only tested, including its title, which member is marked as you, and the lists that the count of weights is made from. So is what the page makes of a board, apart from the download's rows.

**The download's rows have the board's numbers** (site/src/spreadsheet.stet):
- Each candidate has a row, in order, with its name and its scores, and an empty cell for a missing one.
- With results, each person who's counted has a row, in order, with their points, totals and favorites. The last row has the combined weights, the totals under those and the winners.
- Without results, there's one row of weights if weighting is open and the board marks the downloader's as in, and otherwise none. It has their own points, totals and favorites.

The headings, the members' names, the stage, the choice and the standings are only tested. So are fetching a fresh board, putting the rows together and writing them as CSV.

**Who gets in, and what they can learn** (src/access.stet and src/privacy.stet):
- The function that opens a shortlist lets someone in exactly when they're on its team, and their role and its stage allow the action. The same actions are listed for the page to offer. A stranger is refused as if the shortlist weren't there. That each route asks for the right action is only tested.
- A shortlist's board tells you nothing of another member's weights except that they're in, and whether they're carried over, unless they're revealed and you're on the team.
- No board tells you anything of the scores of a team that you aren't on.
- Only the researcher's board tells which addresses are invited.
- Apart from those, a board gives away someone's saved address only if you're on the team, and they're on it or listed as gone.
- The compiler checks that, apart from the rules, only the two readers in src/access.stet look inside scores and weights.

A refusal to send a board gives none of that away either. The other routes are only tested for such leaks, and nothing checks how long a reply takes.

The proofs are about calls that return, so they don't rule out a panic. They take the store's library on trust, and the rules cover this build's changes, and not rows that another release saved.

## What's checked as it runs
- Every rule in `State.rules`, at each change. The one that only staff set someone else's name has no proof.
- The range of a score, a minimum or someone's points, the length of each text and the number of addresses to invite, by their types, as a request is read.

## What's only tested
- That people can do what they should be able to, that what they sent is what's saved, and that they're told why when they're refused. src/routes.tests compares the server with a plain model of the stages, the weights, who has weighed in this round, the running, the team and each person's download, on generated steps.
- Everything that the page shows, including the rankings that it works out for itself, that it keeps unsaved typing, and that the question before the lock names it.
- That direction controls are taken out of every screen, refusal and file, and that nothing else is.
- That only the team gets a file, and that downloading changes nothing.
- That the file keeps commas, quotes, line breaks and accents, and marks formulas as text. The tests read it with a CSV parser, and not with a spreadsheet.
- That "Scale to 100" never turns two priorities round. That its points add up to 100 is proved.
- That no route gives away a team's scores or drops, a member's hidden weights, whether their points changed in a new round, a team's addresses or those that are invited.
- That the results give an address beside just the names that are shared or could pass for a label, and so that no two rows of weights have the same label. Picking those names out of a list is proved, but not which names are alike, or that the list has everyone.
- That a copy keeps the minimums and every candidate, and that a choice is refused from a screen that missed a drop or return.
- That teams which an earlier release saved get their addresses as the server starts, and that their weights count as saved in the current round. Also that its shortlists go on working if they have blank or matching names, or direction controls.
- That disabling an account leaves its weights in the count, and that someone who joins after the reveal sees the results and leaves them as they were.
- That any account's address can be invited, by just the spellings that sign in to it, and that inviting doesn't tell who has an account.
- Screens that are out of date, people acting at once, lost replies, crashes and restarts.
- The limit of 20 members, and that no two candidates or criteria share a name. Letters of two alphabets that look alike still make two names.

The rules are about accounts, and not people. Nothing stops a researcher from weighing through a second account. The team sees its address, and anyone who was removed after weighting opened, but has to look, and letters of two alphabets can make two addresses that look alike. A researcher who reveals the weights and reopens weighting has seen them, as has the team, and the screen says "Round 2" while that round is open. The results and the download don't give the round. A researcher can also steer the result by dropping candidates. The team sees each drop, whether it followed a reveal and what it cost, but can't stop it.

## Limits
- Nobody takes over from a researcher. If their account is disabled, their open shortlists stay open for good.
- An account can be the researcher of 200 shortlists. Closed ones count, and can't be deleted.
- Anyone can make an account, so someone with many addresses can fill the server, or flood a person with invitations. To make joining by invitation only, set `anyone_may_join` to false in share/joining.stet, release again, and add an admin (see below). Staff then invite each person on the People screen.
- A text is blank if it has only spaces, Braille blanks (U+2800), control characters and those that Unicode says to ignore. A font may draw other characters as nothing, so a reason can still look empty, or two names the same.
- CSV has no way to say that a cell is text, so most spreadsheets show the apostrophe before a name such as =1+1, and may still read one such as May 5 as a date. One that's set to expect semicolons has to be told that the file has commas.
- To sign-in, and so to invitations, ann@müller.de and ann@xn--mller-kva.de are two addresses. An earlier release's forms let the browser turn the first into the second, so an account that was made then may need the second spelling.

## The code
src/ is the server, site/ is the page, and share/ has what both use. Start with src/state.stet and src/access.stet. src/saved.stet and src/privacy.stet are only for proofs.

The page uses Stet's look, data_table, dialog, menus, tabs, toasts, tooltips, MultiSelect, avatars and icons. It leaves data_table's grid, which edits a row's fixed fields, since here the researcher chooses the columns, and each cell has both a score and its evidence. The bars are drawn by hand, as there's no part for charts.

## Putting it online
Stet's pages are experimental. After changing a saved type, run `stet accept`.

For a hosting service, run `stet release --verify --target x86_64-linux-gnu` and then `stet deploy docker`, which adds a Dockerfile and out/backup. Ship everything in out/, and give it these settings. `stet doc DEPLOY BACKUPS` has the rest.
- HOST=0.0.0.0 serves other machines, and PORT is 8080 by default. HOSTS lists the names that people call it by, separated by commas, such as notes.example.com or a router's nas.lan or nas.fritz.box. The server refuses any other, apart from an address or a local name such as localhost.
- STET_BEHIND_PROXY=https says that a proxy in front of it handles TLS. With no proxy, as on a local network, set it to `none`. Passwords and cookies then travel unencrypted.
- DATA is the folder that it saves in, which has to be on a disk that lasts. After the first start, set DATA_THERE=1, so that it won't start empty if that disk is missing. Back it up with `out/backup --from FOLDER --to NEW_FOLDER`, and never with cp.
- ADMIN_EMAIL and ADMIN_PASSWORD add an admin. Use an address that's yours, since its mail can reset the password. If no admin can sign in, a new address adds another.
- SMTP is the mail relay's HOST:PORT, and SMTP_LOGIN is user:password@HOST if it needs a login. MAIL_FROM is the sender's address, and SITE_URL is where a mail's links lead.

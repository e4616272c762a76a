# Same Facts, Different Priorities

This web app helps a small team choose a supplier, and see where they disagree. A researcher scores the candidates, and locks the scores. Everyone else spreads 100 points over the criteria, in private. The app then shows each person's favorite, the team's, and the criterion behind each favorite that loses, and the researcher records the choice.

The researcher can also set minimum scores, drop a candidate or open another round, and anyone on the team can download the numbers as a CSV file. NOTES.md has the rules.

## Try it
You need Stet, and Node 22.15 or later. Run this in the project's folder, and open http://127.0.0.1:8081 once it's ready.

    stet run --watch

You'll play four people in turn, with the password `a-password` for each. To make an account, press **Create an account**, fill in the form and press **Join**. No mail is sent, so copy the code that the terminal prints, and press **Join** again.

1. Make an account for Rita, at rita@example.com. Press **New shortlist**, type Couriers and press **Start**. She's now its researcher.
2. For each of these, press **Add candidate**, type the name and the scores, and press **Add**. Scores go from 0 to 10, and higher is always better, so a cheap supplier scores high on Price.

   | Name | Price | Support | Speed |
   |-|-|-|-|
   | Acme | 9 | 4 | 5 |
   | Bolt | 5 | 6 | 9 |
   | Cedar | 6 | 9 | 6 |

3. On the **Team** tab, type `ann@example.com, bo@example.com, cy@example.com` and press **Invite**. Then press **Open weighting**, **Lock the scores** and **Sign out**.
4. Make an account for each of these people. As each one, press **Accept**, type their points, and press **Save my weights** and **Sign out**.

   | Name | Email | Price | Support | Speed |
   |-|-|-|-|-|
   | Ann | ann@example.com | 70 | 10 | 20 |
   | Bo | bo@example.com | 10 | 30 | 60 |
   | Cy | cy@example.com | 20 | 70 | 10 |

5. Sign in as Rita, open Couriers, and press **Reveal the weights** and **Reveal them**. The page says "Cedar is the team's favorite", with 2,130 against Bolt's 1,970 and Acme's 1,790. Cy's favorite wins, and the other two are explained:
   - Ann's card says "Prefers Acme to Cedar by 140, mostly for Price."
   - Bo's card says "Prefers Bolt to Cedar by 80, mostly for Speed."
6. Press **Record the choice**, leave Cedar picked, and press **Record it**. The whole team now sees "Cedar was chosen".

## What's proved, and what's only tested
This command checks the proofs and runs the tests.

    stet prove --thorough && stet test --thorough --scripts

**It's proved that no request can break these rules,** which the server also checks at each change (src/state.stet):
- Only the researcher changes a shortlist or its scores. Weighting first opens only with every score in and two candidates that meet the minimums, and the scores and minimums never change after that.
- A member's weights are changed only by that member, and only while weighting is open. They add up to 100. A new round marks them as carried over, and only that member can take the mark off.
- Joining a team takes an invitation from its researcher. Nobody whose weights are in is taken off it, anyone else who goes once weighting has opened is recorded, and a team never changes once its shortlist is decided or called off.
- From the opening of weighting, at least one candidate is in the running, and each drop and return is logged for good.
- The stages go in order. The choice comes after the reveal, is a candidate in the running, and is final. If it goes against the combined weights, it has a reason that isn't blank.

Those rules rely on two things that are only tested: looking up an account's address, and telling whether a text is blank.

**It's proved that the results that the server sends are right for the saved scores and weights** (src/board.stet). Each member who has saved weights is counted once, and nobody else is. A total is the sum of the scores times the weights. The winners, and each member's favorites, are exactly the candidates in the running with the highest total. Someone gets an explanation exactly when none of their favorites wins, and it names the criteria with the largest lead.

**It's proved that the download's rows have the same scores, weights, totals and favorites as the server sent** (site/src/spreadsheet.stet). The totals that the page has to work out for them are proved right too. Their headings, the members' names, putting the rows together and writing them as CSV are only tested.

**It's proved that the query behind a shortlist's screen keeps its secrets** (src/privacy.stet). It tells a stranger nothing of the scores or the addresses, and only the researcher which addresses are invited. Until the reveal, all that it tells you of another member's weights is whether they're in, and whether they're carried over. The other routes are only tested for such leaks, and nothing checks how long a reply takes.

**It's proved that the access check lets in just the team,** for the actions that their role and the stage allow (src/access.stet). That each route asks it about the right action is only tested.

**Take the rest as only tested,** unless there's a `claim` beside its code. The tests check these things, among others:
- People can do what they should be able to, what they send is what's saved, and they're told why when they're refused. src/routes.tests compares the server with a plain model, on generated steps.
- The page shows the right things, including the rankings that it works out for itself, and keeps unsaved typing.
- Direction controls are left out of what's shown, and names that could be confused are refused or given an address.
- The app copes with screens that are out of date, people acting at once, lost replies, crashes, and data from an earlier release.

The proofs don't rule out a panic. They take the store's library on trust, and the rules cover this build's changes, and not rows that another release saved.

## Limits
- The rules are about accounts, and not people, so nothing stops a researcher from weighing through a second account. The team sees its address, and anyone who was removed after weighting opened, but has to look. Letters of two alphabets can make two names or addresses that look alike.
- A researcher who reveals the weights and reopens weighting has seen them, as has the team. The screen says "Round 2" while that round is open, but the results and the download don't give the round.
- A researcher can steer the result by dropping candidates. The team sees each drop, whether it followed a reveal and what it cost, but can't stop it.
- Members can't see who was only invited, so they can't tell if such a person was left out.
- "Mostly for" names the criterion with the largest lead, which may be less than half of the gap.
- The downloaded file leaves out who wasn't counted, and whether the choice goes against the weights.
- Addresses that are typed but not yet invited go at a reload.
- Nobody takes over from a researcher. If their account is disabled, their open shortlists stay open for good.
- An account can be the researcher of 200 shortlists. Closed ones count, and can't be deleted.
- Anyone can make an account, so someone with many addresses can fill the server, or flood a person with invitations. To make joining by invitation only, set `anyone_may_join` to false in share/joining.stet, release again, and add an admin (see below). Staff then invite each person on the People screen.
- A text is blank if it has only spaces, Braille blanks (U+2800), control characters and those that Unicode says to ignore. A font may draw other characters as nothing, so a reason can still look empty, or two names the same.
- CSV has no way to say that a cell is text, so most spreadsheets show the apostrophe before a name such as =1+1, and may still read one such as May 5 as a date. One that's set to expect semicolons has to be told that the file has commas.
- To sign-in, and so to invitations, ann@müller.de and ann@xn--mller-kva.de are two addresses. An earlier release's forms let the browser turn the first into the second, so an account that was made then may need the second spelling.
- An address with an accent needs a mail relay that has SMTPUTF8. Without that, its code is never sent, and only the server's log says so.

## The code
src/ is the server, site/ is the page, and share/ has what both use. AGENTS.md says where to start.

The page uses Stet's look, data_table, dialog, menus, tabs, toasts, tooltips, MultiSelect, avatars and icons. It leaves data_table's grid, which edits a row's fixed fields, since here the researcher chooses the columns, and each cell has both a score and its evidence. The bars are drawn by hand, as there's no part for charts.

## Putting it online
Stet's pages are experimental. After changing a saved type, run `stet accept`.

For a hosting service, run `stet release --verify --target x86_64-linux-gnu` and then `stet deploy docker`, which adds a Dockerfile and out/backup. Ship everything in out/, and give it these settings. `stet doc DEPLOY BACKUPS` has the rest.
- HOST=0.0.0.0 serves other machines, and PORT is 8080 by default. HOSTS lists the names that people call it by, separated by commas, such as notes.example.com or a router's nas.lan or nas.fritz.box. The server refuses any other, apart from an address or a local name such as localhost.
- STET_BEHIND_PROXY=https says that a proxy in front of it handles TLS. With no proxy, as on a local network, set it to `none`. Passwords and cookies then travel unencrypted.
- DATA is the folder that it saves in, which has to be on a disk that lasts. After the first start, set DATA_THERE=1, so that it won't start empty if that disk is missing. Back it up with `out/backup --from FOLDER --to NEW_FOLDER`, and never with cp.
- ADMIN_EMAIL and ADMIN_PASSWORD add an admin, who can invite and disable accounts, give roles, and demote or disable other admins. Use an address that's yours, since its mail can reset the password. If no admin can sign in, a new address adds another.
- SMTP is the mail relay's HOST:PORT, and SMTP_LOGIN is user:password@HOST if it needs a login. MAIL_FROM is the sender's address, and SITE_URL is where a mail's links lead.

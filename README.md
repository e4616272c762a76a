# Same Facts, Different Priorities

A web app for a small team that's choosing a supplier. A researcher scores the candidates, and then locks the scores. Everyone else spreads 100 points over the criteria, in private. The app then shows each person's favorite, the team's, and the criterion behind each favorite that loses, and the researcher records the choice. NOTES.md has the rules, and the open questions.

    stet run --watch    # serves it at http://127.0.0.1:8081, and needs Node 22.15 or later
    stet prove --thorough && stet test --thorough --scripts

Create an account with the code that it prints, start a shortlist, and invite people on its Team tab. No admin is needed. If you add one (see below), they can invite and disable accounts and give roles, and admins can demote or disable each other.

## What's proved
No mutation can break these (`State.rules` in src/state.stet, with src/rules.stet):
- Only the researcher changes a shortlist or its scores. Weighting opens only with every score in, and the scores never change after that.
- A member's weights are changed only by that member, and only while weighting is open. They have a number for each criterion, and add up to 100. Nobody whose weights are in is taken off the team.
- The stages go in order. The choice comes after the weights are revealed, is one of the candidates, and is final.
- Only the researcher invites, and joining takes an invitation to your address. Looking up your address is only tested.

Of the arithmetic (share/tally.stet and src/results.stet):
- A total is the sum of the scores times the weights, the combined weights are the sum of everyone's, and a search for the highest total finds all that tie.
- Given the winners, someone gets an explanation exactly when none of their favorites is one. It names at least one criterion, and only ones that they gave points to and on which their favorite beats the winner.
- The function that picks those criteria picks exactly the ones that add most to the favorite's lead.

Of access (src/access.stet): the function that opens a shortlist lets in only its team, and the one that reads weights gives out someone else's only while they're revealed. The compiler checks that, apart from the rules, only that file's readers look inside scores and weights.

## What's only tested
- That people can do what they should be able to, and are told why when they can't.
- That the arithmetic is fed the right scores, weights and winners, and everything that the page shows.
- That no reply gives away a team's scores or a member's sealed weights.
- Screens that are out of date, people acting at once, lost replies, crashes and restarts.
- The limits on sizes and names, and that a choice against the weights needs a reason.

Nothing stops a researcher from inviting a second address of their own, though the team would see the extra member. A researcher who reveals the weights and reopens weighting has seen them, as has the team, and the screen then says "Round 2".

## The code
src/ is the server, site/ is the page, and share/ has what both use. Start with src/state.stet and src/access.stet.

The page uses Stet's look, data_table, dialog, menus, tabs, toasts, tooltips, MultiSelect, avatars and icons. It leaves data_table's grid, which edits a row's fixed fields, since here the researcher chooses the columns, and each cell has both a score and its evidence. The bars are drawn by hand, as there's no part for charts.

## Putting it online
Stet's pages are experimental. After changing a saved type, run `stet accept`.

For a hosting service, run `stet release --verify --target x86_64-linux-gnu` and then `stet deploy docker`, which adds a Dockerfile and out/backup. Ship everything in out/, and give it these settings. `stet doc DEPLOY BACKUPS` has the rest.
- HOST=0.0.0.0 serves other machines, and PORT is 8080 by default. HOSTS lists the names that people call it by, separated by commas, such as notes.example.com or a router's nas.lan or nas.fritz.box. The server refuses any other, apart from an address or a local name such as localhost.
- STET_BEHIND_PROXY=https says that a proxy in front of it handles TLS. With no proxy, as on a local network, set it to `none`. Passwords and cookies then travel unencrypted.
- DATA is the folder that it saves in, which has to be on a disk that lasts. After the first start, set DATA_THERE=1, so that it won't start empty if that disk is missing. Back it up with `out/backup --from FOLDER --to NEW_FOLDER`, and never with cp.
- ADMIN_EMAIL and ADMIN_PASSWORD add an admin. Use an address that's yours, since its mail can reset the password. If no admin can sign in, a new address adds another.
- SMTP is the mail relay's HOST:PORT, and SMTP_LOGIN is user:password@HOST if it needs a login. MAIL_FROM is the sender's address, and SITE_URL is where a mail's links lead.

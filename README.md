# Fair Measure

A web app in which four or more cowriters settle a song's royalty split. An administrator lists the song, and each writer privately rates the others. Any fixed shares, as for a sample or a producer's deal, come off the top. What's left is cut into equal portions, and each writer's ratings divide one portion among the others. Writers then accept the split sheet, or call for another round. A final sheet can be printed or downloaded, and writers are mailed whenever a song needs them. Each song shows its last activity, and when each writer rated or accepted.

The download is a CSV file for a spreadsheet. An IPI number is written as just its digits, as they were entered, though a spreadsheet may hide its leading zeros. Every other column keeps its protective marks: a ' goes before text that a spreadsheet would run or change, such as =1+1 or the title 7-11. A date or a time in words, such as May 13 or 3 AM, gets none.

A one-line field refuses control characters, and those that change the direction of what follows. A name is also refused if it has nothing visible, or has one of three known blanks: U+2800, U+FFFC or U+1D159. No list can cover every font, so some other character may still show as nothing, and names that merely look alike are allowed. Text that's already saved stays.

SPEC.md is the brief, and NOTES.md has the rules in full.

## Starting it
It's written in Stet, and its tests and `stet run --watch` need Node 22.15 or later.

    ADMIN_EMAIL=you@example.com ADMIN_PASSWORD=choose-one stet run --watch

Open http://127.0.0.1:8081, sign in, invite four writers under People, and list a song. `stet run` prints each mail, with its link, in place of sending it. The server also starts with no settings, but then has no administrator.

    stet prove --thorough             # proves the claims
    stet test --thorough --scripts    # runs every test, in about ten minutes; some need Chromium or Python 3
    stet accept                       # records the saved types, after they change

## What's proved
About a sheet's shares, for any number of writers, any ratings and any fixed shares (share/ and src/tally.stet):
- Each saved rating counts from the writer who gave it to the writer who was given it, and each share goes beside the right writer and their name.
- The ratings divide just what the fixed shares leave. A writer who holds one gets it on top, so never gets less.
- A writer's own ratings never change their own share before rounding. Rounding can gain them 0.01% at most.
- The writers' rounded shares and the outsiders' fixed ones total exactly 100%. None is negative, and each is less than 0.01% from its exact value.
- The spare hundredths go to the largest remainders, and in a tie to whoever is listed first. Leaving fixed shares aside, rounding never puts a writer behind one whose exact share is smaller.

About every change to the saved data (`State.rules`, which also checks each one as it's saved):
- Only you can give or change your ratings, and only while their round is open. They cover every cowriter, leave you out, and aren't all 0.
- A new sheet has the shares that everyone's ratings in its round give, and its song's fixed shares. It ends that round's rating, and its names and shares never change.
- Only you can accept for you, and only the version that's under review.
- A song becomes final only when every one of its writers has accepted that same version, and it never changes afterward.
- After a rating or an acceptance, a song has either moved on or still has someone to wait for.
- A round's number is never used again, and a round never changes its writers, its holders of fixed shares or their percentages. Once it has a sheet, the reasons and the outsiders' payment details don't change either.
- Only a song's writer can call for another round, and only while a sheet is under review. A round that's being rated is only cut short by a change of writers, holders or percentages, or by a withdrawal.
- Each round begins with an entry in the history, which never changes. It has who opened the round, under what name, when, and whether by listing, calling, amending or reinstating.
- A time is saved when a song reaches a stage or a round, when an edit changes it, when a writer first rates in a round, and when they accept. It's the server's time for that change, and no other change moves it.
- Only an administrator can list a song, change its title, artist, writers or fixed shares, withdraw it or reinstate it.
- No listing, edit or change of name gives two of a song's writers and outsiders the same name. Which spellings count as the same is only tested, and two names can still look identical.
- Only you can change your society, IPI number or publisher. They aren't part of what's accepted, so changing them changes what every sheet of yours shows, even a final one.
- Nobody but you can change your name, so no invitation renames anyone. That it leaves an earlier invitee's role and link alone is only tested.
- No change saves a new name, title, artist, reason, society or publisher that the check for hidden characters would refuse. Which characters it refuses, and that it takes text which was already saved, are only tested.

About ratings that arrive late (src/late_ratings.stet):
- Your earlier ratings never replace your later ones. If you've saved ratings for a song from elsewhere, even the same numbers, a form that you opened before then is out of date, and the server refuses it. That the form tells the server what it began with is only tested.
- A cowriter's ratings never put your form out of date.

About a song moving on (src/ratings.stet and src/decisions.stet):
- In an open round, a writer's valid ratings are taken and saved as they were sent, unless their form is out of date. The last writer's put a sheet under review.
- A writer's acceptance of the version under review is taken, and the last one makes it final. Their call for another round is taken too, and starts one.

About what the server sends for the list of songs, a song's screen, the rating form, a version of a sheet and the download:
- A version has its own saved shares and acceptances. It lists the writers and then the outsiders, who get exactly their fixed shares, and it totals 100%. Each holder's line has the percentage and the reason that the version was drawn up with.
- A version is called final, or downloaded, only if it has just the song's writers and fixed shares, and every writer has accepted that version. A final song always has one.
- A writer's line has their present society, IPI number and publisher, and an outsider's has those that the version was drawn up with. Only your line is marked as yours.
- A song is shown to its present writers and to administrators, and to nobody else. It's always in their list of songs, with its title, its stage, their share and whether it's waiting for them.
- A song's screen gets each writer's own name, and whether they're awaited. The names in the list of songs, and its counts such as "2 of 4 rated", aren't proved.
- That screen gets each fixed share, under its holder's name, and how much they leave to divide.
- While a song is being rated, its screen gets the time of each writer's first ratings in this round. Once there's a sheet, it gets the time of each acceptance instead.
- A song's last activity, on its screen and in the list, is the latest of those times, the time that it reached its stage, and its last edit.
- Once you've rated in a round, your form gets the points that you saved.
- None of these replies, nor a refusal of one, depends on someone else's ratings or on how often they changed them, except through a sheet's shares (src/privacy.stet). Those can give ratings away: a share of 0% shows that everyone gave that writer next to nothing.
- Sending ratings again while someone is awaited changes nothing else in the app's tables, so no time gives it away.

About accounts (src/account.stet):
- A request to join is always refused. That only an administrator can invite people, give roles or disable accounts is only tested.

### Where the proofs stop
- They take Stet's store, its sign-in, its big integers and the server's clock on trust.
- They say nothing about a call that panics, which saves nothing. So "is taken" means that the app doesn't refuse it.
- They cover the server's side. What the page shows and sends, such as which version your Accept is for, is only tested, as is the text of the CSV. A new query isn't covered until it's given claims, and a function in src/privacy.stet.

## What's checked as it runs, but not proved
- A song has four or more different writers, and a rating is from 0 to 100. Their types allow nothing else.
- A song has ten fixed shares at most, which total less than 100%. Each is at least 0.01%, has a reason, and is the only one of a writer of that song or of an outsider. The saved types allow nothing else.
- When a new build first starts, it refuses saved data in which a song lacks the sheet or the acceptances that its stage needs. The proof about final versions begins there. It's proved that the check finds such data and tells the store. That the store then stops was only tried by hand.

## What's only tested
- That valid calls don't panic, and that an administrator's changes are taken. src/rounds.tests compares the server with a plain model on generated steps, and then takes each song to a final sheet. test/big_song.py compares 40-writer sheets from the built server, with no fixed shares and with ten, against Python's exact fractions.
- Races, stale screens, lost replies, restarts and crashes. That includes the rating form's part in refusing late ratings, which is to remember the revision that it began with. src/ratings.tests draws what a writer does in two forms.
- That no mutation gives ratings away, by its reply or by what it saves. src/access.tests plays scenes twice with different ratings: before any sheet, behind equal sheets, and in a later round. It also plays one with the same ratings sent once and after two changes, and one in which they may be changed later. The compiler does check that only the three functions named in src/main.stet can open ratings. They aren't encrypted, so whoever can read the server's disk can read them, and its log has a line for each time that someone sends them.
- That a stranger can't tell whether a song exists, and that a writer who was taken off one can't tell what became of it. No test compares how long replies take.
- That an earlier release's accounts, ratings, sheets and acceptances still work. The scripts test/before_*.py start the built server on data that one saved.
- That titles, writers, fixed shares, payment details and notes are saved as they were entered, that a refusal explains itself, and that the same shares in another order are no change.
- That the last activity misses nothing that was done at an earlier stage, that a writer who is awaited has no time, and that a restart keeps the times.
- The history as it's shown, including the holders and percentages that it gives, and how much a share has changed since the previous version. src/progress.tests draws edits, and checks that each entry gives just the changes that were made.
- That typed text can't turn the app's words backward. test/reading_order.py measures where Chromium draws each character, on the screens that show such text and in the server's refusals.
- That Enter in the Cowriters box never saves a song.
- Everything on the page, the text of the CSV, the mail and the accounts.

## Reading the code
- share/method.stet and share/rounding.stet are the method. The server and the page's example both run it.
- src/fixed_share.stet says what a fixed share is, and src/tally.stet adds them to what the method gives.
- src/state.stet has the saved data and names its rules, which src/rules.stet defines. src/access.stet says who may see and do what.
- src/rounds.stet moves a song between its stages. The mutations that lead there are in manage, ratings and decisions, and the queries are in catalog, progress and versions. src/activity.stet works out the times that they show.
- src/hidden_text.stet refuses hidden characters, and share/typed_text.stet makes typed text safe to show among other words.
- site/src/app.stet starts the page. package.stet limits what it and the server can reach.

The page uses Stet's look, data_table, dialog, toasts, menus, combobox, relative_time, avatar and icons. It leaves out tabs, since a song's sheet, writers and history are meant to be seen together, and tooltips, since every hint is written where a phone can show it. It leaves out sortable too, since the order of fixed shares is just the one that they were entered in. The record is drawn by hand, as Stet has no part for charts here.

Accounts are by invitation only, and people see nothing until they're listed on a song. Administrators give roles, and can demote or disable each other.

Only Stet's default limits stop one account from flooding the server. They allow it 100,000 saves a day, whose replies can take about 170 MB of memory. src/routes.stet says where to set a lower rate.

## Putting it online
Stet's pages are experimental, and `stet doc KNOWN.pages` lists their known bugs.

For a hosting service, run `stet release --verify --target x86_64-linux-gnu` and then `stet deploy docker`, which adds a Dockerfile and out/backup. Ship everything in out/, and give it these settings. `stet doc DEPLOY BACKUPS` has the rest.
- HOST=0.0.0.0 serves other machines, and PORT is 8080 by default. HOSTS lists the names that people call it by, separated by commas, such as notes.example.com or a router's nas.lan or nas.fritz.box. The server refuses any other, apart from an address or a local name such as localhost.
- STET_BEHIND_PROXY=https says that a proxy in front of it handles TLS. With no proxy, as on a local network, set it to `none`. Passwords and cookies then travel unencrypted.
- DATA is the folder that it saves in, which has to be on a disk that lasts. After the first start, set DATA_THERE=1, so that it won't start empty if that disk is missing. Back it up with `out/backup --from FOLDER --to NEW_FOLDER`, and never with cp.
- ADMIN_EMAIL and ADMIN_PASSWORD add an admin. Use an address that's yours, since its mail can reset the password. If no admin can sign in, a new address adds another.
- SMTP is the mail relay's HOST:PORT, and SMTP_LOGIN is user:password@HOST if it needs a login. MAIL_FROM is the sender's address, and SITE_URL is where a mail's links lead.

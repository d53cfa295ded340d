# Fair Measure

Fair Measure is a web app in which four or more cowriters settle how to split a song's royalties. Nobody can raise their own share by marking the others down, so each can say what they really think.

An administrator lists the song, and each writer privately rates how much the others contributed. Any fixed shares, as for a sample or a producer's deal, come off the top. The rest is cut into equal portions, one for each writer, and each writer's ratings divide their portion among the others. The writers then accept the resulting split sheet, or call for another round. Once they have all accepted the same version, it's final and can be downloaded.

SPEC.md is the brief, and NOTES.md has the rules that this file doesn't give.

## From invitations to a sheet
In this example, Ann, Bo, Cy and Di split "Tin Roof", and 20% goes to Harbor Music for a sample. The app is written in Stet, so you need the `stet` command. Start it from this folder:

    ADMIN_EMAIL=admin@example.com ADMIN_PASSWORD=a-password stet run

It saves in the folder data/, and prints each mail in the terminal in place of sending it. It also starts without those two settings, but then has no administrator.

1. **Invite the writers.** Open http://127.0.0.1:8080, and sign in with that address and password. Under People, press "Invite someone", and invite Ann at ann@example.com. Do the same for Bo, Cy and Di.
2. **List the song.** Under Songs, press "List a song". Enter the title Tin Roof, and pick Ann, Bo, Cy and Di as its cowriters, in that order. Press "Add a fixed share", and say that it's held by an outsider called Harbor Music, with the percentage 20 and the reason Sample. Then press "Start the first round".
3. **Let each writer in.** The terminal has an invitation for each, with a link that contains `/reset#`. Open the link, choose a password, and press "Sign in with it". A browser is signed in as one person at a time, so take the writers in turn.
4. **Rate.** As each writer, open Tin Roof, enter their row of this table, and press "Send my ratings".

   | Rater | Ann | Bo | Cy | Di |
   |-|-|-|-|-|
   | Ann | | 50 | 30 | 20 |
   | Bo | 3 | | 1 | 1 |
   | Cy | 100 | 100 | | 0 |
   | Di | 70 | 20 | 10 | |

5. **Accept.** The sheet appears once the last writer has rated. As each writer, open Tin Roof, press "Accept this split", and then "Accept".
6. **Download.** Press "Full sheet", and then "Download CSV". The file has these rows, with your own times:

       Title,Artist,Writer,Society,IPI,Publisher,Share,Accepted,Fixed share,Reason
       Tin Roof,,Ann,,,,36.00%,2027-01-08T17:58:24.368Z,,
       Tin Roof,,Bo,,,,24.00%,2027-01-08T17:58:25.434Z,,
       Tin Roof,,Cy,,,,12.00%,2027-01-08T17:58:26.563Z,,
       Tin Roof,,Di,,,,8.00%,2027-01-08T17:58:27.652Z,,
       Tin Roof,,Harbor Music,,,,20.00%,,20.00%,Sample

Each writer can fill in the empty columns for their collecting society, IPI number and publisher, by pressing their own name at the top of the page.

### Where those shares come from
Harbor Music's 20% leaves 80%, so each of the four portions is 20% of the song. Only the proportions of a writer's ratings matter, so Bo's 3, 1 and 1 give three fifths of that portion to Ann, and a fifth each to Cy and Di.

| Portion | To Ann | To Bo | To Cy | To Di |
|-|-|-|-|-|
| Ann's | | 10% | 6% | 4% |
| Bo's | 12% | | 4% | 4% |
| Cy's | 10% | 10% | | 0% |
| Di's | 14% | 4% | 2% | |
| **Share** | **36%** | **24%** | **12%** | **8%** |

A writer's ratings fill a row, and their share is the sum of a column, which has nothing from their own row.

Shares are in hundredths of a percent. When they don't come out exactly, each is rounded down, and the hundredths left over go to the writers who lost most by that. In a tie, they go to whoever is listed first.

## What's proved
SPEC.md makes three promises, and each is proved for any number of writers, any ratings and any fixed shares.
1. **A writer's own ratings never change their own share before rounding.** Rounding can gain them 0.01% at most.
2. **The rounded shares total exactly 100%,** counting the outsiders' fixed ones.
3. **A sheet becomes final only when every writer has accepted that same version.** Accepting an old one counts for nothing.

More is proved about a sheet's shares, in share/ and src/tally.stet.
- Each saved rating counts from the writer who gave it to the writer who was given it, and each share goes beside the right writer and their name.
- The ratings divide just what the fixed shares leave. A writer who holds one gets it on top, so never gets less.
- No share is negative, and each is less than 0.01% from its exact value.
- The spare hundredths go to the largest remainders, and in a tie to whoever is listed first. Leaving fixed shares aside, rounding never puts a writer behind one whose exact share is smaller.

Every change to the saved data is proved to keep these rules. `State.rules` also checks each change as it's saved.
- Only you can give or change your ratings, and only while their round is open. They cover every cowriter, leave you out, and aren't all 0.
- A new sheet has the shares that everyone's ratings in its round give, and its song's fixed shares. It ends that round's rating, and its names and shares never change.
- Only you can accept for you, and only the version that's under review.
- A song never changes once it's final.
- After a rating or an acceptance, a song has either moved on or still has someone to wait for.
- A round's number is never used again, and a round never changes its writers, its holders of fixed shares or their percentages. Once it has a sheet, the reasons and the outsiders' payment details don't change either.
- Only a song's writer can call for another round, and only while a sheet is under review. A round that's being rated is only cut short by a change of writers, holders or percentages, or by a withdrawal.
- Each round begins with an entry in the history, which never changes. It has who opened the round, under what name, when, and whether by listing, calling, amending or reinstating.
- A time is saved when a song reaches a stage or a round, when an edit changes it, when a writer first rates in a round, and when they accept. It's the server's time for that change, and no other change moves it.
- Only an administrator can list a song, change its title, artist, writers or fixed shares, withdraw it or reinstate it.
- No listing, edit or change of name gives two of a song's writers and outsiders the same name. Which spellings count as the same is only tested.
- Only you can change your society, IPI number or publisher.
- Nobody but you can change your name, so no invitation renames anyone. That it leaves an earlier invitee's role and link alone is only tested.
- No change saves a new name, title, artist, reason, society or publisher that the check for hidden characters would refuse. Which characters it refuses, and that it takes text which was already saved, are only tested.

What a writer sends is proved to count, in src/ratings.stet, src/late_ratings.stet and src/decisions.stet.
- In an open round, a writer's valid ratings are taken and saved as they were sent, unless their form is out of date. The last writer's put a sheet under review.
- Your earlier ratings never replace your later ones. If you've saved ratings for a song from elsewhere, even the same numbers, a form that you opened before then is out of date, and the server refuses it. That the form tells the server what it began with is only tested.
- A cowriter's ratings never put your form out of date.
- A writer's acceptance of the version under review is taken, and the last one makes it final. Their call for another round is taken too, and starts one.

These are proved of what the server sends for the list of songs, a song's screen, its edit form, the rating form, a version of a sheet and the download.
- A version has its own saved shares and acceptances. It lists the writers and then the outsiders, who get exactly their fixed shares, and it totals 100%. Each holder's line has the percentage and the reason that the version was drawn up with.
- A version is called final, or downloaded, only if it has just the song's writers and fixed shares, and every writer has accepted that version. A final song always has one.
- A writer's line has their present society, IPI number and publisher, and an outsider's has those that the version was drawn up with. Only your line is marked as yours.
- A song is shown to its present writers and to administrators, and to nobody else. It's always in their list of songs, with its title, its stage, their share and whether it's waiting for them.
- A song's screen gets each writer's own name, and whether they're awaited. The names in the list of songs, and its counts such as "2 of 4 rated", aren't proved.
- That screen gets each fixed share, under its holder's name, and how much they leave to divide.
- While a song is being rated, its screen gets the time of each writer's first ratings in this round. Once there's a sheet, it gets the time of each acceptance instead.
- A song's last activity, on its screen and in the list, is the latest of those times, the time that it reached its stage, and its last edit.
- The edit form gets the song's saved title, artist, writers and fixed shares.
- Once you've rated in a round, your form gets the points that you saved.
- None of these replies, nor a refusal of one, depends on someone else's ratings or on how often they changed them, except through a sheet's shares (src/privacy.stet).
- Sending ratings again while someone is awaited changes nothing else in the app's tables, so no time gives it away.

It's also proved that a request to join is always refused, so that nobody signs themselves up.

### Where the proofs stop
- They take Stet's store, its sign-in, its big integers and the server's clock on trust.
- They say nothing about a call that panics, which saves nothing. So "is taken" means that the app doesn't refuse it.
- They cover the server's side. What the page shows and sends, such as which version your Accept is for, is only tested. A new query isn't covered until it's given claims, and a function in src/privacy.stet.

### What's checked as it runs, but not proved
- A song has four or more different writers, and a rating is from 0 to 100. Their types allow nothing else.
- A song has ten fixed shares at most, which total less than 100%. Each is at least 0.01%, has a reason, and is the only one of a writer of that song or of an outsider. The saved types allow nothing else.
- When a new build first starts, it refuses saved data in which a song lacks the sheet or the acceptances that its stage needs. The proof about final versions begins there. It's proved that the check finds such data and tells the store. That the store then stops was only tried by hand.

## What's only tested
Everything on the page is only tested, and so are the text of the CSV, the mail and the accounts. That includes the rule that only an administrator can invite people, give roles or disable accounts. src/main.tests follows the example above through the page. Tests are also all that stands behind these statements.
- Valid calls don't panic, and an administrator's changes are taken. src/rounds.tests compares the server with a plain model on generated steps, and then takes each song to a final sheet. test/big_song.py compares 40-writer sheets from the built server, with no fixed shares and with ten, against Python's exact fractions.
- The app copes with races, stale screens, lost replies, restarts and crashes. src/ratings.tests draws what a writer does in two forms, each of which has to remember the revision that it began with.
- No mutation gives ratings away, by its reply or by what it saves. src/access.tests plays scenes twice with different ratings: before any sheet, behind equal sheets, and in a later round. It also plays one with the same ratings sent once and after two changes, and one in which they may be changed later. The compiler does check that only the three functions named in src/main.stet can open ratings.
- A stranger can't tell whether a song exists, and a writer who was taken off one can't tell what became of it. No test compares how long replies take.
- An earlier release's accounts, ratings, sheets and acceptances still work. Each of the scripts test/before_*.py starts the built server on data that one saved.
- Titles, writers, fixed shares, payment details and notes are saved as they were entered, and a refusal explains itself. The same fixed shares in another order are no change.
- The last activity misses nothing that was done at an earlier stage, a writer who is awaited has no time, and a restart keeps the times.
- The history gives the right changes, holders and percentages, and a sheet says how much each share has changed since the previous version. src/progress.tests draws edits and checks each entry, and test/history_wording.py reads those that an earlier release saved.
- Typed text can't turn the app's words backward. test/reading_order.py measures where Chromium draws each character, on the screens that show such text and in the server's refusals.
- Enter in the Cowriters box only picks a writer, and never saves a song.

## Limits
**Invitations and accounts**
- An invitation stops working after a week, or once its account has been disabled, but still shows as "Invited" while the account is enabled. "Invite again" mails a new link.
- A reminder can count someone who can't get in, or can't be mailed.
- A disabled administrator's invitations work until they're withdrawn or expire.
- Only Stet's default limits stop one account from flooding the server. They allow it 100,000 saves a day, whose replies can take about 170 MB of memory. src/routes.stet says where to set a lower rate.

**Ratings**
- The last writer's ratings draw up the sheet at once, with no warning.
- Shares can give ratings away. For example, a share of 0% shows that everyone gave that writer next to nothing.
- Ratings aren't encrypted, so whoever can read the server's disk can read them. Its log has a line for each time that someone sends them.

**Sheets and the download**
- A writer's society, IPI number and publisher aren't part of what's accepted. Changing them changes what every sheet of theirs shows, even a final one.
- A sheet's days are in the reader's time zone, and the download's times are in UTC.
- The download has an IPI number as just the digits that were entered, but a spreadsheet may hide its leading zeros. In the other columns, a ' goes before text that a spreadsheet would run or change, such as =1+1 or the title 7-11. A date or a time in words, such as May 13 or 3 AM, gets no such mark.

**Names and the search**
- A one-line field refuses control characters, and those that change the direction of what follows. A name also can't have one of three known blanks. No list can cover every font, so some other character may still show as nothing, and names that merely look alike are allowed.
- A name that was already saved with a blank counts as a different name until it's retyped.
- The search of the list of songs also matches a stage's name and the date behind "Since".

## Putting it online
Stet is a preview and its pages are experimental, so try each build before people rely on it.

1. Build it with `stet release --scripts --target x86_64-linux-gnu`, which first proves the claims and runs every test. The page is built into the program, out/main.
2. Copy everything in out/ to the server. The program needs the file whose name begins with stet-tls beside it.
3. Put a proxy in front of it, on the same machine or at a private address, to handle TLS. Have that pass requests on to port 8080, keep their Host header and add X-Forwarded-For.
4. Start it with your own values for these settings, and have your host start it again whenever it stops. `/healthz` answers "ok" while it's serving.

       HOSTS=splits.example.com STET_BEHIND_PROXY=https DATA=splits-data \
       ADMIN_EMAIL=you@example.com ADMIN_PASSWORD=a-long-password \
       SMTP=mail.example.com:587 SMTP_LOGIN=user:password@mail.example.com \
       MAIL_FROM=splits@example.com SITE_URL=https://splits.example.com \
       out/main

The settings mean this.
- HOSTS lists the names that people call it by, separated by commas, such as splits.example.com or a router's nas.lan. The server refuses any other, apart from an address or a local name such as localhost.
- It only listens on 127.0.0.1, unless you set HOST=0.0.0.0 for a proxy or for people on other machines. PORT is 8080 by default.
- STET_BEHIND_PROXY=https says that a proxy handles TLS. With no proxy, as on a local network, set it to `none`. Passwords and cookies then travel unencrypted.
- DATA is the folder that it saves in, which has to be on a disk that lasts. After the first start, set DATA_THERE=1, so that it won't start empty if that disk is missing.
- ADMIN_EMAIL and ADMIN_PASSWORD add an administrator. Use an address that's yours, since its mail can reset the password. If no administrator can sign in, a new address adds another.
- SMTP is the mail relay's HOST:PORT, and SMTP_LOGIN is only for a relay that needs a login. MAIL_FROM is the sender's address, and SITE_URL is where a mail's links lead. Nobody can be invited until mail is set up.

To back it up, stop the server with SIGTERM, wait for it to exit, and copy the whole DATA folder to another machine. Never copy that folder while the server is running. To restore it, start the server with DATA naming a copy. Take a backup before each upgrade, since an earlier release may refuse what a later one has saved.

The log suggests `stet deploy backup`, which writes a program that can copy a running store. That and `stet deploy docker` need tools that this copy of Stet lacks.

## Working on it
The tests and `stet run --watch` need Node 22.15 or later, and some tests need Chromium or Python 3.

    stet run --watch                  # serves each edit at http://127.0.0.1:8081
    stet prove --thorough             # proves the claims
    stet test --thorough --scripts    # runs every test, in about twenty minutes
    stet accept                       # records the saved types, after they change

- share/method.stet and share/rounding.stet are the method. The server and the page's example both run it.
- src/fixed_share.stet says what a fixed share is, and src/tally.stet adds them to what the method gives.
- src/state.stet has the saved data and names its rules, which src/rules.stet defines. src/access.stet says who may see and do what.
- src/rounds.stet moves a song between its stages. The mutations that lead there are in manage, ratings and decisions, and most of the queries are in catalog, progress and versions. src/activity.stet works out the times that they show.
- src/listings.stet checks what an administrator enters for a song, and src/amendments.stet decides what an edit does to it.
- src/namesakes.stet compares names, src/hidden_text.stet refuses hidden characters, and share/typed_text.stet makes typed text safe to show among other words.
- site/src/app.stet starts the page. package.stet limits what it and the server can reach.
- src/band.tests has the helpers that scenes share, and test/built_server.py has those of the scripts.

The page uses Stet's look, data_table, dialog, toasts, menus, combobox, relative_time, avatar and icons. It leaves out tabs, since a song's sheet, writers and history are meant to be seen together, and tooltips, since every hint is written where a phone can show it. It leaves out sortable too, since the order of fixed shares is just the one that they were entered in. The record is drawn by hand, as Stet has no part for charts here.

# Reviews

## 2027-01-08, of bfc36eb
Four small bugs, all to do with text. I found none in the shares, the rounding, how a sheet becomes final, who can see what, or the times.

### Bugs, worst first
1. **A writer can take a cowriter's name by adding an invisible character.**
   - Input: Ann, Bo, Cy and Di are rating a song. At /account, Di saves the name "Ann" followed by U+2800, the blank that's commonly pasted as an "invisible character".
   - Right: it's refused, as "Ann" followed by U+200B or U+3164 is. Rule 16 of NOTES.md ignores invisible characters, and every letter here is the same as Ann's.
   - Seen: "Your name has been saved." In Chromium, Bo's form then has sliders for Ann, Cy and Ann, so points meant for Ann can go to Di. A final sheet prints two lines for Ann, and keeps them for good. The server also takes "Ann" followed by U+FFFC or U+1D159, and U+2800 as a whole name.
2. **A writer's name can make the history's percentages read backward, for good.**
   - Input: Di saves the name "Di" followed by U+202E (right-to-left override), which looks like "Di". An administrator gives her a fixed share of 12.5%, and then changes it to 21%.
   - Right: "Admin changed Di's fixed share from 12.50% to 21.00%." By rule 13, everyone can read the old and new percentages. Ordinary Hebrew and Arabic names were shown correctly.
   - Seen: Chromium shows her cowriters "Admin changed Dimorf erahs dexif s' .%00.12 ot %05.21". Her call for another round reads "Di.dnuor rehtona rof dellac". Entries keep their names, so nobody can put that right.
3. **The download doesn't protect a title that reads as a date or a time in words.**
   - Input: download a final song that's called "3 AM" or "May 13".
   - Right: `'3 AM` and `'May 13`. README.md says that a ' goes before any text that a spreadsheet would change, and "4:44" and "7-11" do get one.
   - Seen: the cells are `3 AM` and `May 13`. An outsider "Jan 1" and a publisher "10:22 PM" have no mark either. I saw only the file, as I had no spreadsheet to open it in. Excel is known to turn such cells into times and dates.
4. **The history leaves out a new title if the same edit changes the writers.**
   - Input: while the sheet of "Tin Roof" is under review, an administrator renames it "Other Song" and adds Ed, in one edit.
   - Right: the entry gives both. Each is a reason for a new round (rule 12), and the entry says why the round began (rule 13).
   - Seen: just "Admin added Ed.", in the history and above the rating form. Likewise, when an outsider's IPI number and percentage change together, only the percentage is mentioned.

### For the owner to decide
I saw each of these. README.md or NOTES.md already allows the first six.
- **Changed ratings aren't activity,** though the ticket counts "sent ratings". Ann rated and then sent other ratings, and neither time moved. This is the open question in NOTES.md.
- **A final sheet's payment details can change.** After all four had accepted, Ann changed her IPI number and publisher. The next download had the new ones beside the same acceptance, and nothing says that they changed.
- **A sheet can give ratings away exactly.** If the other three give Di 0, her 0.00% tells everyone so.
- **Your own ratings can gain you 0.01% in rounding.** Bo rates 1, 1, 1, and Cy and Di rate 1, 1, 0. Ann gets 33.33% by rating 1, 1, 1, and 33.34% by rating 1, 1, 0.
- **An administrator can replace a writer who hasn't accepted,** and that writer can then no longer see the sheet that they were on.
- **Names that only look alike are allowed.** The server took U+202E followed by "nnA" beside Ann. That does the same harm as bug 1, so mending that bug alone won't stop a determined writer.
- **Inviting an address that's already invited renames that person, with no warning.** Flo was invited and listed on a song. Inviting "Gus" at her address put Gus in her place among its writers.
- **The search matches a date that the list doesn't show.** For songs listed in March 2027, "Mar" or "2027" finds every one, though "Since" reads "now". So a search for a writer called Mar also finds songs that aren't theirs.
- **A reminder counts a writer whose address can't be mailed.** An invitation to a@-x.com was taken, and only the log said that it wasn't sent. A reminder was then said to reach six writers, and five mails were made.

### Tried, with no fault
- On the built server, eight callers at once took 1,180 songs to a final sheet, with 4 to 12 writers, fixed shares and many ties. It was killed while busy. After a restart, each of those songs had the same times and history, and its shares matched Python's exact fractions.
- A stranger and a visitor asking for songs and for administrators' calls, two administrators demoting each other at once, and an ADMIN_EMAIL that a writer already has.
- A mail relay that defers one address and refuses another, and a kill while the relay was down. The other mail arrived once.
- Titles with formulas, line breaks, slashes and 200 emoji, in the download and its file name.
- On the page: a form or a question left open through a new round, a removal or a disabled account; two administrators editing at once; a listing whose replies were lost; a second person signing in on the same browser; odd percentages in English and German; a sheet of 37 lines; a phone; and print.

## 2027-01-08, second review, of bb1e166
The code is as it was in the review above, so its four bugs stand. I looked where it didn't, and found one more small bug, in the song form.

### Bugs
1. **Enter on a mistyped cowriter saves the song without them.**
   - Input: in Chromium, an administrator opens "List a song" and enters a title. Under Cowriters they type Ann, Bo, Cy and Di, and press Enter after each, which picks that writer. For the fifth, Ed, they type "Edd" and press Enter.
   - Right: the form stays open, with nothing saved. Enter has been picking writers in that box, and it still holds a name that wasn't found. A listing can't be undone, since it's mailed at once and no song is ever deleted.
   - Seen: "No matches" shows, but Enter lists the song with four writers, and mails each of them "Rate your cowriters". Nothing says that "Edd" was dropped. Any ratings that they send are set aside when Ed is added.
   - The edit form does the same. With a five-writer sheet under review, I took Ed off, typed "Flow" for Flo, and pressed Enter. Round 2 began with four writers, and the history has "Admin removed Ed." for good.

### For the owner to decide
I saw each of these, and no rule forbids them.
- **The last writer to rate isn't warned that their ratings can't be changed.** Di's form said "You can change them until everyone has rated" when only she was left. She typed 90 for Ann and pressed Enter. That sent 90, 50, 50 and drew up the sheet, so only another round could correct it.
- **Nothing tells an administrator that an invitation has stopped working.** After eight days, Flo was still "Invited" under People and "Waiting" on her song, and a reminder counted her. She couldn't get in, and "Forgot your password?" mailed her nothing. Disabling and then enabling an invited person also ends their link. "Invite again" renews an expired one.
- **An administrator's invitations outlast them.** Eve invited another address as an administrator, and was then disabled. That link still worked, and gave an administrator's account.
- **The search matches inside a stage's name.** "Tin" finds "Tin Roof", and also every other song that's at "Rating". The search and the order are also lost on opening a song and going Back.
- **A sheet and its download can give different days for one acceptance.** In Auckland the sheet says "Jan 9, 2027", with no time zone, and the CSV says 2027-01-08T14:44:50.294Z.
- **The times on the page go by the device's clock.** With the browser's clock three days fast, a song that had just been listed said "3 days ago".
- **A note can make a song's screen very long, for good.** A call for another round with 700 line breaks made it about 19,000 pixels tall on a phone.

### Tried, with no fault
- Whether a cowriter's open page can tell that ratings were changed. Ann changed hers eleven times, and Bo's page kept asking at the same 25-second intervals. A reply's headers and the ids showed no count of changes either.
- A song with 300 writers, whose shares matched Python's exact fractions, and whose sheet had all 300 lines on the page. A song with 500 rounds, a writer with 5,000 songs who changes their name, and a restart after those. None was slow.
- Saved data that was cut short, had a bit changed, or was missing. The server refused to start, and said why. It read the data through a link.
- Mail as a relay gets it, with control characters, emoji and 200 characters in the title, an international domain, and a SITE_URL that ends in a slash or a path.
- An address in other capitals, and a reset link and a second session after a change of password.
- In Chromium: Back and Forward between two songs' forms and between versions; removing, swapping and changing fixed shares' holders; a fixed share of 99.99%; an unchanged save under review; an edit or a withdrawal that's overtaken by the sheet; odd numbers in the rating form; the list from 320 to 1,024 pixels wide; printing in dark mode; and an open page while the server or the tab is frozen.

I didn't try the release build, the Dockerfile or out/backup.

# Notes

## Rules that always hold
Who may see and do what:
- A visitor can sign in and read how the method works. Apart from an administrator who is named in the server's settings, nobody gets a new account without an administrator's invitation.
- An invitation never changes the name, role or songs of someone who is already invited.
- A writer sees only the songs that they're listed on: who has rated, every version of the sheet, and who has accepted it. They rate their cowriters, and accept a sheet or call for another round.
- An administrator sees every song in the same way, lists, changes and withdraws songs, and manages accounts. They can't rate, accept or call for a round unless they're one of the song's writers.
- Administrators are trusted with who is listed. One may change the writers and the fixed shares of any song that isn't final, including their own, and its history shows who did.
- Nobody but a writer, not even an administrator, sees their ratings or learns how often they changed them. Shares may hint at ratings, so long as "How it works" says so.
- Cowriters see one another's names, and not their email addresses.
- An outsider, who holds a fixed share without being a writer, has no account and gets no mail. They don't rate, aren't rated, don't accept, and don't count toward the four writers.

The split:
1. A song has four or more different writers.
2. Fixed shares come off the top. The rest is cut into equal portions, one for each writer. Each writer's ratings divide their portion among the others, in proportion.
3. Your own ratings never change your own share before rounding. Rounding may move it by 0.01%.
4. Whatever anyone rates, an outsider gets exactly their fixed share, a writer gets at least theirs, and the rounded shares total exactly 100%.
5. Only you can give or change your ratings, and only while their round is open. You rate every cowriter, and not yourself. Ratings that you sent earlier never replace ones that you sent later and that were saved.
6. There's no sheet until everyone has rated, and then it has the shares that those ratings give.

The agreement:

7. A sheet never changes, and keeps the fixed shares that it was drawn up with, including outsiders' payment details. Another round makes a new version.
8. Only you can accept for you, and only the version that's under review.
9. A sheet is final only when every writer has accepted that same version. Accepting an old one counts for nothing. So a final sheet has just the fixed shares that every writer accepted.
10. Once its sheet is final, nothing about a song changes. A final sheet can't be amended.
11. Only an administrator lists, changes, withdraws or reinstates a song.
12. Changing a song's writers starts a new round. So does adding or removing a fixed share, or changing its percentage or its holder. While a sheet is under review, so does changing the title, the artist, a reason or an outsider's payment details. One edit starts one round at most.
13. Every round has an entry in the song's history, which says who opened it, when and why, and never changes. It gives every kind of change that its edit made: writers added or removed, the title or the artist, each holder's old and new percentages, and each holder's reason or payment details. An older entry says no more than was recorded then.
14. A writer can only call for another round while a sheet is under review. A round that's being rated is only cut short by a change of writers, of holders or of percentages, or by withdrawing the song.
15. A song moves on once nobody is awaited: the last ratings put a sheet under review, and the last acceptance makes it final. It waits for a writer who never answers, and nobody rates or accepts for them.
16. No two of a song's writers and outsiders have the same name, ignoring case, spare spaces and invisible characters. A listing or a new name that would break this is refused. A song that already had two such writers can go on. Names that merely look alike are allowed. A name that was already saved with a blank counts as a different name until it's retyped.
17. An IPI number in the download is exactly the one on the sheet, and no cell runs as a formula.
18. A song has up to ten fixed shares, which total less than 100%. Each is at least 0.01%, in whole hundredths, and has a reason of up to 200 characters. Its holder is one of the song's writers or an outsider, and has only one. So a writer can only be taken off a song by an edit that removes their fixed share too.

The times:

19. Each time that's shown is when that thing was really done to that song, and a restart doesn't change it.

The text:

20. A name, title, artist, reason, society or publisher has no control character, and none of U+2028, U+2029, U+202A to U+202E and U+2066 to U+2069. A writer's or an outsider's name also has something visible, and none of the blanks U+2800, U+FFFC and U+1D159. Hebrew, Arabic, Persian and emoji are taken, with their joiners.
21. Only new or changed text is refused for that. What's already saved stays, and every saved account, song, sheet and acceptance still works, with the same shares.
22. Nothing that someone types can make the app's own words or percentages read backward on the page.

## Other rules
- The sign-in page tells a visitor to ask an administrator for an invitation. People who once joined by themselves keep their accounts and songs.
- "How it works" explains fixed shares, as does the footnote of a sheet that has any.
- "How it works" warns that the method pulls uneven splits toward even ones, and that administrators are trusted with who is listed.
- Beside each cowriter, the rating form says how much of the whole song you give them, which isn't their whole share.
- A rating is a whole number from 0 to 100, and at least one cowriter has to get more than 0.
- Shares are in hundredths of a percent. Each is rounded down, and the hundredths left over go to those who lost most by that. In a tie, the writer who is listed first gets it. An outsider never gets one.
- An outsider has a name, and may have a society, IPI number and publisher, each checked as a writer's is. Spaces around their name, or around a reason, are dropped.
- A refusal for a hidden character quotes the text, and asks for it to be retyped. A tab or a line break is refused even at either end, where a space would be dropped. A name of nothing but spaces, zero-width ones included, counts as left blank. The note on a call for another round may have any character.
- Saved text is shown without its control characters, on the page and in a mail's body, with a space for each tab or line break. Forms and the download have it as it was saved.
- Renaming an outsider changes the holder, even if only a capital letter changes. Between versions, outsiders are matched by name, as rule 16 compares names.
- The same fixed shares in another order are no change, and keep the order that they had.
- While a song is being rated, everyone who can see it sees each fixed share's holder, percentage and reason, and how much is left to divide.
- A sheet lists the writers, and then the outsiders in the order entered. Each has one line with their whole share, and a holder's also gives the fixed percentage and its reason. "Your share", the question before accepting and the change since the previous version all use whole shares.
- The download's last two columns are "Fixed share" and "Reason", which are empty for a writer who holds none. An outsider's row has their name under "Writer", and nothing under "Accepted".
- A writer can change their ratings until the last writer's are in. The form starts at what they gave last time, or else at 50.
- A form is out of date once its writer has saved ratings for that song from anywhere else, even the same numbers, and even if it has since shown them. Its ratings are refused, nothing is saved, and the writer is told to check and try again, which needs no reload. Neither cowriters' ratings nor a form's own put it out of date.
- A writer who has accepted can still call for another round, until the sheet is final. Everyone sees who called, and their note.
- A version has the number of the round that made it, so a round that's cut short leaves a gap.
- A writer who is taken off a song can no longer see it. One who is added sees its earlier sheets.
- In a song's form, Enter in the Cowriters box only ever picks a writer. It never saves, even when the box is empty.
- Withdrawing a song ends its round, and reinstating it starts a new one. No song is ever deleted.
- Someone who has been invited can be listed at once, and the invitation can't then be withdrawn. Someone whose account is disabled can't be added to a song.
- An invitation to an address that's already invited, in any capitals, is refused, and says who has it, even if their link has expired or they've been disabled. Nothing is changed or mailed. Withdrawing an invitation frees its address.
- Any version can be printed, and says whether it's final, not final or void. Only a final one can be downloaded.
- A writer's society, IPI number and publisher aren't part of what's accepted. Only that writer can change them, and every sheet shows the present ones, even a final sheet.
- Writers are mailed whenever their song reaches a new stage or round, and if they're taken off it. An administrator can remind those who are awaited, and is told how many get that mail. A disabled account gets none. No mail has a share or a rating in it.
- People can change their own names. A sheet keeps the names that it was drawn up with, and so does each entry in the history. The lists of a song's writers show their present names, as does an old entry that was saved without one.
- A song's last activity is the latest time that someone listed it, saved an edit that changed something, withdrew or reinstated it, sent their first ratings of a round, accepted a sheet or called for another round. Everyone sees the same time. Nothing else counts, including a second acceptance of the same version. Nor do ratings that are sent again, since nobody may learn how often a writer changed theirs.
- The list of songs gives each one's last activity, on a phone too, and starts with the most recently active. It can be sorted either way by that, but the search doesn't look at it. "Since" is when a song reached its stage, and "Waiting for you" starts with the earliest of those.
- A song's screen gives its last activity. "Rated" says when that writer first sent ratings in this round, "Accepted" says when they accepted this version, and "Waiting" has no time. All of these are written as "Since" is, such as "3 weeks ago".
- Ratings that were saved before their times were kept just say "Rated", even once they're sent again in that round. Until something more happens to a song from then, its last activity is the later of "Since" and its latest acceptance.

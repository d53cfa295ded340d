# Notes

## Rules that always hold
Who may see and do what:

1. A visitor can sign in and read how the method works. Apart from an administrator who is named in the server's settings, nobody gets a new account without an administrator's invitation.
2. Only you can change your name, society, IPI number or publisher. An invitation never changes the name, role or songs of someone who is already invited.
3. A writer sees only the songs that they're listed on now: who has rated, every version of the sheet, and who has accepted it. Cowriters see one another's names, and not their email addresses.
4. An administrator sees every song in the same way. Only an administrator manages accounts, or lists, changes, withdraws or reinstates a song. They're trusted with who is listed, so one may change the writers and the fixed shares of any song that isn't final, including their own. They can't rate, accept or call for a round unless they're one of its writers.
5. Nobody but a writer, not even an administrator, sees their ratings or learns how often they changed them. Shares may hint at ratings, so long as "How it works" says so. No mail has a share or a rating in it.
6. An outsider, who holds a fixed share without being a writer, has no account and gets no mail. They don't rate, aren't rated, don't accept, and don't count toward the four writers.

The split:

7. A song has four or more different writers. It has up to ten fixed shares, which total less than 100%. Each is at least 0.01%, in whole hundredths, and has a reason of up to 200 characters. Its holder is one of the song's writers or an outsider, and has only one. So a writer can only be taken off a song by an edit that removes their fixed share too.
8. Fixed shares come off the top. The rest is cut into equal portions, one for each writer. Each writer's ratings divide their portion among the others, in proportion.
9. Your own ratings never change your own share before rounding. Rounding may move it by 0.01%.
10. Whatever anyone rates, an outsider gets exactly their fixed share, a writer gets at least theirs, and the rounded shares total exactly 100%.
11. Only you can give or change your ratings, and only while their round is open. You give every cowriter, and not yourself, a whole number from 0 to 100, and at least one of them more than 0.
12. Ratings that you sent earlier never replace ones that you sent later and that were saved. So a form is out of date once you've saved ratings for that song from anywhere else, even the same numbers, and even if it has since shown them. It's then refused, nothing is saved, and you're told to check and try again, which needs no reload. Neither cowriters' ratings nor a form's own put it out of date.

The agreement:

13. There's no sheet until everyone has rated, and a song moves on once nobody is awaited. The last ratings put a sheet under review, with the shares that everyone's ratings give, and the last acceptance makes it final. A song waits for a writer who never answers, and nobody rates or accepts for them.
14. A sheet never changes. It keeps the names and the fixed shares that it was drawn up with, including outsiders' payment details. Another round makes a new version.
15. Only you can accept for you, and only the version that's under review. A sheet is final only when every writer has accepted that same version, so it has just the fixed shares that they all accepted. Accepting an old one counts for nothing.
16. Once its sheet is final, nothing about a song changes. No song is ever deleted.
17. Only these start a new round, and one edit starts one at most:
    - A writer calls for one, which they can only do while a sheet is under review, even if they've accepted it.
    - An edit changes the writers, adds or removes a fixed share, or changes one's percentage or its holder. Renaming an outsider changes the holder, even if only a capital letter changes. The same writers or fixed shares in another order are no change, and keep the order that they had.
    - While a sheet is under review, an edit changes the title, the artist, a reason or an outsider's payment details.
    - An administrator reinstates the song. Withdrawing it ended its round.
18. Every round has an entry in the song's history, which says who opened it, when and why, and never changes. It has the names of the time, and any note that came with a call. It gives every kind of change that its edit made: writers added or removed, the title or the artist, each holder's old and new percentages, and each holder's reason or payment details. An older entry says no more than was recorded then, and if it was saved without its opener's name, it shows their present one.
19. Each time that's shown is when that thing was really done to that song, and a restart doesn't change it.

The text:

20. No two of a song's writers and outsiders have the same name, ignoring case, spare spaces and invisible characters. A listing or a new name that would break this is refused. A song that already had two such writers can go on.
21. New or changed text has no hidden character. What's already saved stays, and every saved account, song, sheet and acceptance still works, with the same shares.
    - A name, title, artist, reason, society or publisher has no control character, and none of U+2028, U+2029, U+202A to U+202E and U+2066 to U+2069. A tab or a line break is refused even at either end, where a space would be dropped.
    - A writer's or an outsider's name also has something visible, and none of the blanks U+2800, U+FFFC and U+1D159. A name of nothing but spaces, zero-width ones included, counts as left blank.
    - Hebrew, Arabic, Persian and emoji are taken, with their joiners. The note on a call for another round may have any character.
    - A refusal quotes the text, and asks for it to be retyped.
22. Nothing that someone types can make the app's own words or percentages read backward on the page. So saved text is shown without its control characters, there and in a mail's body, with a space for each tab or line break. Forms and the download have it as it was saved.
23. An IPI number in the download is exactly the one on the sheet, and no cell runs as a formula.

## Other rules
Accounts and mail:
- The sign-in page tells a visitor to ask an administrator for an invitation.
- Administrators give roles, and can demote or disable each other.
- Someone who has been invited can be listed at once, and the invitation can't then be withdrawn. Someone whose account is disabled can't be added to a song, but can stay on one.
- An invitation to an address that's already invited, in any capitals, is refused, and says who has it, even if their link has expired or they've been disabled. Nothing is changed or mailed. Withdrawing an invitation frees its address.
- Writers are mailed whenever their song reaches a new stage or round, and if they're taken off it. An administrator can remind those who are awaited, and is told how many that is. A disabled account gets no mail about a song, and isn't counted.

Listing and rating:
- An outsider has a name, and may have a society, IPI number and publisher, each checked as a writer's is. Spaces around their name, or around a reason, are dropped.
- "How it works" explains fixed shares, as does the footnote of a sheet that has any. It also warns that the method pulls uneven splits toward even ones, and that administrators are trusted with who is listed.
- While a song is being rated, everyone who can see it sees each fixed share's holder, percentage and reason, and how much is left to divide.
- The rating form starts at what the writer gave last time, or else at 50. Beside each cowriter, it says how much of the whole song you give them, which isn't their whole share.

Sheets:
- A version has the number of the round that made it, so a round that's cut short leaves a gap.
- A sheet lists the writers, and then the outsiders in the order entered. Each has one line with their whole share. "Your share", the question before accepting and the change since the previous version all use whole shares too. Between versions, outsiders are matched by name, as rule 20 compares names.
- Any version can be printed, and says whether it's final, not final or void. Only a final one can be downloaded, and there a writer who holds a fixed share has its percentage and reason on their own row.
- The lists of a song's writers show their present names.

Times:
- A song's last activity is the latest time that someone listed it, saved an edit that changed something, withdrew or reinstated it, sent their first ratings of a round, accepted a sheet or called for another round. Everyone sees the same time. Nothing else counts, including a second acceptance of the same version, and by rule 5, ratings that are sent again.
- The list of songs gives each one's last activity, on a phone too, and starts with the most recently active. It can be sorted either way by that, but the search doesn't look at it. "Since" is when a song reached its stage, and "Waiting for you" starts with the earliest of those.
- A song's screen gives its last activity. "Rated" says when that writer first sent ratings in this round, "Accepted" says when they accepted this version, and "Waiting" has no time. All of these are written as "Since" is, such as "3 weeks ago".
- Ratings that were saved before their times were kept just say "Rated", even once they're sent again in that round. Until something more happens to a song from then, its last activity is the later of "Since" and its latest acceptance.

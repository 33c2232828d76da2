# Reviews

## 2027-01-07, at 8496a25

One bug was found. Cases use the sample tables, no shade, and the days sunny, cloudy, cloudy. Appliances are in the order entered, and essential unless called extras.

### Bug: a visit is lost without a word if visit.json changes after the last edit

**Input.**
1. Make a visit for Otieno in tmp/otieno, and quit.
2. Run `tmp/main tmp/amina`. Type `c` `Amina` Enter, `l` `18-22` Enter, and `p` `19-21` Enter. Wait a second.
3. In another window, run `cp tmp/otieno/visit.json tmp/amina/visit.json`.
4. Back in the form, wait a few seconds, and press `4`, `w` and `q`.

**The right answer.** The form says that its visit isn't saved. At `q` it prints Amina's visit, and exits with 1. NOTES.md says "If something else changes visit.json while the form is open, the form leaves that file alone, and says that its own visit isn't saved". Its rule 7 says that a visit isn't lost or overwritten without the agent's being told.

**What it did.** It went on showing Amina's visit with no warning, wrote her quote, printed nothing and exited with 0. The folder then held Otieno's visit beside Amina's quote, and her visit was gone. The warning came only when the visit was edited after step 3.

It's just as silent, with exit code 0, if step 3 does one of these instead:
- Cuts visit.json to 40 bytes. The next run refuses the file as damaged.
- Deletes visit.json, or the whole folder.
- Copies the other visit in, and then renames it away. NOTES.md says that the form then saves again, but no visit.json is written.

### For the owner to decide

These follow the tickets or NOTES.md, but each could hurt a customer or the agent. The worst is first.

1. **A timetable's message can leave out the timetable.** A 3 W Kitchen lamp is on 18-21, a 3 W Bedroom lamp 20-22, a 2 W Security light 19-6, and Phone, 2 × 5 W, 19-21, which could move to 9-17. Choose Taa 20. The message ends "The lights stay on with Kitchen lamp 18-21 and 3 more. Only on a timetable, with essentials moved and shortened." The one appliance that it names is unchanged. It doesn't say that the phones move to 11-13, or that the Security light goes off at 01:00. At the usual hours, the battery is flat on the second evening. Of 106 timetables' messages for made-up homes, 51 had their lists cut. Should what changes be listed first?
2. **The order of entry can cost a customer KSh 14,600, or an essential.** Enter a 3 W Lamp on 18-22, a 5 W Phone on 19-21 that could move to 9-17, and a 30 W Television on 12-13. The quote offers Nyumba 50, with no HOW TO PAY LESS. Choose Taa 20, and the Television is under WHAT YOU WOULD GO WITHOUT. Enter the Television before the Phone, and HOW TO PAY LESS names Taa 20, whose timetable keeps every hour of all three. README.md said that a way to pay less is found whenever there is one, and this review corrects that. Should a timetable try harder before it drops an essential?
3. **A message doesn't name an essential that's dropped.** Phone, 3 × 5 W, and Lamp, 2 × 3 W, are both on 19-21. Choose Taa 10. The message ends "The lights stay on with Phone x3 19-20. Only on a timetable, with essentials shortened and dropped." The home has no lamp at all, and the message had 28 characters to spare.
4. **A message doesn't warn of a motor's starting surge.** With both tables supplied, list only the kit `Baridi,70000,200,900,60`, and enter a 60 W Refrigerator that runs 35% all day. The kit has no output to spare, and the full quote says that starting wasn't tested. The message is just "Solar quote: Baridi, KSh 70,000. The lights stay on with Refrigerator all day."
5. **A message can't tell two appliances of one name apart.** A 3 W Lamp and an extra 10 W Lamp are both on 18-22. It says "The lights stay on with Lamp 18-22.", though Taa 10 can't run the second as well.
6. **"160 of 160 characters" may not be one SMS.** It's shown for the home in 1, with no kit chosen, for Mary Wanjikũ Kamau. A phone may split that message because of the "ũ". A curly apostrophe, as in Ng’ang’a, is counted as one character too.
7. **A write during a save is lost.** A script that wrote visit.json just as the form was saving it was overwritten, with no warning. README.md names this gap, and it's unlikely to happen by hand.

### What else was tried, with no bug found

All of it was through the built program, in a terminal.
- 600 made-up homes, against a separate version of the rules. Every message, its length and the kit under HOW TO PAY LESS agreed.
- Tables with a byte-order mark, CRLF, quotes, blank lines, short and long rows, repeated columns, or nothing in them. Odd ranges of hours and odd watts. Names with accents, emoji, semicolons or 100 letters.
- Keys typed ahead, pasting, clicking behind a box, editing earlier rows, and growing the terminal from 1 by 1.
- A second window through a link, one visit inside another, a linked quote.txt, a damaged visit.json, four signals, and closing the terminal straight after an edit.
- 300 appliances with 30 test days, 1,000 with three, and the largest watts and counts. No screen took more than a second.

## 2027-01-07, a second look, at a737e32

No new bug was found. The code hasn't changed since the review above, so its bug and its seven cases are still open. Cases are set up as they are there.

### For the owner to decide

Neither the tickets nor NOTES.md rule these out, but each could hurt a customer or the agent. The worst is first.

1. **The quote can advise giving up an essential for an extra.** A 3 W Lamp is on 18-22, a 60 W Refrigerator runs 35% all day, and an extra 30 W Television is on 6-8 and 18-23. Under the Television, the quote says "The habit that makes the difference is the always-on Refrigerator. Go without it and the lights stay on." It doesn't say that going without the Television would do. With just the Lamp, and an extra 3 W Radio on 6-9, 12-14 and 19-22, it says to go without the home's only lamp, "and the lights stay on". That's by the rule that advice changes one stretch of use. Should it drop an extra whole before it touches an essential?
2. **A weather table on the 12-hour clock puts the sun in the night.** Take the sample's columns 07 to 17, and head them `7,8,9,10,11,12,1,2,3,4,5`. The table is accepted with no warning, and the afternoon's sun falls from 01:00 to 06:00. A 4 W Security light on 19-6 is then recommended Taa 20. With the headings `7` to `17`, it needs Nyumba 50. Should sunlight at night be refused?
3. **The last night's use stops being tested at 06:00.** A 2 W Security light is on 21-7. Taa 10 is recommended and quoted with no warning, and its battery "never falls below 0%". It goes flat in that night's last hour, even if the morning is sunny: add a sunny fourth day, and the Kits table reads "flat day 4, 06:00". NOTES.md counts that hour on the first morning, when the battery is full. Should the test run on until the last night's use has ended?
4. **An essential with no hours isn't in the message at all.** A 3 W Lamp is on 18-22, and an essential Refrigerator has no hours, which the form allows. The quote offers Taa 10, as the cheapest kit "that keeps your essential appliances on". The Refrigerator is only a "Not tested" line under HOW IT WAS TESTED, and the message doesn't mention it. On all day, it needs Familia 200. Should an essential with no hours get a warning?
5. **"HOW TO PAY LESS" can ask for a move that isn't needed.** Lamp, 2 × 3 W, is on 18-22, and could move to 16-23. Phone, 2 × 5 W, is on 19-21, and could move to 9-17. The quote says to move both for Taa 20, which puts the lamps on in daylight, and off at 20:00. That kit's timetable does the same. Empty the Lamp's "Could move to", and Taa 20 keeps it on 18-22. Should an appliance keep its own hours when they fit?
6. **A visit can't be moved to another weather table.** Start one without `--weather`, add a lamp and quit. Reopen it with a table whose rows are "Sunny" and "Cloudy". The program exits with "the visit has a test day called sunny, but the weather table doesn't". The days can only be changed from inside the form, so the agent has to edit a file, enter the visit again or stay on the samples. Should it open, as it does when the chosen kit is missing?
7. **A price that's changed while the form is open isn't noticed.** Open a visit that's recommended Taa 10 with `--kits`, and then raise that price in the file to 7,500. The form still quotes KSh 6,500, and after `w` it says "quote.txt is up to date".
8. **A copied message may be longer than its count.** Each row is drawn with spaces to the edge of the screen. For case 5 of the ticket, "160 of 160 characters", that's 8 more spaces inside the message. tmux's copy drops them and gives 160, with two line breaks. A terminal that keeps them would give 168, though none was at hand to try.
9. **A pasted name can be refused for no visible reason.** Paste "Amina Otieno" into Customer between the invisible direction marks U+202A and U+202C. The box shows the name, and Enter says "Give it a name." So does a pasted name with a tab in it.

### What else was tried, with no bug found

All of it was through the built program, in a terminal.
- 400 runs of 90 random actions on all four screens, against a separate model of the keys. They included cancelled and refused boxes, and reopening the visit. Every saved visit agreed, whether the keys came singly or in bursts.
- The Kits screen for 150 made-up homes, with shade and one to four test days, against a separate simulation. Every result and every hour of the chart agreed.
- 150 kills by SIGKILL among edits and writes of the quote. The visit always reopened, and all 1,666 quotes were whole. The kills left a few hidden temporary files, which did no harm.
- Ctrl-Z straight after an edit, and then `fg`, `kill`, leaving the shell or closing the terminal. The edit was never lost.
- A pipe as quote.txt, a folder or a broken link as quote-N.txt, and a file whose name isn't UTF-8. Redirected input and output, a table from a pipe, the wrong table, and a file as the visit's folder.
- 500 kits, 3,650 kinds of weather, 365 test days and 40 appliances, with and without a chosen kit. No screen took more than a quarter of a second.

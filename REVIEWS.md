# Reviews

## 2027-01-07, at 8496a25

One bug was found. Cases use the sample tables, no shade, and the days sunny, cloudy, cloudy. Appliances are in the order entered, and essential unless called extras.

### Bug: a visit is lost without a word if visit.json changes after the last edit

**Input.**
1. Make a visit for Otieno in tmp/otieno, and quit.
2. Run `tmp/main tmp/amina`. Type `c` `Amina` Enter, `l` `18-22` Enter, and `p` `19-21` Enter. Wait a second.
3. In another window, run `cp tmp/otieno/visit.json tmp/amina/visit.json`.
4. Back in the form, wait a few seconds, and press `4`, `w` and `q`.

**The right answer.** The form says that its visit isn't saved. At `q` it prints Amina's visit, and exits with 1. NOTES.md says "If something else changes visit.json while the form is open, the form leaves that file alone, and says that its own visit isn't saved". Its rule 7 says that a visit isn't lost or overwritten without the agent's being told.

**What it did.** It went on showing Amina's visit with no warning, wrote her quote, printed nothing and exited with 0. The folder then held Otieno's visit beside Amina's quote, and her visit was gone. The warning came only when the visit was edited after step 3.

It's just as silent, with exit code 0, if step 3 does one of these instead:
- Cuts visit.json to 40 bytes. The next run refuses the file as damaged.
- Deletes visit.json, or the whole folder.
- Copies the other visit in, and then renames it away. NOTES.md says that the form then saves again, but no visit.json is written.

### For the owner to decide

These follow the tickets or NOTES.md, but each could hurt a customer or the agent. The worst is first.

1. **A timetable's message can leave out the timetable.** A 3 W Kitchen lamp is on 18-21, a 3 W Bedroom lamp 20-22, a 2 W Security light 19-6, and Phone, 2 × 5 W, 19-21, which could move to 9-17. Choose Taa 20. The message ends "The lights stay on with Kitchen lamp 18-21 and 3 more. Only on a timetable, with essentials moved and shortened." The one appliance that it names is unchanged. It doesn't say that the phones move to 11-13, or that the Security light goes off at 01:00. At the usual hours, the battery is flat on the second evening. Of 106 timetables' messages for made-up homes, 51 had their lists cut. Should what changes be listed first?
2. **The order of entry can cost a customer KSh 14,600, or an essential.** Enter a 3 W Lamp on 18-22, a 5 W Phone on 19-21 that could move to 9-17, and a 30 W Television on 12-13. The quote offers Nyumba 50, with no HOW TO PAY LESS. Choose Taa 20, and the Television is under WHAT YOU WOULD GO WITHOUT. Enter the Television before the Phone, and HOW TO PAY LESS names Taa 20, whose timetable keeps every hour of all three. README.md said that a way to pay less is found whenever there is one, and this review corrects that. Should a timetable try harder before it drops an essential?
3. **A message doesn't name an essential that's dropped.** Phone, 3 × 5 W, and Lamp, 2 × 3 W, are both on 19-21. Choose Taa 10. The message ends "The lights stay on with Phone x3 19-20. Only on a timetable, with essentials shortened and dropped." The home has no lamp at all, and the message had 28 characters to spare.
4. **A message doesn't warn of a motor's starting surge.** With both tables supplied, list only the kit `Baridi,70000,200,900,60`, and enter a 60 W Refrigerator that runs 35% all day. The kit has no output to spare, and the full quote says that starting wasn't tested. The message is just "Solar quote: Baridi, KSh 70,000. The lights stay on with Refrigerator all day."
5. **A message can't tell two appliances of one name apart.** A 3 W Lamp and an extra 10 W Lamp are both on 18-22. It says "The lights stay on with Lamp 18-22.", though Taa 10 can't run the second as well.
6. **"160 of 160 characters" may not be one SMS.** It's shown for the home in 1, with no kit chosen, for Mary Wanjikũ Kamau. A phone may split that message because of the "ũ". A curly apostrophe, as in Ng’ang’a, is counted as one character too.
7. **A write during a save is lost.** A script that wrote visit.json just as the form was saving it was overwritten, with no warning. README.md names this gap, and it's unlikely to happen by hand.

### What else was tried, with no bug found

All of it was through the built program, in a terminal.
- 600 made-up homes, against a separate version of the rules. Every message, its length and the kit under HOW TO PAY LESS agreed.
- Tables with a byte-order mark, CRLF, quotes, blank lines, short and long rows, repeated columns, or nothing in them. Odd ranges of hours and odd watts. Names with accents, emoji, semicolons or 100 letters.
- Keys typed ahead, pasting, clicking behind a box, editing earlier rows, and growing the terminal from 1 by 1.
- A second window through a link, one visit inside another, a linked quote.txt, a damaged visit.json, four signals, and closing the terminal straight after an edit.
- 300 appliances with 30 test days, 1,000 with three, and the largest watts and counts. No screen took more than a second.

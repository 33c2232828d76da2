# Notes

## Rules that must always hold
1. The recommended kit keeps my essential appliances on through every hour of the test days, and they never draw more at once than its output.
2. I'm never recommended a kit when a cheaper listed one would do, nor told that none will do when one would.
3. Use that crosses midnight is counted once, in full.
4. If I'm told that the lights stay on, they do, through the test days. That goes for all that the quote says that the kit can run together, for a change of habit, for going without extras and for a timetable.
5. Unless I'm warned, they would also stay on for good in at least one kind of weather in the table. With a timetable, they always would.
6. I'm never advised to cut an essential when giving up extras would do.
7. A timetable never takes away an hour that would fit. An hour that's moved isn't taken away, and what's on all day fits whole or not at all.
8. A quote never moves, shortens or drops an essential without saying so. Its text message names every change, or sends me to the full quote for the rest.
9. The hours that I entered are never changed by a choice, a timetable or a quote.
10. A text message has the full quote's kit and its whole price, and is never longer than 160 characters.
11. A visit that I've entered isn't lost or overwritten without my being told. When I quit, it's in its folder, or it's printed and I'm told.
12. A quote that's been written is never lost by writing another, even if the disk fills or the power fails partway.

## Other rules

### Entering a visit
- Lamps and phones start as essential, and other appliances as extras.
- Overlapping ranges merge. A range such as `6-6` is refused as unclear.
- An appliance is 0.1 to 100,000 W, with up to 1,000 on a row. A kit's ratings go up to 1,000,000, its price to KSh 1,000,000,000, and sunlight to 1,500 W/m².
- A new visit is tested on the table's sunniest day, and then its dullest twice. There's always at least one test day.

### Testing a kit
- A test day runs from 06:00 to 06:00, so a use that goes on past 06:00 has its morning hours at the start of the day. All 24 hours take their sunlight from that day's row.
- A panel gives 75% of its rating at 1,000 W/m², and in proportion at other levels. The 75% stands for all losses. Each hour's energy is rounded down to 0.001 Wh, and a shaded hour gives none.
- Within an hour, sunlight and use are netted against each other. A battery that's exactly used up, or demand exactly at the output, passes.
- Appliances that share an hour are taken to be on at the same moment, at their full watts. The running percentage lowers only the energy.
- In an hour of overload the kit supplies nothing, and goes on charging.

### The recommendation and the choice
- Only the essentials' demand rejects a kit. Of two kits at one price, the one listed first is recommended.
- While an essential has no hours, a chosen kit isn't quoted either. In place of the recommendation, every screen names the first that has none: "Refrigerator is essential, but has no hours." The Kits table shows its trials of the hours that there are, so it can read "stays on", but marks no kit.
- The chosen kit is saved by name, and every screen shows it. While the table lacks that name, the choice is kept, the screens say so, and there's nothing to quote. Choosing another kit replaces it.
- In the Kits table and the "Recommended" and "Chosen" lines, a kit's name has all the width that's left, and is cut in the middle if it needs more. A price or a result is never cut.

### Warnings
- The quote warns about the kit that it offers, and about the kit to run everything, if no one kind of day in the weather table would keep it going day after day. It says whether the panel or the battery is too small.
- Every other promise is judged by that rule too, with the appliances, hours and shade that it speaks of. Where the rule would warn, a cell of the Kits table reads "test days only" and isn't green. A sentence that says that the lights stay on, or that moving out of the shade would be enough, is followed by "That lasts through the test days, but not for good.", unless the quote's WARNING follows it.

### Advice
- A habit is one unbroken stretch of one appliance's use. A change stops it earlier, starts it later or drops it. The change of the fewest hours is advised, and then the one that saves the most energy. What's on all day is only ever dropped whole.
- If the kit carries the essentials alone through the test days, or there are none, the advice is the first of these that's enough. Only otherwise does it name an essential's habit.
  1. A change to one habit of an extra.
  2. "Go without the Television altogether". It's the extra with the fewest hours, then the most energy saved, and then the first entered.
  3. "Go without the extras".
- If two appliances share a name and a habit's hours but draw differently, the advice gives the rating of the one that it means.
- An extra that's to go altogether is told apart from every row with its name, whatever the capitals: by its rating and running percentage, as in "Radio (6 W)", by its hours if a namesake draws the same, and by "extra" if an essential has the same hours too.

### The quote
- Its date is the day in Kenya when the form was opened.
- It tries the extras in the order entered, each on top of those that fitted, and names each that doesn't fit or would overload the kit.
- Wherever the quote lists an appliance, it gives its rating, its hours and any running percentage below 100. An extra with no hours is listed as not tested.
- When any appliance that has hours runs less than 100% of the time, the quote says that a motor's extra power to start wasn't tested.
- If the chosen kit isn't the recommended one, the quote says "You chose this kit.", and names the recommended kit and its price, or says that there's none. If the recommended kit would get the WARNING with the essentials alone, the caution follows its name.
- If no kit will do and none is chosen, the quote offers none, and names the one with the fewest hours of outage, or the cheaper of two that tie.
- With no kit or the recommended one chosen, the quote adds "HOW TO PAY LESS" for the cheapest kit whose timetable takes no hour from any essential, or the first listed of two that tie, if that's cheaper than the recommended kit or none is recommended. It speaks of the essentials alone, and says so if there are extras.

### The timetable
- A timetable starts empty and hands out hours:
  - An hour fits if, with all that's been handed out, the kit passes the test days and wouldn't get the WARNING.
  - The essentials take turns, in the order entered. At its turn, each takes its next hour that fits. It stops at as many hours as it has now, or when none is left to try. Once they've all stopped, the extras do the same.
  - An appliance tries its own hours, in order from 12:00 round the clock.
  - One that could move tries those hours and its own together, sunniest first, so it may move even if its own hours would fit. That's by the hour's sunlight summed over the test days, with none in shade. Ties go to its own hours, and then in order from 12:00.
  - What's on all day gets all 24 hours at its first turn, or none.
- A timetable's quote lists what got hours, with "Instead of" the entered hours where they differ and how many fewer it has, and then what got none. Both lists have the essentials first. It always names the kit to run everything, since the chosen kit can't run everything as entered.
- If a timetable gives no essential an hour, the quote offers nothing. It lists the essentials, and names the recommended kit or says that there's none.

### The text message
- The Quote screen always opens on the full quote. The message has its length below it, and with nothing to quote, `s` does nothing.
- A message reads "Solar quote for Amina: Nyumba 50, KSh 27,500. The lights stay on with Lamp x2 18-22; Phone x2 19-21."
  - It lists what the full quote says that the kit can run, in the same order. A count of one is left out, and 24 hours are "all day".
  - With no customer's name, it begins "Solar quote:". "SAMPLE" replaces "Solar" while either sample table is in use.
  - If the full quote offers no kit, all that follows the colon is "no kit to offer."
  - If the full quote has the WARNING for the kit that it offers, the message ends "That lasts through the test days, but not for good."
- After the price, a timetable's message says only "It works only with these changes:", and lists every appliance whose hours differ from those entered. Essentials come first, and otherwise they're in the order entered.
  - An entry has the new hours, as in "Phone x2 11-13", or reads "no Lamp x2".
  - If any other row has the same name, whatever the capitals, the entry adds its watts each and its entered hours: "(2 W, was 19-6)", or "(60 W, was all day)".
- A message that's too long is shortened in this order, and only as far as needed. The caution and "(see full quote)" count towards its length, and are never cut. A character is a Unicode code point.
  1. The customer's name is left out.
  2. Appliances come off the end of the list, which then ends "and 2 more", or reads "4 appliances" or "1 appliance" if none is left. A timetable's list then adds "(see full quote)".
  3. The kit's name is cut in the middle, with "...".

### Saving
- A change is saved within about a quarter of a second, and at exit. What's typed in a box counts only after Enter.
- A new visit has no visit.json until something is entered, so until then a missing file or folder brings no save and no warning.
- The form reads visit.json every second, on every screen, and again at exit. If it's missing, the visit is saved again. If it holds another visit, is damaged or can't be read, it's left alone.
- While the visit can't be saved, for those reasons or because the folder is gone or the disk fails, the form says so. If it still can't at exit, the visit is printed and the exit code is 1.
- A visit isn't opened if its file is damaged, if it names weather that isn't in the table, or if another window has it open. Its folder may be a link, but the files in it may not.
- If a visit's folder is renamed, or moved on the same disk, while its form is open, the visit and its quote go with it.
- quote.txt changes only at `w`. If it holds any other text, even just another date, `w` first copies it to quote-N.txt, where N is one more than the highest in the folder, and the screen names that file. If it can't be read or copied, it isn't replaced, and the screen says why.
- The Quote screen says "Not written yet", "quote.txt is up to date" or "quote.txt is out of date", by what the file holds, which it reads every second. A different date alone doesn't make it out of date, but having nothing to quote does. If the file can't be read, it says that instead, and why.

# Notes

## Open questions
None.

## Rules that must always hold
1. The recommended kit keeps my essential appliances on through every hour of the test days.
2. I'm never quoted a kit when a cheaper listed one would do, nor told that none will do when one would.
3. I'm never recommended a kit whose output is less than my essential appliances draw at once.
4. Use that crosses midnight is counted once, in full.
5. What the quote says that the kit can run, it can run, all together.
6. If I'm told that changing a habit keeps the lights on, it does, through the test days.
7. A visit that I've entered isn't lost or overwritten without my being told.
8. Whenever I'm told with no warning that the lights stay on, they would for good in at least one kind of weather in the table.
9. A quote that's been written is never lost by writing another, even if the disk fills or the power fails partway.

## Other rules
- Only the essentials' demand rejects a kit. The quote names each extra that would overload it.
- The battery starts full, and a kit that passes the test days can be recommended, even if it can't keep that up.
- A test day runs from 06:00 to 06:00, so a use that goes on past 06:00 has its morning hours at the start of the day. All 24 hours take their sunlight from that day's row.
- A panel gives 75% of its rating at 1,000 W/m², and in proportion at other levels. It gives nothing in a shaded hour. The 75% stands for all losses.
- Within an hour, sunlight and use are netted against each other. A battery that's exactly used up, or demand exactly at the output, passes.
- Appliances that share an hour are taken to be on at the same moment, at their full watts. The running percentage lowers only the energy.
- In an hour of overload the kit supplies nothing, and goes on charging.
- Of two kits at one price, the one listed first is recommended.
- Nothing is recommended or quoted until an essential appliance has some hours. If no kit will do, the quote offers none, and names the one with the fewest hours of outage, or the cheaper of two that tie.
- Lamps and phones start as essential, and other appliances as extras. The quote tries the extras in the order entered, each on top of those that fitted.
- The quote warns about the recommended kit, and about the kit to run everything, if no one kind of day in the weather table would keep it going day after day. It says whether the panel or the battery is too small.
- Every other promise is judged by that rule too, with the appliances, hours and shade that it speaks of. Where the rule would warn, a cell of the Kits table reads "test days only" and isn't green. A sentence that says that the lights stay on, or that moving out of the shade would be enough, is followed by "That lasts through the test days, but not for good.", unless the quote's WARNING follows it.
- Wherever the quote lists an appliance, it gives its rating, its hours and any running percentage below 100. One with no hours is listed as not tested.
- When any appliance that has hours runs less than 100% of the time, the quote says that a motor's extra power to start wasn't tested.
- A habit is one unbroken stretch of one appliance's use. The advice stops it earlier, starts it later or drops it. Extras give way first, then the change of the fewest hours, and then the one that saves the most energy. What's on all day is only ever dropped whole.
- If two appliances share a name and a habit's hours but draw differently, the advice gives the rating of the one that it means.
- Overlapping ranges merge. A range such as `6-6` is refused as unclear.
- A new visit is tested on the table's sunniest day, and then its dullest twice. There's always at least one test day.
- The tables are optional, and a visit doesn't remember them. Every screen shows "SAMPLE KITS", "SAMPLE WEATHER" or "SAMPLE KITS AND WEATHER" while the built-in ones are in use.
- In the Kits table and the "Recommended" line, a kit's name has all the width that's left, and is cut in the middle if it needs more. A price or a result is never cut.
- An appliance is 0.1 to 100,000 W, with up to 1,000 on a row. A kit's ratings go up to 1,000,000, its price to KSh 1,000,000,000, and sunlight to 1,500 W/m².
- A change is saved within about a quarter of a second, and at exit. What's typed in a box counts only after Enter. If the last save fails, the visit is printed and the exit code is 1.
- A visit isn't opened if its file is damaged, if it names weather that isn't in the table, or if another window has it open. Its folder may be a link, but the files in it may not.
- If a visit's folder is renamed, or moved on the same disk, while its form is open, the visit and its quote go with it.
- If something else changes visit.json while the form is open, the form leaves that file alone, and says that its own visit isn't saved. It saves again once that file has been renamed or removed.
- quote.txt changes only at `w`, so it stays as it was given to the customer. Its date is the day in Kenya when the form was opened.
- If quote.txt holds any other text, even just another date, `w` first copies it to quote-N.txt, where N is one more than the highest in the folder, and the screen names that file. If it can't be read or copied, it isn't replaced, and the screen says why.
- The Quote screen says "Not written yet", "quote.txt is up to date" or "quote.txt is out of date", by what the file holds, which it reads every second. A different date alone doesn't make it out of date, but having nothing to quote does. If the file can't be read, it says that instead, and why.

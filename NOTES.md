# Notes

## Open questions
- **Whose demand rejects a kit?** SPEC.md says "simultaneous demand". It's taken to be that of the essential appliances, so that a wished-for television can't raise the price of the recommendation. The quote names each extra that would overload the kit.
- **How full is the battery when the test starts?** It's taken to be full. So a large battery can pass a short test with too small a panel, and the quote warns when even the sunniest day doesn't replace what the essentials use.
- **Where are the supplied tables?** None came with SPEC.md. The program has made-up samples, reads real ones from CSV files, and says on the quote when it used a sample.

## Rules that must always hold
1. The recommended kit keeps my essential appliances on through every hour of the test days.
2. I'm never quoted a kit when a cheaper listed one would do, nor told that none will do when one would.
3. I'm never recommended a kit whose output is less than my essential appliances draw at once.
4. Use that crosses midnight is counted once, in full.
5. What the quote says that the kit can run, it can run, all together.
6. If I'm told that changing a habit keeps the lights on, it does.
7. A visit that I've entered isn't lost or overwritten without my being told.

# Reviews

## 2027-01-09, of 4f13f62

Two bugs were found. Both export wrong amounts with nothing red, and both are in what the page guesses. No proved rule was seen to fail.

### Bug 1: Draft cuts the first digits and the minus sign off amounts

**Input, long.** Make 1,000 lines by repeating the first two below, and put the other two at lines 205 and 333. Open them, press Draft, and export the table.

    ACME LTD           12.50
    NORTHERN BANK     310.00
    ACME LTD       125000.00
    ACME LTD         -450.00

**Right answer.** Line 205's amount is 125000.00 and line 333's is -450.00, or else those lines are listed as unfit. SPEC.md says that amounts keep every digit. Draft is a guess, but nothing shows that this one needs correcting, and it gets both right when it's given only lines 201–210, 333 and 334.

**What it did.** It drafts text at 10–18 and the amount at 19–24. The rows are `205,ACME,LTD,125,0.00` and `333,ACME,LTD,-,450.00`. The page says "1,000 of 1,000 lines parsed" and "Every painted cell fits.", and Export warns of nothing. This isn't rare: of six random ledgers of 2,000 lines, each with a date, a name and a right-aligned amount, five had from 3 to 7 wrong amounts, such as 24527.27 as 4527.27 and -1140.62 as 1140.62.

**Input, short.** It happens in four lines too, though every amount has a space before it. Open these, and press Draft.

    SMITH         12.50
    JONES        310.00
    MACALLISTER 1450.75
    OKAFOR     12500.00

**Right answer.** 12.50, 310.00, 1450.75 and 12500.00.

**What it did.** It drafts text at 1–14 and the amount at 15–19, and exports 12.50, 10.00, 50.75 and 0.00. No line is unfit, and there's no card.

### Bug 2: A period in a header makes every amount 100 times as large

**Input.** Line 1 is `H ACME CORP. 20261102`. Lines 2 to 1,000 are `D10000001250` and a space, except that 334 and 667 are `D10000045000-`. Paint an Amount over 6–13, then the Marker over column 1, and export Type D.

**Right answer.** 12.50 and -450.00, as Sign last. That's what the same file gives with a space in place of the period, once the one card that's offered is applied. No amount has a point or a comma, and the header's cell isn't an amount in any format, so it shouldn't decide how the others are read.

**What it did.** It picks Point, and exports `2,1250` and `334,-45000`, with "999 of 999 lines parsed". There's no card, and the panel names no other reading. The only clues are the Format list and the values themselves.

**Resizing does it too,** and overrides the Decimals that she set. Take that header, then `D10000001250`, `D10000031000` and `D10000145075`, each with a space after it. Paint an Amount over 6–12 and set Decimals to 3, which gives 1.250, 31.000 and 145.075. Type 13 in To, and they become 1250, 31000 and 145075.

### Known gaps, for the owner to decide

README.md gives each of these. I tried them, and each can put a wrong value in a table.

With no warning at all:

- **A line that's cut short.** In Sign last, `0012345-` cut to `0012345` reads as 123.45. In Point, `12345.67-` cut to `12345.6` reads as 12345.6. In a "Letters or digits" code, `AB1234` cut to `AB1` fits. The page doesn't point out a line that's shorter than the rest of its layout's.
- **A sign that a code has taken.** With a code over the last four columns of `0012345-SAV` and an amount over the first seven, the debit reads as 123.45 and the code as `-SAV`. There's no card.
- **Two-digit years.** The birthday `140345` reads as 2045-03-14, and a `991231` that means "never" as 1999-12-31. The panel gives the range of years, but it can't be changed.

Where the page's first or only card is the wrong one:

- `T0012345-` painted at 1–7 is only offered 2–7, which reads 12.34 for -123.45. The page does say that 8–9 are unpainted.
- `-0001234` among `0000123J` and other overpunches leaves only the move that cuts them off, so -12.31 becomes 1.23.
- `0012345EUR` painted at 1–8 is first offered Overpunch, which reads 1234.55 for 123.45.

Where the pick is wrong, and only the field's panel names the other reading:

- `1,234`, `2,500` and `9,000` read as 1.234, 2.500 and 9.000.
- `01/01/2026` to `01/12/2026`, the first of each month, read as twelve days in January.

### Smaller things, not counted as bugs

- A misspelled key in a hand-edited layouts.json is ignored. With `"decimal": 3` the file loads, and the amount gets two decimals.
- In a term's values, typing `2` and Enter adds `22` if the sample has that.
- The list of totals can cut a title short, as in "amount_33 (Typ…", which hides its layout.
- Opening 1,000 lines of 2,000 random 0s and 1s took 18 seconds, with other runs on the machine. Bank-like lines at 10,000 by 2,000 took about 3 seconds to open and 5 to draft.

### What was tried

All of it was on the built page, in Chromium.

- 40 random files, with all five amount formats, up to 22 digits, nested trailers, limited terms, padding, cut lines and each line ending. After a reload, the two tables that I exported from each, the unfit lines and all 446 results matched a separate model.
- A padded ACH file of 100 lines. Its marker was found, and its batch and file sums were offered and agreed.
- Eight sessions of 45 random steps: painting, splitting, Draft, cards, totals and the box. Undo went back through every state, and Redo and a reload gave the same layouts.json and unfit lines.
- Two tabs, a sample too large to keep, and Back after a change in the other tab.
- Delete, Escape and Undo inside dialogs, and a term's values that are blank, differ only in case, or are typed without Enter.
- The largest sample, files of 200,000 lines and of one 4.7 MB line, and a file with only a byte-order mark and a line ending.

Touch, a phone's screen and other browsers weren't tried.

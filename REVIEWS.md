# Reviews

## 2027-01-09, of 4f13f62

Two bugs were found. Both export wrong amounts with nothing red, and both are in what the page guesses. No proved rule was seen to fail.

### Bug 1: Draft cuts the first digits and the minus sign off amounts

**Input, long.** Make 1,000 lines by repeating the first two below, and put the other two at lines 205 and 333. Open them, press Draft, and export the table.

    ACME LTD           12.50
    NORTHERN BANK     310.00
    ACME LTD       125000.00
    ACME LTD         -450.00

**Right answer.** Line 205's amount is 125000.00 and line 333's is -450.00, or else those lines are listed as unfit. SPEC.md says that amounts keep every digit. Draft is a guess, but nothing shows that this one needs correcting, and it gets both right when it's given only lines 201–210, 333 and 334.

**What it did.** It drafts text at 10–18 and the amount at 19–24. The rows are `205,ACME,LTD,125,0.00` and `333,ACME,LTD,-,450.00`. The page says "1,000 of 1,000 lines parsed" and "Every painted cell fits.", and Export warns of nothing. This isn't rare: of six random ledgers of 2,000 lines, each with a date, a name and a right-aligned amount, five had from 3 to 7 wrong amounts, such as 24527.27 as 4527.27 and -1140.62 as 1140.62.

**Input, short.** It happens in four lines too, though every amount has a space before it. Open these, and press Draft.

    SMITH         12.50
    JONES        310.00
    MACALLISTER 1450.75
    OKAFOR     12500.00

**Right answer.** 12.50, 310.00, 1450.75 and 12500.00.

**What it did.** It drafts text at 1–14 and the amount at 15–19, and exports 12.50, 10.00, 50.75 and 0.00. No line is unfit, and there's no card.

### Bug 2: A period in a header makes every amount 100 times as large

**Input.** Line 1 is `H ACME CORP. 20261102`. Lines 2 to 1,000 are `D10000001250` and a space, except that 334 and 667 are `D10000045000-`. Paint an Amount over 6–13, then the Marker over column 1, and export Type D.

**Right answer.** 12.50 and -450.00, as Sign last. That's what the same file gives with a space in place of the period, once the one card that's offered is applied. No amount has a point or a comma, and the header's cell isn't an amount in any format, so it shouldn't decide how the others are read.

**What it did.** It picks Point, and exports `2,1250` and `334,-45000`, with "999 of 999 lines parsed". There's no card, and the panel names no other reading. The only clues are the Format list and the values themselves.

**Resizing does it too,** and overrides the Decimals that she set. Take that header, then `D10000001250`, `D10000031000` and `D10000145075`, each with a space after it. Paint an Amount over 6–12 and set Decimals to 3, which gives 1.250, 31.000 and 145.075. Type 13 in To, and they become 1250, 31000 and 145075.

### Known gaps, for the owner to decide

README.md gives each of these. I tried them, and each can put a wrong value in a table.

With no warning at all:

- **A line that's cut short.** In Sign last, `0012345-` cut to `0012345` reads as 123.45. In Point, `12345.67-` cut to `12345.6` reads as 12345.6. In a "Letters or digits" code, `AB1234` cut to `AB1` fits. The page doesn't point out a line that's shorter than the rest of its layout's.
- **A sign that a code has taken.** With a code over the last four columns of `0012345-SAV` and an amount over the first seven, the debit reads as 123.45 and the code as `-SAV`. There's no card.
- **Two-digit years.** The birthday `140345` reads as 2045-03-14, and a `991231` that means "never" as 1999-12-31. The panel gives the range of years, but it can't be changed.

Where the page's first or only card is the wrong one:

- `T0012345-` painted at 1–7 is only offered 2–7, which reads 12.34 for -123.45. The page does say that 8–9 are unpainted.
- `-0001234` among `0000123J` and other overpunches leaves only the move that cuts them off, so -12.31 becomes 1.23.
- `0012345EUR` painted at 1–8 is first offered Overpunch, which reads 1234.55 for 123.45.

Where the pick is wrong, and only the field's panel names the other reading:

- `1,234`, `2,500` and `9,000` read as 1.234, 2.500 and 9.000.
- `01/01/2026` to `01/12/2026`, the first of each month, read as twelve days in January.

### Smaller things, not counted as bugs

- A misspelled key in a hand-edited layouts.json is ignored. With `"decimal": 3` the file loads, and the amount gets two decimals.
- In a term's values, typing `2` and Enter adds `22` if the sample has that.
- The list of totals can cut a title short, as in "amount_33 (Typ…", which hides its layout.
- Opening 1,000 lines of 2,000 random 0s and 1s took 18 seconds, with other runs on the machine. Bank-like lines at 10,000 by 2,000 took about 3 seconds to open and 5 to draft.

### What was tried

All of it was on the built page, in Chromium.

- 40 random files, with all five amount formats, up to 22 digits, nested trailers, limited terms, padding, cut lines and each line ending. After a reload, the two tables that I exported from each, the unfit lines and all 446 results matched a separate model.
- A padded ACH file of 100 lines. Its marker was found, and its batch and file sums were offered and agreed.
- Eight sessions of 45 random steps: painting, splitting, Draft, cards, totals and the box. Undo went back through every state, and Redo and a reload gave the same layouts.json and unfit lines.
- Two tabs, a sample too large to keep, and Back after a change in the other tab.
- Delete, Escape and Undo inside dialogs, and a term's values that are blank, differ only in case, or are typed without Enter.
- The largest sample, files of 200,000 lines and of one 4.7 MB line, and a file with only a byte-order mark and a line ending.

Touch, a phone's screen and other browsers weren't tried.

## 2027-01-09, of 9bb47ea

This review looked where the one above didn't, and found three more bugs. The code hasn't changed, so bugs 1 and 2 stand. No proved rule was seen to fail.

### Bug 3: Day-of-year dates from January to April turn red, and the only card gives wrong ones

**Input.** Open these, paint a Date over 2–8, which is exactly right, and apply the one card.

    D2027004 SMITH
    D2027005 JONES
    D2027008 PATEL

**Right answer.** 2027-01-04, 2027-01-05 and 2027-01-08, as YYYYDDD. That's in the Format list, fits every cell, and gives those dates if it's chosen by hand. README.md says that a format that clearly fits more cells wins. The page does pick it if the last date is `2027124`, which is 4 May.

**What it did.** It picks YYYYMMDD, which fits none, and says "2027004 has 7 characters, and YYYYMMDD needs 8". Nothing names YYYYDDD. The only card is "Move date_2 from 2–8 to 2–6, as YYDDD", with "Failing cells: 3 → 0" and no example. After it, all three lines are exported as 2020-09-26, and the page says "Every painted cell fits."

**YYDDD does it too.** In `D27004001250`, `D27005031000` and `D27008145075`, a Date over 2–6 is only offered 5–9, which exports 2004-01-01, 2005-01-31 and 2008-05-24. I tried a week's file for every second week of a year, in both formats. All 18 from January to April were wholly red, and had one card. None of the 34 later ones had any red.

### Bug 4: The only card for an amount that's painted one column to the left cuts off its last digit

**Input.** Open these, paint an Amount over 1–8, and apply the one card. The amount is really at 2–9.

    D   12.50 RENT
    D    0.75 FEE
    D  310.99 SALARY

**Right answer.** A card for 2–9, which gives 12.50, 0.75 and 310.99. It has the painted width, mends every cell, and ends just before a column of spaces. A boundary that's one column out is what the cards are for, and SPEC.md says that amounts keep every digit. README.md's limits say that a card can leave a sign behind, but these amounts have none.

**What it did.** It offers only 2–8, and exports 12.5, 0.7 and 310.9 with nothing red. With `D0001250 RENT`, `D0000075 FEE` and `D0031099 SALARY` painted at 1–7, it offers only 2–7, and exports 1.25, 0.07 and 31.09.

The card does show its first value, and the page says that the columns after the amount are unpainted. But if Text is painted over 9–16 in the first file, one column out as well, that takes the digits, and Export only names column 1.

### Bug 5: A tap or a click that slips cuts a field in three

**Input.** Open `D00012500` and `D00031000`, and paint an Amount over 2–9. Tap its tag to name it, near the right of column 5, with the finger moving 3 pixels into column 6.

**Right answer.** The field is selected, and still reads 125.00 and 310.00. README.md says to click a field to name it, and Chromium itself takes this gesture for a click. A column is 11 pixels wide, so about one such tap in four would cross an edge.

**What it did.** It paints a new amount over 5–6, and leaves two more at 2–4 and 7–9. Line 1 is exported as `1,0.00,0.12,5.00`, with nothing red. A tap on the field's cells does the same, and so does a mouse click on the tag that slips by one pixel. The three tags are in plain view, and Undo takes it back. The touch was emulated, and I had no real phone.

### Gaps, for the owner to decide

Each of these put a wrong value in a table with nothing red. README.md gives the first, and covers the others only in general words, or not at all.

- **A UTF-8 file whose widths are in bytes.** In `MILLER    00012501 SAVINGS` and `MÜLLER   00012501 SAVINGS`, both 26 bytes long, the amount at 11–17 reads as 12.50 and 125.01. With text on either side, there's no warning.
- **Dates in a form that the list lacks.** `26/11/02`, `26/11/15` and `26/12/28`, year first, read as 2002-11-26, 2015-11-26 and 2028-12-26, and the panel names no other reading. `14MAR2026` is only offered a card that makes it 2020-03-14.
- **A date's card shows no value,** as an amount's does, so a wrong one looks like a right one. `D02/11/2026` painted at 1–9 is only offered 2–9, which reads 2020-11-02. `D20261102` painted at 3–9 is only offered 2–8, which reads 2026-04-20.
- **Other signs that the only card leaves behind.** `-0012345 RENT` painted at 2–9 is trimmed to 2–8, and reads 123.45. `1,250.00CR` among amounts with no CR is trimmed to 1250.00. The page does say that those columns are unpainted.
- **Draft takes codes for amounts, and drops their zeros.** Lines like `012-34-5678` become -0.12, -0.34 and `5678`. An account before a signed amount, as in `0004417820-0001250`, becomes the amount -44178.20 and the code `0001250`. Before a Point amount, as in `00044178001250.00`, the two become 44178001250.00.
- **Draft takes the first date that it finds.** With a branch `0102` before `20261106`, every line gets the date 2026-02-01.

### Smaller things, not counted as bugs

- While the Format list has the focus, a brush's key changes the format. M turned a chosen DD/MM/YYYY into MM/DD/YYYY.
- By touch, a number that's typed in From or To is dropped if the next tap is on another field. With a mouse it's applied.

### What was tried

All of it was on the released page, in Chromium.

- Some 40 small files of dates, amounts and codes, painted exactly, painted a column or two out, or drafted.
- 99 cards on 60 random files. Each left fewer red cells, its two counts matched the sheet, and no field came or went.
- Three sessions of about 150 random steps, with merging, adding and removing layouts, changing the marker, painting by keyboard, narrowing the window, and dropping layouts.json, even on an open dialog. Undo, Redo and reloads were exact, every line was exported just once, and no total went without a notice.
- A phone's screen, with emulated touch: painting, scrolling both ways, the panel and Export.
- Marks that are NUL, Ctrl-Z, a tab, a quote, an emoji and the like, through a reload and layouts.json. A real paste, with a blank first line, tabs and form feeds.
- Export for a spreadsheet, and "Download all" when it's pressed twice or its dialog is closed early. Every file came, once.
- Removing a total's first term, and the search for a marker in four kinds of file.
- 10,000 lines of 2,000 characters, under 200 fields that were all a column out, or with 100 Overpunch cards. No step took over 6 seconds.

Other browsers and a real spreadsheet weren't tried.

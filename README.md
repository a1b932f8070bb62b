# Fixed-Width Record Painter

This web page helps you work out a fixed-width file that has no description. You paste some of its lines, and paint their columns as dates, amounts, codes, text or filler. The page tests every line against what you've painted, suggests better boundaries, and finds the column that marks different kinds of record. Then you export the layouts and the parsed tables.

It has no server, so your sample never leaves your browser.

## Running it

The page is written in Stet. You need `stet`, and Node 22.15 or later.

    stet run --watch    # serves it at http://127.0.0.1:8080
    stet test           # checks the code and runs its tests
    stet prove          # proves its claims
    stet release        # writes the site to site/dist

## A first file

The page opens on a made-up bank file, with one field painted a column out. This example replaces it with a smaller one.

1. Copy these four lines, paste them anywhere on the page, and press **Open these lines**.

```
004417 20261102  0012550-
004418 20261103  0310000+
004419 20261109  00045O0-
004420 20261115  0000075+
```

2. Pick the **Code** brush, and drag across columns 1–6. Paint a **Date** over 9–16, which is one column too far to the right, and an **Amount** over 18–25. Cells that don't fit turn red. Here that's every date, and the amount on line 3, which has a letter O for a zero.

3. Under Suggestions, a *card* says "Move date_9 from 9–16 to 8–15" and "Failing cells: 5 → 1". Press its **Apply** button.

4. Press **Export**. The three lines that fit are in table-records.csv:

```
line,code_1,date_8,amount_18
1,004417,2026-11-02,-125.50
2,004418,2026-11-03,3100.00
4,004420,2026-11-15,0.75
```

The other line is in unfit-lines.csv, with the reason:

```
line,reason,text
3,amount_18 “00045O0-” isn't an amount,004419 20261109  00045O0-
```

[Using it](#using-it) has the rest of the controls. Read the [limits](#limits) before you rely on an export.

## What's proved and what's only tested

A rule that's proved holds for every input. One that's only tested has been tried on examples, and often on generated inputs too.

### The brief's rules

These come from [SPEC.md](SPEC.md). A *layout* is the fields of one kind of record, and a *cell* is one field's columns on one line.

- **Within a layout, each character position belongs to at most one field.** It's proved that no layout that breaks this can be made or loaded. It's also proved that painting adds its field, that painting and erasing leave alone the fields that they don't touch, and that resizing keeps every other field, though it may move a neighbor's nearer edge. What's left of a field that's partly painted over or erased is only tested.
- **Codes keep their leading zeros.** It's proved that a code's value is its cell without the spaces around it, and that a cell of digits always fits a Digits code.
- **Amounts keep every digit.** It's proved that an amount's value is exactly what its painted cell states in its format: its sign, its point, and every digit but the zeros in front. That includes the digit in an *overpunch*, which is a last character that stands for both a digit and a sign: `{`, `}`, or a letter from A to R. Two more things are proved. A cell is refused if it has a character that its format doesn't use, or if it has no decimal mark and stops two or more columns short. And a cell that's filled with two or more digits fits, though Sign last needs a column for the sign too. Which other arrangements count as amounts is only tested.
- **A suggested boundary reduces the failures.** Each suggestion is checked on all of its layout's lines before it's offered. It's proved that it leaves fewer failing cells, and that its counts before and after are true. That the search finds the right boundary, or any, is only tested.
- **Lines that fit no layout are always listed.** It's proved that the list has exactly those lines, and that every other line is in just one table. The reason that's given for each line is only tested.
- **Cells that don't fit light up.** It's proved that just those cells are marked to be drawn in red. Which cells fit a date, a code, text or filler is only tested.

### What no proof covers

- **No proof says that a field has the right columns or format.** The proofs take each field as it's painted. If an amount starts too far to the right, or has the wrong format, its value can be wrong with nothing red. The page's own guesses can do that, so check the values that Draft, the brush or a card gives you.
- Draft, the search for a marker, reading dates, and nearly all picking of formats are only tested.
- So are the buttons, Undo, saving, layouts.json and everything that's drawn. The proofs are about the functions in `site/src/rules/`. That the page gives them the right lines and layouts is only tested, and so is the JavaScript that they're compiled to.
- The proofs don't rule out a panic, which stops a step with an error. An index or a column that isn't proved to be in range is checked as the page runs.

### Lines, formats and exports

| Rule | Proved | Only tested |
|-|-|-|
| Every line is read, and a cell is its line's columns. | The sample has every line of the text, whole, in order and numbered from 1, whether lines end in CR, LF or CR LF. A text is refused only if it's blank or too large. A cell has just its line's characters in those columns, with spaces past the line's end. | Pasting, and turning a file's bytes into text. |
| A field's panel says when a date or a decimal mark can be read in two ways. | The page finds just the other formats that fit every cell that fits now, and give some cell another value. Each comes with such a line, and its true value there. This compares a date with the other date formats, and Point with Comma. It doesn't compare an amount's other formats, such as Point with Sign last. | That the line is the first such one. |
| Of Point and Comma, the page picks the one that fits more. | When it picks either for an amount that's painted or resized, the other fits no more of the cells. Resizing never swaps one that you chose or loaded for the other. | The same pick in Draft and on a card, and whether the amount should have either format. |
| A mark in a cell that's no amount, such as a header's words, never picks Point or Comma. | When an amount is painted, or resized from another format, it only gets Point or Comma if some cell has a point or a comma and fits one of the two. | The same in Draft and on a card, and that such a mark changes the pick in no other way. |
| A split loses no work. | Every layout that was painted or named is still there, with its fields and its name, though it may be left with no lines. Removing the marker keeps the open layout's fields and name, and drops the other layouts. | That a split goes ahead at all, which lines each layout gets, and which totals are kept. |
| The exported CSV has the tables and the unfit lines. | Each layout's file has a row for each line that fits, in order, with the line's number and the value of every field but filler. unfit-lines.csv has the number and whole text of every unfit line. In a file for a spreadsheet, that's so once the `'` marks are taken off. No two files have the same name. | The headings, the tables' file names, which cells get a `'`, layouts.csv, and downloading or copying. |

### Suggestions

A card *mends* a cell that fails now and would fit afterward. It *alters* a cell that fits now and would get another value, or stop fitting. A *slide* moves an amount to the right, to take in a sign that's just past its end, and an *extension* takes in its last digits. [Cards](#cards) says where each is allowed. The first four rows hold for every kind of card.

| Rule | Proved | Only tested |
|-|-|-|
| A card does its own field more good than harm. | In that field it mends more cells than it alters, and its example is the first that it mends. | |
| A card says which good values it would change. | It lists every field in which it alters a cell, whether its own or a neighbor. Each comes with the true count of those cells, and the first of them. | |
| A card keeps the layout's other fields. | No field is added or dropped. Its own field keeps its name, kind and settings, though a date or an amount may change format. Each of that field's edges moves three columns at most. A neighbor that it touched, or would overlap, may have its nearer edge moved to meet it, but never loses an overpunch that it's reading. Nothing else changes. | That each card has the right names, which are put back after the search. |
| Overpunch isn't offered where there is none. | Each card that makes an amount an Overpunch is checked first: some cell that it mends ends in an overpunch character. | |
| An amount that could end in an overpunch is never offered only the move that cuts it off. | Overpunch is offered, ahead of any other change to that amount, if in the same columns it alters no cell and mends two, or the layout's only one. Some cell that it mends has to end in an overpunch. | The card for an amount that's painted too wide, and that a lone cell among several gets no card. |
| Where a slide is allowed, the move that leaves the sign behind is never offered alone. | If a card trims an amount's front, an earlier card slides the amount that far and reads its sign. That holds wherever a slide is allowed in Sign last, in Overpunch or in the trimming card's format. | A slide in any other format, which format a slide takes, that it comes just before the other card, and that none is offered where it isn't allowed. |
| A card that leaves an amount's last digits behind comes after an extension, where one is allowed. | Nothing more than for every card. | That one is offered just where it's allowed, and comes just before the other card. |

### Totals and padding

A *total* checks a file against a count or a sum that one of its own lines states, and that line is its *trailer*. *Padding* is lines of nines, which you can skip. [Totals](#totals) and [Padding](#padding) have the rules that this table refers to.

| Rule | Proved | Only tested |
|-|-|-|
| A total agrees only if the exported rows that it covers come to exactly what it states. | Where a result agrees, the trailer and every covered line of a layout that the total uses is in its table. Their count or sum there is exactly the stated value, with no decimal lost. | Finding the offers. |
| Each trailer gets a true result. | Every trailer of every total has a result. So do lines that are left with no trailer, and the first is named. A trailer's result has no figures just when it covers an unfit line of a kind given under "Checking it", and the first is named. Otherwise its found value and difference are exact. totals.csv has a row for each result. | Which results are called "differs" or "unchecked", and that every exact match is called "agrees". Also that no result comes twice, their order and decimals, and what's written in each row of totals.csv. |
| No total is impossible, or goes without a word. | No total can lack a field or a layout, or have one of the wrong kind or format. When a change moves fields or layouts, each total either follows them whole or is reported as lost, and no other appears. After painting or erasing, a field is never mistaken for another, and one that loses half its columns or more to a field of its own kind counts as gone. | That each change says truly where things moved, that a total is kept whenever it can be, and the notice. Also that making or removing one total leaves the others alone. |
| Totals never change a table, the unfit lines or a suggested boundary. | The rows and the unfit lines are the same without the totals. Making or removing one changes no layout. | That the suggestions stay the same. |
| Skipping lines of nines changes no other row. | A line is skipped just when it's padding. It's then in no table, and is listed. Every other row stays, with the same number and values. Ticking or clearing the box changes no marker, layout or total. Splitting or removing the marker leaves the box as it is. | That every other answer is unchanged while the box is clear, the count of skipped lines, and that the page's guesses leave padding out. |
| Totals pass over padding, as they do a blank line. | No result is for a line of padding, or is unchecked because of one. Padding adds nothing to a count or a sum. | That the offers pass over it too. |

## Using it

- **Open** a sample by pasting it, or by dropping a file on the page.
- **Paint** by dragging with a brush. A finger paints along the ruler, and the keyboard with Shift, the arrows and Enter. Click a field to name it or change its format, and drag the edge of its tag to resize it. **Draft** guesses fields for whatever isn't painted yet.
- **Preview** a card by pointing at it or tabbing to it. One for an amount or a date also shows its example, and the value that it would get.
- **Split** by a suggested marker column, or paint one with the Marker brush. Each of the 12 commonest marks gets its own layout, and you can add others. A layout that you've painted or named goes to the mark where its own lines fit best. If other layouts have taken those marks, it's kept with no lines.
- **Export** the layouts as JSON or CSV, a CSV table for each, the results of any totals, and the lines that fit none. The JSON can be loaded again, to test another file. CSV is written exactly, for programs. A spreadsheet would drop zeros, round long amounts or run formulas as it opened such a file, so tick "For a spreadsheet" for one.
- **Undo** takes back your last 200 changes, including a new sample.

The browser keeps your work between visits. Two tabs show the same work, and a change in one clears the other's Undo.

## How lines are read

- A column is a character, not a byte. Byte-order marks at the start of a file are dropped, and a file that isn't UTF-8 is read as Latin-1.
- A line fits a layout when its marker matches and all its painted cells fit, so one bad cell leaves it out of the table. A blank line fits nothing, and no line fits a layout with no fields.
- Unpainted columns aren't tested or exported. The page says when they hold data.
- An amount is never turned into a number. It only drops the zeros in front, so `0012300` with two decimals is `123.00`. One with a decimal mark may be aligned to the left, with any number of spaces after it.
- A blank date, amount or code fails, unless its field may be blank. A date of zeros or of nines is blank, and so are `0000-00-00`, `9999-99-99` and `  /  /  ` in a format that has separators there. Nines among spaces aren't, since ` 9/ 9/99` or a cut `9999    ` may be a real date.
- Filler has to be spaces or zeros, unless you tell it to ignore what's there.
- Years run from 1900 to 2099, with 9999 too. Two-digit years are 1950 to 2049.

## How formats are picked

The page picks a format when you paint or draft a date or an amount, and again when you resize it or apply a card. After a reload, every format counts as one that you loaded.

**The mark in `1,234` or `1.234`** may be a decimal mark, or come between thousands.

- Where a field has just one kind of mark, the page takes it as the decimal mark, unless more cells fit the other format. So one `1,012,500` settles a column of `1,234`. The other format also beats Digits if it clearly fits more, as when every amount has millions.
- Point or Comma that you chose or loaded is only swapped for the other if you apply a card that says so.

**A date such as `021126`** may be written year, day or month first.

- Of the formats that fit equally well, the page takes the one with the fewest days from its earliest date to its latest, over all the layout's lines. Dates in 9999 don't count, and a format that's left with no dates comes last. A tie goes by the order of the Format list.
- A format that clearly fits more cells still wins. That means more by over one line in twenty, or at least twice as many.
- A format that you chose or loaded is left as it is, unless you move the field to where another clearly fits more.

**A day of the year such as `2027011`** may be whole, or another date that's painted a column short.

- YYYYDDD and YYDDD count at any time of year, though Draft doesn't look for them.
- The exception is where one more column, on either side, would make the cells dates of another format. That means the cells that fit as days of the year, but for one in twenty. There they only count if some day is from 124 to 366.

## Draft

Digits or a sign between text and an amount may belong to either. Draft gives them to the amount wherever a space comes before them.

- It reads every line for this, and starts the amount at the first column that any line's amount has. The text or filler before it gives up those columns, and a line whose text reaches them turns red.
- An amount that's padded with zeros takes nothing from the text. It counts as padded if over one line in twenty begins with a spare zero. Nor does an amount take anything from a date, a code of digits, another amount or a field that you painted.
- Plain digits are only taken for an amount if none begins with a spare zero, and either some line has two spaces before its longer number, or more lines have a longer number than would turn red. Otherwise they're a code.
- A sign with spaces after it is the amount's if no text reaches its column, or any between them.

## Cards

The page suggests a move for up to three fields at a time, and never to mend one lone cell among several. In a long sample the search tries some 70 lines. An amount may also get the three kinds of card below, which don't count toward the three fields.

**A letter after an amount's digits** may be an overpunch, a flag or the start of a currency, so the page shows both readings.

- The Overpunch card is only offered if it alters no value that fits now. The move that cuts the letter off is still suggested after it.
- If an amount is painted too wide, and a suggested move would cut off what could be an overpunch, a move that keeps it comes first, on the same terms.

**A sign just past an amount's last column** may be its own, if it's painted too far to the left. So where a card would drop columns from an amount's front and keep its end, a slide moves the amount right by that many columns and keeps its width. Some cell that fits has to end in a sign or an overpunch in those columns, on any of the layout's lines.

**Digits just past an amount's last column** may be its own, if it's painted short. So where a card would leave them behind, an extension starts the amount where the card does, and takes in those digits, with any sign or overpunch. It ends as soon as it can, and every cell that would fit has to have a space or the line's end after it.

Slides and extensions share these rules:

- Each comes just before the other card, which may be the amount's own or that of a neighbor that grows into it. If two cards would get the same one, it's shown once, before the first.
- The columns that it takes in have to be unpainted, and it may leave no more failures than the other card.
- It takes the first format that does all that, of the other card's own, Sign last, Overpunch and the one that the brush would pick. Point and Comma would read `0012345-` as a whole amount, so they're only tried where you chose them or some cell has their marks.
- If a card has both, the extension comes first. It's left out if the slide reaches as far.
- A card that only reads an amount as Overpunch gets neither, since it has to be the first to change that amount.

## Totals

A boundary between two runs of digits can be wrong with nothing red. A file's own control totals can show that.

**Making one.** In a field's panel you can make it a total, change that or remove it. Its layout's lines are then its trailers.

- A Digits code can count the lines of one or more layouts, which may include its own.
- An Amount can be the sum of one or more terms. A term is another Amount, of any layout, added or subtracted. It can be limited to the lines where one code of its layout has one of the values that you list. Those are matched exactly, so `01` isn't `1`.
- The panel offers, for one click, each plain sum of one amount, and each count of one layout or of all, that agrees on every trailer and isn't always zero. Lines that are left below the last trailer don't stop an offer. A count of all means the layouts that there are then.

**Checking it.** A trailer covers its own line and those above, back to just after the previous line of its layout, or to the start. Each total gets one result for each trailer.

- It's **unchecked** if a covered line is unfit and is the trailer, belongs to a layout that the total uses, or has a marker with no layout. Blank lines are passed over, and an unfit trailer still ends its batch.
- Otherwise it **agrees** or **differs**. The difference is stated minus found.
- If lines of a layout that it uses have no trailer below them, it gets one more unchecked result.
- The arithmetic takes any number of digits. `12.500` equals `12.50`, `-0.00` equals zero, and a blank counts as zero. A found sum and its difference have as many decimals as the most precise value involved, the stated one included.
- The stated value is given as its table has it, so a count keeps its leading zeros and a blank stays blank.

**Seeing it.** Above the table, the page says how many results agree, differ and are unchecked, and can list them with those that don't agree first. Clicking one shows its line. A cell that differs is underlined in amber. It isn't a failure, and its line stays in its table. Export adds totals.csv, in order of line and then column. For a spreadsheet, a column of its figures is marked if any is long or has zeros in front.

**Keeping it.** Totals are saved with the layouts, and are in layouts.json. A file with an impossible total is refused, with the reason. There a field's `total` is a `count` of layouts or a `sum` of terms, and refers to a layout by its `id` and to a field by its first column:

    "total": {"count": [2]}
    "total": {"sum": [{"sign": "subtract", "layout": 2, "from": 2, "only": {"from": 9, "values": ["D"]}}]}

- A total follows its fields when they're renamed, resized or moved by a card, or shortened by painting or erasing over one end. It follows its layouts through a split.
- If a field or layout that it needs goes, or no longer has a suitable kind or format, the whole total is removed and the page says so. It never passes to another field.
- A field that's cut in two counts as gone, since neither half is the field. But painting over exactly a field with its own brush keeps its totals. A layout counts as gone if its lines are read as another's, or if it has no name or fields when the marker changes.
- Loading a file replaces your totals along with your layouts, and the page says so.

## Padding

Some files, such as ACH's, are filled out with lines of nines. While **Skip lines of nines** is ticked, under the sheet, a line is padding if it has one or more nines and nothing else, apart from spaces after them. It may be anywhere in the file. The box starts clear, and the page says beside it how many lines are skipped.

- Padding has no part in cards, Draft, picking a format, finding a marker or splitting. Nor do the columns that only padding reaches.
- Under "Whole file" it's drawn in gray, with nothing red.
- It fits no layout, so it's listed, with "Skipped as padding" as its reason. On the page it's counted apart, and comes last in the list, in gray. In unfit-lines.csv it's in the file's order.
- Ticking or clearing the box is one step to undo. The choice survives a reload, a change of marker, and a new sample that keeps your layouts. Any other new sample clears it.
- While it's ticked, layouts.json has `"skips_nines": true`. Loading a file without that, such as an older one, clears the box.

## Limits

Many of these can put a wrong value in a table with nothing red.

### Files, size and speed

- Stet's pages are experimental, and this one has only been tried in Chromium.
- A UTF-8 file whose widths are in bytes shifts its later fields. After `MÜLLER`, they're a column further left than after `MILLER`.
- EBCDIC and packed decimals have to be converted first.
- A real record that's all nines can't be told from padding, so "Skip lines of nines" skips it too.
- A sample may have 10,000 lines of 2,000 characters, and a larger one is refused whole.
- At that size, with every column painted, a change takes about 4 seconds, and at 3,000 lines of 400 about half a second. Typing a name tests no line again, so a letter takes under a tenth of a second at the largest size, and is saved at once. In a large sample a panel's offers come in over a few seconds, while you work. An amount that's 2,000 digits wide takes about 4 seconds to add up over 10,000 lines.
- The browser keeps a sample of up to about 5 MB. After a larger one, a reload or another tab shows your layouts over the sample before it, and says so.
- A misspelled key in a hand-edited layouts.json is ignored, so `"decimal": 3` leaves an amount with two decimals.

### Painting

- A click or a tap that slips over a column's edge paints, and cuts the field. Undo takes that back.
- A brush's key changes the format while the Format list has the focus, as M turns DD/MM/YYYY into MM/DD/YYYY.

### Amounts and codes

- With nothing to settle it, `1,234` reads as 1.234, which is wrong for whole amounts. A header's `1.0` that has the amount's columns to itself counts toward picking Point.
- A zero keeps its minus sign, and is exported as `-0.00`.
- A line that broke off goes unseen in these places, unless a later field fails:
  - after the first decimal, as when `12345.67` or `12345.67-` is cut to `12345.6`;
  - just before the field's last column, in Point, Comma or Sign last, which loses a whole amount's last digit or a sign;
  - before the whole of an amount that may be blank;
  - within a code of "Letters or digits", as when `AB1234` is cut to `AB1`.

### Dates

- There's no YY/MM/DD or DDMMMYYYY. So `26/11/02` reads as 2002-11-26, and `14MAR2026` gets a card that cuts its year.
- The order can be picked wrongly when the true dates are far apart, or few. The first of each month, `01/01/2026` to `01/12/2026`, is read as twelve days in January. Birthdays or a lone date may be misread.
- The closest dates win, even if a few then fail. So a hundred of `021126` with `131126` and `271126` are read month first, and those two turn red. Otherwise one impossible date could turn a whole column around, with nothing red.
- A true day of the year such as `2027011` stays red before a digit, and is offered YYYYMMDD, until you choose its format. And in under twenty lines, one impossible date such as `20261131` lets a YYYYMMDD that's painted short pass for days of the year.
- `991231` is 1999-12-31, though a file may mean "never" by it.

### What Draft gets wrong

- It can take a code such as `012-34-5678` for amounts. It can do the same to an account just before an amount, as in `0004417820-0001250` or `00044178001250.00`.
- It takes the first date that it finds, so `010220261106` gets 2026-02-01 even if `0102` is a branch.
- It can't settle an amount that has no space before it, as in `MACALLISTER12500.00` or `$12500.00`, unless another line's amount is as wide. Text that ends in digits and touches the amount is read as part of it.
- A dash that ends the longest text is read as a minus, and so is one that ends a text in the amount's own first column.
- Where a text's own digits lie among the amounts' columns, it may split the amounts into two numbers. Where many amounts are blank, it drafts them as text.

### What a card gets wrong

- A debit or credit flag, the E of EUR, or any other letter from A to R just after an amount can pass for an overpunch. So it gets an Overpunch card or a slide, which comes first.
- One `-0001234` among overpunched amounts leaves only the move that cuts the overpunches off, since Overpunch would alter that value.
- A card can leave a leading sign or a CR behind. `-0012345` painted at 2–9 is trimmed to 2–8, and `1,250.00CR` is trimmed to 1250.00.
- It can leave a last sign behind where no slide is allowed, so `T0012345-SAV` painted at 1–7 is only trimmed to 2–7. And if a code has taken the sign from `0012345-SAV`, and every cell of that code fits, the only card reads the amount as Digits.
- It can leave last digits behind if they run on into the next field, as in `D000125020261102`, or if they or their sign end more than three columns out. An amount that's painted short and has nothing red gets no card at all.
- A boundary between two runs of digits may be wrong for both of its fields, or for neither. So a card may give a neighbor a digit or take one away, and change its good values.
- Part of a date may be a shorter date by chance, and a card takes the nearest. `2001001` painted a column to the right is offered `001001`, as 2000-10-01, so check the value on the card.

### What totals can't check

- Mistakes that cancel out, such as two amounts that are swapped, or one too high and another as much too low.
- A mistake that the total shares with its terms. If both have the wrong Decimals, or both lose a sign or a last digit that's always 0, they still agree.
- Any field that no total uses, and any line that a term's values leave out. A count says nothing about what's in its lines.
- A whole batch that's missing along with its trailer, unless a file trailer covers it.
- A header that states the totals of the lines below it, a balance that's carried from the previous trailer, a sum of codes such as account numbers, or a total that drops its highest digits when it overflows.
- Whether an offered total is the one that the file means. It may agree by chance, above all on a single trailer.

## The code

- `site/src/rules/` has the rules and the searches, with no vars or views. The claims behind what's proved are in sample, layout, strokes, pieces, field, amounts, formats, guess, shifts, alterations, readings, plan, splitting, report, figures, totals, checks and exports. The longer lemmas are in its `proofs/`.
- The cards begin in `shifts.stet`, which has `suggest` and all that's claimed of it. Its parts are in `shifts/`. `moves` searches for boundaries, `overpunches` adds the Overpunch cards, and `companions` adds what `slides` and `extensions` find. They only propose, and `check` decides.
- Draft is in `draft.stet`, and its part `fronts.stet` finds where each amount begins.
- `site/src/` has the state. `work.stet` holds the sample and the plan, `intake.stet` a sample on its way in, `brush.stet` the stroke that's under way, and `audit.stet` the results of the totals. Whatever reads every line should go by `work.unnamed_plan` or `work.unnamed_layout`, or it's done again for each letter of a name. A search over the whole sample should go by `work.unpadded_lines` and `work.unpadded_width`. A total refers to fields and layouts by position, so a change that moves any has to go through `Plan.revised`.
- `site/src/views/` draws the page.
- Each module's tests and styles are beside it. The page's tests share `steps.tests`, and the rules' tests share `helpers.tests` and `styles.tests`. Two small samples for totals are in `ledger.tests` and `ach.tests`. The example in this README is a test in `app.tests`.

It uses Stet's look, data_table, panes, code_view, undo, uploads, icons, combobox, dialog, menus, tabs, toasts, tooltips and shortcuts. Two parts that might have fitted are left out. The sheet isn't a data_table or a code_view, since it's painted by character column and not by cell or line. The field for pasting is a plain textarea and not a `CodeField`, since a sample needs no coloring or indenting. The tables' sorting is off, because it would order amounts as text.

# Reviews

## 2027-01-08, at 3c54a74

Two bugs, both in reading CSV. None was found in the amounts, the top-ups or saved statements.

The cases use the example policy. The **mended readings** are the example's, with 0 as the main
reading on 2026-07-30. With a roll, they have a first column `station`, which is Kadiri.

### Bug 1: ditto marks drop a farm from the roll, and pay another for its area

**Input.** The mended readings, and this roll:

    farm,village,bank,seed,station,area_ha,paid
    F1,Alampur,SBI,K9,Kadiri,1,
    F2,",",",Kadiri,0.5,
    F3,",",",Kadiri,3,

**Right answer.** Exit code 1 and no register, as with ditto marks in one column. The owner's ticket
says that a roll with joined rows is refused, and rule 10 in NOTES.md that every farm is listed once
and no other affects its amounts. With words for the marks, F2 gets Rs 8,093.75 and F3 Rs 48,562.50.

**What it did.** Exit code 0 and no warning. F3 is gone, and F2 is paid six times its due:

    F1,Kadiri,1,final,16187.50,16187.50,0.00,16187.50,16187.50,0.00
    F2,Kadiri,3,final,48562.50,48562.50,0.00,48562.50,48562.50,0.00
    2 farms, Rs 64,750.00 to pay now

NOTES.md's test for a joined row lets this one through, but rule 10 rules the result out. Joined rows
were also accepted in these cases:

- With 100 such rows, and ditto marks under `village,mandal,station`, 101 farms became 51. The only
  warning was that a station named `,` is held.
- Under `farm,owner,station,area_ha,paid`, the rows `F1,"Rao, K.,Kadiri,0.5,` and `F2,",Kadiri,3,`
  gave one farm, F1, paid for 3 ha. The exit code was 0.
- In the mended readings under `village,date,main_mm,backup_mm,observer,remark`, the rows
  `Patnam,2026-08-09,999.9,74,",ok` and `",",48.5,49.5,Rao,"` were read as one, with `--area 1.5`.
  That statement was at least provisional.

### Bug 2: a second header in the readings is passed over, so a station's gauges can be swapped

**Input.** Two stations' files, joined end to end. Both hold the mended readings. Kadiri's comes first,
under `station,date,main_mm,backup_mm`. Gooty's has its columns in another order, under its own header
`station,date,backup_mm,main_mm`. The roll's one farm is `F2,Gooty,1.5,`.

**Right answer.** A refusal, as `--area` gives for a second header, or else Rs 24,281.25, which Gooty's
file gives alone. SPEC.md says that the backup is used only when the main gauge has no valid reading.

**What it did.** It paid a final Rs 24,393.75 from Gooty's backup gauge, with exit code 0 and no warning.
The owner did say that a bad date doesn't matter at a station that no farm uses, and a header row looks
like one. But here it changes another station's payout. Files with the same order of columns join well.

### Gaps for the owner to decide

1. **Should a tiny plot get the whole minimum?** This is NOTES.md's open question. With a minimum of
   Rs 1,000, 0.02 ha gets Rs 500, and its statement doesn't say why.
2. **Should a last row with no line end be refused?** A file that's cut inside its last cell passes for
   whole. `F1,Kadiri,1.5,24281.25` cut to `F1,Kadiri,1.5,24` is paid Rs 24,257.25 again. Readings that end
   `2026-08-09,999.9,7`, for 74, give a final Rs 18,000.00 in place of Rs 24,281.25.
3. **Should names that look the same be one farm?** `F1` and `F1` with a zero-width space are both paid.
   So are `Rao K` with a space and with a no-break space.
4. **Should `--area` refuse rows from several stations?** It ignores `station`, so Kadiri's early days
   and Gooty's later ones made one final statement.
5. **Are `-999.999` and `1e20` lost readings?** README.md says that a number out of range is, and NOTES.md
   that one which can't be read exactly is refused. They're refused, even beside a valid backup. With a
   roll, `1e20` holds the station.
6. **May a policy change between registers?** Lowering the minimum from Rs 1,000 to Rs 500 left a farm
   of 0.05 ha overpaid by Rs 190.62. A register doesn't record its policy.
7. **Should a name such as `=1+1` be refused?** It goes into the register as it is, and README.md warns
   that a spreadsheet may run it.

### What else was tried

- A separate model, on 1,500 generated policies with minimums, caps, ties and shuffled rows. Each went
  through three registers as its gaps were filled. Payouts, assured amounts and statuses all agreed,
  `--farm` matched `--area`, and each farm ended with exactly its payout.
- The edges of the minimum, the area and a valid reading. Odd numbers and marks, byte-order marks, line
  ends, files given twice, and names with quotes or line breaks read back from a register.
- From another project, reading back saved statements: topped up, from before the minimum, and with 300
  phases. Each kept its payout and assured amount.
- The largest inputs: 200,000 farms (0.3 s), ten years of readings for 1,000 stations (2.4 s), and 3,650
  phases of 1,000 days (under 10 s).

## 2027-01-08, second review, at bc95265

Two more bugs: one of speed in the library, and a minor one in reading a register back. Neither gives
a wrong amount. The code hasn't changed since the review above, so its bugs stand, and are the worse
ones. The numbers go on from it, and the cases use the same policy and mended readings.

### Bug 3: a library caller waits minutes for the statements of a whole roll

**Input.** A roll of the owner's size, from `parse_roll`: 200,000 farms of 1.5 ha, named `F0` upward,
around 1,000 stations that each have the example's readings. Another project asks for each farm's
statement, as it would to send them out:

    for farm in farms {
      total += i128(monsoon.farm_statement(terms, stations, farms, farm.name).payout.units)
    }

**Right answer.** A second or so. Calling `settle` on each farm's readings and area gives the same
total in 0.5 s.

**What it did.** It took 204 s, with no warning from the compiler or README.md. The time grows with
the square of the roll: 0.5 s for 10,000 farms, and 2 s for 20,000. A single `--farm` run is quick.

### Bug 4: a register that the program wrote is refused as the next roll

**Input.** This roll, whose farm is named by its survey numbers, on two lines. Then its register, as
the roll.

    farm,station,area_ha,paid
    "Sy 1,2,3,4,5,6,7,8,9,10
    Patnam",Kadiri,1.5,

**Right answer.** "1 farm, Rs 0.00 to pay now" from the second run, since README.md says that the
register is the next roll. Or else a refusal of the first, before anything is paid.

**What it did.** The first run paid Rs 24,281.25. The second gave exit code 1 and no register, with
"line 2: a quotation mark joins this row to a later one, so remove any ditto marks". Such a name will
be rare, but it stops every farm's next payment until the register is edited.

### More gaps for the owner to decide

8. **Should an ordinary address or remark refuse the whole run?** NOTES.md's tests for joined rows also
   catch valid CSV, which matters to whoever fixes bug 1. The roll below is refused for ditto marks,
   though it has none, and is accepted without "Near Temple,". A remark of "Gauge repaired on", with
   "2026-07-14" on its next line, likewise refuses the run, even at a station that no farm uses.

       farm,address,station,area_ha,paid
       F1,"H.No 4-12, Main Road, Near Temple, Patnam
       Kadiri, 515591",Kadiri,1.5,

9. **Should a statement name a backup reading that put off sowing?** Give 2026-06-15 the readings `NA,10`,
   and add days of 0 mm up to 2026-09-03. There's then no sowing rain, and the payout is a final
   Rs 15,300.00 for 1.5 ha. A late main reading of 24 makes it Rs 24,281.25. Neither the text nor the JSON
   mentions 15 June, so nobody knows to ask for that reading. README.md says that the JSON has "every
   day's reading", but of the sowing window it has only those of the sowing rain.
10. **Should rows under a station that no farm uses be reported?** With `Kadri` typed on the row for
    2026-06-11, a farm of 1.5 ha is paid nothing in place of Rs 24,281.25. So it is with `-do-` as the
    station on every row but the first. The row is provisional, but the exit code is 0, with no warning.
11. **Should a repeated option be refused?** `--roll a.csv --roll b.csv` settles only `b.csv`, with exit
    code 0 and no warning. The last `--area` or `--farm` also wins.
12. **May a late reading be added as a new row?** `2026-07-30,0,` at the end of the example's readings
    holds the station, since the old row has `-999`. So does `2026-07-30,NA,`, though both mean lost.
13. **May a holding be split to earn several minimums?** With a minimum of Rs 1,000, 0.2 ha gets
    Rs 3,237.50. Listed as five farms of 0.04 ha, it gets Rs 5,000.00.
14. **Should a `Roll` be easier to build in code?** Pushing 200,000 farms onto one was stopped after 20
    minutes, and setting each farm's `paid` took 14 s for 20,000. The compiler does warn of both. Building
    a `List<Farm>` instead takes 0.3 s, but README.md doesn't say to. Adding two rolls that share a farm
    panics, without naming it.
15. **Should a saved statement be checked when it's opened?** With its `payout` edited from 3237.50 to
    323750, one for 0.2 ha opens and prints that payout, though it's insured for Rs 6,000.

### What else was tried

- The policy's JSON: 27 odd values in each field of the example, repeated and misspelt fields, a cut at
  every byte, UTF-16, control characters, and seasons in the years 0 and 9999. Nothing panicked or was misread.
- 2,000 generated pairs of valid roll and readings, with shuffled and extra columns, repeated and blank
  rows, Telugu names, quotes and line breaks. Of those, 223 were refused as in gap 8. The rest were paid
  rightly, and their registers read back with nothing more to pay.
- Pipes and links as files, the program piped into itself, a full or closed output, a register appended
  to its roll or mixed with standard error, and a register cut at every byte. Nobody was paid twice,
  though one that's cut at or near a row's end passes for a shorter roll, as in gap 2.
- From another project: about 3,000 edits of a saved statement, a cut at every byte, amounts at their
  limits, and a policy written as JSON and read back. None panicked, and the largest amounts stayed exact.
- 200,000 farms with `--farm`, with `--json`, and each at its own held station, and readings with 16,000
  columns. Each took under a second.

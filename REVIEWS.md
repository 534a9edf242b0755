# Reviews

## 2027-01-08, at 3c54a74

Two bugs, both in reading CSV. None was found in the amounts, the top-ups or saved statements.

The cases use the example policy. The **mended readings** are the example's, with 0 as the main
reading on 2026-07-30. With a roll, they have a first column `station`, which is Kadiri.

### Bug 1: ditto marks drop a farm from the roll, and pay another for its area

**Input.** The mended readings, and this roll:

    farm,village,bank,seed,station,area_ha,paid
    F1,Alampur,SBI,K9,Kadiri,1,
    F2,",",",Kadiri,0.5,
    F3,",",",Kadiri,3,

**Right answer.** Exit code 1 and no register, as with ditto marks in one column. The owner's ticket
says that a roll with joined rows is refused, and rule 10 in NOTES.md that every farm is listed once
and no other affects its amounts. With words for the marks, F2 gets Rs 8,093.75 and F3 Rs 48,562.50.

**What it did.** Exit code 0 and no warning. F3 is gone, and F2 is paid six times its due:

    F1,Kadiri,1,final,16187.50,16187.50,0.00,16187.50,16187.50,0.00
    F2,Kadiri,3,final,48562.50,48562.50,0.00,48562.50,48562.50,0.00
    2 farms, Rs 64,750.00 to pay now

NOTES.md's test for a joined row lets this one through, but rule 10 rules the result out. Joined rows
were also accepted in these cases:

- With 100 such rows, and ditto marks under `village,mandal,station`, 101 farms became 51. The only
  warning was that a station named `,` is held.
- Under `farm,owner,station,area_ha,paid`, the rows `F1,"Rao, K.,Kadiri,0.5,` and `F2,",Kadiri,3,`
  gave one farm, F1, paid for 3 ha. The exit code was 0.
- In the mended readings under `village,date,main_mm,backup_mm,observer,remark`, the rows
  `Patnam,2026-08-09,999.9,74,",ok` and `",",48.5,49.5,Rao,"` were read as one, with `--area 1.5`.
  That statement was at least provisional.

### Bug 2: a second header in the readings is passed over, so a station's gauges can be swapped

**Input.** Two stations' files, joined end to end. Both hold the mended readings. Kadiri's comes first,
under `station,date,main_mm,backup_mm`. Gooty's has its columns in another order, under its own header
`station,date,backup_mm,main_mm`. The roll's one farm is `F2,Gooty,1.5,`.

**Right answer.** A refusal, as `--area` gives for a second header, or else Rs 24,281.25, which Gooty's
file gives alone. SPEC.md says that the backup is used only when the main gauge has no valid reading.

**What it did.** It paid a final Rs 24,393.75 from Gooty's backup gauge, with exit code 0 and no warning.
The owner did say that a bad date doesn't matter at a station that no farm uses, and a header row looks
like one. But here it changes another station's payout. Files with the same order of columns join well.

### Gaps for the owner to decide

1. **Should a tiny plot get the whole minimum?** This is NOTES.md's open question. With a minimum of
   Rs 1,000, 0.02 ha gets Rs 500, and its statement doesn't say why.
2. **Should a last row with no line end be refused?** A file that's cut inside its last cell passes for
   whole. `F1,Kadiri,1.5,24281.25` cut to `F1,Kadiri,1.5,24` is paid Rs 24,257.25 again. Readings that end
   `2026-08-09,999.9,7`, for 74, give a final Rs 18,000.00 in place of Rs 24,281.25.
3. **Should names that look the same be one farm?** `F1` and `F1` with a zero-width space are both paid.
   So are `Rao K` with a space and with a no-break space.
4. **Should `--area` refuse rows from several stations?** It ignores `station`, so Kadiri's early days
   and Gooty's later ones made one final statement.
5. **Are `-999.999` and `1e20` lost readings?** README.md says that a number out of range is, and NOTES.md
   that one which can't be read exactly is refused. They're refused, even beside a valid backup. With a
   roll, `1e20` holds the station.
6. **May a policy change between registers?** Lowering the minimum from Rs 1,000 to Rs 500 left a farm
   of 0.05 ha overpaid by Rs 190.62. A register doesn't record its policy.
7. **Should a name such as `=1+1` be refused?** It goes into the register as it is, and README.md warns
   that a spreadsheet may run it.

### What else was tried

- A separate model, on 1,500 generated policies with minimums, caps, ties and shuffled rows. Each went
  through three registers as its gaps were filled. Payouts, assured amounts and statuses all agreed,
  `--farm` matched `--area`, and each farm ended with exactly its payout.
- The edges of the minimum, the area and a valid reading. Odd numbers and marks, byte-order marks, line
  ends, files given twice, and names with quotes or line breaks read back from a register.
- From another project, reading back saved statements: topped up, from before the minimum, and with 300
  phases. Each kept its payout and assured amount.
- The largest inputs: 200,000 farms (0.3 s), ten years of readings for 1,000 stations (2.4 s), and 3,650
  phases of 1,000 days (under 10 s).

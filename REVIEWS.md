# Reviews

## 2027-01-08, at 28a1ab0

I found no wrong amount, lost data, panic or slow run, and one small bug in reading files.

### What I tried
- 1,000 random eight-year districts, through the built program, against a separate model in exact
  fractions. They mixed replats, reused ids, projects, reversals, repeated appeals, amendments,
  withdrawals and ties under every district rule, with amounts from a cent to 10^12. All 8,000
  statements matched in every table but LEVIES, which wasn't compared, and so did their previews and
  reprints. All 1,117 runs that had a planted mistake were refused, and left the ledger as it was.
- Odd files: line endings, encodings, stray quotes, short and long rows, 22 ways to write an amount,
  20 unseen characters in headings and references, odd names, repeated keys and misnamed files.
- A ledger that was cut short, edited, piped in, reached through a link, or given to the version
  from before projects, which refuses one that has them. Twelve closes at once, and a full disk for
  the output.
- Amounts of 10^15. One replat of 100,000 parcels, with 5,000 agreements and 100,000 claims, took
  under 2 seconds.

### Bugs
1. **Minor: a blank row in quotes is refused above the header.** This `collections.csv` is what an
   export that quotes every cell gives for a sheet whose first row is empty:

       "","",""
       "parcel","tax_year","amount"
       "A","2024","5.00"

   The payment should be read, since NOTES.md says that a wholly blank row is ignored. That row is
   ignored below the header, and so is `,,` above it. The program exits with 1 and says
   `collections.csv: there's no column parcel`, though there is one. Below the header, `"",""` is
   refused for its width, where `,` is ignored. Nothing is saved in either case.

### For the owner to decide
These follow README.md, NOTES.md or a ticket, but could hurt someone. The worst are first. In each,
parcels A and B have a base of 100,000 and a value of 1,100,000, at 10 mills that are all captured,
with no fee. So each bill is 11,000, of which 10,000 is on growth.

1. **A payment that's listed twice pays developers from tax that never came in.** A pays 5,500, and
   the row is there twice. The developer gets 10,000 and not 5,000, with no warning. Leaving last
   year's `collections.csv` in this year's folder does the same, as late payments. Should
   collections have receipt numbers, or a repeated row be flagged?
2. **Moving a lot line between two projects gives both lots to one, for good.** A is in project p,
   and B in q. One change retires both and creates them again, with weights 101 and 99. Then p gets
   20,000 a year, and q nothing. Listing B in q again is refused. Nor can a parcel that was listed
   in the wrong project be listed in the right one. Should a listing be able to place a new lot?
3. **A mistyped appeal can't be put right by another.** A has paid in full, and its appeal is
   entered as 100,000 for 1,000,000. The ledger records a refund of 10,000, where the real one was
   1,000. A second appeal to 1,000,000, even in the same file, restores no revenue. The fund stays
   9,000 short unless someone enters a collection that never happened.
4. **Project and share under other headings are dropped without a word.** With `project_id` and
   `share_pct`, or with a soft hyphen or a direction mark after both right headings, an agreement
   for 10% of A's project joins with no project. It's paid 20,000 and not 1,000, and its terms can't
   be corrected once the year is closed.
5. **Cutting a project agreement's cap to what it has been paid can't be undone,** even by mistake
   and with its share still free. A cut below what has been paid is refused, as NOTES.md asks about.
6. **An agreement that has given up its share still shows new earnings.** x had 100% of A's project
   and was cut to the 10,000 that it had been paid, and z took the share. PROJECT AGREEMENTS then
   shows 20,000 earned by x, with room of 10,000, and 10,000 by z, from a project that has brought
   in 20,000. Nothing is overpaid, but a developer could read it as money that's due.
7. **A claim counts again if its reference is spelled differently.** `G-1`, `g-1`, and `G-1` with an
   unseen soft hyphen were all paid.
8. **A hand edit of the ledger goes unnoticed.** Raising a lifetime cap from 15,000 to 50,000 paid
   25,000 more, with no CAP AMENDMENTS. Setting `paid` to 0 paid the whole cap again.
9. **A `district.json` or `parcels.csv` in a year's folder is ignored without a word,** though other
   stray CSV files are refused. One with a fee of 5% left the fee at 0. `appeals 2024.xlsx` is
   passed over too, where `appeals.xlsx` is refused.
10. **A surplus is released while claims wait.** With an annual cap of 5,000, 15,000 went to the
    taxing bodies and 10,000 stayed unpaid. After the last year of capture, it may stay so.
11. **A check that bounces after an appeal's refund can only be partly reversed.** A paid 11,000 and
    was refunded 5,000. Only 6,000 can be reversed, and no statement shows the 5,000 that A owes.

## 2027-01-08, second review, at 3ac9dc1

I looked where the review above didn't. I found no wrong amount from correct input, and no lost
data, panic or slow run. There's one small bug in opening a ledger.

### What I tried
- 400 random six-year districts, each begun by one of four earlier versions and finished by this
  one, with projects and amendments. Their last three statements matched those of a ledger that only
  this version had kept, and every statement reprinted as it was issued. LEVIES matched exact
  fractions in all 2,400 years. Raising appeals under the oldest version were tried apart (6 below).
- 22 odd `district.json` files, words such as `none` in optional cells, totals rows, notes over
  several lines, input files cut short or joined, and extreme weights and priorities.
- Odd folder names, linked input files, one folder inside another, a save that hits a file size
  limit, and 23 closes killed while running. Each of those 23 left the whole old ledger or the new.
- A million payments or 200,000 appeals for one parcel, 100,000 separate changes, 100,000 projects,
  50,000 levies and 16,384 columns. Each took under 3 seconds.

Unless they say otherwise, the cases below use parcels A and B from the review above, with one levy,
City, `pro_rata` payments, losses `ignored`, and every bill paid.

### Bugs
1. **Minor: `open` accepts a levy that has an unseen space around it.** Put a no-break space after
   the name in `district.json`, as pasting from a web page might: `"capture": {"City\u00a0": 100}`.

   It should be refused. NOTES.md says so of a new levy, and a parcel like that in `parcels.csv` is
   refused. The program exits with 0 and saves the ledger. Closing a year with `City,10` in
   `levies.csv` then fails with `the district's rules name levy City , so list it, even at 0 mills`.
   Doing just that, by pasting the name, closes the year with two City rows and pays 0.00, not
   20,000.00. U+200B, U+3000 and U+FEFF do the same. Correcting `district.json` doesn't help until
   the ledger is deleted and opened again.

### For the owner to decide
These break no written rule, but could hurt someone. The worst are first.

1. **A totals row in `levies.csv` counts as a levy, and halves the year's revenue.** With `City,10`
   and `Total,10`, the developer gets 10,000 and not 20,000, with no warning. A closed year's rates
   can't be corrected, so A's later appeal to 600,000 shows a refund of 0.00, not 5,000. Leaving out
   an uncaptured levy that last year had isn't flagged either: without `Schools,10`, and with A's
   real bill half paid, the developer got 20,000 and not 15,000. Should the rules name every levy?
2. **Two splits with the same name in `change` pool their bases.** A (base 100,000) and B (900,000)
   are each halved, and all six rows say `split`. All four lots get 250,000. Though no value has
   grown, the developer is paid 4,000. Weights that don't follow value do the same: a base of
   1,000,000, split 1 to 9 into lots worth 900,000 and 100,000, paid 8,000.
3. **`open` ignores agreements, claims and projects in its folder without a word.** With all three
   beside `district.json` and a surplus that's `released`, 2024's 20,000 went to the taxing bodies.
   A project agreement that's listed a year later never earns from 2024. `close` also passes over
   input files in a subfolder, such as `2024/from-county/`.
4. **An appeal's refund comes off twice if a later year's collections list it.** README.md says not
   to list it, but the collector's report may. A's appeal to 600,000 takes 5,000 off revenue, and
   `A,2024,-5000` in the next run takes 4,166.67 more. In the same run or an earlier one, the total
   is right, so a clerk could get used to listing refunds.
5. **An agreement that's listed again in other capitals gets a second lifetime cap.** x had been
   paid all of its 20,000. Listed as X, with the same developer and claim, it was paid 20,000 more.
6. **A ledger from before lowest bills were kept still pays on an uncollected raise.** Losses are
   `offset`, and B, with a base of 1,100,000, is raised from 100,000 to its base and pays no more.
   The version at a9f6235 books 10,000, and this one pays it out. On its own ledger, it pays
   nothing. NOTES.md allows this, but neither README.md nor the program warns of it.
7. **Some slips in a CSV file lose money silently.** Ditto marks (`"`) typed in a notes column on
   two rows make one quoted cell, so a claim of 4,000 on the second was never read. `11,000.00`,
   unquoted in a row that leaves off its note, is read as 11.00. So is `11000` in a file that's cut
   after `11`. Should a year come with control totals?
8. **One `agreements.csv` can't be linked into each year's folder.** A link to `../agreements.csv`
   is refused with "access is denied", and advice about `package.stet` that a user can't follow.

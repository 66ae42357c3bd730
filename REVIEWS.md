# Reviews

## 2027-01-08, at 28a1ab0

I found no wrong amount, lost data, panic or slow run, and one small bug in reading files.

### What I tried
- 1,000 random eight-year districts, through the built program, against a separate model in exact
  fractions. They mixed replats, reused ids, projects, reversals, repeated appeals, amendments,
  withdrawals and ties under every district rule, with amounts from a cent to 10^12. All 8,000
  statements matched in every table but LEVIES, which wasn't compared, and so did their previews and
  reprints. All 1,117 runs that had a planted mistake were refused, and left the ledger as it was.
- Odd files: line endings, encodings, stray quotes, short and long rows, 22 ways to write an amount,
  20 unseen characters in headings and references, odd names, repeated keys and misnamed files.
- A ledger that was cut short, edited, piped in, reached through a link, or given to the version
  from before projects, which refuses one that has them. Twelve closes at once, and a full disk for
  the output.
- Amounts of 10^15. One replat of 100,000 parcels, with 5,000 agreements and 100,000 claims, took
  under 2 seconds.

### Bugs
1. **Minor: a blank row in quotes is refused above the header.** This `collections.csv` is what an
   export that quotes every cell gives for a sheet whose first row is empty:

       "","",""
       "parcel","tax_year","amount"
       "A","2024","5.00"

   The payment should be read, since NOTES.md says that a wholly blank row is ignored. That row is
   ignored below the header, and so is `,,` above it. The program exits with 1 and says
   `collections.csv: there's no column parcel`, though there is one. Below the header, `"",""` is
   refused for its width, where `,` is ignored. Nothing is saved in either case.

### For the owner to decide
These follow README.md, NOTES.md or a ticket, but could hurt someone. The worst are first. In each,
parcels A and B have a base of 100,000 and a value of 1,100,000, at 10 mills that are all captured,
with no fee. So each bill is 11,000, of which 10,000 is on growth.

1. **A payment that's listed twice pays developers from tax that never came in.** A pays 5,500, and
   the row is there twice. The developer gets 10,000 and not 5,000, with no warning. Leaving last
   year's `collections.csv` in this year's folder does the same, as late payments. Should
   collections have receipt numbers, or a repeated row be flagged?
2. **Moving a lot line between two projects gives both lots to one, for good.** A is in project p,
   and B in q. One change retires both and creates them again, with weights 101 and 99. Then p gets
   20,000 a year, and q nothing. Listing B in q again is refused. Nor can a parcel that was listed
   in the wrong project be listed in the right one. Should a listing be able to place a new lot?
3. **A mistyped appeal can't be put right by another.** A has paid in full, and its appeal is
   entered as 100,000 for 1,000,000. The ledger records a refund of 10,000, where the real one was
   1,000. A second appeal to 1,000,000, even in the same file, restores no revenue. The fund stays
   9,000 short unless someone enters a collection that never happened.
4. **Project and share under other headings are dropped without a word.** With `project_id` and
   `share_pct`, or with a soft hyphen or a direction mark after both right headings, an agreement
   for 10% of A's project joins with no project. It's paid 20,000 and not 1,000, and its terms can't
   be corrected once the year is closed.
5. **Cutting a project agreement's cap to what it has been paid can't be undone,** even by mistake
   and with its share still free. A cut below what has been paid is refused, as NOTES.md asks about.
6. **An agreement that has given up its share still shows new earnings.** x had 100% of A's project
   and was cut to the 10,000 that it had been paid, and z took the share. PROJECT AGREEMENTS then
   shows 20,000 earned by x, with room of 10,000, and 10,000 by z, from a project that has brought
   in 20,000. Nothing is overpaid, but a developer could read it as money that's due.
7. **A claim counts again if its reference is spelled differently.** `G-1`, `g-1`, and `G-1` with an
   unseen soft hyphen were all paid.
8. **A hand edit of the ledger goes unnoticed.** Raising a lifetime cap from 15,000 to 50,000 paid
   25,000 more, with no CAP AMENDMENTS. Setting `paid` to 0 paid the whole cap again.
9. **A `district.json` or `parcels.csv` in a year's folder is ignored without a word,** though other
   stray CSV files are refused. One with a fee of 5% left the fee at 0. `appeals 2024.xlsx` is
   passed over too, where `appeals.xlsx` is refused.
10. **A surplus is released while claims wait.** With an annual cap of 5,000, 15,000 went to the
    taxing bodies and 10,000 stayed unpaid. After the last year of capture, it may stay so.
11. **A check that bounces after an appeal's refund can only be partly reversed.** A paid 11,000 and
    was refunded 5,000. Only 6,000 can be reversed, and no statement shows the 5,000 that A owes.

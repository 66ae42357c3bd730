# tif: Redevelopment Tax Growth Ledger

A redevelopment district pays for improvements out of the extra property tax that comes in as its
values rise. This is called tax increment financing. `tif` is a command that keeps the district's
books. Once a year, you give it that year's assessments, tax payments and approved costs. It works
out the district's revenue, decides who is paid what, and prints a statement.

- A **base** is a parcel's starting value, which is frozen when the district is set up. Value above
  the base is **growth**. When parcels are split or merged, their bases go to the new lots.
- A **levy** is the tax of one taxing body, such as the city or the schools. Its rate is in
  **mills**, which are dollars per $1,000 of value. The district **captures**, or keeps, a share of
  some levies' tax on growth, and that is its revenue.
- An **agreement** is the district's promise to repay a developer. It has a priority and a
  **lifetime cap** on all that it can be paid, and may have an **annual cap** too.
- A **claim** is a cost that has been approved under an agreement. It waits until there's money.
- An **appeal** changes a parcel's value for a year that's already closed. Like a late payment, it
  appears as an adjustment in the current year, and earlier statements stay as they were.
- The **ledger** is the one file in which `tif` remembers all this from year to year.

## Opening a ledger and closing a year

Run these from the top of this project. They use the small district in [example/](example).

    stet build -o tmp/tif
    tmp/tif open tmp/ledger.json example/start         # start a ledger, and freeze the bases
    tmp/tif preview tmp/ledger.json 2024 example/2024  # print a year's statement, saving nothing
    tmp/tif close tmp/ledger.json 2024 example/2024    # close that year, and print its statement
    tmp/tif close tmp/ledger.json 2025 example/2025
    tmp/tif statement tmp/ledger.json 2024             # reprint a statement as it was issued
    tmp/tif parcels tmp/ledger.json                    # list today's parcels and their bases

Years close in order and can't be reopened, so always preview first. `open` never overwrites a
ledger, so remove `tmp/ledger.json` to run the example again.

`open` reads a folder with two files. `parcels.csv` has the columns `parcel,base`, and
`district.json` has the district's rules, which are fixed from then on:

    {
      "name": "Riverside Downtown District",
      "base_year": 2023,
      "last_year": 2043,
      "capture": { "City": 100, "County": 50 },
      "losses": "offset",
      "partial_payments": "pro_rata",
      "admin_fee": 2,
      "surplus": "kept"
    }

| Rule | Meaning |
|-|-|
| `name`, `base_year` | The first year to close is the one after `base_year`. |
| `last_year` | Optional. Nothing is captured from later tax years. |
| `capture` | The percentage of each levy that the district keeps. Other levies aren't captured. |
| `losses` | A parcel below its base is `offset` against the others' growth, or `ignored`. |
| `partial_payments` | A partly paid bill is divided `pro_rata` between base and growth, or pays the `base_first`. |
| `admin_fee` | The percentage of revenue that the authority takes before any agreement. |
| `surplus` | What no agreement can take this year is `kept` in the fund, or `released` to the taxing bodies. |

`preview` and `close` read a folder for that year, whose files are under "A year's files" below.

The exit code is 1 if the input is refused, 2 for a wrong command line or a file that can't be
read or written, and 3 if the command was carried out but its output was lost. If the reader of a
pipe goes away, as after `| head`, it's 141, and the command was carried out then too.

## Reading a statement

These are three sections of the example's [statement for 2024](test/statements/2024.txt), in the
order in which they're worked out. The levies are 15 mills for the city, 10 for the county and 15
for the schools.

    TAX BY PARCEL
    Parcel        Base      Assessed      Billed   Collected  Overpaid  On growth
    10-100  400,000.00  2,400,000.00   96,000.00   96,000.00      0.00  80,000.00
    10-200  150,000.00    650,000.00   26,000.00   13,000.00      0.00  10,000.00
    10-300   50,000.00     50,000.00    2,000.00    2,000.00      0.00       0.00
    10-400  200,000.00    175,000.00    7,000.00    7,000.00      0.00  -1,000.00
    Total   800,000.00  3,275,000.00  131,000.00  118,000.00      0.00  89,000.00

At 40 mills, 10-100 is billed 96,000. The tax on its base is 16,000, so 80,000 is on growth. 10-200
has paid half of its bill, so only half of its 20,000 counts so far. 10-400 has fallen below its
base, and this district offsets that loss against the others.

    FUND
                                     This year     To date
    Brought forward                       0.00
      Tax growth in 2024             44,500.00
      Collections for closed years        0.00
      Appeals of closed years             0.00
    Revenue                          44,500.00   44,500.00
    Administration fee                 -890.00     -890.00
    Paid to agreements              -43,610.00  -43,610.00
    Released to taxing bodies             0.00        0.00
    Carried forward                       0.00        0.00

The district captures all of the city's levy and half of the county's, which is 20 of the 40 mills.
So its revenue is half of the 89,000. The fee takes 2% of that, and leaves 43,610 to pay out.

    AGREEMENTS
    Agreement   Developer          Priority         Cap   Paid now  Paid to date     Unpaid   Over cap
    mill-lofts  Mill Street LLC           1   70,000.00  30,000.00     30,000.00  40,000.00  15,000.00
    garage      Park Co                   2  100,000.00  10,207.50     10,207.50  49,792.50       0.00
    facades     Main Street Guild         2   20,000.00   3,402.50      3,402.50  16,597.50       0.00

The lofts come first, and get their annual cap of 30,000. They have claimed 85,000, and the 15,000
that's over their lifetime cap isn't paid unless that cap is raised. Agreements of equal priority
share in proportion to what each could take that year, so the garage and the facades divide the rest
as 60,000 to 20,000. What's unpaid waits for a later year.

[The statement for 2025](test/statements/2025.txt) has a split, a merger, a late payment and an
appeal.

### How tax on growth is worked out

A parcel's bill is its assessed value times all the mills. Its tax on growth is its bill less the
tax on its base, as far as that has been collected. A tax year's revenue is the sum of its parcels'
tax on growth, times the captured mills over all the mills.

If an appeal raises a bill, the raise counts only as far as it has been collected too. The bill
that's used here is the lowest that the parcel has ever had for that tax year, or the tax collected
on its present bill if that's more.

## A year's files

Each year's folder needs the first three of these, and may have the rest. Amounts are plain dollars,
such as `1250.50`, and neither one nor a total may pass 10^15.

| File | Columns | What it holds |
|-|-|-|
| `levies.csv` | `levy,mills` | Every levy on the bill. They may come to 1,000 mills at most. |
| `assessments.csv` | `parcel,tax_year,value` | The taxable value of every parcel, after this year's changes. |
| `collections.csv` | `parcel,tax_year,amount` | Tax received since the last close, for this year or a closed one. A negative amount reverses a payment. |
| `changes.csv` | `change,action,parcel,weight` | Each change pools the bases of the parcels it `retire`s, and divides them by weight (such as acres) among those it `create`s. |
| `projects.csv` | `project,parcel` | Puts a parcel in a project from this tax year on. Name it as it is after this year's changes. |
| `appeals.csv` | `parcel,tax_year,new_value` | Name the parcel as it was in that closed year. The refund is worked out for you, so don't also list it as a collection. |
| `amendments.csv` | `agreement,lifetime_cap` | A new lifetime cap, higher or lower, for an agreement from an earlier year. |
| `agreements.csv` | `agreement,developer,priority,lifetime_cap,annual_cap` | New agreements. Priority 1 is paid first. `annual_cap` may be blank. It may also have the columns `project` and `share`. |
| `claims.csv` | `agreement,reference,amount` | Newly approved costs, each with its own reference. A negative amount withdraws unpaid claims, and is shown as negative. |

Opening needs a folder of its own. `open` refuses any CSV file but `parcels.csv`, and `close` and
`preview` refuse `district.json` and any CSV file that isn't in this table, even an unchanged
`parcels.csv`. Subfolders aren't read.

Rows have to name things exactly. These are refused if they differ only in capitals (A to Z):

- A new agreement, from any other in the ledger or the file.
- A new claim's reference, from any other of that agreement's, in any year.
- A levy that the rules don't name, from one that they do.

## Traps and limits

The program takes your input as true, and a closed year can't be reopened. So look for these in the
preview.

- **Two splits with one name in `change` pool their bases.** All the rows with one name are a single
  change, wherever they are in the file. If parcels with bases of 100,000 and 900,000 are each
  halved, and all six rows say `split`, every new lot gets 250,000. Give each its own name.
- **A second appeal doesn't undo the refund from a mistyped one.** If you enter 100,000 for
  1,000,000, the ledger records too large a refund. Another appeal to 1,000,000, even in the same
  file, restores the bill. But the revenue stays lost, since that tax now counts as unpaid.
- **A payment that's listed twice counts twice,** up to the parcel's bill, and can be paid out.
  Collections have no receipt numbers. A reversal in a later year corrects it.
- **A claim under another reference is a new claim,** even if that's `G1` for `G-1`.
- **A wrong list of levies changes the revenue,** so compare LEVIES with a real bill. A missing levy
  is noticed only if the rules name it. One with "total" anywhere in its name, in any capitals, is
  refused unless the rules name it, but a total under another name, such as `Sum`, counts as a levy.
- **`SCHOOLS` beside `Schools` counts as another levy** if the rules name neither, and lowers the
  revenue. Naming Schools in the rules, at 0%, prevents that. Two levies that the rules both name
  may differ only in capitals too, and so may two parcels or two projects.
- **Some misplaced files are ignored.** An `agreements.xlsx` in the folder for `open` is ignored,
  and so is a `District.json` in a year's, since neither is a CSV file or has an input's exact name.
- **If a payment bounces after an appeal has refunded part of it,** only the rest can be reversed,
  and more is refused. Getting the refund back is the tax collector's business, and the ledger
  carries no debt for it.
- **Editing the ledger by hand may go unnoticed.** A ledger is refused if it contradicts itself in
  certain ways, such as having an agreement twice, or one that's been paid more than its lifetime
  cap. But raising a cap, or lowering what an agreement has been paid, isn't noticed.

## Projects

A **project** is a group of parcels, and an agreement can be limited to a share of one project's
revenue. To promise the lofts 75% of what parcels L and M bring in, list those in
`projects.csv`:

    project,parcel
    mill,L
    mill,M

In that year or a later one, give the agreement both a `project` and a `share` in `agreements.csv`.
One that has neither, like the streets, is paid from the whole district's growth.

    agreement,developer,priority,lifetime_cap,annual_cap,project,share
    lofts,Mill Street LLC,2,100000.00,,mill,75
    streets,Public Works,2,200000.00,30000.00,,

A heading that differs from those two only in capitals or unseen spaces around it, such as
`Project`, is refused, even beside the right one. Other extra columns are ignored, so look for the
agreement under PROJECT AGREEMENTS in the preview.

A share is a percentage above 0, with up to four decimals. Together with those of the project's
earlier agreements that haven't been paid their lifetime caps, it may not pass 100.

A project's revenue for a tax year is worked out as the district's is, from just the parcels that it
had that year. An agreement has **earned** its project's present revenue for the tax years since it
was first listed, times what the fee leaves, times its share, rounded down once. If mill brings in
20,000.00 and the fee is 2%, the lofts have earned 14,700.00.

Its **room** is what it has earned less what it has been paid. That's one more limit on what it can
take, and unused room carries forward. If an appeal makes room negative, nothing is given back, and
its claims wait until there's room again. Nothing in the fund is reserved for it: priority works as
usual, and what it has no room for goes to the others, and then is surplus.
[This statement](test/districts/quay/2026/printed.txt) has the lofts after such an appeal.

A parcel is in one project at most, and listing it in another is refused. A change's new lots all
join the project of its first-listed retired parcel that has one. That's so even where it merges
parcels of two projects: a lot can't be shared, so the other project gets nothing from that land
from then on. Closed years keep the membership that they had.

A ledger from an earlier version has no projects, and can be given some. Once it has any, don't use
an earlier version on it.

## Amending a cap

To raise the garage's lifetime cap and cut the streets', list their new caps in `amendments.csv`:

    agreement,lifetime_cap
    garage,30000.00
    streets,60000.50

That year's statement then has a row for each cap that changed:

    CAP AMENDMENTS
    Agreement  Cap before    Cap now
    garage      20,000.00  30,000.00
    streets    200,000.00  60,000.50

The new cap applies from this year's payments on, and decides which claims, old or new, are Unpaid
and which are Over cap, as in [this statement](test/districts/wharf/2025/printed.txt). If
`agreements.csv` lists the agreement again, in this year or a later one, it has to give the new cap.

A row that gives the present cap does nothing. These are refused:

- An agreement that isn't from an earlier year, or that has two rows, even if they agree.
- A cap below what the agreement has already been paid, since nothing is given back. To stop its
  payments, give its "Paid to date".
- Raising the cap of a project agreement that has been paid all of it, even a cap of 0, and even if
  its share is still free. So cutting a project agreement's cap to its "Paid to date" frees its
  share at once, and can't be undone.
- A heading `priority`, `annual_cap`, `project` or `share`, whatever its capitals or the spaces
  around it, and even over empty cells. Only the lifetime cap can be amended. Other extra columns
  are ignored.

## Overpayments

What a parcel has overpaid for a tax year is its payments, less reversals and appeal refunds, less
its present bill for that year, and never below zero. TAX BY PARCEL shows it for the year that's
being closed. After that, OVERPAID FOR CLOSED YEARS has a row whenever a run ends with a different
amount than it began with, even 0.00. The row has the bill at the end of the run, and names the
parcel as it was in that tax year. Rows go by tax year, and then by parcel.

When an overpayment has been returned to the owner, enter it as a negative collection for that
parcel and tax year.

## What's proved

These hold for every year that closes. The numbers are those of the rules in [NOTES.md](NOTES.md),
and most of the proofs are on `Ledger.after_year`, in the same order.

- **Bases (1).** Splits and mergers keep the total base exactly, divide it by weight to within a
  cent, and leave other parcels' bases alone.
- **Caps (2).** No agreement is paid more than its lifetime cap, its annual cap or its claims. No
  new agreement repeats another's name, and no new claim repeats a reference of its agreement's,
  even in other capitals (A to Z).
- **Collected tax (3 and 9).** In any year when money is paid or released, revenue to date covers
  the fee and all that has ever gone out. Revenue is the captured levies' share of the parcels' tax
  on growth. No parcel contributes more than it has paid, or more than it was billed on its growth.
- **Priority (4).** Nobody is paid while an agreement ahead of them could take more, and no money is
  held or released while any agreement could. Equals share in proportion, to within a cent, and no
  claim is forgotten.
- **Closed years (5 and 6).** Only the next year can be closed, and closing it changes no earlier
  statement. Each appeal and late payment gets a row, and those rows add up to the whole change in
  the closed years' revenue.
- **Statements (7, 10 and 13).** The fund's column for this year adds up from the old balance to the
  new, and the agreements' payments add up to its "Paid to agreements". Each change in a cap, or in
  what's overpaid for a closed year, has a row with the old amount and the new.
- **Raised bills (8).** A parcel's tax on growth for a closed year never goes up by more than the
  tax collected from it does.
- **Projects (11 and 12).** No payment takes an agreement past what it has earned, as "Projects"
  defines that. A parcel has one project at most for a tax year, and keeps it once that's closed.
- **Amendments (13).** An amendment changes nothing but the lifetime cap that it names.

The proofs start from the rows that were read, and end at the cells of a statement's tables. They
take the input as true, don't say that valid input is accepted, and don't cover a ledger that was
edited by hand.

## What's only tested

These are tested by examples, or by comparing generated six-year histories with a simple model:

- Reading the input is only tested. That includes the rules on folders (14) and blank rows (15),
  headings, totals rows, and gathering the rows of `changes.csv` into splits and mergers.
- So are printing and saving, and that a year is closed wholly or not at all (6) under crashes,
  power cuts and two runs at once.
- So are three calculations: who gets an odd cent, the exact tax on growth from a partly paid bill
  after an appeal, and which project a new lot ends up in after all of a year's changes.
- So is refusing an agreement whose project isn't listed, or an amendment that's unknown or doubled.
- So is the rest of a statement. That includes each adjustment's own amount and cause, the "To date"
  column, the sections on projects, and the order of most sections' rows.

## Where the code is

[src/ledger.stet](src/ledger.stet) runs the year, and calls a module for each step. Before that,
`inputs.stet` reads a folder, with the help of `folders.stet` and `csv_rows.stet`. The tests in
[src/command/](src/command) run whole commands, with a file for each subject, and
`src/ledger.tests` compares the ledger with the model. To check a change, run
`stet prove --thorough`, and then `stet test --thorough --scripts`.

## Size and speed

With 20,000 parcels that are all renumbered, overpaid and appealed every year, closing 30 years took
about 21 seconds in all and 960 MB of memory, and left a ledger of 290 MB. With each parcel in a
project of its own, 1,000 project agreements as well, and every cap amended each year, it took 34
seconds and 1,150 MB, and left 360 MB.

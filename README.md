# tif: Redevelopment Tax Growth Ledger

Carries a redevelopment district's frozen property values through parcel splits and mergers, works
out each year's tax on the growth above them, and pays it to capped reimbursement agreements by
priority. An agreement can be limited to a share of its own project's growth, and its lifetime cap
can be amended. Appeals and late payments for closed years appear as adjustments in the current one.

## Running it

    stet build -o tmp/tif
    tmp/tif open tmp/ledger.json example/start         # freeze the starting (base) values
    tmp/tif close tmp/ledger.json 2024 example/2024    # close a year and print its statement
    tmp/tif preview tmp/ledger.json 2025 example/2025  # the same, but save nothing
    tmp/tif close tmp/ledger.json 2025 example/2025
    tmp/tif statement tmp/ledger.json 2024             # reprint a statement as it was issued
    tmp/tif parcels tmp/ledger.json                    # today's parcels and their bases

[The 2025 statement](test/statements/2025.txt) has a split, a merger, a late payment and an appeal.
Years close in order and can't be reopened, so preview first.

The exit code is 1 if the input is refused, 2 for a wrong command line or a file that can't be
read or written, and 3 if the command was carried out but its output was lost. If the reader of a
pipe goes away, as after `| head`, it's 141, and the command was carried out then too.

## Input files

Amounts are plain dollars, such as `1250.50`, and neither one nor a total may pass 10^15. `open`
reads `parcels.csv` (`parcel,base`) and the district's rules, in `district.json`, which are fixed
from then on:

| Rule | Meaning |
|-|-|
| `name`, `base_year` | The first year to close is the one after `base_year`. |
| `last_year` | Optional. Nothing is captured from later tax years. |
| `capture` | The percentage of each levy that the district keeps. Other levies aren't captured. |
| `losses` | A parcel below its base is `offset` against the others' growth, or `ignored`. |
| `partial_payments` | A partly paid bill is divided `pro_rata` between base and growth, or pays the `base_first`. |
| `admin_fee` | The percentage of revenue that the authority takes before any agreement. |
| `surplus` | What no agreement can take this year is `kept` in the fund, or `released` to the taxing bodies. |

Each year's folder needs the first three of these, and may have the rest:

| File | Columns | |
|-|-|-|
| `levies.csv` | `levy,mills` | Every levy on the bill, in dollars per $1,000 of value. At most 1,000 in all. |
| `assessments.csv` | `parcel,tax_year,value` | The taxable value of every parcel, after this year's changes. |
| `collections.csv` | `parcel,tax_year,amount` | Tax received since the last close, for this year or a closed one. A negative amount reverses a payment. |
| `changes.csv` | `change,action,parcel,weight` | Each change pools the bases of the parcels it `retire`s, and divides them by weight (such as acres) among those it `create`s. |
| `projects.csv` | `project,parcel` | Puts a parcel in a project from this tax year on. Name it as it is after this year's changes. |
| `appeals.csv` | `parcel,tax_year,new_value` | Name the parcel as it was in that closed year. The refund is worked out for you, so don't also list it as a collection. |
| `amendments.csv` | `agreement,lifetime_cap` | A new lifetime cap, higher or lower, for an agreement from an earlier year. |
| `agreements.csv` | `agreement,developer,priority,lifetime_cap,annual_cap` | New agreements. Priority 1 is paid first. `annual_cap` may be blank. It may also have the columns `project` and `share`. |
| `claims.csv` | `agreement,reference,amount` | Newly approved costs, each with its own reference. A negative amount withdraws unpaid claims. |

Opening needs a folder of its own. `open` refuses any CSV file but `parcels.csv`, and `close` and
`preview` refuse `district.json` and any CSV file that isn't in this table, even an unchanged
`parcels.csv`. Subfolders aren't read. An `agreements.xlsx` in the folder for `open` is ignored, and
so is a `District.json` in a year's.

A levy with "total" anywhere in its name, in any capitals, is refused unless the rules name it. A
total under another name, such as `Sum`, counts as a levy, and a missing levy is noticed only if the
rules name it. So compare LEVIES in the preview with a real bill.

Rows have to name things exactly. These are refused if they differ only in capitals (A to Z):

- A new agreement, from any other in the ledger or the file.
- A new claim's reference, from any other of that agreement's, in any year.
- A levy that the rules don't name, from one that they do.

If the rules name neither, `SCHOOLS` beside `Schools` counts as another levy, and lowers the
revenue. Naming Schools in the rules, at 0%, prevents that. Two levies that the rules both name may
differ only in capitals too, and so may two parcels or two projects.

A parcel's tax on growth is its bill less the tax on its base, as far as that has been collected.
A raise counts only as far as it has been collected too: the bill that's used here is the lowest
that the parcel has ever had for that tax year, or the tax collected on its present bill if that's
more. A tax year's revenue is the sum of its parcels' tax on growth, times the captured mills over
all the mills.

If a payment bounces after an appeal has refunded part of it, only the rest can be reversed, and
more is refused. Getting the refund back is the tax collector's business, and the ledger carries no
debt for it.

## Projects

To promise the lofts 75% of what parcels L and M bring in, list those in `projects.csv`:

    project,parcel
    mill,L
    mill,M

In that year or a later one, give the agreement both a `project` and a `share` in `agreements.csv`.
One that has neither, like the streets, is paid from the whole district's growth.

    agreement,developer,priority,lifetime_cap,annual_cap,project,share
    lofts,Mill Street LLC,2,100000.00,,mill,75
    streets,Public Works,2,200000.00,30000.00,,

A heading that differs from those two only in capitals or unseen spaces around it, such as
`Project`, is refused, even beside the right one. Other extra columns are ignored, so look for the
agreement under PROJECT AGREEMENTS in the preview.

A share is a percentage above 0, with up to four decimals. Together with those of the project's
earlier agreements that haven't been paid their lifetime caps, it may not pass 100.

A project's revenue for a tax year is worked out as the district's is, from just the parcels that it
had that year. An agreement has **earned** its project's present revenue for the tax years since it
was first listed, times what the fee leaves, times its share, rounded down once. If mill brings in
20,000.00 and the fee is 2%, the lofts have earned 14,700.00.

Its **room** is what it has earned less what it has been paid. That's one more limit on what it can
take, and unused room carries forward. If an appeal makes room negative, nothing is given back, and
its claims wait until there's room again. Nothing in the fund is reserved for it: priority works as
usual, and what it has no room for goes to the others, and then is surplus.
[This statement](test/districts/quay/2026/printed.txt) has the lofts after such an appeal.

A parcel is in one project at most, and listing it in another is refused. A change's new lots all
join the project of its first-listed retired parcel that has one. That's so even where it merges
parcels of two projects: a lot can't be shared, so the other project gets nothing from that land
from then on. Closed years keep the membership that they had.

A ledger from an earlier version has no projects, and can be given some. Once it has any, don't use
an earlier version on it.

## Amending a cap

To raise the garage's lifetime cap and cut the streets', list their new caps in `amendments.csv`:

    agreement,lifetime_cap
    garage,30000.00
    streets,60000.50

That year's statement then has a row for each cap that changed:

    CAP AMENDMENTS
    Agreement  Cap before    Cap now
    garage      20,000.00  30,000.00
    streets    200,000.00  60,000.50

The new cap applies from this year's payments on, and decides which claims, old or new, are Unpaid
and which are Over cap, as in [this statement](test/districts/wharf/2025/printed.txt). If
`agreements.csv` lists the agreement again, in this year or a later one, it has to give the new cap.

A row that gives the present cap does nothing. These are refused:

- An agreement that isn't from an earlier year, or that has two rows, even if they agree.
- A cap below what the agreement has already been paid, since nothing is given back. To stop its
  payments, give its "Paid to date".
- Raising the cap of a project agreement that has been paid all of it, even a cap of 0, and even if
  its share is still free. So cutting a project agreement's cap to its "Paid to date" frees its
  share at once, and can't be undone.
- A heading `priority`, `annual_cap`, `project` or `share`, whatever its capitals or the spaces
  around it, and even over empty cells. Only the lifetime cap can be amended. Other extra columns
  are ignored.

## Overpayments

What a parcel has overpaid for a tax year is its payments, less reversals and appeal refunds, less
its present bill for that year, and never below zero. TAX BY PARCEL shows it for the year that's
being closed. After that, OVERPAID FOR CLOSED YEARS has a row whenever a run ends with a different
amount than it began with, even 0.00. The row has the bill at the end of the run, and names the
parcel as it was in that tax year. Rows go by tax year, and then by parcel.

When an overpayment has been returned to the owner, enter it as a negative collection for that
parcel and tax year.

## What's proved

These hold for every year that closes. The numbers are those of the rules in NOTES.md, and most of
the proofs are on `Ledger.after_year`.

- **Bases (1).** Splits and mergers keep the total base exactly, give each new lot its share by
  weight to within a cent, and leave other parcels' bases alone. A year taxes just the district's
  parcels, each from its base and at its assessed value. A closed year keeps its parcels, bases and
  rates.
- **Caps (2).** No agreement is paid more than its lifetime cap, its annual cap or its claims.
  Closing a year never drops an agreement, forgets a payment to it or changes any of its terms but
  the lifetime cap. No agreement counts two claims with the same reference, in one year or in
  several.
- **Collected tax (3).** In any year when money is paid or released, revenue to date covers the fee
  and all that has ever gone out. Revenue is the captured levies' share of the parcels' tax on
  growth, and tax years after `last_year` give none. No parcel contributes more than it has paid, or
  more than it was billed on its growth. The base keeps its part of a partial payment, and if the
  parcel has had no appeal, all the rest counts. A payment is credited only to the parcel and tax
  year that it names.
- **Priority and claims (4).** Nobody is paid while an agreement ahead of them could take more, and
  no money is held or released while any agreement could. One can take more if it has unpaid claims,
  is under both its caps, and has room or no project. Each keeps its earlier claims, and gets just
  the new claims and withdrawals that name it. Those of equal priority share in proportion to what
  each could take, to within a cent.
- **Appeals (5).** Closing a year adds one statement and changes no earlier one. The new one has a
  row for each appeal and late payment, even one of 0.00, and those rows add up to the whole change
  in the closed years' revenue. A parcel takes the value of its last appeal for that tax year.
- **Closing once (6).** Only the next year can be closed. The ledger's file is locked while it's
  read and replaced, and the year is closed with all the rows that were read. No command but `open`
  and `close` writes a file.
- **Statements (7).** The fund's column for this year starts from the ledger's old balance, and adds
  up to its new one. Every agreement has a row, and what they're paid now adds up to the fund's
  "Paid to agreements". Those rows go by priority, with equals in the ledger's order. NEW CLAIMS has
  just the claims that were read, in order, each with its own amount, so a withdrawal is negative.
- **Raised bills (8).** A parcel's tax on growth for a closed year never goes up by more than
  the tax collected from it does, whether by one appeal, one payment or a whole run. A run's appeals
  add nothing to it unless the owner has paid more than the old bill. A bill that's paid in full
  counts in full, whatever it was before.
- **Overpayments (9 and 10).** Whenever a run changes what a parcel has overpaid for a closed year,
  its statement has a row with that tax year and parcel, the bill, the old amount and the new. A
  parcel that has overpaid contributes just what it would by paying its bill exactly.
- **Project agreements (11).** What each has earned is worked out as "Projects" says, after this
  year's collections and appeals, and no payment takes it past that. In a year when it's paid, its
  "Paid to date" is within its share of the tax collected from its project's parcels. Its first tax
  year is the one in which it joined the ledger, and never changes. A project's shares never come to
  more than 100, leaving out agreements that have been paid their lifetime caps.
- **Projects' parcels (12).** A parcel has one project at most for a tax year, and that never
  changes once the year is closed. A listed parcel is in the project that its row names, and one
  that no change or listing names is where it was last year.
- **Amendments (13).** An earlier year's agreement gets the lifetime cap in its amendment,
  and keeps the one that it had if it has none. Amending changes nothing else about any agreement.
  Whenever a cap changes, that year's statement has a row with the agreement, the old amount and the
  new.
- **Capitals (2).** No agreement joins the ledger if it differs from another only in capitals (A to
  Z), and no claim does if its reference differs only in that way from another of its agreement's.
  A levy that the rules name never counts in capitals that they don't give.

## Where the proofs stop

They start from the rows that were read, and end at the cells of a statement's tables. They don't
say that valid input is accepted.

They take the input as true. "Paid" and "collected" tax is what `collections.csv` lists, so a
payment that's listed twice counts twice, up to the parcel's bill, and can be paid out. A
reversal in a later year corrects it. A claim that's listed again under another reference, even `G1`
for `G-1`, is a new claim.

They don't cover editing the ledger's file by hand. A ledger is refused if it contradicts itself in
certain ways, such as having an agreement twice, or one that's been paid more than its lifetime cap.
Other edits go unnoticed, such as raising a cap or lowering what an agreement has been paid.

These are only tested, by examples or by comparing generated six-year histories with a simple model:

- The exact tax on growth from a partly paid bill after an appeal, which is only proved to be within
  the limits above.
- Who gets an odd cent.
- How the change in revenue is divided among the adjustments' rows, the refund that each shows, and
  how their causes are worded.
- That a year's new agreements join the ledger in the order in which they're listed.
- Which project a new lot ends up in after all of a year's changes and listings. That's only proved
  for one change or listing at a time.
- That an agreement's project has been listed, and a statement's three sections on projects.
- That an amendment is refused if its agreement is unknown or has two rows.
- The order of the rows in OVERPAID FOR CLOSED YEARS and CAP AMENDMENTS, and that they have no
  others.
- The fund's "To date" column, the Developer, Priority and Cap that AGREEMENTS shows, a statement's
  other tables, and how amounts and columns are printed.
- Reading the input, which includes gathering the rows of `changes.csv` into splits and mergers.
- That an input file in a command's folder is read or refused (14), that a blank row changes nothing
  (15), and that a totals row or a heading for a term that can't be amended is refused.
- Printing and saving, and that a year is closed wholly or not at all under crashes, power cuts and
  two runs at once.

With 20,000 parcels that are all renumbered, overpaid and appealed every year, closing 30 years took
about 21 seconds in all and 960 MB of memory, and left a ledger of 290 MB. With each parcel in a
project of its own, 1,000 project agreements as well, and every cap amended each year, it took 34
seconds and 1,150 MB, and left 360 MB.

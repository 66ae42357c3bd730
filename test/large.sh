#!/bin/sh
# Closes a district far larger than a downtown. Every parcel is renumbered each year, and all of
# its tax is paid a year late, with a cent over, and then appealed. Each is a project of its own,
# and half of the agreements have one. Every cap is raised each year. It starts in an empty folder.
set -eu
parcels=${PARCELS:-20000}
years=${YEARS:-3}

# Writes a file of that many rows, in which & stands for the row's number and ; starts a line.
table() {
  { echo "$3"; seq "$2" | sed "s/.*/$4/" | tr ';' '\n'; } > "in/$1"
}

mkdir in
cat > in/district.json <<END
{"name": "Large", "base_year": 2000, "capture": {"City": 100}, "losses": "offset",
 "partial_payments": "pro_rata", "admin_fee": 0, "surplus": "kept"}
END
table parcels.csv "$parcels" parcel,base '2000-&,100000'
"$PROGRAM" open ledger.json in > statement
rm in/district.json in/parcels.csv

table levies.csv 1 levy,mills City,10
table collections.csv 0 parcel,tax_year,amount ''
cap=1000000000
for year in $(seq 2001 $((2000 + years))); do
  table changes.csv "$parcels" change,action,parcel,weight "&,retire,$((year - 1))-&,;&,create,$year-&,"
  table assessments.csv "$parcels" parcel,tax_year,value "$year-&,$year,300000"
  table projects.csv "$parcels" project,parcel "p&,$year-&"
  table agreements.csv 1000 agreement,developer,priority,lifetime_cap,annual_cap,project,share \
    "a&,Ada,1,$cap,,,;b&,Bo,1,$cap,,p&,50"
  table claims.csv 1000 agreement,reference,amount "a&,$year,1000000;b&,$year,1000000"
  "$PROGRAM" close ledger.json "$year" in > statement
  table collections.csv "$parcels" parcel,tax_year,amount "$year-&,$year,3000.01"
  table appeals.csv "$parcels" parcel,tax_year,new_value "$year-&,$year,200000"
  cap=$((cap + 1))
  table amendments.csv 1000 agreement,lifetime_cap "a&,$cap;b&,$cap"
done

# After its appeal, each parcel has given 1,000 for each year but the last.
tr -d , < statement > plain
grep -q "^Paid to agreements .* -$((parcels * 1000 * (years - 1))).00$" plain
grep -q "^Total  *$((parcels * 100000)).00 " plain

# The appeal leaves that cent overpaid.
[ "$(grep -c ' 2000.00  *0.00  *0.01$' plain)" -eq "$parcels" ]

# Each project has had its parcel's 1,000 a year, and its agreement has earned half of that.
[ "$(grep -c "^p[0-9]*  *0.00  *1000.00  *$((1000 * (years - 1))).00$" plain)" -eq "$parcels" ]
[ "$(grep -c "^b[0-9]*  *p[0-9]*  *50  *2001  *$((500 * (years - 1))).00 " plain)" -eq 1000 ]

# Every agreement has a row with its old cap and its new one.
[ "$(grep -c "^[ab][0-9]*  *$((cap - 2)).00  *$((cap - 1)).00$" plain)" -eq 2000 ]

# One agreement's many claims are all taken, and a last one in other capitals is still noticed.
year=$((year + 1))
rm in/changes.csv in/agreements.csv
table assessments.csv "$parcels" parcel,tax_year,value "$((year - 1))-&,$year,300000"
table claims.csv 200000 agreement,reference,amount 'a1,G-&,1'
"$PROGRAM" preview ledger.json "$year" in > statement
[ "$(grep -c '^a1  *G-' statement)" -eq 200000 ]
echo a1,g-1,1 >> in/claims.csv
if "$PROGRAM" close ledger.json "$year" in > statement 2> refusal; then exit 1; fi
grep -q '^tif: claims.csv line 200002: claim g-1 differs only in capitals' refusal

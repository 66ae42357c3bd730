// The district's own rules, as they're written in district.json.
import json { Json }
import ./money { Percent }
import ./names { Name, Year }

// What happens when a parcel is assessed below its base.
pub type Losses =
  | offset   // The tax that's lost on it comes out of the other parcels' growth.
  | ignored  // It counts as having no growth.

// How a bill that's partly paid is divided between the tax on the base and the tax on growth.
pub type PartialPayments = pro_rata | base_first

// What happens to money that no agreement can take this year.
pub type Surplus =
  | kept      // It stays in the fund for later claims.
  | released  // It goes back to the taxing bodies.

pub data District {
  name: Name,
  base_year: Year,
  last_year: Year?,             // Nothing is captured from a later tax year.
  capture: Map<Name, Percent>,  // The district's share of each levy's tax on growth.
  losses: Losses,
  partial_payments: PartialPayments,
  admin_fee: Percent,
  surplus: Surplus,
}
  where not capture.is_empty(), "capture has to name a levy",
    if last_year is some(last) { last > base_year }, "last_year has to be after base_year"

pub District is Json

pub fn District.captures_in(self, year: Year) -> Bool {
  if @last_year is some(last) { year <= last } else { true }
}

pub fn District.first_year(self) -> Int { @base_year + 1 }

// The agreements as a spreadsheet, for whoever pays the builders and places the families.
import browser
import csv
import ../../src/shelter { Agreement }

pub fn download(agreements: [Agreement]) {
  var sheet = csv.Writer.for_people(',', [:general, :words, :words, :words, :words, :words])
  sheet.write_row([
    "Offer", "Property", "Area", "Address", "Owner", "Phone", "Beds", "Months", "Cost",
    "Per bed per month", "First night", "Last night",
  ])
  for Agreement { offer, contact, cost, rate, nights } in agreements {
    sheet.write_row([
      "{offer.number}", offer.property, offer.area, contact.address, offer.owner_name,
      contact.phone,
      "{offer.beds}", "{offer.months}", "{cost}", "{rate}",
      nights.map(it => "{it.first}") else "", nights.map(it => "{it.last}") else "",
    ])
  }

  // Without the mark in front, Excel misreads accents.
  Files.download(File(["\u{feff}{sheet.take_text()}"], "agreements.csv"))
}

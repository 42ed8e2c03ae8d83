// The agreements and the stays as spreadsheets, for whoever pays the builders and visits the
// families.
import browser
import csv
import ../../src/shelter { Agreement, StayLine }

pub fn download_agreements(agreements: [Agreement]) {
  var sheet = csv.Writer.for_people(',', [:general, :words, :words, :words, :words, :words])
  sheet.write_row([
    "Offer", "Property", "Area", "Address", "Owner", "Phone", "Beds", "Months", "Cost",
    "Per bed per month", "First night", "Last night",
  ])
  for Agreement { offer, contact, cost, rate, nights } in agreements {
    sheet.write_row([
      "{offer.number}", offer.property, offer.area, contact.address, offer.owner_name,
      contact.phone,
      "{offer.beds}", "{offer.months}", "{cost}", "{rate}",
      nights.map(it => "{it.first}") else "", nights.map(it => "{it.last}") else "",
    ])
  }

  download(sheet.take_text(), "agreements.csv")
}

pub fn download_stays(lines: [StayLine]) {
  var sheet = csv.Writer.for_people(',', [:words, :general, :words, :words, :words])
  sheet.write_row([
    "Household", "People", "Phone", "Property", "Address", "First night", "Last night",
  ])
  for StayLine { household, people, phone, property, address, nights } in lines {
    sheet.write_row([
      household,
      "{people}",
      phone else "",
      property,
      address,
      "{nights.first}",
      "{nights.last}",
    ])
  }

  download(sheet.take_text(), "stays.csv")
}

// Without the mark in front, Excel misreads accents.
fn download(text: Str, name: Str) { Files.download(File(["\u{feff}{text}"], name)) }

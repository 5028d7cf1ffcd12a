// Writes an inventory's notices as a file that's ready to ship. A release's file is written afresh
// for each request and has to read the same forever, so not a byte of this layout may change.
import ./inventories { Inventory, is_license_text }
import ./notices { Notice }

// `subject` is the product's name, followed by its label if it's a release.
pub fn write(subject: Str, inventory: Inventory) -> Text {
  sections = sections_of(inventory)
  var file: Text = "Third-party notices for {subject}\n"
  add_section(edit file, "Copyright notices", sections.copyrights, inventory)
  add_section(edit file, "License texts", sections.licenses, inventory)
  file
}

data Sections { copyrights: List<Notice>, licenses: List<Notice> }

// A text may only appear once, so one that's a license's and also a component's own notice goes
// with the licenses.
fn sections_of(inventory: Inventory) -> Sections {
  claim every notice in result.copyrights { not is_license_text(inventory, notice.text) }
  claim every notice in result.licenses { is_license_text(inventory, notice.text) }

  // No notice that's owed is lost, altered or given twice.
  claim is_permutation(result.copyrights + result.licenses, inventory.notices())

  (required, license_texts) = (inventory.notices(), inventory.license_texts())
  Sections {
    copyrights: required.filter(notice => not license_texts.has(notice.text)),
    licenses: required.filter(notice => license_texts.has(notice.text)),
  }
}

fn add_section(edit file: Text, heading: Str, listed: [Notice], inventory: Inventory) {
  if listed.is_empty() { return }

  file.add("\n== {heading} ==\n")
  for notice in listed {
    file.add("\n")
    for component in notice.components {
      license = inventory.license_of(component) else panic("only a license can require a notice")
      file.add("* {component} ({license})\n")
    }

    file.add("\n{notice.text}\n")
  }
}

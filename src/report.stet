// The file that a trainee hands in.
import json { Json }
import ./description { Description, Name }

pub type Kind = stud | gap | pipe | cable

// A place is read off the rulers, so from outside its x isn't the description's. It has no range
// here, so that one that's off the picture is refused by its finding's number.
pub data Finding { kind: Kind, at_mm: (Int, Int) }

pub data Report { trainee: Name, findings: List<Finding> }

pub Report is Json

pub fn parse(source: [u8]) -> Report { json.decode_strict<Report>(source) }

pub spec fn is_on_picture(finding: Finding, described: Description) -> Bool {
  0 <= finding.at_mm.0 <= described.width_mm and 0 <= finding.at_mm.1 <= described.height_mm
}

// Returns the index of the first finding that's beyond the picture's edges.
pub fn Report.first_stray(self, described: Description) -> Int? {
  claim if result is some(stray) {
    0 <= stray < @findings.size and not is_on_picture(@findings[stray], described)
  }

  claim every i in 0..(result else @findings.size) { is_on_picture(@findings[i], described) }

  @findings.find_where(finding => {
    (x, y) = finding.at_mm
    not (0 <= x <= described.width_mm and 0 <= y <= described.height_mm)
  })
}

pub fn Finding.words(self) -> Text { "{@kind.name} at [{@at_mm.0}, {@at_mm.1}]" }

// All that's saved in the browser, which is also what a backup has.
import json { Json }
import ./rules/cover { Edit }
import ./rules/names/applying_a_fix { NameFix }
import ./rules/register { Register }
import ./rules/term { Day }

// Something that a customer has said, which hasn't been entered yet. A policy has at most one, and
// the page shows it as a call.
pub data Report { policy: Int, said: Text, effective: Day, what: Edit }

pub data Saved { register: Register, reports: List<Report> = [] }
pub Saved is Json

pub fn Saved.clear_report(edit self, number: Int) {
  @reports.retain(report => report.policy != number)
}

pub fn Saved.fix_name_in_report(edit self, number: Int, fix: NameFix) {
  for edit report in @reports {
    if report.policy == number { report.what = fix.in_edit(report.what) }
  }
}

// Which deductions each dated line reaches.

// Thousands of lines can each reach thousands of deductions, which is too many pairs to list. So
// lines with the same reach form a group, and its deductions are listed once, nearest first.
pub data Reach { group_of: List<Int>, deductions: List<List<Int>> }

pub fn Reach.of(self, line: Int) -> [Int] { @deductions[@group_of[line]] }

pub spec fn Reach.allows(self, line: Int, deduction: Int) -> Bool {
  @group_of.get(line) is some(group)
    and @deductions.get(group) is some(listed)
    and listed.has(deduction)
}

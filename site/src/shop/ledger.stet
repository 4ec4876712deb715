// A row of the ledger, which says where one metal is.
import fields
import ../rules/metals { Metal }
import ../rules/sheet { Account, cubic_millimeter }

// The volumes are in cubic millimeters.
pub data Entry { metal: Metal, stack: Int, sheet: Int, shavings: Int }
pub Entry is fields.Fields

spec fn is_near(figure: Int, volume: Int) -> Bool {
  (figure * cubic_millimeter - volume).abs() < cubic_millimeter
}

// Rounding all three figures separately would make a row seem not to add up.
pub fn entry_of(metal: Metal, account: Account) -> Entry {
  claim result.metal == metal and result.sheet + result.shavings == result.stack
  claim is_near(result.stack, account.at_start) and is_near(result.sheet, account.in_sheet)
  claim if account.is_balanced() { is_near(result.shavings, account.in_shavings) }

  (stack, sheet) = (account.at_start / cubic_millimeter, account.in_sheet / cubic_millimeter)
  Entry { metal, stack, sheet, shavings: stack - sheet }
}

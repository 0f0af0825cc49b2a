// The accounts, with a row for each year.
import fields
import extra/data_table

import ../rules/books { Account }
import ../words { pounds }

data Row {
  year: Int,
  plain: Int,
  fancy: Int,
  takings: Int,
  wool: Int,
  wages: Int,
  machines: Int,
  mill: Int,
  forfeits: Int,
  profit: Int,
}

Row is fields.Fields

fn row_for(account: Account) -> Row {
  Row {
    year: account.year,
    plain: account.plain_pairs,
    fancy: account.fancy_pairs,
    takings: account.takings,
    wool: account.spent_on(:wool),
    wages: account.spent_on(:wages),
    machines: account.spent_on(:machines) + account.spent_on(:upkeep),
    mill: account.spent_on(:mill),
    forfeits: account.spent_on(:forfeits),
    profit: account.profit(),
  }
}

pub view Ledger(accounts: List<Account>, part_year: Int?) {
  // Some are narrowed, so that the profit is in sight on a small laptop.
  live columns = [
    data_table.column("year", "Year"),
    data_table.column("plain", "Plain pairs", numeric: true),
    data_table.column("fancy", "Fancy pairs", numeric: true),
    data_table.column("takings", "Takings", width: 92, numeric: true),
    data_table.column("wool", "Wool", width: 76, numeric: true),
    data_table.column("wages", "Wages", width: 88, numeric: true),
    data_table.column("machines", "Machines", width: 104, numeric: true),
    data_table.column("mill", "Mill", width: 76, numeric: true),
    data_table.column("forfeits", "Forfeits", width: 92, numeric: true),
    data_table.column("profit", "Profit", width: 90, numeric: true),
  ]
  live rows = accounts.map(row_for).reversed()
  live table = data_table.table(@rows, row => "{row.year}", @columns, is_paged: false)

  <data_table.Table
    table={@table}
    class="ledger"
    label="Ledger"
    empty="The first year's account is written up when it ends."
    style.max-height="28rem"
  >
    view cell(row, field) {
      match field {
        "year" if row.year == part_year => "{row.year} (part year)"
        "year" => "{row.year}"
        "plain" => "{row.plain}"
        "fancy" => "{row.fancy}"
        "takings" => "{pounds(row.takings)}"
        "wool" => "{pounds(row.wool)}"
        "wages" => "{pounds(row.wages)}"
        "machines" => "{pounds(row.machines)}"
        "mill" => "{pounds(row.mill)}"
        "forfeits" => "{pounds(row.forfeits)}"
        else => <b class.danger={row.profit < 0}>{pounds(row.profit)}</b>
      }
    }
  </data_table.Table>
}

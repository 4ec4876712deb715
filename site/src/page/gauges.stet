// The sheet's size and hardness, and the ledger of where each metal is.
import extra/data_table
import ../rules/metals { Metal }
import ../rules/sheet { Account }
import ../shop/ledger { entry_of }
import ../shop/readout { Readout }

pub view Gauges(readout: Readout) {
  <dl class="gauges">
    <div><dt>"Length"</dt><dd>"{readout.length.to_fixed(0)} mm"</dd></div>
    <div><dt>"Width"</dt><dd>"{readout.width.to_fixed(0)} mm"</dd></div>
    <div><dt>"Thickness"</dt><dd>"{readout.thickness.to_fixed(1)} mm"</dd></div>
    <div><dt>"Cracked"</dt><dd class.danger={readout.cracked > 0}>"{readout.cracked}%"</dd></div>
  </dl>
  <div class="hardness" data-temper={readout.temper.name}>
    <span>"Hardness"</span>
    <strong>{readout.temper.advice}</strong>
    <progress aria-label="Hardness" max="100" value={readout.hardness}></progress>
  </div>
}

pub view Ledger(accounts: List<(Metal, Account)>) {
  live columns = [
    data_table.column("metal", "mm³", sortable: false, width: 88),
    data_table.column("sheet", "Sheet", sortable: false, width: 52, numeric: true),
    data_table.column("shavings", "Shavings", sortable: false, width: 70, numeric: true),
    data_table.column("stack", "Total", sortable: false, width: 52, numeric: true),
  ]
  live entries = accounts.map(((metal, account)) => entry_of(metal, account))
  live table = data_table.table(@entries, entry => entry.metal.name, @columns, is_paged: false)

  <data_table.Table table={@table} label="Where each metal is" cards={false} class="ledger">
    view cell(entry, field) {
      match field {
        "metal" => { <Swatch metal={entry.metal}/> {entry.metal.label} }
        "sheet" => "{entry.sheet.with_commas()}"
        "shavings" => "{entry.shavings.with_commas()}"
        else => "{entry.stack.with_commas()}"
      }
    }
  </data_table.Table>
}

pub view Swatch(metal: Metal) {
  color = metal.patina

  <span
    class="swatch"
    style.background-color="rgb({color >> 16} {(color >> 8) & 255} {color & 255})"
  ></span>
}

// The books, in a dialog. The ages go on behind it, so the numbers can be watched.
import fields
import extra/data_table
import widgets/dialog
import ./ground { Account }
import ./heading { Heading }
import ./mineral { Mineral }

data Line { mineral: Text, brought: Int, dissolved: Int, deposited: Int, carried_away: Int }
Line is fields.Fields

// The accounts are in the order of `Mineral.all`.
fn lines(accounts: [Account]) -> List<Line> {
  List.filled_by(accounts.size, k => Line {
    mineral: Mineral.all[k].title,
    brought: accounts[k].brought,
    dissolved: accounts[k].dissolved,
    deposited: accounts[k].deposited,
    carried_away: accounts[k].carried_away,
  })
}

pub view Ledger(accounts: List<Account>, on.close) {
  live columns = [
    data_table.column("mineral", "Mineral"),
    data_table.column("brought", "Brought", numeric: true),
    data_table.column("dissolved", "Dissolved", numeric: true),
    data_table.column("deposited", "Deposited", numeric: true),
    data_table.column("carried_away", "Carried away", numeric: true),
  ]
  live table = data_table.table(lines(accounts), line => line.mineral, @columns)

  <dialog.Dialog class="ledger" aria-label="The mineral ledger" on.close={on.close()}>
    <Heading title="The mineral ledger"/>
    <p>
      "Every microgram that the water has brought is still dissolved in it, has been deposited in the fossil, or has been carried away downstream."
    </p>
    <data_table.Table
      table={@table}
      label="Micrograms of each mineral"
      empty="No groundwater has come yet."
    >
      view cell(line, field) {
        text = @table.cell_text(line, field)
        "{text.to_int()?.with_commas() else text}"
      }
    </data_table.Table>
    <footer><button on.click={on.close()}>"Close"</button></footer>
  </dialog.Dialog>
}

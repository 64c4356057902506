// Who gave what, so that the hat can be checked coin by coin.
import extra/data_table { Query }
import widgets/dialog
import ../double_click
import ../game
import ../rules/evening { town_size }
import ../rules/takings

pub view Takings(on.close) {
  // Nobody pays twice, so one page has every gift.
  var query = Query { page_size: town_size }

  live rows = takings.entries(game.run)
  live pence = @rows.sum(row => row.pence)
  live is_whole_serial = game.run.counts_every_night()
  live columns = [
    data_table.column("name", "Listener", cell_class: "wrap"),
    data_table.column("night", "Night"),
    data_table.column("heard", "Beats"),
    data_table.column("pence", "Pence"),
  ].filter(column => column.field != "night" or @is_whole_serial)

  live table = data_table.table(@rows, row => row.name, @columns, @query, on.query: @query = value)

  <dialog.Dialog class="takings" aria-label="The takings" on.close={on.close()}>
    <h2>
      if @is_whole_serial {
        "{@pence}p in all"
      } else {
        if game.is_serial { "Night {game.run.night()}: " }
        "{@pence}p in the hat"
      }
    </h2>
    <data_table.Table
      class={double_click.let_off}
      table={@table}
      label="Gifts"
      empty="Nobody gave anything."
      cards={false}
      style.max-height="60dvh"
    />
    <footer><button on.click={on.close()}>"Close"</button></footer>
  </dialog.Dialog>
}

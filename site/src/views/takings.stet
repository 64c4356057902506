// Who gave what, so that the hat can be checked coin by coin.
import extra/data_table
import widgets/dialog
import ../game
import ../rules/takings

pub view Takings(on.close) {
  live rows = takings.entries(game.run)

  live columns = [
    data_table.column("name", "Listener", width: 124),
    data_table.column("heard", "Beats", width: 80, numeric: true),
    data_table.column("pence", "Pence", width: 84, numeric: true),
  ]

  live table = data_table.table(@rows, row => row.name, @columns, is_paged: false)

  <dialog.Dialog aria-label="The takings" on.close={on.close()}>
    <h2>"{game.corner.hat}p in the hat"</h2>
    <data_table.Table
      table={@table}
      label="Gifts"
      empty="Nobody gave anything."
      cards={false}
      style.max-height="60dvh"
    />
    <footer><button on.click={on.close()}>"Close"</button></footer>
  </dialog.Dialog>
}

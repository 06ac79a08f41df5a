// The seasons that have been finished, in a dialog, and the button that opens it.
import extra/data_table
import widgets/dialog { Dialog }
import ../game_clock
import ../kept
import ../rules/finishes { Finish }
import ../rules/margin { title_for }
import ./margin_badge { Margin }

pub view SeasonsKept(disabled: Bool = false) {
  var is_open = false

  <button disabled={disabled} aria-haspopup="dialog" on.click={@is_open = true}>
    "Seasons kept"
  </button>
  if @is_open {
    <Dialog class="kept" aria-label="Seasons kept" on.close={@is_open = false}>
      <h2 tabindex="-1" autofocus>"Seasons kept"</h2>
      <Seasons
        on.choose={
          @is_open = false
          game_clock.start_season(value)
          Window.focus("open-the-inn")
        }
      />
      <footer>
        <button class="primary" on.click={@is_open = false}>"Back to the inn"</button>
      </footer>
    </Dialog>
  }
}

view Seasons(on.choose: Int) {
  live columns = [
    data_table.column("name", "Season", cell_class: "card-top", has_data: false),
    data_table.column("stars", "Best stars", sortable: false),
    data_table.column("left_alone", "Left alone", sortable: false),
    data_table.column("margin", "Margin", has_data: false),
    data_table.column("title", "Title", cell_class: "card-top", has_data: false),
  ]
  live table = data_table.table(kept.listed, best => "{best.season}", @columns)

  <data_table.Table
    table={@table}
    label="The best of each season"
    empty="There are none yet. Finish a season to keep it."
  >
    view cell(best, field) {
      match field {
        "name" => <button class="row-link" on.click={on.choose(best.season)}>
          "Season {best.season}"
        </button>
        "stars" => "{best.stars}"
        else => <AgainstLeftAlone best={best} field={field}/>
      }
    }
  </data_table.Table>
  if @table.records.size > data_table.Query {}.page_size { <data_table.Footer table={@table}/> }
}

view AgainstLeftAlone(best: Finish, field: Str) {
  if best.left_alone is some(alone) {
    match field {
      "left_alone" => "{alone}"
      "margin" => <Margin stars={best.stars - alone}/>
      else => "{title_for(best.stars, alone).words}"
    }
  }
}

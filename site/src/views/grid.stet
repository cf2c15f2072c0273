// A grid of squares to mark. It's one stop for the Tab key, and the arrows move within it.
import widgets/list_keys

pub data Square { label: Text, is_marked: Bool }
pub data Place { row: Size, column: Size }

// `headings` go over the columns, and the rows are numbered from 1.
pub view Grid(
  id: HtmlName,
  title: Str,
  headings: [Text],
  rows: [List<Square>],
  is_locked: Bool,
  on.mark: Place,
) {
  var cursor = Place { row: 0, column: 0 }

  fn move(event: KeyEvent) {
    (row, column) = (@cursor.row, @cursor.column)
    if list_keys.move_for(event.key, :row) is some(step) {
      @cursor.column =
        list_keys.item_after(step, column, headings.size, :stop, _ => true) else column
    } else if list_keys.move_for(event.key, :column) is some(step) {
      @cursor.row = list_keys.item_after(step, row, rows.size, :stop, _ => true) else row
    } else {
      return
    }

    event.prevent_default()
    Window.focus("{id}-{@cursor.row}-{@cursor.column}")
  }

  <div id={id} class="squares" role="group" aria-label={title} on.keydown={move(event)}>
    <h3 class="small-caps">{title}</h3>
    <div class="line headings" aria-hidden="true">
      <span class="gutter"></span>
      for heading in headings {
        <span>{heading}</span>
      }
    </div>
    for row, squares in rows key row {
      <div class="line">
        <span class="gutter" aria-hidden="true">"{row + 1}"</span>
        for column, square in squares key column {
          place = Place { row, column }
          <button
            id="{id}-{row}-{column}"
            class="plain square"
            aria-label={square.label}
            aria-pressed={square.is_marked}
            disabled={is_locked}
            tabindex={if place == @cursor { 0 } else { -1 }}
            on.focus={@cursor = place}
            on.click={on.mark(place)}
          ></button>
        }
      </div>
    }
  </div>
}

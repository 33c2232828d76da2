// What the screen shows, and what each key does.
import extra/term_ui as ui
import ./app { App }
import ./kits { Kit }

const kit_columns = [
  ui.TableColumn { title: "Kit" },
  ui.TableColumn { title: "Price", width: :fixed(13), align: :right },
]

// This runs again after every key or timer, so change the state only inside a handler.
pub fn show(edit app: App) {
  app.selected_kit = ui.table_list(
    "kits",
    kit_columns,
    app.kits.size,
    app.selected_kit,
    (row, column) => {
      kit = app.kits[row]
      if column == 0 { ui.label(kit.name) } else { ui.label(kit.price_text(), align: :right) }
    },
  )
  if ui.is_pressed(:char('q'), help: "quit") { ui.quit() }
  ui.key_help()
}
